test "a number counts exactly as it's typed, whatever ends its line" {
  expect parse("\u{feff}AB-1\r\n\r\nAB-01\n  \nab-1") == ["AB-1", "AB-01", "ab-1"]
  expect parse("É (7)\\2\nE\u{301} (7)\\2\n") == ["É (7)\\2", "E\u{301} (7)\\2"]
}

test "white space is refused at either end of a number, and skipped by itself" {
  space = each(" ", "\t", "\r", "\u{a0}", "\u{3000}", "\u{200b}", "\u{feff}")
  expect parse("A\n\n{space}B") fails :space(3)
  expect parse("A\n\nB{space}{each("", "\r\n")}") fails :space(3)
  expect parse("A\n{space}\nB") == ["A", "B"]
}

test "inside a number, a space is kept, and white space that can't be seen is refused" {
  space = each(" ", "\u{a0}", "\u{202f}", "\u{3000}")
  expect parse("A\nB{space}C") == ["A", "B{space}C"]
  unseen: Char = each('\t', '\r', '\u{200b}', '\u{2028}', '\u{feff}')
  expect flaw_of("A\nB{unseen}C") == :invisible(2, unseen)
}

test "a refusal names a line's first invisible character, unless it has white space at an end" {
  expect parse("A\rB\u{2028}C\n") fails :invisible(1, '\r')
  expect parse("É\u{2028}B\rC\n") fails :invisible(1, '\u{2028}')
  expect parse(each("A\0B ", "\u{200b}A\0", "\u{1a}\r")) fails :space(1)
}

test "the first bad line is the one that's reported" {
  expect parse("\u{feff}AB-1\r\nAB-2\n\nAB-1\n") fails :twice(1, 4)
  expect parse("AB-1\nAB-2 \nAB-1\n") fails :space(2)
  expect parse("AB-1\nAB-1\nAB-2 \n") fails :twice(1, 2)
  expect parse(concat(["A \n", [0xff]])) fails :space(1)
  expect parse(concat(["A\n", [0xc3], "\nA"])) fails :not_utf8(2)
}

test "a register needs a number" {
  expect parse(each("", "\u{feff}", "\n \r\n")) fails :no_numbers
}

test "a register may have 100,000 numbers, and no more" {
  full = List.filled_by(100_000, i => "{i}\n").join("\n")
  expect parse(full).size == 100_000
  expect parse(full + "A") fails :too_many(200_000)
}

fn flaw_of(source: [u8]) -> Flaw? {
  _ = parse(source) catch flaw { return flaw }
  none
}

// With so few kinds of line, numbers often come twice.
table Line | bytes: [u8] {
  upper    | "A 1"
  lower    | "a 1"
  accented | "É"
  empty    | ""
  spaces   | " \t"
  padded   | "A 1 "
  marked   | "A 1\u{200e}"
  latin    | [0xc9]
}

test "any register is read as the rules say" (lines: List<(Line, Bool)>, has_mark: Bool) {
  var source = copy (if has_mark { "\u{feff}" } else { "" }).bytes
  for (line, has_cr) in lines {
    source += concat([line.bytes, if has_cr { "\r\n" } else { "\n" }])
  }

  var numbers = List<Text>()
  for i, (line, _) in lines {
    if line is :empty | :spaces { continue }
    first = lines.find_where(((other, _)) => other == line) else panic("it's in the list")
    flaw: Flaw? = match line {
      :latin => :not_utf8(i + 1)
      :marked => :invisible(i + 1, '\u{200e}')
      :padded => :space(i + 1)
      else => if first < i { :twice(first + 1, i + 1) } else { none }
    }

    if flaw is some(expected) {
      expect flaw_of(source) == expected
      return
    }

    numbers.push(line.bytes.utf8_lossy())
  }

  if numbers.is_empty() {
    expect parse(source) fails :no_numbers
  } else {
    expect parse(source) == numbers
  }
}
