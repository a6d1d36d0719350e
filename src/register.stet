// A register, which is a text file with a license number on each line.
must not panic

const max_numbers = 100_000

// Lines are numbered from 1, and blank ones count.
pub type Flaw =
  | no_numbers
  | not_utf8(line: Int)
  | space(line: Int)
  | invisible(line: Int, char: Char)
  | twice(first: Int, again: Int)
  | too_many(line: Int)

Flaw is Shown {
  fn text(self) -> Text {
    match self {
      :no_numbers => "it has no numbers"
      :not_utf8(line) => "line {line} isn't UTF-8"
      :space(line) => "line {line} has white space at the start or end of its number"
      :invisible(line, char) =>
        "line {line} has the invisible character U+{Int(char).hex(4).upper_ascii()} in its number"
      :twice(first, again) => "a number comes twice, on line {first} and line {again}"
      :too_many(line) => "line {line} takes it past {max_numbers.with_commas()} numbers"
    }
  }
}

// Returns the numbers in order, or fails at the first bad line.
pub fn parse(source: [u8]) -> List<Text> fails Flaw {
  claim if succeeds { 1 <= result.size <= 100_000 }

  // No number is lost, changed or moved.
  claim if succeeds {
    are_listed(result, filled_lines(source.strip_prefix("\u{feff}") else source))
  }

  // No license gets two certificates, or one whose pattern comes from stray white space.
  claim if succeeds {
    every i in 0..result.size {
      every j in 0..i { result[i] != result[j] }
    }
  }

  claim if succeeds {
    every number in result { is_trimmed(number) }
  }

  // Nor does a pattern come from a character that nobody can see, wherever it is in the number.
  claim if succeeds {
    every number in result { is_visible(number) }
  }

  var lines_by_number = Map<Text, Int>(), line = 0
  var rest = source.strip_prefix("\u{feff}") else source
  spec listed = filled_lines(rest)
  while not rest.is_empty() {
    invariant lines_by_number.size <= listed.size
    invariant are_listed(lines_by_number.keys(), listed[..lines_by_number.size])
    invariant filled_lines(rest) == listed[lines_by_number.size..]

    line += 1
    (bytes, after) = first_line(rest)
    rest = after

    // Each line is decoded by itself, so that bad bytes don't hide an earlier line's flaw.
    number = bytes.utf8() else fail :not_utf8(line)
    if number.is_blank() { continue }
    if is_padded(number) { fail :space(line) }
    if first_invisible(number) is some(char) { fail :invisible(line, char) }
    if lines_by_number.get(number) is some(first) { fail :twice(first, line) }
    if lines_by_number.size == max_numbers { fail :too_many(line) }
    lines_by_number[number] = line
  }

  if lines_by_number.is_empty() { fail :no_numbers }
  lines_by_number.keys()
}

// The lines that aren't blank, without their endings.
spec fn filled_lines(text: [u8]) -> [[u8]] {
  if text.size == 0 { return [] }
  end = text.find('\n') else text.size
  line = if 0 < end < text.size and text[end - 1] == '\r' { text[..end - 1] } else { text[..end] }
  later = filled_lines(text[min(end + 1, text.size)..])
  if (every char in utf8_chars(line) { is_blank_char(char) }) { later } else { [line] + later }
}

spec fn are_listed(numbers: [Text], lines: [[u8]]) -> Bool {
  numbers.size == lines.size and every i in 0..lines.size { numbers[i].bytes == lines[i] }
}

spec fn is_trimmed(number: Str) -> Bool {
  chars = utf8_chars(number.bytes)
  chars.size > 0 and not is_blank_char(chars[0]) and not is_blank_char(chars[chars.size - 1])
}

spec fn is_visible(number: Str) -> Bool {
  every char in utf8_chars(number.bytes) {
    0x20 <= char < 0x7f
      or (0xa0 <= char < 0x200b and char != 0xad)
      or 0x2010 <= char < 0x2028
      or 0x202f <= char < 0x2060
      or (0x2070 <= char and char != 0xfeff)
  }
}

// Returns the first line without its ending, and what follows that.
fn first_line(text: [u8]) -> ([u8], [u8]) {
  (line, some(rest)) = text.cut('\n') else return (text, text[..0])
  (line.strip_suffix("\r") else line, rest)
}

// White space is whatever a blank line may have, which includes the zero-width characters.
fn is_padded(number: Str) -> Bool {
  claim number.is_blank() or result == not is_trimmed(number)

  chars = number.char_list()
  [chars.first(), chars.last()].any(end => end is some(char) and "{char}".is_blank())
}

// These are the control characters, the soft hyphen, and the marks that join, part or direct text.
fn first_invisible(number: Str) -> Char? {
  claim (result is none) == is_visible(number)

  number.char_list().first_where(char => {
    Int(char) is 0..=0x1f | 0x7f..=0x9f | 0xad | 0x200b..=0x200f | 0x2028..=0x202e | 0x2060..=0x206f
      | 0xfeff
  })
}
