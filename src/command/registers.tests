// Printing a register, and refusing a bad one.
import server/scenarios { CommandResult, read_file_bytes, run_command, write_file }
import ../main { page_for, refusal, small, with_tool }

test "a register gives a page for each of its numbers" with scenarios {
  with_tool(() => {
    write_file("d.json", small)
    write_file("r.txt", "\u{feff}AB-1\r\n\r\nAB-01\n  \nab-1")
    expect run_command("--register r.txt -d d.json")
      == CommandResult { stdout: ("P4\n12 10\n" + "\0".repeat(2 * 10)).repeat(3) }
  })
}

test "a register's pages are those of separate runs, with each warning once" with scenarios {
  with_tool(() => {
    numbers = ["AB-1", "ab-1", "É", "AB-01"]
    write_file("r.txt", numbers.join("\n"))
    pages = numbers.map(number => page_for("{number} -d seal.json -e black.pgm"))
    expect page_for("--register r.txt -d seal.json -e black.pgm") == pages.flatten()
  })
}

test "quotes, commas and both spellings of an accent count as typed" with scenarios {
  with_tool(() => {
    write_file("d.json", small)
    write_file("r.txt", "\u{feff}A 1\r\n\t\u{200b}\r\n\u{c9}-1\nE\u{301}-1\n\"A-2\",Ann\n")
    expect run_command("--register r.txt -d d.json")
      == CommandResult { stdout: ("P4\n12 10\n" + "\0".repeat(2 * 10)).repeat(4) }
  })
}

test "a run takes a number or a register, and doesn't overwrite the register" with scenarios {
  with_tool(() => {
    write_file("r.txt", "AB-2\n")
    expect run_command("{each("AB-1 --register r.txt ", "")}-d blank.json")
      == refusal("give either a NUMBER or --register (see --help)")
    expect run_command("--register r.txt -d blank.json --format {each("pbm", "pdf")} -o ./r.txt")
      == refusal("--out would overwrite the input r.txt")
    expect read_file_bytes("r.txt") == copy "AB-2\n".bytes
  })
}

test "a bad register is refused before anything is written, even a warning" with scenarios {
  with_tool(() => {
    (source, message) = each(
      ("\u{feff}AB-1\r\nAB-2\n\nAB-1\n", "a number comes twice, on line 1 and line 4"),
      ("AB-1\nAB-2 \nAB-1\n", "line 2 has white space at the start or end of its number"),
      ("\n \r\n", "it has no numbers"),
    )

    write_file("r.txt", source)
    command =
      "--register r.txt -d seal.json -e black.pgm --format {each("pbm", "pdf", "pdf -o page")}"
    expect run_command(command) == refusal("r.txt: {message}")
    write_file("r.txt", concat(["A\n", [0xff]]))
    expect run_command(command) == refusal("r.txt: line 2 isn't UTF-8")
    expect read_file_bytes("page") is none
  })
}

test "a register that was badly saved is refused, by its first invisible character" with scenarios {
  with_tool(() => {
    (source, line, char) = each(
      ("A\rB\rC", 1, "U+000D"),
      ("A\0\n\0B\0\n\0", 1, "U+0000"),
      ("A\r\nB\r\n\u{1a}", 3, "U+001A"),
      ("A-1\r\n\t\r\nA-1\u{200e}\r\nB-2 \r\n", 3, "U+200E"),
      ("A-1\tAnn\u{200e}\n", 1, "U+0009"),
    )

    write_file("d.json", small)
    write_file("r.txt", source)
    expect run_command("--register r.txt -d d.json")
      == refusal("r.txt: line {line} has the invisible character {char} in its number")
  })
}

test "NUMBER may have invisible characters, so that an issued page can be reprinted"
    with scenarios {
  with_tool(() => {
    write_file("d.json", small)
    expect run_command("'A-1\tAnn\u{200e}' -d d.json")
      == CommandResult { stdout: "P4\n12 10\n" + "\0".repeat(2 * 10) }
    expect page_for("A-1\u{200e} -d seal.json -e black.pgm")
      != page_for("A-1 -d seal.json -e black.pgm")
  })
}
