// Choosing PBM or PDF, and what a PDF holds.
import tasks
import server/scenarios { CommandResult, read_file_bytes, run_command, write_file }
import ../main { page_for, refusal, seal, with_tool }
import ../pdf

test "the format is the one that's asked for, or else goes by the output's name" with scenarios {
  with_tool(() => {
    (name, option, start) = each(
      ("job.pdf", "", "%PDF"),
      ("job.PdF", "", "%PDF"),
      (".pdf", "", "%PDF"),
      ("job.pdf.pbm", "", "P4\n"),
      ("pdf", "", "P4\n"),
      ("job.pdf", " --format pbm", "P4\n"),
      ("job.pbm", " --format pdf", "%PDF"),
    )

    expect run_command("A -d blank.json -o {name}{option}") == CommandResult {}
    expect read_file_bytes(name)?.starts_with(start) == true
  })
}

test "a format that isn't pbm or pdf is refused" with scenarios {
  with_tool(() => {
    expect run_command("A -d blank.json --format={each("png", "PDF", "")}")
      == refusal("--format has to be one of pbm, pdf (see --help)")
  })
}

test "a PDF has each number's own pixels under its label, in the register's order" with scenarios {
  with_tool(() => {
    numbers: List<Text> = ["LIC-3", "É(7)", "\u{1f600}", "LIC-1"]
    write_file("r.txt", numbers.join("\r\n"))
    found = pdf.read_pages(page_for("--register r.txt -d seal.json -e black.pgm --format pdf"))
    expect found.map(page => page.label) == numbers
    expect found.all(page => page.media_box == "0 0 56.692913 56.692913")
    expect found.map(page => concat(["P4\n200 200\n", page.rows]))
      == numbers.map(number => page_for("{number} -d seal.json -e black.pgm"))
  })
}

test "a register of one number gives that number's PDF, on any day, with any strips"
    with scenarios {
  with_tool(() => {
    file = page_for("É-1 -d seal.json -e black.pgm --format pdf")
    _ = tasks.sleep(48h)
    write_file("r.txt", "É-1\n")
    write_file("other.json", seal)
    expect page_for("--register r.txt -d other.json -e black.pgm --format pdf --strip-rows 37")
      == file
  })
}
