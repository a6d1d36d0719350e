// These tests run the real main on a simulated machine.
import json
import server/scenarios {
  CommandResult, check_all_or_nothing, count_files_containing, read_file_bytes, run_command,
  set_disk_fault, start_command, write_file,
}
import tasks
import unix
import ./lengths { Extent, Millimeters, Pitch }
import ./pdf
import ./printer { Dpi, Printer }

const blank = `{"printer": {"dpi": 254, "min_line": 0.1}, "page": {"width": 1.2, "height": 2}}`

// Its pitch is nine pixels and its radius ten pitches, so it's drawn with two warnings.
const seal = """
  \{"printer": \{"dpi": 254, "min_line": 0.1}, "page": \{"width": 20, "height": 20},
   "rosettes": [\{"x": 10, "y": 10, "radius": 9}],
   "emblem": \{"x": 5, "y": 5, "width": 10, "height": 10}}
  """

fn with_tool(scene: fn()) {
  scenarios.run(
    main,
    autostart: false,
    files: [
      ("blank.json", blank),
      ("bad.json", "[]"),
      ("third.json", blank.replace(`{"printer"`, `{"edition": 3, "printer"`)),
      ("seal.json", seal),
      ("white.pgm", "P2 1 1 1 1"),
      ("black.pgm", "P2 1 1 1 0"),
    ],
    scene,
  )
}

fn refusal(message: Str) -> CommandResult {
  CommandResult { exit_code: 2, stderr: "guilloche: {message}\n" }
}

test "a design with no ornaments gives a blank page" with scenarios {
  with_tool(() => {
    expected = "P4\n12 20\n" + "\0".repeat(2 * 20)
    expect run_command("A-1 -d blank.json") == CommandResult { stdout: expected }
    expect run_command("A-1 -d blank.json -o page --strip-rows {each(1, 3, 20, 21)}")
      == CommandResult {}
    expect read_file_bytes("page") == copy expected.bytes
  })
}

test "bad input is refused before anything is written" with scenarios {
  with_tool(() => {
    expect run_command("A-1 -d x -o page") == refusal(`"x": no such file or folder`)
    expect run_command("A-1 -d bad.json -o page") == refusal("bad.json: must be an object")
    expect run_command("A-1 -d third.json -o page")
      == refusal(`third.json: "edition": must be 1 to 2`)
    expect run_command("A-1 -d blank.json -o page --strip-rows 0").exit_code == 2
    expect read_file_bytes("page") is none
    expect run_command("A-1 -d blank.json -o ./blank.json")
      == refusal("--out would overwrite the input blank.json")
  })
}

test "a page that can't be saved has its own exit code" with scenarios {
  with_tool(() => {
    expect run_command("A-1 -d blank.json -o missing/page").exit_code == 3
  })
}

test "whatever fails, no partial page is left" with scenarios {
  with_tool(() => check_all_or_nothing("A-1 -d blank.json -o page"))
}

test "a run that's stopped while it saves leaves no file behind, even a hidden one" with scenarios {
  with_tool(() => {
    set_disk_fault(:slow(2s))
    tool = start_command("A-1 -d seal.json -e black.pgm -o page")
    _ = tasks.sleep(1s)
    expect count_files_containing("P4\n") == 1 and read_file_bytes("page") is none

    signal: unix.SignalKind = each(:int, :term, :hup)
    tool.signal(signal)
    expect tool.wait_for_exit(10s) == 128 + signal.number
    expect count_files_containing("P4\n") == 0 and tool.stderr() == seal_warnings
  })
}

test "however slow the disk, a signal during a save leaves the old file or the whole job"
    with scenarios {
  with_tool(() => {
    job = "--register r.txt -d seal.json -e black.pgm"
    write_file("r.txt", "A\nB\n")
    whole = page_for(job)
    earlier = copy "P4\n1 1\n\0".bytes
    write_file("page", earlier)

    set_disk_fault(:slow(1m))
    tool = start_command("{job} -o page")
    _ = tasks.sleep(each(1s, 59s, 61s))
    signal: unix.SignalKind = each(:int, :term, :hup)
    tool.signal(signal)
    expect tool.wait_for_exit(5m) == 128 + signal.number
    expect read_file_bytes("page") is some(left) and (left == earlier or left == whole)
    expect count_files_containing("P4\n") == 1 and tool.stderr() == seal_warnings
  })
}

fn page_for(arguments: Str) -> List<u8> {
  expect run_command("{arguments} -o page") == CommandResult { stderr: seal_warnings }
  read_file_bytes("page") else panic("the page was saved")
}

test "the number and the emblem each change the page, and nothing else does" with scenarios {
  with_tool(() => {
    page = page_for("A-1 -d seal.json -e black.pgm")
    expect page_for("A-1 -d seal.json -e black.pgm --strip-rows 7") == page
    expect page_for("A-2 -d seal.json -e black.pgm") != page
    expect page_for("A-1 -d seal.json -e white.pgm") != page
  })
}

test "an emblem needs both a picture and an area" with scenarios {
  with_tool(() => {
    expect run_command("A-1 -d seal.json")
      == refusal("the design has an emblem, so --emblem has to name its picture")
    expect run_command("A-1 -d blank.json -e black.pgm")
      == refusal("the design has no area for an emblem")
    expect run_command("A-1 -d seal.json -e bad.json")
      == refusal("bad.json: it isn't a PGM picture, which starts with P5 or P2")
    expect run_command("A-1 -d seal.json -e black.pgm -o black.pgm")
      == refusal("--out would overwrite the input black.pgm")
  })
}

fn too_fine(dpi: Int) -> Text {
  "guilloche: warning: the pitch is too fine for this printer, so lines may run together below "
    + "{dpi} dpi\n"
}

fn too_small(millimeters: Str) -> Text {
  "guilloche: warning: the linework is too small, so two numbers may look alike unless the "
    + "border's width or a rosette's radius is at least {millimeters} mm\n"
}

const seal_warnings = too_fine(283) + too_small("18")
const blot_warnings = too_fine(1270) + too_small("4")

const blot = """
  \{"printer": \{"dpi": 72, "min_line": 0.02}, "page": \{"width": 4, "height": 4},
   "lines": \{"pitch": 0.2, "hairline": 0.02, "gap": 0.02},
   "rosettes": [\{"x": 2, "y": 2, "radius": 1.4}],
   "text": [\{"x": 0, "y": 0, "width": 4, "height": 4}]}
  """

test "a page that's too fine for its printer is drawn with a warning" with scenarios {
  with_tool(() => {
    write_file("blot.json", blot.replace(`{"printer"`, "\{\"edition\": {each(1, 2)}, \"printer\""))
    page = "P4\n11 11\n" + "\0".repeat(2 * 11)
    expect run_command("A -d blot.json") == CommandResult { stdout: page, stderr: blot_warnings }
    expect run_command("A -d blot.json -o page") == CommandResult { stderr: blot_warnings }
    expect read_file_bytes("page") == copy page.bytes
  })
}

type Ornament = nothing | border | rosette

// Returns what's written to standard error for the smallest ornament that has this pitch, before
// the warning that it's too small.
fn stderr_for(pitch: Pitch, dpi: Dpi, ornament: Ornament) -> Text {
  (size, side) = (pitch * 7, pitch * 30)
  write_file("fine.json", json.encode(Design {
    printer: Printer { dpi, min_line: 0.001 },
    page: design.Page { width: side, height: side },
    lines: design.Lines { pitch, hairline: 0.001, gap: 0.001 },
    border: if ornament is :border {
      design.Border { margin: pitch * 2, width: size }
    } else {
      none
    },
    rosettes: if ornament is :rosette {
      [design.Rosette { x: pitch * 14, y: pitch * 14, radius: size }]
    } else {
      []
    },
  }))

  result = run_command("A -d fine.json -o page")
  expect result.exit_code == 0 and read_file_bytes("page") is not none
  if ornament is :nothing { return result.stderr }

  last = too_small("{F64(pitch.units) / 50.0}")
  result.stderr.strip_suffix(last) else panic("an ornament of seven pitches is too small")
}

test "the too fine warning stops at exactly ten pixels to the pitch" with scenarios {
  with_tool(() => {
    expect stderr_for(0.9, 282, :rosette) == too_fine(283)
    expect stderr_for(0.9, 283, :rosette) == ""
    expect stderr_for(0.254, 999, :border) == too_fine(1000)
    expect stderr_for(0.254, 1000, :border) == ""
  })
}

// Any coarser pitch is ten pixels even at 72 dpi.
type FinePitch = Int where 200 <= it <= 3600

test "any ornament warns under ten pixels to the pitch, and names the lowest dpi that doesn't" (
  microns: FinePitch,
  below: u8,
  ornament: Ornament,
) with scenarios {
  var enough = 72
  while microns * enough < 10 * 25_400 { enough += 1 }
  (pitch, dpi) = (Millimeters.units(microns), max(enough - 1 - below, 72))
  with_tool(() => {
    expect stderr_for(pitch, enough, ornament) == ""
    expect stderr_for(pitch, dpi, ornament)
      == if dpi < enough and ornament is not :nothing { too_fine(enough) } else { "" }
  })
}

const small = `{"printer": {"dpi": 254, "min_line": 0.1}, "page": {"width": 1.2, "height": 1}}`

test "a register gives a page for each of its numbers" with scenarios {
  with_tool(() => {
    write_file("d.json", small)
    write_file("r.txt", "\u{feff}AB-1\r\n\r\nAB-01\n  \nab-1")
    expect run_command("--register r.txt -d d.json")
      == CommandResult { stdout: ("P4\n12 10\n" + "\0".repeat(2 * 10)).repeat(3) }
  })
}

test "a register that's too fine for its printer is drawn with each warning once" with scenarios {
  with_tool(() => {
    write_file("d.json", blot.replace(`{"printer"`, `{"edition": 2, "printer"`))
    write_file("r.txt", "A\nB\n")
    page = "P4\n11 11\n" + "\0".repeat(2 * 11)
    expect run_command("--register r.txt -d d.json --format pbm")
      == CommandResult { stdout: page + page, stderr: blot_warnings }
  })
}

test "a register's pages are those of separate runs, with each warning once" with scenarios {
  with_tool(() => {
    numbers = ["AB-1", "ab-1", "É", "AB-01"]
    write_file("r.txt", numbers.join("\n"))
    pages = numbers.map(number => page_for("{number} -d seal.json -e black.pgm"))
    expect page_for("--register r.txt -d seal.json -e black.pgm") == pages.flatten()
  })
}

test "a bad register is refused before anything is written, even a warning" with scenarios {
  with_tool(() => {
    (source, message) = each(
      ("\u{feff}AB-1\r\nAB-2\n\nAB-1\n", "a number comes twice, on line 1 and line 4"),
      ("AB-1\nAB-2 \nAB-1\n", "line 2 has white space at the start or end of its number"),
      ("\n \r\n", "it has no numbers"),
    )

    write_file("r.txt", source)
    command =
      "--register r.txt -d seal.json -e black.pgm --format {each("pbm", "pdf", "pdf -o page")}"
    expect run_command(command) == refusal("r.txt: {message}")
    write_file("r.txt", concat(["A\n", [0xff]]))
    expect run_command(command) == refusal("r.txt: line 2 isn't UTF-8")
    expect read_file_bytes("page") is none
  })
}

test "a run takes a number or a register, and doesn't overwrite the register" with scenarios {
  with_tool(() => {
    write_file("r.txt", "AB-2\n")
    expect run_command("{each("AB-1 --register r.txt ", "")}-d blank.json")
      == refusal("give either a NUMBER or --register (see --help)")
    expect run_command("--register r.txt -d blank.json --format {each("pbm", "pdf")} -o ./r.txt")
      == refusal("--out would overwrite the input r.txt")
    expect read_file_bytes("r.txt") == copy "AB-2\n".bytes
  })
}

test "whatever fails, the output is the whole job or is left as it was" with scenarios {
  with_tool(() => {
    write_file("r.txt", "A\nB\nC\n")
    write_file("page", "an earlier job")
    check_all_or_nothing("--register r.txt -d blank.json -o page --format {each("pbm", "pdf")}")
  })
}

test "the format is the one that's asked for, or else goes by the output's name" with scenarios {
  with_tool(() => {
    (name, option, start) = each(
      ("job.pdf", "", "%PDF"),
      ("job.PdF", "", "%PDF"),
      (".pdf", "", "%PDF"),
      ("job.pdf.pbm", "", "P4\n"),
      ("pdf", "", "P4\n"),
      ("job.pdf", " --format pbm", "P4\n"),
      ("job.pbm", " --format pdf", "%PDF"),
    )

    expect run_command("A -d blank.json -o {name}{option}") == CommandResult {}
    expect read_file_bytes(name)?.starts_with(start) == true
  })
}

test "a format that isn't pbm or pdf is refused" with scenarios {
  with_tool(() => {
    expect run_command("A -d blank.json --format={each("png", "PDF", "")}")
      == refusal("--format has to be one of pbm, pdf (see --help)")
  })
}

test "a PDF has each number's own pixels under its label, in the register's order" with scenarios {
  with_tool(() => {
    numbers: List<Text> = ["LIC-3", "É(7)", "\u{1f600}", "LIC-1"]
    write_file("r.txt", numbers.join("\r\n"))
    found = pdf.read_pages(page_for("--register r.txt -d seal.json -e black.pgm --format pdf"))
    expect found.map(page => page.label) == numbers
    expect found.all(page => page.media_box == "0 0 56.692913 56.692913")
    expect found.map(page => concat(["P4\n200 200\n", page.rows]))
      == numbers.map(number => page_for("{number} -d seal.json -e black.pgm"))
  })
}

test "a register of one number gives that number's PDF, on any day, with any strips"
    with scenarios {
  with_tool(() => {
    file = page_for("É-1 -d seal.json -e black.pgm --format pdf")
    _ = tasks.sleep(48h)
    write_file("r.txt", "É-1\n")
    write_file("other.json", seal)
    expect page_for("--register r.txt -d other.json -e black.pgm --format pdf --strip-rows 37")
      == file
  })
}

// At 127 dpi, a millimeter is five pixels.
const framed = """
  \{"printer": \{"dpi": 127, "min_line": 0.1}, "page": \{"width": 2, "height": 2},
   "text": [\{"x": 0.4, "y": 0.4, "width": 1, "height": 1, "frame": 0.2}]}
  """

test "a frame lies just outside its area's pixels, and is rounded up to whole pixels"
    with scenarios {
  with_tool(() => {
    write_file("d.json", framed)
    expect run_command("A-1 -d d.json") == CommandResult {
      stdout: "P4\n10 10\n\0\0\u{7f}\0" + "A\0".repeat(5) + "\u{7f}\0" + "\0\0".repeat(2),
    }

    write_file(
      "d.json",
      """
        \{"printer": \{"dpi": 72, "min_line": 0.1}, "page": \{"width": 4, "height": 4},
         "text": [\{"x": 1.06, "y": 1.2, "width": 1, "height": 1, "frame": 0.36}]}
        """,
    )
    bar = "\u{7f}\0".repeat(2)
    expect run_command("A-1 -d d.json") == CommandResult {
      stdout: "P4\n11 11\n\0\0" + bar + "c\0".repeat(4) + bar + "\0\0".repeat(2),
    }
  })
}

test "a frame may reach the page's last row and column, but not run off it" with scenarios {
  with_tool(() => {
    tight = framed.replace(`2, "height": 2`, `1.6, "height": 1.4`).replace(`"y": 0.4`, `"y": 0.2`)
    write_file("d.json", tight)
    expect run_command("A-1 -d d.json") == CommandResult { stdout: "P4\n8 7\n\u{7f}AAAAA\u{7f}" }
    write_file("d.json", tight.replace(`"frame": 0.2`, `"frame": 0.201`))
    expect run_command("A-1 -d d.json")
      == refusal("d.json: the frame of text area 1 runs off the page")
  })
}

test "a frame of no width is refused, and so is one on the emblem" with scenarios {
  with_tool(() => {
    write_file("d.json", framed.replace(`"frame": 0.2`, `"frame": 0`))
    expect run_command("A-1 -d d.json")
      == refusal(`d.json: "text[0].frame": must be 0.001 to 10, with up to three decimal places`)
    write_file("d.json", framed.replace("[", `[], "emblem": `).replace("}]", "}"))
    expect run_command("A-1 -d d.json -e black.pgm")
      == refusal(`d.json: "emblem": line 2: the name at column 70 isn't allowed here`)
  })
}

test "every page of a register has the frames, across strips and in both formats" with scenarios {
  with_tool(() => {
    write_file("r.txt", "A-1\nB-2\n")
    write_file(
      "d.json",
      """
        \{"edition": 2, "printer": \{"dpi": 127, "min_line": 0.1},
         "page": \{"width": 4.8, "height": 7.2},
         "text": [\{"x": 0.4, "y": 5.6, "width": 1, "height": 1, "frame": 0.2},
                  \{"x": 2, "y": 2.4, "width": 1, "height": 1},
                  \{"x": 3.6, "y": 0.4, "width": 1, "height": 1.2, "frame": 0.15}]}
        """,
    )
    empty = "\0\0\0"
    upper = "\0\0\u{7f}" + "\0\0A".repeat(6) + "\0\0\u{7f}"
    lower = "\u{7f}\0\0" + "A\0\0".repeat(5) + "\u{7f}\0\0"
    rows = empty + upper + empty.repeat(18) + lower + empty.repeat(2)
    command = "--register r.txt --strip-rows 32 -d d.json"
    expect run_command(command) == CommandResult { stdout: "P4\n24 36\n{rows}".repeat(2) }
    expect run_command("{command} -o job.pdf") == CommandResult {}
    found = pdf.read_pages(read_file_bytes("job.pdf") else panic("the job was saved"))
    expect found.map(page => page.rows) == [copy rows.bytes, copy rows.bytes]
  })
}

test "a seal that two licenses share is drawn, with a warning that it's too small" with scenarios {
  with_tool(() => {
    write_file(
      "d.json",
      """
        \{"edition": 2, "printer": \{"dpi": 2400, "min_line": 0.05},
         "page": \{"width": 18, "height": 18}, "rosettes": [\{"x": 9, "y": 9, "radius": 8}]}
        """,
    )
    warned = CommandResult { stderr: too_small("18") }
    expect run_command("LIC-2027-16404 -d d.json -o seal.pbm") == warned
    expect run_command("LIC-2027-42784 -d d.json -o twin.pbm") == warned
    expect read_file_bytes("seal.pbm") is some(page) and read_file_bytes("twin.pbm") == page
  })
}

// An ornament's width or radius, on either side of twenty pitches.
table Girth | pitches: Int | microns: Int | is_enough: Bool {
  least     | 7            | 0            | false
  nearly    | 20           | -1           | false
  just      | 20           | 0            | true
  more      | 21           | 0            | true
}

fn Girth.at(self, pitch: Pitch) -> Extent { pitch * @pitches + Millimeters.units(@microns) }

test "any design with lines warns once unless its border or a rosette reaches twenty pitches"
    with scenarios {
  (microns, dpi, length) = each((200, 1270, "4"), (1001, 254, "20.02"))
  pitch = Millimeters.units(microns)
  border: Girth? = each(none, :nearly, :just, :more)
  rosettes: List<Girth> = each([], [:nearly, :least], [:least, :just], [:more, :least])
  layout = Design {
    printer: Printer { dpi: 72, min_line: 0.001 },
    page: design.Page { width: pitch * 80, height: pitch * 80 },
    lines: design.Lines { pitch, hairline: 0.001, gap: 0 },
    border: border.map(girth => design.Border { margin: pitch * 3, width: girth.at(pitch) }),
    rosettes: rosettes.map(girth => {
      design.Rosette { x: pitch * 40, y: pitch * 40, radius: girth.at(pitch) }
    }),
  }

  var girths = copy rosettes
  if border is some(girth) { girths.push(girth) }
  is_too_small = not girths.is_empty() and not girths.any(girth => girth.is_enough)
  expected = if is_too_small { too_small(length) } else { "" }
  with_tool(() => {
    write_file("d.json", json.encode(layout))
    write_file("r.txt", "A\nB\n")
    expect run_command("--register r.txt -d d.json -o page")
      == CommandResult { stderr: (if girths.is_empty() { "" } else { too_fine(dpi) }) + expected }
    expect read_file_bytes("page") is not none
  })
}

test "a register that was badly saved is refused, by its first invisible character" with scenarios {
  with_tool(() => {
    (source, line, char) = each(
      ("A\rB\rC", 1, "U+000D"),
      ("A\0\n\0B\0\n\0", 1, "U+0000"),
      ("A\r\nB\r\n\u{1a}", 3, "U+001A"),
      ("A-1\r\n\t\r\nA-1\u{200e}\r\nB-2 \r\n", 3, "U+200E"),
      ("A-1\tAnn\u{200e}\n", 1, "U+0009"),
    )

    write_file("d.json", small)
    write_file("r.txt", source)
    expect run_command("--register r.txt -d d.json")
      == refusal("r.txt: line {line} has the invisible character {char} in its number")
  })
}

test "quotes, commas and both spellings of an accent count as typed" with scenarios {
  with_tool(() => {
    write_file("d.json", small)
    write_file("r.txt", "\u{feff}A 1\r\n\t\u{200b}\r\n\u{c9}-1\nE\u{301}-1\n\"A-2\",Ann\n")
    expect run_command("--register r.txt -d d.json")
      == CommandResult { stdout: ("P4\n12 10\n" + "\0".repeat(2 * 10)).repeat(4) }
  })
}

test "NUMBER may have invisible characters, so that an issued page can be reprinted"
    with scenarios {
  with_tool(() => {
    write_file("d.json", small)
    expect run_command("'A-1\tAnn\u{200e}' -d d.json")
      == CommandResult { stdout: "P4\n12 10\n" + "\0".repeat(2 * 10) }
    expect page_for("A-1\u{200e} -d seal.json -e black.pgm")
      != page_for("A-1 -d seal.json -e black.pgm")
  })
}

test "an option that's given twice is refused, under either name and whatever its value"
    with scenarios {
  with_tool(() => {
    (arguments, option) = each(
      ("--register a.txt --register b.txt -d blank.json", "--register"),
      ("--register a.txt -d blank.json --register=a.txt", "--register"),
      ("A -d blank.json --design blank.json", "--design"),
      ("A -d blank.json -dblank.json", "--design"),
      ("A -d seal.json --emblem black.pgm -e white.pgm", "--emblem"),
      ("A -d blank.json -o page --out other", "--out"),
      ("A -d blank.json -o page --format pdf --format pdf", "--format"),
      ("A -d blank.json -o page --strip-rows 96 --strip-rows 96", "--strip-rows"),
    )

    write_file("a.txt", "A-1\n")
    write_file("b.txt", "B-2\n")
    expect run_command(arguments) == refusal("{option} was given twice (see --help)")
    expect read_file_bytes("page") is none and read_file_bytes("other") is none
  })
}

const no_lines = "guilloche: warning: there are no lines in the emblem's area, so it won't show\n"

test "an emblem that's beside the linework gets a warning" with scenarios {
  with_tool(() => {
    write_file(
      "d.json",
      """
        \{"edition": 2, "printer": \{"dpi": 600, "min_line": 0.05},
         "page": \{"width": 60, "height": 60}, "rosettes": [\{"x": 22, "y": 22, "radius": 20}],
         "emblem": \{"x": 34, "y": 38, "width": 20, "height": 20}}
        """,
    )
    warned = CommandResult { stderr: no_lines }
    expect run_command("A-1 -d d.json -e black.pgm -o page.pbm") == warned
    expect run_command("A-1 -d d.json -e white.pgm -o white.pbm") == warned
    expect read_file_bytes("page.pbm") is some(page) and read_file_bytes("white.pbm") == page
  })
}

test "a job gets each of the three warnings once, in order" with scenarios {
  with_tool(() => {
    corner = `"x": 0, "y": 0, "width": 3, "height": 3`
    write_file("d.json", seal.replace(`"x": 5, "y": 5, "width": 10, "height": 10`, corner))
    write_file("r.txt", "A\nB\n")
    expect run_command("--register r.txt -d d.json -e black.pgm -o job.pdf")
      == CommandResult { stderr: seal_warnings + no_lines }
    expect read_file_bytes("job.pdf").map(file => pdf.read_pages(file).size) == 2
  })
}

type Screen { shown: Text = "" }

Screen is Stderr {
  fn write(edit self, bytes: [u8]) -> Stderr.write {
    @shown.add(bytes.utf8_lossy())
    :done
  }
}

// Its corners' arcs have radii of 35 and 15, so they pass through whole millimeters, as the
// rosettes' circles do.
const ornate = Design {
  printer: Printer { dpi: 2400, min_line: 0.05 },
  page: design.Page { width: 90, height: 80 },
  border: design.Border { margin: 3, width: 20 },
  rosettes: [
    design.Rosette { x: 10, y: 10, radius: 10 },
    design.Rosette { x: 50, y: 40, radius: 10 },
  ],
}

// Whether a point is inside one of that design's ornaments, and not just on its edge.
fn is_ornate_at(x: Int, y: Int) -> Bool {
  (right, down) = ((x - 45).abs(), (y - 40).abs())
  is_on_border = if right <= 7 {
    17 < down < 37
  } else if down <= 2 {
    22 < right < 42
  } else {
    15 * 15 < (right - 7).pow(2) + (down - 2).pow(2) < 35 * 35
  }

  is_on_border or (x - 10).pow(2) + (y - 10).pow(2) < 100 or (x - 50).pow(2) + (y - 40).pow(2) < 100
}

test "wherever the emblem's area is, there's a warning just if none of it is in an ornament"
    with Stderr = Screen {} {
  (width, height) = each((1, 1), (3, 8), (12, 20), (90, 2), (1, 80), (90, 80))
  for left in 0..=90 - width {
    for top in 0..=80 - height {
      var has_lines = false
      for x in left..=left + width {
        for y in top..=top + height { has_lines = has_lines or is_ornate_at(x, y) }
      }

      area = design.Area {
        x: Millimeters(left),
        y: Millimeters(top),
        width: Millimeters(width),
        height: Millimeters(height),
      }

      Stderr.shown = ""
      warn_about(Design { ..ornate, emblem: area })
      expect Stderr.shown == if has_lines { "" } else { no_lines }
    }
  }
}

test "a widened frame stops at the next text area, and leaves no sliver beside it" with scenarios {
  with_tool(() => {
    write_file(
      "d.json",
      """
        \{"printer": \{"dpi": 72, "min_line": 0.36}, "page": \{"width": 4, "height": 4},
         "text": [\{"x": 1.06, "y": 1.2, "width": 1, "height": 1, "frame": 0.001},
                  \{"x": 1.06, "y": 2.85, "width": 1, "height": 1}]}
        """,
    )
    rows = "\0\0" + "\u{7f}\0".repeat(2) + "c\0".repeat(6) + "\0\0".repeat(2)
    expect run_command("A-1 -d d.json") == CommandResult { stdout: "P4\n11 11\n{rows}" }
  })
}

test "framed areas that overlap are printed with one outline" with scenarios {
  with_tool(() => {
    write_file(
      "d.json",
      """
        \{"printer": \{"dpi": 127, "min_line": 0.1}, "page": \{"width": 2, "height": 2.4},
         "text": [\{"x": 0.4, "y": 0.4, "width": 1, "height": 1, "frame": 0.2},
                  \{"x": 0.4, "y": 1, "width": 1, "height": 1, "frame": 0.2}]}
        """,
    )
    rows = "\0\0\u{7f}\0" + "A\0".repeat(8) + "\u{7f}\0\0\0"
    expect run_command("A-1 -d d.json") == CommandResult { stdout: "P4\n10 12\n{rows}" }
  })
}

test "a border that's a micron short of twenty pitches is too small" with scenarios {
  with_tool(() => {
    write_file(
      "d.json",
      """
        \{"printer": \{"dpi": 300, "min_line": 0.05}, "page": \{"width": 90, "height": 80},
         "lines": \{"pitch": 1.001}, "border": \{"margin": 3, "width": 20.019}}
        """,
    )
    expect run_command("A-1 -d d.json -o page.pbm") == CommandResult { stderr: too_small("20.02") }
  })
}

test "a border that the page's edge could cut is refused" with scenarios {
  with_tool(() => {
    write_file(
      "d.json",
      """
        \{"printer": \{"dpi": 72, "min_line": 0.35}, "page": \{"width": 210, "height": 297},
         "border": \{"margin": 0, "width": 20}}
        """,
    )
    expect run_command("A-1 -d d.json")
      == refusal("d.json: the page's edge could cut the border's lines, so move it a pixel in")
  })
}

test "a design with a misspelled name is refused" with scenarios {
  with_tool(() => {
    write_file(
      "d.json",
      """
        \{"printer": \{"dpi": 127, "min_line": 0.1}, "page": \{"width": 2, "height": 2},
         "texts": [\{"x": 0.4, "y": 0.4, "width": 1, "height": 1}]}
        """,
    )
    expect run_command("A-1 -d d.json")
      == refusal("d.json: line 2: texts isn't allowed here. Did you mean text?")
  })
}

test "an emblem's area needs a whole picture, even on a page with no lines" with scenarios {
  with_tool(() => {
    write_file(
      "d.json",
      """
        \{"printer": \{"dpi": 127, "min_line": 0.1}, "page": \{"width": 2, "height": 2},
         "emblem": \{"x": 0.4, "y": 0.4, "width": 1, "height": 1}}
        """,
    )
    expect run_command("A-1 -d d.json")
      == refusal("the design has an emblem, so --emblem has to name its picture")
    write_file("e.pgm", "P2 2 2 1 0 1 0\n")
    expect run_command("A-1 -d d.json -e e.pgm") == refusal("e.pgm: it ends before its last pixel")
  })
}

test "a register's PDF that can't be saved is reported once, with the reason" with scenarios {
  with_tool(() => {
    write_file("d.json", small)
    write_file("r.txt", "A-1\nB-2\n")
    reason = `"missing/job.pdf": no such file or folder`
    expect run_command("--register r.txt -d d.json -o missing/job.pdf")
      == CommandResult { exit_code: 3, stderr: "guilloche: the page wasn't written: {reason}\n" }
  })
}
