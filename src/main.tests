// These tests run the real main on a simulated machine. They try its options and input files, and
// those in command/ use the same helpers for the rest.
import server/scenarios { CommandResult, read_file_bytes, run_command, write_file }

const blank = `{"printer": {"dpi": 254, "min_line": 0.1}, "page": {"width": 1.2, "height": 2}}`

pub const small = `{"printer": {"dpi": 254, "min_line": 0.1}, "page": {"width": 1.2, "height": 1}}`

// Its pitch is nine pixels and its radius ten pitches, so it's drawn with two warnings.
pub const seal = """
  \{"printer": \{"dpi": 254, "min_line": 0.1}, "page": \{"width": 20, "height": 20},
   "rosettes": [\{"x": 10, "y": 10, "radius": 9}],
   "emblem": \{"x": 5, "y": 5, "width": 10, "height": 10}}
  """

pub fn too_fine(dpi: Int) -> Text {
  "guilloche: warning: the pitch is too fine for this printer, so lines may run together below "
    + "{dpi} dpi\n"
}

pub fn too_small(millimeters: Str) -> Text {
  "guilloche: warning: the linework is too small, so two numbers may look alike unless the "
    + "border's width or a rosette's radius is at least {millimeters} mm\n"
}

pub const seal_warnings = too_fine(283) + too_small("18")

pub fn with_tool(scene: fn()) {
  scenarios.run(
    main,
    autostart: false,
    files: [
      ("blank.json", blank),
      ("bad.json", "[]"),
      ("third.json", blank.replace(`{"printer"`, `{"edition": 3, "printer"`)),
      ("seal.json", seal),
      ("white.pgm", "P2 1 1 1 1"),
      ("black.pgm", "P2 1 1 1 0"),
    ],
    scene,
  )
}

pub fn refusal(message: Str) -> CommandResult {
  CommandResult { exit_code: 2, stderr: "guilloche: {message}\n" }
}

pub fn page_for(arguments: Str) -> List<u8> {
  expect run_command("{arguments} -o page") == CommandResult { stderr: seal_warnings }
  read_file_bytes("page") else panic("the page was saved")
}

type Screen { shown: Text = "" }

Screen is Stderr {
  fn write(edit self, bytes: [u8]) -> Stderr.write {
    @shown.add(bytes.utf8_lossy())
    :done
  }
}

// Returns what the command would warn of, without the time that it takes to draw a page.
pub fn warnings_shown(design: Design) -> Text {
  var screen = Screen {}
  with Stderr = edit screen { warn_about(design) }
  screen.shown
}

test "a design with no ornaments gives a blank page" with scenarios {
  with_tool(() => {
    expected = "P4\n12 20\n" + "\0".repeat(2 * 20)
    expect run_command("A-1 -d blank.json") == CommandResult { stdout: expected }
    expect run_command("A-1 -d blank.json -o page --strip-rows {each(1, 3, 20, 21)}")
      == CommandResult {}
    expect read_file_bytes("page") == copy expected.bytes
  })
}

test "the number and the emblem each change the page, and nothing else does" with scenarios {
  with_tool(() => {
    page = page_for("A-1 -d seal.json -e black.pgm")
    expect page_for("A-1 -d seal.json -e black.pgm --strip-rows 7") == page
    expect page_for("A-2 -d seal.json -e black.pgm") != page
    expect page_for("A-1 -d seal.json -e white.pgm") != page
  })
}

test "bad input is refused before anything is written" with scenarios {
  with_tool(() => {
    expect run_command("A-1 -d x -o page") == refusal(`"x": no such file or folder`)
    expect run_command("A-1 -d bad.json -o page") == refusal("bad.json: must be an object")
    expect run_command("A-1 -d third.json -o page")
      == refusal(`third.json: "edition": must be 1 to 2`)
    expect run_command("A-1 -d blank.json -o page --strip-rows 0").exit_code == 2
    expect read_file_bytes("page") is none
    expect run_command("A-1 -d blank.json -o ./blank.json")
      == refusal("--out would overwrite the input blank.json")
  })
}

test "an option that's given twice is refused, under either name and whatever its value"
    with scenarios {
  with_tool(() => {
    (arguments, option) = each(
      ("--register a.txt --register b.txt -d blank.json", "--register"),
      ("--register a.txt -d blank.json --register=a.txt", "--register"),
      ("A -d blank.json --design blank.json", "--design"),
      ("A -d blank.json -dblank.json", "--design"),
      ("A -d seal.json --emblem black.pgm -e white.pgm", "--emblem"),
      ("A -d blank.json -o page --out other", "--out"),
      ("A -d blank.json -o page --format pdf --format pdf", "--format"),
      ("A -d blank.json -o page --strip-rows 96 --strip-rows 96", "--strip-rows"),
    )

    write_file("a.txt", "A-1\n")
    write_file("b.txt", "B-2\n")
    expect run_command(arguments) == refusal("{option} was given twice (see --help)")
    expect read_file_bytes("page") is none and read_file_bytes("other") is none
  })
}

test "a design with a misspelled name is refused" with scenarios {
  with_tool(() => {
    write_file(
      "d.json",
      """
        \{"printer": \{"dpi": 127, "min_line": 0.1}, "page": \{"width": 2, "height": 2},
         "texts": [\{"x": 0.4, "y": 0.4, "width": 1, "height": 1}]}
        """,
    )
    expect run_command("A-1 -d d.json")
      == refusal("d.json: line 2: texts isn't allowed here. Did you mean text?")
  })
}

test "a border that the page's edge could cut is refused" with scenarios {
  with_tool(() => {
    write_file(
      "d.json",
      """
        \{"printer": \{"dpi": 72, "min_line": 0.35}, "page": \{"width": 210, "height": 297},
         "border": \{"margin": 0, "width": 20}}
        """,
    )
    expect run_command("A-1 -d d.json")
      == refusal("d.json: the page's edge could cut the border's lines, so move it a pixel in")
  })
}

test "an emblem needs both a picture and an area" with scenarios {
  with_tool(() => {
    expect run_command("A-1 -d seal.json")
      == refusal("the design has an emblem, so --emblem has to name its picture")
    expect run_command("A-1 -d blank.json -e black.pgm")
      == refusal("the design has no area for an emblem")
    expect run_command("A-1 -d seal.json -e bad.json")
      == refusal("bad.json: it isn't a PGM picture, which starts with P5 or P2")
    expect run_command("A-1 -d seal.json -e black.pgm -o black.pgm")
      == refusal("--out would overwrite the input black.pgm")
  })
}

test "an emblem's area needs a whole picture, even on a page with no lines" with scenarios {
  with_tool(() => {
    write_file(
      "d.json",
      """
        \{"printer": \{"dpi": 127, "min_line": 0.1}, "page": \{"width": 2, "height": 2},
         "emblem": \{"x": 0.4, "y": 0.4, "width": 1, "height": 1}}
        """,
    )
    expect run_command("A-1 -d d.json")
      == refusal("the design has an emblem, so --emblem has to name its picture")
    write_file("e.pgm", "P2 2 2 1 0 1 0\n")
    expect run_command("A-1 -d d.json -e e.pgm") == refusal("e.pgm: it ends before its last pixel")
  })
}
