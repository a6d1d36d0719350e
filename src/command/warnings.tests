// The warnings, in the order that they're shown, and then all of them together.
import json
import server/scenarios { CommandResult, read_file_bytes, run_command, write_file }
import ../design { Area, Border, Design, Lines, Page, Rosette }
import ../lengths { Extent, Millimeters, Pitch }
import ../main { seal, seal_warnings, too_fine, too_small, warnings_shown, with_tool }
import ../pdf
import ../printer { Dpi, Printer }

const blot = """
  \{"printer": \{"dpi": 72, "min_line": 0.02}, "page": \{"width": 4, "height": 4},
   "lines": \{"pitch": 0.2, "hairline": 0.02, "gap": 0.02},
   "rosettes": [\{"x": 2, "y": 2, "radius": 1.4}],
   "text": [\{"x": 0, "y": 0, "width": 4, "height": 4}]}
  """

const blot_warnings = too_fine(1270) + too_small("4")

test "a page that's too fine for its printer is drawn with a warning" with scenarios {
  with_tool(() => {
    write_file("blot.json", blot.replace(`{"printer"`, "\{\"edition\": {each(1, 2)}, \"printer\""))
    page = "P4\n11 11\n" + "\0".repeat(2 * 11)
    expect run_command("A -d blot.json") == CommandResult { stdout: page, stderr: blot_warnings }
    expect run_command("A -d blot.json -o page") == CommandResult { stderr: blot_warnings }
    expect read_file_bytes("page") == copy page.bytes
  })
}

type Ornament = nothing | border | rosette

// Returns what's written to standard error for the smallest ornament that has this pitch, before
// the warning that it's too small.
fn stderr_for(pitch: Pitch, dpi: Dpi, ornament: Ornament) -> Text {
  (size, side) = (pitch * 7, pitch * 30)
  write_file("fine.json", json.encode(Design {
    printer: Printer { dpi, min_line: 0.001 },
    page: Page { width: side, height: side },
    lines: Lines { pitch, hairline: 0.001, gap: 0.001 },
    border: if ornament is :border { Border { margin: pitch * 2, width: size } } else { none },
    rosettes: if ornament is :rosette {
      [Rosette { x: pitch * 14, y: pitch * 14, radius: size }]
    } else {
      []
    },
  }))

  result = run_command("A -d fine.json -o page")
  expect result.exit_code == 0 and read_file_bytes("page") is not none
  if ornament is :nothing { return result.stderr }

  last = too_small("{F64(pitch.units) / 50.0}")
  result.stderr.strip_suffix(last) else panic("an ornament of seven pitches is too small")
}

test "the too fine warning stops at exactly ten pixels to the pitch" with scenarios {
  with_tool(() => {
    expect stderr_for(0.9, 282, :rosette) == too_fine(283)
    expect stderr_for(0.9, 283, :rosette) == ""
    expect stderr_for(0.254, 999, :border) == too_fine(1000)
    expect stderr_for(0.254, 1000, :border) == ""
  })
}

// Any coarser pitch is ten pixels even at 72 dpi.
type FinePitch = Int where 200 <= it <= 3600

test "any ornament warns under ten pixels to the pitch, and names the lowest dpi that doesn't" (
  microns: FinePitch,
  below: u8,
  ornament: Ornament,
) with scenarios {
  var enough = 72
  while microns * enough < 10 * 25_400 { enough += 1 }
  (pitch, dpi) = (Millimeters.units(microns), max(enough - 1 - below, 72))
  with_tool(() => {
    expect stderr_for(pitch, enough, ornament) == ""
    expect stderr_for(pitch, dpi, ornament)
      == if dpi < enough and ornament is not :nothing { too_fine(enough) } else { "" }
  })
}

test "a seal that two licenses share is drawn, with a warning that it's too small" with scenarios {
  with_tool(() => {
    write_file(
      "d.json",
      """
        \{"edition": 2, "printer": \{"dpi": 2400, "min_line": 0.05},
         "page": \{"width": 18, "height": 18}, "rosettes": [\{"x": 9, "y": 9, "radius": 8}]}
        """,
    )
    warned = CommandResult { stderr: too_small("18") }
    expect run_command("LIC-2027-16404 -d d.json -o seal.pbm") == warned
    expect run_command("LIC-2027-42784 -d d.json -o twin.pbm") == warned
    expect read_file_bytes("seal.pbm") is some(page) and read_file_bytes("twin.pbm") == page
  })
}

test "a border that's a micron short of twenty pitches is too small" with scenarios {
  with_tool(() => {
    write_file(
      "d.json",
      """
        \{"printer": \{"dpi": 300, "min_line": 0.05}, "page": \{"width": 90, "height": 80},
         "lines": \{"pitch": 1.001}, "border": \{"margin": 3, "width": 20.019}}
        """,
    )
    expect run_command("A-1 -d d.json -o page.pbm") == CommandResult { stderr: too_small("20.02") }
  })
}

// An ornament's width or radius, on either side of twenty pitches.
table Girth | pitches: Int | microns: Int | is_enough: Bool {
  least     | 7            | 0            | false
  nearly    | 20           | -1           | false
  just      | 20           | 0            | true
  more      | 21           | 0            | true
}

fn Girth.at(self, pitch: Pitch) -> Extent { pitch * @pitches + Millimeters.units(@microns) }

test "any design with lines warns once unless its border or a rosette reaches twenty pitches"
    with scenarios {
  (microns, dpi, length) = each((200, 1270, "4"), (1001, 254, "20.02"))
  pitch = Millimeters.units(microns)
  border: Girth? = each(none, :nearly, :just, :more)
  rosettes: List<Girth> = each([], [:nearly, :least], [:least, :just], [:more, :least])
  layout = Design {
    printer: Printer { dpi: 72, min_line: 0.001 },
    page: Page { width: pitch * 80, height: pitch * 80 },
    lines: Lines { pitch, hairline: 0.001, gap: 0 },
    border: border.map(girth => Border { margin: pitch * 3, width: girth.at(pitch) }),
    rosettes: rosettes.map(girth => {
      Rosette { x: pitch * 40, y: pitch * 40, radius: girth.at(pitch) }
    }),
  }

  var girths = copy rosettes
  if border is some(girth) { girths.push(girth) }
  is_too_small = not girths.is_empty() and not girths.any(girth => girth.is_enough)
  expected = if is_too_small { too_small(length) } else { "" }
  with_tool(() => {
    write_file("d.json", json.encode(layout))
    write_file("r.txt", "A\nB\n")
    expect run_command("--register r.txt -d d.json -o page")
      == CommandResult { stderr: (if girths.is_empty() { "" } else { too_fine(dpi) }) + expected }
    expect read_file_bytes("page") is not none
  })
}

const no_lines = "guilloche: warning: there are no lines in the emblem's area, so it won't show\n"

test "an emblem that's beside the linework gets a warning" with scenarios {
  with_tool(() => {
    write_file(
      "d.json",
      """
        \{"edition": 2, "printer": \{"dpi": 600, "min_line": 0.05},
         "page": \{"width": 60, "height": 60}, "rosettes": [\{"x": 22, "y": 22, "radius": 20}],
         "emblem": \{"x": 34, "y": 38, "width": 20, "height": 20}}
        """,
    )
    warned = CommandResult { stderr: no_lines }
    expect run_command("A-1 -d d.json -e black.pgm -o page.pbm") == warned
    expect run_command("A-1 -d d.json -e white.pgm -o white.pbm") == warned
    expect read_file_bytes("page.pbm") is some(page) and read_file_bytes("white.pbm") == page
  })
}

// Its corners' arcs have radii of 35 and 15, so they pass through whole millimeters, as the
// rosettes' circles do.
const ornate = Design {
  printer: Printer { dpi: 2400, min_line: 0.05 },
  page: Page { width: 90, height: 80 },
  border: Border { margin: 3, width: 20 },
  rosettes: [Rosette { x: 10, y: 10, radius: 10 }, Rosette { x: 50, y: 40, radius: 10 }],
}

// Whether a point is inside one of that design's ornaments, and not just on its edge.
fn is_ornate_at(x: Int, y: Int) -> Bool {
  (right, down) = ((x - 45).abs(), (y - 40).abs())
  is_on_border = if right <= 7 {
    17 < down < 37
  } else if down <= 2 {
    22 < right < 42
  } else {
    15 * 15 < (right - 7).pow(2) + (down - 2).pow(2) < 35 * 35
  }

  is_on_border or (x - 10).pow(2) + (y - 10).pow(2) < 100 or (x - 50).pow(2) + (y - 40).pow(2) < 100
}

test "wherever the emblem's area is, there's a warning just if none of it is in an ornament" {
  (width, height) = each((1, 1), (3, 8), (12, 20), (90, 2), (1, 80), (90, 80))
  for left in 0..=90 - width {
    for top in 0..=80 - height {
      var has_lines = false
      for x in left..=left + width {
        for y in top..=top + height { has_lines = has_lines or is_ornate_at(x, y) }
      }

      area = Area {
        x: Millimeters(left),
        y: Millimeters(top),
        width: Millimeters(width),
        height: Millimeters(height),
      }

      expect warnings_shown(Design { ..ornate, emblem: area })
        == if has_lines { "" } else { no_lines }
    }
  }
}

test "a register that's too fine for its printer is drawn with each warning once" with scenarios {
  with_tool(() => {
    write_file("d.json", blot.replace(`{"printer"`, `{"edition": 2, "printer"`))
    write_file("r.txt", "A\nB\n")
    page = "P4\n11 11\n" + "\0".repeat(2 * 11)
    expect run_command("--register r.txt -d d.json --format pbm")
      == CommandResult { stdout: page + page, stderr: blot_warnings }
  })
}

test "a job gets each of the three warnings once, in order" with scenarios {
  with_tool(() => {
    corner = `"x": 0, "y": 0, "width": 3, "height": 3`
    write_file("d.json", seal.replace(`"x": 5, "y": 5, "width": 10, "height": 10`, corner))
    write_file("r.txt", "A\nB\n")
    expect run_command("--register r.txt -d d.json -e black.pgm -o job.pdf")
      == CommandResult { stderr: seal_warnings + no_lines }
    expect read_file_bytes("job.pdf").map(file => pdf.read_pages(file).size) == 2
  })
}
