// Returns what's wrong with a design of a 100 by 50 mm page that has these other members.
fn complaint(members: Str) -> Text {
  start = `{"printer": {"dpi": 600, "min_line": 0.05}, "page": {"width": 100, "height": 50}`
  _ = parse_design(start + members + "}") catch e { return "{e}" }
  "accepted"
}

test "a misspelled name is refused" {
  expect complaint("") == "accepted"
  expect complaint(`, "texts": []`) == "line 1: texts isn't allowed here. Did you mean text?"
}

test "the edition is 1 or 2, and 1 if it's left out" {
  start = `{"printer": {"dpi": 600, "min_line": 0.05}, "page": {"width": 100, "height": 50}`
  expect parse_design(start + "}").edition == 1
  expect parse_design(start + `, "edition": 1}`).edition == 1
  expect parse_design(start + `, "edition": 2}`).edition == 2
  other = each("0", "3", "-1", "1.5", "1e99", `"2"`, "null", "true", "[2]", "\{}")
  expect complaint(`, "edition": ` + other).contains("edition")
}

test "the printer has to state its minimum line" {
  expect parse_design(`{"printer": {"dpi": 600}, "page": {"width": 100, "height": 50}}`) fails _
}

test "a text area has to be on the page" {
  expect complaint(`, "text": [{"x": 90, "y": 40, "width": 10, "height": 10}]`) == "accepted"
  expect complaint(`, "text": [{"x": 90, "y": 40, "width": 10, "height": 10.001}]`)
    == "text area 1 runs off the page"
}

test "a rosette has to be on the page, with room for a band" {
  expect complaint(`, "rosettes": [{"x": 75, "y": 25, "radius": 25}]`) == "accepted"
  expect complaint(`, "rosettes": [{"x": 75.001, "y": 25, "radius": 25}]`)
    == "rosette 1 runs off the page"
  expect complaint(`, "rosettes": [{"x": 9, "y": 9, "radius": 6.3}, {"x": 9, "y": 9, "radius": 6}]`)
    == "the radius of rosette 2 is under 7 pitches"
}

test "a border has to fit, with room for a band" {
  expect complaint(`, "border": {"margin": 4, "width": 12}`) == "accepted"
  expect complaint(`, "border": {"margin": 4.1, "width": 12}`)
    == "the border doesn't fit on the page"
  expect complaint(`, "border": {"margin": 4, "width": 6}`)
    == "the border is narrower than 7 pitches"
}

test "the widest lines need a little room at the page's edge" {
  lines = `, "lines": {"hairline": 0.45, "gap": 0}`
  expect complaint(`, "border": {"margin": 0, "width": 12}`) == "accepted"
  expect complaint(lines + `, "border": {"margin": 0, "width": 12}`)
    == "the page's edge could cut the border's lines, so move it a pixel in"
  expect complaint(lines + `, "rosettes": [{"x": 50, "y": 20, "radius": 20}]`)
    == "the page's edge could cut rosette 1's lines, so move it a pixel in"
  expect complaint(lines + `, "rosettes": [{"x": 50, "y": 20.043, "radius": 20}]`) == "accepted"
}

test "lines that would run together are refused, even if it's the printer that widens them" {
  expect complaint(`, "lines": {"hairline": 0.01, "gap": 0.15, "pitch": 0.4}`) == "accepted"
  expect complaint(`, "lines": {"hairline": 0.01, "gap": 0.151, "pitch": 0.4}`)
    == "the widest line and a gap don't fit in half the pitch"
}

test "an emblem has to be on the page, with lines that can swell" {
  emblem = `, "emblem": {"x": 60, "y": 10, "width": 40, "height": 40}`
  expect complaint(emblem) == "accepted"
  expect complaint(emblem.replace("60", "61")) == "the emblem runs off the page"
  expect complaint(emblem + `, "lines": {"hairline": 0.01, "swell": 0.05}`)
    == "the swell is no wider than the thinnest line, so the emblem wouldn't show"
  expect complaint(emblem + `, "lines": {"swell": 0.371}`)
    == "the widest line and a gap don't fit in half the pitch"
}

// The second text area has this frame.
fn frame_complaint(frame: Str, x: Str = "20", y: Str = "20") -> Text {
  first = `{"x": 1, "y": 1, "width": 1, "height": 1}`
  second = "\{\"x\": {x}, \"y\": {y}, \"width\": 10, \"height\": 10, \"frame\": {frame}}"
  complaint(", \"text\": [{first}, {second}]")
}

test "a frame is a number from 0.001 to 10" {
  expect frame_complaint(each("0.001", "0.25", "10")) == "accepted"
  other = each("0", "-1", "0.0009", "10.001", "1e99", `"0.25"`, "null", "true", "[1]", "\{}")
  expect frame_complaint(other).contains("text[1].frame")
}

test "of two mistakes in a text area, the one that's written first is reported" {
  expect complaint(`, "text": [{"x": -1, "frame": 0}]`).starts_with(`"text[0].x"`)
  expect complaint(`, "text": [{"frame": 0, "x": -1}]`).starts_with(`"text[0].frame"`)
}

test "the emblem's area can't have a frame" {
  emblem = `, "emblem": {"x": 20, "y": 20, "width": 10, "height": 10, "frame": `
  expect complaint(emblem + each("0.2}", "null}"))
    == `"emblem": line 1: the name at column 139 isn't allowed here`
}

// At 600 dpi, 0.254 mm is six pixels, and the page's pixels end at 99.991 and 49.995 mm.
test "a frame may reach the page's first and last pixels, and no further" {
  off_page = "the frame of text area 2 runs off the page"
  expect frame_complaint("0.254", "0.254", "0.254") == "accepted"
  expect frame_complaint("0.254", "89.737", "39.741") == "accepted"
  expect frame_complaint("0.254", x: each("0.253", "89.738", "95")) == off_page
  expect frame_complaint("0.254", y: each("0.253", "39.742")) == off_page

  // The printer's minimum widens this one from one pixel to two.
  expect frame_complaint("0.001", x: "0.085") == "accepted"
  expect frame_complaint("0.001", x: "0.084") == off_page
}
