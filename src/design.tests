// Returns what's wrong with a design of a 100 by 50 mm page that has these other members.
fn complaint(members: Str) -> Text {
  start = `{"printer": {"dpi": 600, "min_line": 0.05}, "page": {"width": 100, "height": 50}`
  _ = parse(start + members + "}") catch e { return "{e}" }
  "accepted"
}

test "a misspelled name is refused" {
  expect complaint("") == "accepted"
  expect complaint(`, "texts": []`) == "line 1: the name at column 83 isn't allowed here"
}

test "the printer has to state its minimum line" {
  expect parse(`{"printer": {"dpi": 600}, "page": {"width": 100, "height": 50}}`) fails _
}

test "a page's size is rounded to the nearest pixel" {
  printer = Printer { dpi: 300, min_line: 0.1 }
  expect (printer.pixels(297), printer.pixels(210), printer.pixels(25.4)) == (3508, 2480, 300)
  expect Printer { dpi: 12_800, min_line: 0.1 }.pixels(2000) < 1 << 20
}
