// How a plate is drawn in strips. The tests in pages/ use these helpers to judge what's drawn.
import random
import ./design { Edition }
import ./geometry { Stroke }
import ./plain
import ./samples {
  FewRows, Label, any_design, any_emblem, checkered, is_drawable, small_design, with_labels,
}
import ./strip { row_bytes }

pub data Bitmap { width: Size, height: Size, bytes: List<u8> }

pub fn Bitmap.has_ink(self, x: Int, y: Int) -> Bool {
  0 <= x < @width
    and 0 <= y < @height
    and @bytes[y * row_bytes(@width) + x / 8] & (u8(0x80) >> (x % 8)) != 0
}

pub fn Bitmap.ink_in(self, window: Rect) -> Set<(Int, Int)> {
  var inked = Set<(Int, Int)>()
  for y in window.top..window.bottom {
    for x in window.left..window.right {
      if @has_ink(x, y) { inked.add((x, y)) }
    }
  }

  inked
}

pub fn Bitmap.of(plate: Plate) -> Bitmap {
  var strip = Strip.new(plate.width, 0, 0), tracer = Tracer.new()
  var bytes = List<u8>(), scratch = List<u8>()
  for index in 0..plate.strip_count() {
    plate.draw(index, edit strip, edit tracer, () => {})
    strip.print(edit scratch, rows => bytes.extend(rows))
  }

  Bitmap { width: plate.width, height: plate.height, bytes }
}

pub fn courses_of(plate: Plate) -> List<Course> { plate.bands.map(((course, _)) => copy course) }

// Traces each of a strip's pieces in the plain way.
pub fn traced(plate: Plate, strip: Int) -> List<List<Stroke>> {
  var all = List<List<Stroke>>()
  for (course, pieces) in plate.bands {
    for piece in pieces.allowed.pieces_in(strip) + pieces.doubtful.pieces_in(strip) {
      var strokes = List<Stroke>()
      phases = course.phases(piece)
      plate.pen.trace(course.band, piece.slot, phases.start, phases.end, edit strokes)
      all.push(strokes)
    }
  }

  all
}

test "strips of any height give the page that drawing everything at once does" (
  edition: Edition,
  number: Text,
  squares: u16,
  strip_rows: FewRows,
) {
  plate =
    Plate.new(number, small_design(edition), strip_rows, checkered(squares, small_design(edition)))
  whole = plain.drawn(
    plain.strokes(number, small_design(edition), plate.pen),
    plate.width,
    0,
    plate.height,
  )
  expect whole.count(byte => byte != 0) > 4000
  expect Bitmap.of(plate).bytes == whole
}

test "any design gets the plain version's bits, and none in its text" (
  edition: Edition,
  number: Text,
  seed: u32,
  rows: FewRows,
) {
  var rng = random.new(seed)
  design = any_design(edition, edit rng)
  expect is_drawable(design)
  plate = Plate.new(number, design, rows, any_emblem(design, edit rng))
  page = Bitmap.of(plate)
  expect page.bytes
    == plain.drawn(plain.strokes(number, design, plate.pen), plate.width, 0, plate.height)
  for area in design.text.map(area => area.pixels(design.printer)) {
    for y in area.top..area.bottom {
      for x in area.left..area.right { expect not page.has_ink(x, y) }
    }
  }
}

fn in_order(strokes: [Stroke]) -> List<(Int, Int, Int, Int)> {
  strokes.map(stroke => (stroke.from.x, stroke.from.y, stroke.to.x, stroke.to.y)).sorted()
}

test "a strip traces just the pieces that reach it" (
  edition: Edition,
  number: Text,
  row: u8,
  rows: FewRows,
) {
  plate = Plate.new(number, small_design(edition), rows)
  top = row / rows * rows
  strip = Rect { left: 0, top, right: plate.width, bottom: top + rows }
  pieces = traced(plate, row / rows)
  expect pieces.all(strokes => strokes.any(stroke => stroke.bounds().overlaps(strip)))
  [given, needed] = [pieces.flatten(), plain.strokes(number, small_design(edition), plate.pen)].map(
    strokes => in_order(strokes.filter(stroke => stroke.bounds().overlaps(strip)))
  ) else never
  expect given == needed
}

test "a strip traces just the pieces that reach it, even next to text and over an emblem" (
  edition: Edition,
  number: Text,
  seed: u32,
  rows: FewRows,
) {
  var rng = random.new(seed)
  design = any_design(edition, edit rng)
  plate = Plate.new(number, design, rows, any_emblem(design, edit rng))
  all = plain.strokes(number, design, plate.pen)
  edges = design.text.map(area => area.pixels(design.printer).top) + [rng.below(plate.height)]
  for index in edges.map(row => row / rows) {
    strip = Rect { left: 0, top: index * rows, right: plate.width, bottom: (index + 1) * rows }
    pieces = traced(plate, index)
    [given, needed] = [pieces.flatten(), all].map(strokes => {
      in_order(strokes.filter(stroke => stroke.bounds().overlaps(strip)))
    }) else never

    expect given == needed

    // A stroke is filed by the larger of its two radii, which only one of its ends has.
    near = strip.grown(
      (design.printer.pen_radius(design.lines.swell) - plate.pen.thin).ceil_div(geometry.pixel)
    )
    expect pieces.all(strokes => strokes.any(stroke => stroke.bounds().overlaps(near)))
  }
}

test "a tracer keeps out of the text even if its pieces were never judged" (
  edition: Edition,
  number: Text,
  squares: u16,
  labels: List<Label>,
) {
  design = Design { ..with_labels(edition, labels), border: none }
  plate = Plate.new(number, design, 64, checkered(squares, design))
  var strip = Strip.new(plate.width, 0, plate.height), tracer = Tracer.new()
  for (course, _) in plate.bands {
    var pieces = List<Piece>()
    for slot in 0..course.stretches.lobes {
      for stretch in 0..course.stretches.per_lobe {
        (first, end) = course.steps(slot, stretch)
        for step in first..end {
          pieces.push(Piece {
            slot: u16(slot),
            first_step: u16(step),
            steps: 1,
            stretch: u8(stretch),
          })
        }
      }
    }

    tracer.draw(plate.pen, course, pieces, edit strip, () => {})
  }

  var bytes = List<u8>(), scratch = List<u8>()
  strip.print(edit scratch, rows => bytes.extend(rows))
  expect bytes == Bitmap.of(plate).bytes
}
