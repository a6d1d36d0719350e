// No printed ink is thinner than the printer's minimum.
import random
import ../design { Design, Edition }
import ../geometry { Rect, Stroke }
import ../pen { Pen }
import ../plain
import ../plate { Bitmap, Plate }
import ../printer { Printer }
import ../samples {
  FewRows, Label, any_design, any_emblem, checkered, is_drawable, microns, small_design,
  with_labels,
}

// Calls `visit` with each pixel that a disc overlaps, for as long as it returns true. The disc's
// center and radius are in quarter pixels.
fn all_of_disc(x: Int, y: Int, radius: F64, visit: fn(Int, Int) -> Bool) -> Bool {
  reach = radius.to_int_clamped(0, 1000) / 4 + 1
  for row in y / 4 - reach..=y / 4 + reach {
    for column in x / 4 - reach..=x / 4 + reach {
      (dx, dy) = (x - x.clamp(4 * column, 4 * column + 4), y - y.clamp(4 * row, 4 * row + 4))
      if F64(dx * dx + dy * dy) < radius * radius and not visit(column, row) { return false }
    }
  }

  true
}

// Judges the bits alone. It counts the inked pixels of a window that no solid disc can reach, of
// this width in pixels. The discs' centers are tried a quarter pixel apart, and the radii allow for
// that.
fn slivers_in(page: Bitmap, window: Rect, width: F64) -> Int {
  var unreached = page.ink_in(window)
  margin = width.to_int_clamped(0, 1000) / 2 + 2
  for y in 4 * max(window.top - margin, 0)..4 * (window.bottom + margin) {
    for x in 4 * max(window.left - margin, 0)..4 * (window.right + margin) {
      if not page.has_ink(x / 4, y / 4) { continue }
      if not all_of_disc(x, y, 2.0 * width - 0.71, (column, row) => page.has_ink(column, row)) {
        continue
      }

      _ = all_of_disc(x, y, 2.0 * width + 0.78, (column, row) => {
        _ = unreached.swap_remove((column, row))
        true
      })
    }
  }

  unreached.size
}

// Counts them over a whole page of `small_design`, whose minimum is three pixels.
fn slivers(page: Bitmap) -> Int {
  slivers_in(page, Rect { left: 0, top: 0, right: page.width, bottom: page.height }, 3.0)
}

test "the search for slivers finds lines that are too thin" {
  design = Design { ..small_design(1), printer: Printer { dpi: 254, min_line: 0.15 } }
  expect slivers(Bitmap.of(Plate.new("A-1", design, 64))) > 1000

  // At twelve pixels, it notices a pen that's a sixth too thin.
  fine = Design { ..small_design(1), printer: Printer { dpi: 1016, min_line: 0.25 } }
  page = Bitmap.of(Plate.new("A-1", fine, 64))
  window = Rect { left: 100, top: 760, right: 180, bottom: 840 }
  expect slivers_in(page, window, 10.0) == 0 and slivers_in(page, window, 12.0) > 20
}

test "no ink is thinner than the printer's minimum, even where lines are cut" {
  design = with_labels(each(1, 2), [
    Label { x: 33, y: 20, width: 200, height: 90 },
    Label { x: 150, y: 201, width: 0, height: 255 },
  ])

  emblem = checkered(each(0, 0x5A5A), design)
  expect slivers(Bitmap.of(Plate.new(each("A-1", "A-2", "A-3"), design, 64, emblem))) == 0
}

// Returns small windows on a few strokes, and on places where a line ends, with one that's next to
// each text area.
fn windows(design: Design, strokes: [Stroke], edit rng: random.Rng) -> List<Rect> {
  starts = Set.of(strokes.map(stroke => (stroke.from.x, stroke.from.y)))
  ends = strokes.filter(stroke => not starts.has((stroke.to.x, stroke.to.y)))
  var chosen =
    [strokes, strokes, ends[..], ends[..]].filter_map(some_strokes => rng.choice(some_strokes))
  for area in design.text.map(area => area.pixels(design.printer)) {
    if rng.choice(ends.filter(end => end.bounds().grown(2).overlaps(area))) is some(end) {
      chosen.push(end)
    }
  }

  chosen.map(stroke => Stroke { ..stroke, from: stroke.to }.bounds().grown(12))
}

test "no ink is thinner than the minimum in any design whose lines the printer widens" (
  edition: Edition,
  number: Text,
  seed: u32,
  rows: FewRows,
) {
  var rng = random.new(seed), design = any_design(edition, edit rng)
  design.lines.hairline = 0.001
  design.printer.min_line =
    microns(rng.between(design.lines.swell.units / 2, design.lines.swell.units - 1))
  expect is_drawable(design)
  emblem = any_emblem(design, edit rng)
  page = Bitmap.of(Plate.new(number, design, rows, emblem))
  width = F64(design.printer.min_line) / 25.4 * F64(design.printer.dpi)
  for window in windows(design, plain.strokes(number, design, Pen.new(design, emblem)), edit rng) {
    expect not page.ink_in(window).is_empty()
    expect slivers_in(page, window, width) == 0
  }
}
