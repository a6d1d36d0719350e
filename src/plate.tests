import random
import ./band { Band, Span }
import ./crossings { Crossings }
import ./first_edition
import ./chain { Chain }
import ./flaws
import ./geometry { Point, Stroke }
import ./lengths { Millimeters, Pitch, microns_per_inch }
import ./printer { Dpi, Printer }
import ./trig
import ./design { Area, Border, Edition, Lines, Page, Rosette, Ruling, TextArea }
import ./loupe
import ./outline
import ./plain
import ./pgm { Picture }
import ./samples { speckled }
import ./strip { Tray, row_bytes }

// At 254 dpi, a millimeter is ten pixels, and so the printer's minimum is three.
fn small_design(edition: Edition) -> Design {
  Design {
    edition,
    printer: Printer { dpi: 254, min_line: 0.3 },
    page: Page { width: 40.3, height: 40 },
    lines: Lines { hairline: 0.01, swell: 0.55, gap: 0.2, pitch: 1.5 },
    border: Border { margin: 0, width: 11 },
    rosettes: [Rosette { x: 20, y: 20, radius: 12 }],
  }
}

// Covers the page with four by four squares, each black or white.
fn checkered(squares: u16, design: Design) -> Emblem {
  darkness = List.filled_by(16, i => if (squares >> i) & 1 == 1 { u8(255) } else { 0 })
  area = Area { x: 0, y: 0, width: 40, height: 40 }
  Emblem.new(Picture { width: 4, height: 4, darkness }, area, design.printer)
}

type Tenths = Int where 0 <= it <= 300
data Label { x: Tenths, y: Tenths, width: u8, height: u8 }

// Text areas needn't begin or end on a pixel's edge.
fn with_labels(edition: Edition, labels: [Label]) -> Design {
  text = labels.first_items(4).map(label => TextArea {
    x: Millimeters.units(label.x * 97),
    y: Millimeters.units(label.y * 97),
    width: Millimeters.units(1000 + Int(label.width) * 31),
    height: Millimeters.units(1000 + Int(label.height) * 31),
  })

  Design { ..small_design(edition), text }
}

type Bitmap { width: Size, height: Size, bytes: List<u8> }

fn Plate.printed(self) -> Bitmap {
  var strip = Strip.new(@width, 0, 0), tracer = Tracer.new()
  var bytes = List<u8>(), scratch = List<u8>()
  for index in 0..@strip_count() {
    @draw(index, edit strip, edit tracer, () => {})
    strip.print(edit scratch, rows => bytes.extend(rows))
  }

  Bitmap { width: @width, height: @height, bytes }
}

fn Bitmap.has_ink(self, x: Int, y: Int) -> Bool {
  0 <= x < @width
    and 0 <= y < @height
    and @bytes[y * row_bytes(@width) + x / 8] & (u8(0x80) >> (x % 8)) != 0
}

fn Bitmap.ink_in(self, window: Rect) -> Set<(Int, Int)> {
  var inked = Set<(Int, Int)>()
  for y in window.top..window.bottom {
    for x in window.left..window.right {
      if @has_ink(x, y) { inked.add((x, y)) }
    }
  }

  inked
}

// Traces each of a strip's pieces in the plain way.
fn Plate.traced(self, strip: Int) -> List<List<Stroke>> {
  var all = List<List<Stroke>>()
  for (course, pieces) in @bands {
    for piece in pieces.allowed.pieces_in(strip) + pieces.doubtful.pieces_in(strip) {
      var strokes = List<Stroke>()
      phases = course.phases(piece)
      @pen.trace(course.band, piece.slot, phases.start, phases.end, edit strokes)
      all.push(strokes)
    }
  }

  all
}

type FewRows = Int where 1 <= it <= 500

test "strips of any height give the page that drawing everything at once does" (
  edition: Edition,
  number: Text,
  squares: u16,
  strip_rows: FewRows,
) {
  plate =
    Plate.new(number, small_design(edition), strip_rows, checkered(squares, small_design(edition)))
  whole = plain.drawn(
    plain.strokes(number, small_design(edition), plate.pen),
    plate.width,
    0,
    plate.height,
  )
  expect whole.count(byte => byte != 0) > 4000
  expect plate.printed().bytes == whole
}

// Returns a design that's a few hundred pixels a side, whose ornaments and text run into each
// other. Its printer often has to widen the hairline.
fn any_design(edition: Edition, edit rng: random.Rng) -> Design {
  pitch = rng.between(200, 200 << rng.below(7))
  [width, height] = [0, 0].map(_ => pitch * rng.between(25, 40)) else never
  dpi = (rng.between(2, 30) * microns_per_inch / pitch).clamp(72, 12_800)
  swell = rng.between(2, pitch / 2)
  text = List.filled_by(rng.below(4), _ => {
    area = any_area(width, height, edit rng)
    TextArea { x: area.x, y: area.y, width: area.width, height: area.height }
  })

  rosettes = List.filled_by(rng.below(4), _ => {
    radius = rng.between(7 * pitch, 12 * pitch)
    [x, y] =
      [width, height].map(side => rng.between(0, side).clamp(radius, side - radius)) else never
    Rosette { x: microns(x), y: microns(y), radius: microns(radius) }
  })

  Design {
    edition,
    printer: Printer {
      dpi,
      min_line: microns(if rng.below(4) == 0 { 1 } else { rng.between(1, swell - 1) }),
    },
    page: Page { width: microns(width), height: microns(height) },
    lines: Lines {
      hairline: microns(rng.between(1, swell - 1)),
      swell: microns(swell),
      gap: microns(rng.between(0, pitch / 2 - swell) * min(rng.below(5), 1)),
      pitch: microns(pitch),
    },
    border: Border { margin: microns(rng.below(2) * pitch / 8), width: microns(7 * pitch) },
    rosettes,
    emblem: any_area(width, height, edit rng),
    text,
  }
}

// The command refuses an ornament that the page's edge could cut, which is the last flaw that it
// looks for. These tests draw such designs too, since they try the pen at that edge.
fn is_drawable(design: Design) -> Bool {
  flaws.find(design) is none | some(:border_at_edge) | some(:rosette_at_edge(_))
}

fn microns(count: Int) -> Millimeters { Millimeters.units(count) }

fn any_area(page_width: Int, page_height: Int, edit rng: random.Rng) -> Area {
  (width, height) = (rng.between(1000, page_width), rng.between(1000, page_height / 2))
  (x, y) = (rng.between(0, page_width - width), rng.between(0, page_height - height))
  Area { x: microns(x), y: microns(y), width: microns(width), height: microns(height) }
}

fn any_emblem(design: Design, edit rng: random.Rng) -> Emblem {
  side = rng.between(1, 60)
  speckled(design, side, shades: 256, edit rng)
}

test "any design gets the plain version's bits, and none in its text" (
  edition: Edition,
  number: Text,
  seed: u32,
  rows: FewRows,
) {
  var rng = random.new(seed)
  design = any_design(edition, edit rng)
  expect is_drawable(design)
  plate = Plate.new(number, design, rows, any_emblem(design, edit rng))
  page = plate.printed()
  expect page.bytes
    == plain.drawn(plain.strokes(number, design, plate.pen), plate.width, 0, plate.height)
  for area in design.text.map(area => area.pixels(design.printer)) {
    for y in area.top..area.bottom {
      for x in area.left..area.right { expect not page.has_ink(x, y) }
    }
  }
}

// Returns text areas that are crowded together on `small_design`, most of them with a frame.
fn crowded_text(edit rng: random.Rng) -> List<TextArea> {
  (left, top) = (rng.between(2000, 25_000), rng.between(2000, 25_000))
  List.filled_by(rng.between(1, 8), _ => TextArea {
    x: microns(left + rng.below(8000)),
    y: microns(top + rng.below(8000)),
    width: microns(rng.between(1000, 5000)),
    height: microns(rng.between(1000, 5000)),
    frame: if rng.below(4) == 0 { none } else { Ruling { width: microns(rng.between(1, 2000)) } },
  })
}

test "frames add the plain version's ink to the page without them, and none in its text" (
  edition: Edition,
  number: Text,
  squares: u16,
  seed: u32,
  rows: FewRows,
) {
  var rng = random.new(seed), design = small_design(edition)
  design.printer = Printer { dpi: rng.between(100, 300), min_line: microns(rng.between(1, 500)) }
  design.text = crowded_text(edit rng)
  expect is_drawable(design)
  unframed = Design { ..design, text: design.text.map(area => TextArea { ..area, frame: none }) }
  var expected = Plate.new(number, unframed, 64, checkered(squares, design)).printed()
  plain.add_frames(design, expected.width, edit expected.bytes)

  page = Plate.new(number, design, rows, checkered(squares, design)).printed()
  expect page.bytes == expected.bytes
  for area in design.text { expect page.ink_in(area.pixels(design.printer)).is_empty() }
}

// Draws text areas on a blank page of 16 by 10 pixels, where the printer's minimum is two.
fn picture_of(text: List<TextArea>) -> Text {
  design = Design {
    printer: Printer { dpi: 127, min_line: 0.3 },
    page: Page { width: 3.2, height: 2 },
    text,
  }

  expect flaws.find(design) is none
  page = Plate.new("A-1", design, 3).printed()
  List
    .filled_by(page.height, y => {
      List.filled_by(page.width, x => if page.has_ink(x, y) { "#" } else { "." }).join("")
    })
    .join("\n")
}

test "a frame is widened to the printer's minimum, and stops at other text with no sliver" {
  framed = TextArea { x: 0.4, y: 0.4, width: 1, height: 1, frame: Ruling { width: 0.001 } }
  expect picture_of([framed, TextArea { x: 1.8, y: 0.8, width: 1, height: 1 }]) == """
    #########.......
    #########.......
    ##.....##.......
    ##.....##.......
    ##.....##.......
    ##.....##.......
    ##.....##.......
    #########.......
    #########.......
    ................
    """

  // A pixel closer, it would leave a line of one pixel beside it.
  expect picture_of([framed, TextArea { x: 1.6, y: 0.8, width: 1, height: 1 }]) == """
    #########.......
    #########.......
    ##.....##.......
    ##.....##.......
    ##..............
    ##..............
    ##..............
    ########........
    ########........
    ................
    """
}

test "framed areas that overlap get one frame around them both" {
  first = TextArea { x: 0.4, y: 0.4, width: 1.4, height: 1, frame: Ruling { width: 0.4 } }
  expect picture_of([first, TextArea { ..first, x: 1.4, y: 0.6 }]) == """
    ###########.....
    ################
    ##.......#######
    ##............##
    ##............##
    ##............##
    ##............##
    #######.......##
    ################
    .....###########
    """
}

fn in_order(strokes: [Stroke]) -> List<(Int, Int, Int, Int)> {
  strokes.map(stroke => (stroke.from.x, stroke.from.y, stroke.to.x, stroke.to.y)).sorted()
}

test "a strip traces just the pieces that reach it" (
  edition: Edition,
  number: Text,
  row: u8,
  rows: FewRows,
) {
  plate = Plate.new(number, small_design(edition), rows)
  top = row / rows * rows
  strip = Rect { left: 0, top, right: plate.width, bottom: top + rows }
  pieces = plate.traced(row / rows)
  expect pieces.all(strokes => strokes.any(stroke => stroke.bounds().overlaps(strip)))
  [given, needed] = [pieces.flatten(), plain.strokes(number, small_design(edition), plate.pen)].map(
    strokes => in_order(strokes.filter(stroke => stroke.bounds().overlaps(strip)))
  ) else never
  expect given == needed
}

test "a strip traces just the pieces that reach it, even next to text and over an emblem" (
  edition: Edition,
  number: Text,
  seed: u32,
  rows: FewRows,
) {
  var rng = random.new(seed)
  design = any_design(edition, edit rng)
  plate = Plate.new(number, design, rows, any_emblem(design, edit rng))
  all = plain.strokes(number, design, plate.pen)
  edges = design.text.map(area => area.pixels(design.printer).top) + [rng.below(plate.height)]
  for index in edges.map(row => row / rows) {
    strip = Rect { left: 0, top: index * rows, right: plate.width, bottom: (index + 1) * rows }
    pieces = plate.traced(index)
    [given, needed] = [pieces.flatten(), all].map(strokes => {
      in_order(strokes.filter(stroke => stroke.bounds().overlaps(strip)))
    }) else never

    expect given == needed

    // A stroke is filed by the larger of its two radii, which only one of its ends has.
    near = strip.grown(
      (design.printer.pen_radius(design.lines.swell) - plate.pen.thin).ceil_div(geometry.pixel)
    )
    expect pieces.all(strokes => strokes.any(stroke => stroke.bounds().overlaps(near)))
  }
}

test "no pixel that has any part in a text area is inked" (
  edition: Edition,
  number: Text,
  squares: u16,
  labels: List<Label>,
) {
  design = with_labels(edition, labels)
  page = Plate.new(number, design, 64, checkered(squares, design)).printed()
  for area in design.text {
    for y in area.y.units / 100..=(area.y + area.height).units.ceil_div(100) - 1 {
      for x in area.x.units / 100..=(area.x + area.width).units.ceil_div(100) - 1 {
        expect not page.has_ink(x, y)
      }
    }
  }
}

test "a tracer keeps out of the text even if its pieces were never judged" (
  edition: Edition,
  number: Text,
  squares: u16,
  labels: List<Label>,
) {
  design = Design { ..with_labels(edition, labels), border: none }
  plate = Plate.new(number, design, 64, checkered(squares, design))
  var strip = Strip.new(plate.width, 0, plate.height), tracer = Tracer.new()
  for (course, _) in plate.bands {
    var pieces = List<Piece>()
    for slot in 0..course.stretches.lobes {
      for stretch in 0..course.stretches.per_lobe {
        (first, end) = course.steps(slot, stretch)
        for step in first..end {
          pieces.push(Piece {
            slot: u16(slot),
            first_step: u16(step),
            steps: 1,
            stretch: u8(stretch),
          })
        }
      }
    }

    tracer.draw(plate.pen, course, pieces, edit strip, () => {})
  }

  var bytes = List<u8>(), scratch = List<u8>()
  strip.print(edit scratch, rows => bytes.extend(rows))
  expect bytes == plate.printed().bytes
}

// Calls `visit` with each pixel that a disc overlaps, for as long as it returns true. The disc's
// center and radius are in quarter pixels.
fn all_of_disc(x: Int, y: Int, radius: F64, visit: fn(Int, Int) -> Bool) -> Bool {
  reach = radius.to_int_clamped(0, 1000) / 4 + 1
  for row in y / 4 - reach..=y / 4 + reach {
    for column in x / 4 - reach..=x / 4 + reach {
      (dx, dy) = (x - x.clamp(4 * column, 4 * column + 4), y - y.clamp(4 * row, 4 * row + 4))
      if F64(dx * dx + dy * dy) < radius * radius and not visit(column, row) { return false }
    }
  }

  true
}

// Judges the bits alone. It counts the inked pixels of a window that no solid disc can reach, of
// this width in pixels. The discs' centers are tried a quarter pixel apart, and the radii allow for
// that.
fn Bitmap.slivers_in(self, window: Rect, width: F64) -> Int {
  var unreached = @ink_in(window)
  margin = width.to_int_clamped(0, 1000) / 2 + 2
  for y in 4 * max(window.top - margin, 0)..4 * (window.bottom + margin) {
    for x in 4 * max(window.left - margin, 0)..4 * (window.right + margin) {
      if not @has_ink(x / 4, y / 4) { continue }
      if not all_of_disc(x, y, 2.0 * width - 0.71, (column, row) => @has_ink(column, row)) {
        continue
      }

      _ = all_of_disc(x, y, 2.0 * width + 0.78, (column, row) => {
        _ = unreached.swap_remove((column, row))
        true
      })
    }
  }

  unreached.size
}

// Counts them over a whole page of `small_design`, whose minimum is three pixels.
fn Bitmap.slivers(self) -> Int {
  @slivers_in(Rect { left: 0, top: 0, right: @width, bottom: @height }, 3.0)
}

test "no ink is thinner than the printer's minimum, even where lines are cut" {
  design = with_labels(each(1, 2), [
    Label { x: 33, y: 20, width: 200, height: 90 },
    Label { x: 150, y: 201, width: 0, height: 255 },
  ])

  emblem = checkered(each(0, 0x5A5A), design)
  expect Plate.new(each("A-1", "A-2", "A-3"), design, 64, emblem).printed().slivers() == 0
}

// Returns small windows on a few strokes, and on places where a line ends, with one that's next to
// each text area.
fn windows(design: Design, strokes: [Stroke], edit rng: random.Rng) -> List<Rect> {
  starts = Set.of(strokes.map(stroke => (stroke.from.x, stroke.from.y)))
  ends = strokes.filter(stroke => not starts.has((stroke.to.x, stroke.to.y)))
  var chosen =
    [strokes, strokes, ends[..], ends[..]].filter_map(some_strokes => rng.choice(some_strokes))
  for area in design.text.map(area => area.pixels(design.printer)) {
    if rng.choice(ends.filter(end => end.bounds().grown(2).overlaps(area))) is some(end) {
      chosen.push(end)
    }
  }

  chosen.map(stroke => Stroke { ..stroke, from: stroke.to }.bounds().grown(12))
}

test "no ink is thinner than the minimum in any design whose lines the printer widens" (
  edition: Edition,
  number: Text,
  seed: u32,
  rows: FewRows,
) {
  var rng = random.new(seed), design = any_design(edition, edit rng)
  design.lines.hairline = 0.001
  design.printer.min_line =
    microns(rng.between(design.lines.swell.units / 2, design.lines.swell.units - 1))
  expect is_drawable(design)
  plate = Plate.new(number, design, rows, any_emblem(design, edit rng))
  page = plate.printed()
  width = F64(design.printer.min_line) / 25.4 * F64(design.printer.dpi)
  for window in windows(design, plain.strokes(number, design, plate.pen), edit rng) {
    expect not page.ink_in(window).is_empty()
    expect page.slivers_in(window, width) == 0
  }
}

test "the search for slivers finds lines that are too thin" {
  design = Design { ..small_design(1), printer: Printer { dpi: 254, min_line: 0.15 } }
  expect Plate.new("A-1", design, 64).printed().slivers() > 1000

  // At twelve pixels, it notices a pen that's a sixth too thin.
  fine = Design { ..small_design(1), printer: Printer { dpi: 1016, min_line: 0.25 } }
  page = Plate.new("A-1", fine, 64).printed()
  window = Rect { left: 100, top: 760, right: 180, bottom: 840 }
  expect page.slivers_in(window, 10.0) == 0 and page.slivers_in(window, 12.0) > 20
}

test "with no gap, every stroke is continued by another, so every loop is closed" (
  edition: Edition,
  number: Text,
) {
  design = Design {
    ..small_design(edition),
    lines: Lines { gap: 0, pitch: 1 },
    border: Border { margin: 1, width: 7 },
    rosettes: [Rosette { x: 20, y: 20, radius: 10 }],
  }

  strokes = Plate.new(number, design, 4096).traced(0).flatten()
  expect strokes.size > 1000
  expect strokes.map(stroke => (stroke.from.x, stroke.from.y)).sorted()
    == strokes.map(stroke => (stroke.to.x, stroke.to.y)).sorted()
}

// At 72 dpi, A4's width rounds down by more than the space that this border's outline has outside.
test "a border at the page's edge is refused, and a pixel further in its outline is closed" {
  var design = Design {
    printer: Printer { dpi: 72, min_line: 0.35 },
    page: Page { width: 210, height: 297 },
    border: Border { margin: 0, width: 20 },
  }

  expect flaws.find(design) is some(:border_at_edge)

  design.border = Border { margin: 0.353, width: 20 }
  expect flaws.find(design) is none
  outermost = pattern.bands("{each(0..3)}", design).last() else never
  var strokes = List<Stroke>()
  for slot in 0..outermost.slots {
    Pen.new(design).trace(outermost, slot, 0, trig.turn, edit strokes)
  }

  starts = Set.of(strokes.map(stroke => (stroke.from.x, stroke.from.y)))
  expect strokes.count(stroke => not starts.has((stroke.to.x, stroke.to.y))) == 0
}

// Returns a design whose one ornament is this many microns from an edge of the page, or from all
// four, and whose lines are about as wide as its pitch allows.
fn design_at_edge(dpi: Dpi, inset: Int, edit rng: random.Rng) -> Design {
  pitch = rng.between(200, 200 << rng.below(7))
  [width, height] = [0, 0].map(_ => pitch * rng.between(30, 40)) else never
  radius = rng.between(7 * pitch, 10 * pitch)
  [x, y] = [width, height].map(side => {
    if rng.below(2) == 0 { radius + inset } else { side - radius - inset }
  }) else never

  widest = microns(max(pitch / 2 - rng.below(1 << rng.below(8)), 2))
  (is_border, widener) = (rng.below(2) == 0, rng.below(3))
  Design {
    printer: Printer { dpi, min_line: if widener == 0 { widest } else { 0.001 } },
    page: Page { width: microns(width), height: microns(height) },
    lines: Lines {
      hairline: if widener == 1 { widest } else { 0.001 },
      swell: widest,
      gap: 0,
      pitch: microns(pitch),
    },
    border: if is_border {
      Border { margin: microns(inset), width: microns(7 * pitch) }
    } else {
      none
    },
    rosettes: if is_border {
      []
    } else {
      [Rosette { x: microns(x), y: microns(y), radius: microns(radius) }]
    },
    emblem: if widener == 2 { Area { x: 0, y: 0, width: 1, height: 1 } } else { none },
  }
}

test "in any design that's accepted, the widest pen is on the page all along every line" (
  number: Text,
  seed: u32,
) {
  var rng = random.new(seed)
  dpi = min(rng.between(72, 72 << rng.below(9)), 12_800)
  design = design_at_edge(dpi, rng.below(2) * rng.below(microns_per_inch / dpi), edit rng)
  if flaws.find(design) is not none { return }

  (printer, page) = (design.printer, design.page)
  sheet = Rect {
    left: 0,
    top: 0,
    right: printer.pixels(page.width),
    bottom: printer.pixels(page.height),
  }

  radius = printer.pen_radius(design.lines.swell)
  for band in pattern.bands(number, design) {
    for slot in 0..band.slots {
      for phase in 0..trig.turn by band.step {
        point = band.point(slot, phase)
        expect sheet.holds(Stroke { from: point, to: point, radius }.bounds())
      }
    }
  }
}

test "an ornament that's a pixel from the edge is always accepted" (dpi: Dpi, seed: u32) {
  var rng = random.new(seed)
  expect flaws.find(design_at_edge(dpi, microns_per_inch.ceil_div(dpi), edit rng)) is none
}

// Checks that a lobe has ink at the end of every stroke, except around the crossings at which it
// goes under. A break reaches three quarters of the way to the next crossing at the most.
fn check_lobe_is_printed(
  page: Bitmap,
  course: Course,
  weave: Weave,
  crossings: Crossings,
  slot: Int,
) {
  band = course.band
  spans = List.filled_by(course.stretches.per_lobe, i => course.stretches.get(slot, i))
  for span in spans {
    for phase in span.start.round_up(band.step)..span.end by band.step {
      expect page.has_ink_at(band.point(slot, phase))
    }

    expect page.has_ink_at(band.point(slot, span.start))
    expect page.has_ink_at(band.point(slot, span.end))
  }

  if weave.gap == 0 or crossings.per_lobe() == 0 {
    expect spans == [Span { start: 0, end: trig.turn }]
    return
  }

  expect 2 * spans.size == crossings.per_lobe()
  for i, span in spans {
    [under, over, next] = [0, 1, 2].map(n => crossings.at(2 * i + n).phase) else never
    expect under < span.start <= geometry.between(under, over, 3, 4)
    expect geometry.between(next, over, 3, 4) <= span.end < next
  }
}

fn Bitmap.has_ink_at(self, point: Point) -> Bool {
  @has_ink(point.x / geometry.pixel, point.y / geometry.pixel)
}

test "with a gap and an emblem, the pen goes all the way around, and only lifts to go under" (
  edition: Edition,
  number: Text,
  seed: u32,
  rows: FewRows,
  is_border: Bool,
) {
  // With one ornament and no text, nothing else breaks a line.
  var rng = random.new(seed), design = any_design(edition, edit rng)
  (page, pitch) = (design.page, design.lines.pitch)
  design.text = []
  design.border = if is_border { Border { margin: pitch, width: pitch * 7 } } else { none }
  middle = Rosette { x: page.width.div(2, :down), y: page.height.div(2, :down), radius: pitch * 11 }
  design.rosettes = if is_border { [] } else { [middle] }
  design.page = Page { width: page.width + pitch * 2, height: page.height + pitch * 2 }
  expect flaws.find(design) is none

  plate = Plate.new(number, design, rows, any_emblem(design, edit rng))
  printed = plate.printed()
  expect plate.bands.size >= 3
  for (course, _) in plate.bands {
    (weave, crossings) = (Weave.new(design), Crossings.new(course.band))
    for slot in 0..course.band.slots {
      check_lobe_is_printed(printed, course, weave, crossings, slot)
    }
  }
}

test "a rosette hides the ornaments before it, and nothing outside its disc" (
  edition: Edition,
  number: Text,
) {
  below = small_design(edition)
  var both = small_design(edition)
  both.rosettes.push(Rosette { x: 11, y: 12, radius: 11 })

  // Moving the first rosette off to a corner of a larger page leaves the second by itself.
  alone = Design {
    ..both,
    page: Page { width: 80, height: 80 },
    border: none,
    rosettes: [Rosette { x: 60, y: 60, radius: 12 }, both.rosettes[1]],
  }

  [page, inside, outside] =
    [both, alone, below].map(design => Plate.new(number, design, 64).printed()) else never
  for y in 0..page.height {
    for x in 0..page.width {
      distance = ((x - 110).pow(2) + (y - 120).pow(2)).isqrt()
      if distance < 110 { expect page.has_ink(x, y) == inside.has_ink(x, y) }
      if distance > 122 { expect page.has_ink(x, y) == outside.has_ink(x, y) }
    }
  }
}

test "lines swell where the emblem is dark, and nowhere else" (edition: Edition, number: Text) {
  design = small_design(edition)
  even = Plate.new(number, design, 64).printed()

  // The left half is black. It fades to white between x = 150 and x = 250.
  swollen = Plate.new(number, design, 64, checkered(0x3333, design)).printed()
  var even_ink = 0, swollen_ink = 0
  for y in 0..even.height {
    for x in 0..150 {
      even_ink += Int(even.has_ink(x, y))
      swollen_ink += Int(swollen.has_ink(x, y))
    }

    // A break's length depends on the upper strand's width a little way off.
    for x in 290..even.width { expect swollen.has_ink(x, y) == even.has_ink(x, y) }
  }

  expect swollen_ink > even_ink * 5 / 4
}

// A band's first lobe, cut into pieces, and the plain version's strokes for it.
type FirstLobe {
  pen: Pen,
  page_width: Size,
  strip_rows: StripRows,
  course: Course,
  pieces: Pieces,
  plain_strokes: List<Stroke>,
}

fn FirstLobe.new(design: Design, band: Band, strip_rows: StripRows) -> FirstLobe {
  (pen, weave) = (gray_pen(design), Weave.new(design))
  course = Course.new(band, weave.stretches(pen, band, 0, 1))
  pieces = cutter.file(pen, course, strip_rows)
  var plain_strokes = List<Stroke>()
  for span in plain.lobes(weave, pen, band, 0, 1)[0] {
    pen.trace(band, 0, span.start, span.end, edit plain_strokes)
  }

  page_width = design.printer.pixels(design.page.width)
  FirstLobe { pen, page_width, strip_rows, course, pieces, plain_strokes }
}

// Draws the strip that has this row, and checks it against the plain version's.
fn FirstLobe.checked_strip(self, row: Size) -> Bitmap {
  index = row / @strip_rows
  (top, bottom) = (index * @strip_rows, (index + 1) * @strip_rows)
  var strip = Strip.new(@page_width, top, bottom), tracer = Tracer.new()
  tracer.draw(@pen, @course, @pieces.allowed.pieces_in(index), edit strip, () => {})
  tracer.draw_doubtful(@pen, @course, @pieces.doubtful.pieces_in(index), edit strip, () => {})

  var bytes = List<u8>(), scratch = List<u8>()
  strip.print(edit scratch, rows => bytes.extend(rows))
  expect bytes == plain.drawn(@plain_strokes, @page_width, top, bottom)
  Bitmap { width: @page_width, height: @strip_rows, bytes }
}

// Chooses each design that's at the limits of size, pitch, line width and resolution. Whole pages
// this large are too slow to test, but each band's lobes are much alike.
fn each_limit(edition: Edition) -> Design {
  pitch: Pitch = each(0.2, 20)
  (is_large, is_thick) = (each(false, true), each(false, true))
  swell = if is_thick { pitch.div(2, :down) - 0.001 } else { 0.002 }
  limits = Design {
    edition,
    printer: Printer { dpi: each(72, 12_800), min_line: 0.001 },
    page: Page { width: 2000, height: 2000 },
    lines: Lines { hairline: 0.001, swell, gap: pitch.div(2, :down) - swell, pitch },
    border: Border { margin: 0, width: if is_large { 571 } else { pitch * 7 } },
    rosettes: [Rosette { x: 1000, y: 1000, radius: if is_large { 1000 } else { pitch * 7 } }],
    emblem: Area { x: 0, y: 0, width: 2000, height: 2000 },
  }

  expect is_drawable(limits)
  limits
}

fn gray_pen(design: Design) -> Pen {
  gray = Picture { width: 2, height: 1, darkness: [255, 100] }
  Pen.new(design, Emblem.new(gray, design.emblem else never, design.printer))
}

test "the arithmetic fits at the limits of size, pitch and resolution" {
  set_time_limit(120s)
  limits = each_limit(each(1, 2))
  pen = gray_pen(limits)
  bands = pattern.bands("A-1", limits)
  var strokes = List<Stroke>()
  for band in bands.first_items(3) + bands.last_items(3) {
    weave = Weave.new(limits)
    for slot in [band.slots / 8, band.slots - 1] {
      stretches = plain.lobes(weave, pen, band, slot, 1)[0]
      expect plain.spelled_out(weave.stretches(pen, band, slot, 1)) == stretches
      for span in stretches { pen.trace(band, slot, span.start, span.end, edit strokes) }
    }

    lobe = FirstLobe.new(limits, band, strip_rows: 2)
    expect lobe.course.stretches.last_phase() / band.step < 20_000
    for stroke in lobe.plain_strokes.first_items(1) + lobe.plain_strokes.last_items(1) {
      _ = lobe.checked_strip(stroke.bounds().top)
    }
  }

  expect not strokes.is_empty()
  var tray = Tray.new(), scratch = List<u8>()
  for i in 0..strokes.size by 16 {
    row = strokes[i].from.y / geometry.pixel
    var strip = Strip.new(strokes[i].bounds().right, row, row + 1), chain = Chain {}
    chain.draw_all([strokes[i]], one => strip.draw(one, edit tray))
    strip.print(edit scratch, bytes => {
      expect bytes[strokes[i].from.x / geometry.pixel / 8] != 0
      expect bytes == plain.drawn([strokes[i]], strip.width, row, row + 1)
    })
  }
}

// The checks that keep the floats exact must never stop a valid design. The longest strokes come
// with the widest pitch, so this tries all kinds of bands there.
test "no stroke comes near the limits that are checked as it runs" (number: Text, seed: u32) {
  var rng = random.new(seed)
  design = Design {
    printer: Printer { dpi: 12_800, min_line: 0.01 },
    page: Page { width: 2000, height: 2000 },
    lines: Lines { pitch: 20 },
    border: Border { margin: 0, width: microns(rng.between(140_000, 571_000)) },
    rosettes: [Rosette { x: 1000, y: 1000, radius: microns(rng.between(140_000, 1_000_000)) }],
  }

  for band in pattern.bands(number, design) {
    (slot, crossings) = (rng.below(band.slots), Crossings.new(band))
    for phase in 0..trig.turn by band.step {
      expect apart(band, slot, phase, phase + band.step) < outline.max_stroke / 4
    }

    for i in 0..crossings.per_lobe() {
      (phase, next) = (crossings.at(i).phase, crossings.at(i + 1).phase)
      middle = (phase + next) / 2
      expect max(apart(band, slot, phase, middle), apart(band, slot, middle, next))
        < first_edition.max_upper_stroke / 2
    }
  }
}

fn apart(band: Band, slot: Int, phase: Int, other: Int) -> Int {
  (a, b) = (band.point(slot, phase), band.point(slot, other))
  max((a.x - b.x).abs(), (a.y - b.y).abs())
}

test "at the limits of size, pitch and resolution, a text area that's on a line gets no ink" {
  set_time_limit(120s)
  limits = each_limit(each(1, 2))
  printer = limits.printer
  bands = pattern.bands("A-1", limits)
  for band in bands.last_items(4).first_items(3) {
    // The line goes over at its second crossing, so it has ink there until the text comes.
    crossings = Crossings.new(band)
    phase = if crossings.per_lobe() > 0 { crossings.at(1).phase } else { trig.half_turn }
    point = band.point(0, phase)
    [x, y] = [point.x, point.y].map(at => {
      microns(max(at * microns_per_inch / (printer.dpi * geometry.pixel) - 500, 0))
    }) else never

    labeled = Design { ..limits, text: [TextArea { x, y, width: 1, height: 1 }] }
    area = labeled.text[0].pixels(printer)
    columns = Rect { ..area, top: 0, bottom: 1 }
    [bare, covered] =
      [limits, labeled].map(design => FirstLobe.new(design, band, strip_rows: 1)) else never
    expect not bare.checked_strip(point.y / geometry.pixel).ink_in(columns).is_empty()
    for row in [area.top, point.y / geometry.pixel, area.bottom - 1] {
      expect covered.checked_strip(row).ink_in(columns).is_empty()
    }
  }
}

// Counts the separate patches of ink. Pixels that touch at a corner are in the same patch.
fn Bitmap.patches(self) -> Int {
  var is_seen = List.filled(@width * @height, false), patches = 0
  for start in 0..@width * @height {
    if is_seen[start] or not @has_ink(start % @width, start / @width) { continue }
    patches += 1
    var waiting: List<(Int, Int)> = [(start % @width, start / @width)]
    while waiting.pop() is some((x, y)) {
      if not @has_ink(x, y) or is_seen[y * @width + x] { continue }
      is_seen[y * @width + x] = true
      for i in 0..9 { waiting.push((x + i % 3 - 1, y + i / 3 - 1)) }
    }
  }

  patches
}

test "the breaks show in the printed bits, even if the gap is only a pixel or two" {
  woven = Design {
    edition: each(1, 2),
    printer: Printer { dpi: each(600, 1200), min_line: 0.05 },
    page: Page { width: 30, height: 30 },
    lines: Lines { gap: each(0.03, 0.08) },
    border: Border { margin: 1, width: 8 },
  }

  // Each stretch between two breaks is a patch of its own, and so is each of the two outlines.
  plate = Plate.new("A-{each(0..4)}", woven, 64)
  stretches = plate.bands.sum(((course, _)) => {
    plain.spelled_out(course.stretches).count(span => span.end - span.start < trig.turn)
  })

  expect plate.printed().patches() == stretches + 2
}

// Returns a second edition whose one ornament has nothing to cut it but its breaks. Its pitch is
// from 2 to 256 pixels, and its gap is often tiny.
fn woven_design(edit rng: random.Rng) -> Design {
  var design = any_design(2, edit rng)
  design.lines.pitch += 0.002  // This makes room for a gap beside the widest swell.
  Lines { pitch, swell, .. } = design.lines
  pixels = rng.between(2, 4 << rng.below(7))
  design.printer.dpi = (pixels * 25_400 / pitch.units).clamp(72, 12_800)
  design.lines.gap = microns(max((pitch.units / 2 - swell.units) >> rng.below(8), 1))
  design.page = Page { width: pitch * 44, height: pitch * 44 }
  design.emblem = Area { x: 0, y: 0, width: pitch * 44, height: pitch * 44 }
  design.text = []
  is_border = rng.below(2) == 0
  design.border = if is_border { Border { margin: pitch, width: pitch * 11 } } else { none }
  rosette = Rosette { x: pitch * 22, y: pitch * 22, radius: pitch * rng.between(7, 20) }
  design.rosettes = if is_border { [] } else { [rosette] }
  design
}

fn Plate.any_break(self, edit rng: random.Rng) -> loupe.View {
  // The first and last bands are the ornament's outlines.
  course = @bands[rng.between(1, @bands.size - 2)].0
  (slot, stretch) = (rng.below(course.band.slots), rng.below(course.stretches.per_lobe))
  loupe.look(@pen, course, slot, stretch, rng.below(2) == 0)
    else panic("a line goes over wherever one goes under")
}

test "in edition 2, the lines at a crossing that has room for its gap never touch" (
  number: Text,
  seed: u32,
  has_emblem: Bool,
) {
  var rng = random.new(seed)
  design = woven_design(edit rng)
  expect flaws.find(design) is none

  // These black and white squares may be smaller than a stroke is long.
  emblem: Emblem? = if has_emblem {
    speckled(design, rng.between(1, 400), shades: 2, edit rng)
  } else {
    none
  }

  plate = Plate.new(number, design, 4096, emblem)
  gap = design.printer.clearance(design.lines.gap)
  for _ in 0..60 {
    view = plate.any_break(edit rng)
    view.check(gap)
    if not has_emblem { expect not view.is_too_wide(gap) }
  }
}

test "with a gap of 0, the editions give the same bits" (number: Text, seed: u32) {
  var rng = random.new(seed), design = any_design(1, edit rng)
  design.lines.gap = 0
  emblem = any_emblem(design, edit rng)
  expect Plate.new(number, Design { ..design, edition: 2 }, 64, emblem).printed().bytes
    == Plate.new(number, design, 64, emblem).printed().bytes
}

test "edition 2 leaves the gap at the limits of size, pitch and resolution" {
  set_time_limit(120s)

  // A rosette would hide some of the border's lines.
  var limits = each_limit(2)
  if each(false, true) { limits.border = none } else { limits.rosettes = [] }
  (pen, gap) = (gray_pen(limits), limits.printer.clearance(limits.lines.gap))
  bands = pattern.bands("A-1", limits)
  for band in [bands[1], bands[bands.size - 2]] {
    // These are enough lobes to hold the lines that go over the middle one.
    lobes = min(4 * band.strands + 9, band.slots)
    course = Course.new(band, Weave.new(limits).stretches(pen, band, 0, lobes))
    for i in 0..2 * course.stretches.per_lobe {
      view = loupe.look(pen, course, lobes / 2, i / 2, i % 2 == 0) else panic("there are enough")
      view.check_gap(gap)
    }
  }
}
