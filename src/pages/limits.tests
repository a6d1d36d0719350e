// Designs at the limits of size, pitch, line width and resolution.
import random
import ../band { Band }
import ../chain { Chain }
import ../course { Course }
import ../crossings { Crossings }
import ../cutter { Pieces, StripRows }
import ../design { Area, Border, Design, Edition, Lines, Page, Rosette, TextArea }
import ../emblem { Emblem }
import ../first_edition
import ../geometry { Rect, Stroke }
import ../lengths { Pitch, microns_per_inch }
import ../loupe
import ../outline
import ../pattern
import ../pen { Pen }
import ../pgm { Picture }
import ../plain
import ../plate { Bitmap }
import ../printer { Printer }
import ../samples { is_drawable, microns }
import ../strip { Strip, Tray }
import ../tracer { Tracer }
import ../trig
import ../weave { Weave }

// Chooses each design that's at the limits of size, pitch, line width and resolution. Whole pages
// this large are too slow to test, but each band's lobes are much alike.
fn each_limit(edition: Edition) -> Design {
  pitch: Pitch = each(0.2, 20)
  (is_large, is_thick) = (each(false, true), each(false, true))
  swell = if is_thick { pitch.div(2, :down) - 0.001 } else { 0.002 }
  limits = Design {
    edition,
    printer: Printer { dpi: each(72, 12_800), min_line: 0.001 },
    page: Page { width: 2000, height: 2000 },
    lines: Lines { hairline: 0.001, swell, gap: pitch.div(2, :down) - swell, pitch },
    border: Border { margin: 0, width: if is_large { 571 } else { pitch * 7 } },
    rosettes: [Rosette { x: 1000, y: 1000, radius: if is_large { 1000 } else { pitch * 7 } }],
    emblem: Area { x: 0, y: 0, width: 2000, height: 2000 },
  }

  expect is_drawable(limits)
  limits
}

fn gray_pen(design: Design) -> Pen {
  gray = Picture { width: 2, height: 1, darkness: [255, 100] }
  Pen.new(design, Emblem.new(gray, design.emblem else never, design.printer))
}

// A band's first lobe, cut into pieces, and the plain version's strokes for it.
type FirstLobe {
  pen: Pen,
  page_width: Size,
  strip_rows: StripRows,
  course: Course,
  pieces: Pieces,
  plain_strokes: List<Stroke>,
}

fn FirstLobe.new(design: Design, band: Band, strip_rows: StripRows) -> FirstLobe {
  (pen, weave) = (gray_pen(design), Weave.new(design))
  course = Course.new(band, weave.stretches(pen, band, 0, 1))
  pieces = cutter.file(pen, course, strip_rows)
  var plain_strokes = List<Stroke>()
  for span in plain.lobes(weave, pen, band, 0, 1)[0] {
    pen.trace(band, 0, span.start, span.end, edit plain_strokes)
  }

  page_width = design.printer.pixels(design.page.width)
  FirstLobe { pen, page_width, strip_rows, course, pieces, plain_strokes }
}

// Draws the strip that has this row, and checks it against the plain version's.
fn FirstLobe.checked_strip(self, row: Size) -> Bitmap {
  index = row / @strip_rows
  (top, bottom) = (index * @strip_rows, (index + 1) * @strip_rows)
  var strip = Strip.new(@page_width, top, bottom), tracer = Tracer.new()
  tracer.draw(@pen, @course, @pieces.allowed.pieces_in(index), edit strip, () => {})
  tracer.draw_doubtful(@pen, @course, @pieces.doubtful.pieces_in(index), edit strip, () => {})

  var bytes = List<u8>(), scratch = List<u8>()
  strip.print(edit scratch, rows => bytes.extend(rows))
  expect bytes == plain.drawn(@plain_strokes, @page_width, top, bottom)
  Bitmap { width: @page_width, height: @strip_rows, bytes }
}

test "the arithmetic fits at the limits of size, pitch and resolution" {
  set_time_limit(120s)
  limits = each_limit(each(1, 2))
  pen = gray_pen(limits)
  bands = pattern.bands("A-1", limits)
  var strokes = List<Stroke>()
  for band in bands.first_items(3) + bands.last_items(3) {
    weave = Weave.new(limits)
    for slot in [band.slots / 8, band.slots - 1] {
      stretches = plain.lobes(weave, pen, band, slot, 1)[0]
      expect plain.spelled_out(weave.stretches(pen, band, slot, 1)) == stretches
      for span in stretches { pen.trace(band, slot, span.start, span.end, edit strokes) }
    }

    lobe = FirstLobe.new(limits, band, strip_rows: 2)
    expect lobe.course.stretches.last_phase() / band.step < 20_000
    for stroke in lobe.plain_strokes.first_items(1) + lobe.plain_strokes.last_items(1) {
      _ = lobe.checked_strip(stroke.bounds().top)
    }
  }

  expect not strokes.is_empty()
  var tray = Tray.new(), scratch = List<u8>()
  for i in 0..strokes.size by 16 {
    row = strokes[i].from.y / geometry.pixel
    var strip = Strip.new(strokes[i].bounds().right, row, row + 1), chain = Chain {}
    chain.draw_all([strokes[i]], one => strip.draw(one, edit tray))
    strip.print(edit scratch, bytes => {
      expect bytes[strokes[i].from.x / geometry.pixel / 8] != 0
      expect bytes == plain.drawn([strokes[i]], strip.width, row, row + 1)
    })
  }
}

test "at the limits of size, pitch and resolution, a text area that's on a line gets no ink" {
  set_time_limit(120s)
  limits = each_limit(each(1, 2))
  printer = limits.printer
  bands = pattern.bands("A-1", limits)
  for band in bands.last_items(4).first_items(3) {
    // The line goes over at its second crossing, so it has ink there until the text comes.
    crossings = Crossings.new(band)
    phase = if crossings.per_lobe() > 0 { crossings.at(1).phase } else { trig.half_turn }
    point = band.point(0, phase)
    [x, y] = [point.x, point.y].map(at => {
      microns(max(at * microns_per_inch / (printer.dpi * geometry.pixel) - 500, 0))
    }) else never

    labeled = Design { ..limits, text: [TextArea { x, y, width: 1, height: 1 }] }
    area = labeled.text[0].pixels(printer)
    columns = Rect { ..area, top: 0, bottom: 1 }
    [bare, covered] =
      [limits, labeled].map(design => FirstLobe.new(design, band, strip_rows: 1)) else never
    expect not bare.checked_strip(point.y / geometry.pixel).ink_in(columns).is_empty()
    for row in [area.top, point.y / geometry.pixel, area.bottom - 1] {
      expect covered.checked_strip(row).ink_in(columns).is_empty()
    }
  }
}

test "edition 2 leaves the gap at the limits of size, pitch and resolution" {
  set_time_limit(120s)

  // A rosette would hide some of the border's lines.
  var limits = each_limit(2)
  if each(false, true) { limits.border = none } else { limits.rosettes = [] }
  (pen, gap) = (gray_pen(limits), limits.printer.clearance(limits.lines.gap))
  bands = pattern.bands("A-1", limits)
  for band in [bands[1], bands[bands.size - 2]] {
    // These are enough lobes to hold the lines that go over the middle one.
    lobes = min(4 * band.strands + 9, band.slots)
    course = Course.new(band, Weave.new(limits).stretches(pen, band, 0, lobes))
    for i in 0..2 * course.stretches.per_lobe {
      view = loupe.look(pen, course, lobes / 2, i / 2, i % 2 == 0) else panic("there are enough")
      view.check_gap(gap)
    }
  }
}

fn apart(band: Band, slot: Int, phase: Int, other: Int) -> Int {
  (a, b) = (band.point(slot, phase), band.point(slot, other))
  max((a.x - b.x).abs(), (a.y - b.y).abs())
}

// The checks that keep the floats exact must never stop a valid design. The longest strokes come
// with the widest pitch, so this tries all kinds of bands there.
test "no stroke comes near the limits that are checked as it runs" (number: Text, seed: u32) {
  var rng = random.new(seed)
  design = Design {
    printer: Printer { dpi: 12_800, min_line: 0.01 },
    page: Page { width: 2000, height: 2000 },
    lines: Lines { pitch: 20 },
    border: Border { margin: 0, width: microns(rng.between(140_000, 571_000)) },
    rosettes: [Rosette { x: 1000, y: 1000, radius: microns(rng.between(140_000, 1_000_000)) }],
  }

  for band in pattern.bands(number, design) {
    (slot, crossings) = (rng.below(band.slots), Crossings.new(band))
    for phase in 0..trig.turn by band.step {
      expect apart(band, slot, phase, phase + band.step) < outline.max_stroke / 4
    }

    for i in 0..crossings.per_lobe() {
      (phase, next) = (crossings.at(i).phase, crossings.at(i + 1).phase)
      middle = (phase + next) / 2
      expect max(apart(band, slot, phase, middle), apart(band, slot, middle, next))
        < first_edition.max_upper_stroke / 2
    }
  }
}
