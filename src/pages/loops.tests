// Every loop is closed, apart from its breaks.
import random
import ../band { Span }
import ../course { Course }
import ../crossings { Crossings }
import ../design { Border, Design, Edition, Lines, Page, Rosette }
import ../flaws
import ../geometry { Point }
import ../plate { Bitmap, Plate, courses_of, traced }
import ../samples { FewRows, any_design, any_emblem, small_design }
import ../trig
import ../weave { Weave }

test "with no gap, every stroke is continued by another, so every loop is closed" (
  edition: Edition,
  number: Text,
) {
  design = Design {
    ..small_design(edition),
    lines: Lines { gap: 0, pitch: 1 },
    border: Border { margin: 1, width: 7 },
    rosettes: [Rosette { x: 20, y: 20, radius: 10 }],
  }

  strokes = traced(Plate.new(number, design, 4096), 0).flatten()
  expect strokes.size > 1000
  expect strokes.map(stroke => (stroke.from.x, stroke.from.y)).sorted()
    == strokes.map(stroke => (stroke.to.x, stroke.to.y)).sorted()
}

fn has_ink_at(page: Bitmap, point: Point) -> Bool {
  page.has_ink(point.x / geometry.pixel, point.y / geometry.pixel)
}

// Checks that a lobe has ink at the end of every stroke, except around the crossings at which it
// goes under. A break reaches three quarters of the way to the next crossing at the most.
fn check_lobe_is_printed(
  page: Bitmap,
  course: Course,
  weave: Weave,
  crossings: Crossings,
  slot: Int,
) {
  band = course.band
  spans = List.filled_by(course.stretches.per_lobe, i => course.stretches.get(slot, i))
  for span in spans {
    for phase in span.start.round_up(band.step)..span.end by band.step {
      expect has_ink_at(page, band.point(slot, phase))
    }

    expect has_ink_at(page, band.point(slot, span.start))
    expect has_ink_at(page, band.point(slot, span.end))
  }

  if weave.gap == 0 or crossings.per_lobe() == 0 {
    expect spans == [Span { start: 0, end: trig.turn }]
    return
  }

  expect 2 * spans.size == crossings.per_lobe()
  for i, span in spans {
    [under, over, next] = [0, 1, 2].map(n => crossings.at(2 * i + n).phase) else never
    expect under < span.start <= geometry.between(under, over, 3, 4)
    expect geometry.between(next, over, 3, 4) <= span.end < next
  }
}

test "with a gap and an emblem, the pen goes all the way around, and only lifts to go under" (
  edition: Edition,
  number: Text,
  seed: u32,
  rows: FewRows,
  is_border: Bool,
) {
  // With one ornament and no text, nothing else breaks a line.
  var rng = random.new(seed), design = any_design(edition, edit rng)
  (page, pitch) = (design.page, design.lines.pitch)
  design.text = []
  design.border = if is_border { Border { margin: pitch, width: pitch * 7 } } else { none }
  middle = Rosette { x: page.width.div(2, :down), y: page.height.div(2, :down), radius: pitch * 11 }
  design.rosettes = if is_border { [] } else { [middle] }
  design.page = Page { width: page.width + pitch * 2, height: page.height + pitch * 2 }
  expect flaws.find(design) is none

  plate = Plate.new(number, design, rows, any_emblem(design, edit rng))
  printed = Bitmap.of(plate)
  expect courses_of(plate).size >= 3
  for course in courses_of(plate) {
    (weave, crossings) = (Weave.new(design), Crossings.new(course.band))
    for slot in 0..course.band.slots {
      check_lobe_is_printed(printed, course, weave, crossings, slot)
    }
  }
}
