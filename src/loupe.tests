// Looks closely at the ink around a break. It goes by the strokes that the pen draws, and knows
// nothing of how the break was found.
import ./band { Band, Span }
import ./course { Course }
import ./crossings { Crossings }
import ./geometry { Point, Rect, Stroke, between, pixel }
import ./pen { Pen }
import ./plain

// One side of a crossing.
pub type View {
  pen: read Pen,
  band: Band,
  slot: Int,
  is_longest: Bool,          // whether the break stops three quarters of the way to the next one
  tip: Stroke,               // the lower line's stroke at the break
  lower: List<Stroke>,       // all of the lower line, from this break to its next
  choices: List<Span>,       // what that would be with other breaks, up to the longest
  upper: List<Stroke>,       // the line that goes over, between its own two breaks
  upper_path: List<Stroke>,  // that line as if it had no breaks, between the same two crossings
}

// Looks at the start or the end of a stretch. It's none if the course lacks the upper line's lobe.
pub fn look(pen: Pen, course: Course, slot: Int, stretch: Int, is_start: Bool) -> View? {
  band = course.band
  crossings = Crossings.new(band)
  under = crossings.at(2 * stretch + if is_start { 0 } else { 2 }).phase
  over = crossings.at(2 * stretch + 1).phase
  span = course.stretches.get(slot, stretch)
  lower = traced(pen, band, slot, span)
  choices = List.filled_by(24, i => {
    phase = between(under, over, i + 1, 32)
    if is_start { Span { ..span, start: phase } } else { Span { ..span, end: phase } }
  })

  (upper_slot, upper) = try stretch_over(course, crossings, band.point(slot, under))
  [start, end] = [0, 2].map(n => crossings.at(2 * upper + n).phase) else never
  View {
    pen,
    band,
    slot,
    is_longest: choices.last() == span,
    tip: lower[if is_start { 0 } else { lower.size - 1 }],
    lower,
    choices,
    upper: traced(pen, band, upper_slot, course.stretches.get(upper_slot, upper)),
    upper_path: traced(pen, band, upper_slot, Span { start, end }),
  }
}

fn traced(pen: Pen, band: Band, slot: Int, span: Span) -> List<Stroke> {
  var strokes = List<Stroke>()
  pen.trace(band, slot, span.start, span.end, edit strokes)
  strokes
}

// Searches for the stretch that goes over at this point, and returns its slot and its index.
fn stretch_over(course: Course, crossings: Crossings, point: Point) -> (Int, Int)? {
  for slot in 0..course.stretches.lobes {
    for i in 0..course.stretches.per_lobe {
      over = course.band.point(slot, crossings.at(2 * i + 1).phase)
      if (over.x - point.x).abs() + (over.y - point.y).abs() < 32 { return (slot, i) }
    }
  }

  none
}

// Cutting a stroke into parts moves it by a few subpixels.
const rounding = 8

// Whether the longest break would leave the gap, or a shorter one would with some to spare.
fn View.has_room(self, gap: Int) -> Bool {
  @choices.any(span => {
    needed = if span == @choices.last() { gap - rounding } else { gap + 2 * pixel }
    not come_within(needed, traced(@pen, @band, @slot, span), @upper)
  })
}

// If there's room for the gap, it's all there. A break only falls short of it at its longest.
pub fn View.check_gap(self, gap: Int) {
  if come_within(gap - rounding, @lower, @upper) { expect not @has_room(gap) }
  if @is_short_of(gap) { expect @is_longest }
}

// This looks at the pixels too, which is slow if the lines are very wide.
pub fn View.check(self, gap: Int) {
  @check_gap(gap)
  if @touches() { expect not @has_room(gap) }
}

pub fn View.is_short_of(self, gap: Int) -> Bool { come_within(gap - rounding, [@tip], @upper) }

// Whether the space is more than a pixel wider than the gap.
pub fn View.is_too_wide(self, gap: Int) -> Bool {
  not come_within(gap + pixel, @lower, @upper + @upper_path)
}

// Whether any pixel of the lower line is next to one of the upper, even at a corner.
fn View.touches(self) -> Bool {
  upper = Set.of(ink_near(@upper, @lower))
  ink_near(@lower, @upper).any(((x, y)) => {
    [-1, 0, 1].any(right => [-1, 0, 1].any(down => upper.has((x + right, y + down))))
  })
}

fn ink_near(line: [Stroke], other_line: [Stroke]) -> List<(Int, Int)> {
  line.filter(stroke => come_within(4 * pixel, [stroke], other_line)).flat_map(ink_of)
}

fn ink_of(stroke: Stroke) -> List<(Int, Int)> {
  Rect { left, top, right, bottom } = stroke.bounds()
  (bytes, row_bytes) = (plain.drawn([stroke], right, top, bottom), right.ceil_div(8))
  var inked = List<(Int, Int)>()
  for y in top..bottom {
    for x in left..right {
      if bytes[(y - top) * row_bytes + x / 8] & (u8(0x80) >> (x % 8)) != 0 { inked.push((x, y)) }
    }
  }

  inked
}

pub fn come_within(distance: Int, line: [Stroke], other_line: [Stroke]) -> Bool {
  other_bounds = other_line.map(other => other.bounds())
  line.any(one => {
    around = Stroke { ..one, radius: one.radius + distance }.bounds()
    for i, other in other_line {
      if not around.overlaps(other_bounds[i]) { continue }
      if straddles(one, other) and straddles(other, one) { return true }
      if ends_within(distance, one, other) or ends_within(distance, other, one) { return true }
    }

    false
  })
}

fn ends_within(distance: Int, one: Stroke, other: Stroke) -> Bool {
  [one.from, one.to].any(end => other.is_within(distance + one.radius, end))
}

fn straddles(one: Stroke, other: Stroke) -> Bool {
  is_left_of(one.from, other) != is_left_of(one.to, other)
}

fn is_left_of(point: Point, stroke: Stroke) -> Bool {
  Stroke { from, to, .. } = stroke
  (to.x - from.x) * (point.y - from.y) > (to.y - from.y) * (point.x - from.x)
}
