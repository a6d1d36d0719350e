// The plain version, which works on one point and one stroke at a time, in integers. The program
// has to give exactly its bits. The editions differ only in where their breaks are, so it takes the
// second's from the program, and loupe.tests judges those.
import ./band { Band, Span }
import ./crossings { Crossing, Crossings }
import ./design { Design, TextArea }
import ./geometry { Point, Rect, Stroke, between, pixel }
import ./pattern
import ./pen { Pen }
import ./trig { turn }
import ./weave { Stretches, Weave }

// Returns every stroke of a certificate.
pub fn strokes(number: Str, design: Design, pen: Pen) -> List<Stroke> {
  var all = List<Stroke>()
  for band in pattern.bands(number, design) {
    for slot, spans in lobes(Weave.new(design), pen, band, 0, band.slots) {
      for span in spans { pen.trace(band, slot, span.start, span.end, edit all) }
    }
  }

  all
}

// Returns some rows of a page that has these strokes on it, as a PBM file holds them.
pub fn drawn(all: [Stroke], width: Size, top: Size, bottom: Size) -> List<u8> {
  row_bytes = width.ceil_div(8)
  var bytes = List.filled((bottom - top) * row_bytes, u8(0))
  for stroke in all {
    bounds = stroke.bounds()
    if bounds.bottom <= top or bounds.top >= bottom { continue }
    (upper, lower) = if stroke.from.y <= stroke.to.y {
      (stroke.from, stroke.to)
    } else {
      (stroke.to, stroke.from)
    }

    right_side = Side.new(upper, lower, stroke.radius)
    left_side = Side.new(mirrored(upper), mirrored(lower), stroke.radius)
    for row in max(bounds.top, top)..min(bounds.bottom, bottom) {
      // The sides round outward, which may take them just past the bounds.
      for x in max(-left_side.reach(row), bounds.left)..min(right_side.reach(row), bounds.right) {
        bytes[(row - top) * row_bytes + x / 8] |= u8(0x80) >> (x % 8)
      }
    }
  }

  bytes
}

// Inks the design's frames on a whole page. A pixel of a frame is left out unless it's in a square
// of the printer's minimum that's all in that frame, and has no text.
pub fn add_frames(design: Design, width: Size, edit bytes: [u8]) {
  dpi = design.printer.dpi
  side = (design.printer.min_line.units * dpi).ceil_div(25_400)
  holes = design.text.map(area => pixels_of(area, dpi))
  for i, area in design.text {
    frame = area.frame else continue
    (hole, thickness) = (holes[i], max((frame.width.units * dpi).ceil_div(25_400), side))
    for top in hole.top - thickness..=hole.bottom + thickness - side {
      for left in hole.left - thickness..=hole.right + thickness - side {
        square = Rect { left, top, right: left + side, bottom: top + side }
        if holes.any(other => other.overlaps(square)) { continue }
        for y in top..top + side {
          for x in left..left + side { bytes[y * width.ceil_div(8) + x / 8] |= u8(0x80) >> (x % 8) }
        }
      }
    }
  }
}

fn pixels_of(area: TextArea, dpi: Int) -> Rect {
  Rect {
    left: area.x.units * dpi / 25_400,
    top: area.y.units * dpi / 25_400,
    right: ((area.x + area.width).units * dpi - 1) / 25_400 + 1,
    bottom: ((area.y + area.height).units * dpi - 1) / 25_400 + 1,
  }
}

fn mirrored(point: Point) -> Point { Point { x: -point.x, y: point.y } }

// Slopes and lengths have this many extra bits, where whole subpixels would be too coarse.
const fine_bits = 10

// The right side of a stroke: an arc about its upper end, a straight edge, and an arc about its
// lower end.
type Side {
  upper: Point,
  lower: Point,
  radius: Int,
  edge_top: Int,  // the first y on the straight edge
  edge_x: Int,    // the edge's x there, with fine bits
  slope: Int,     // what that gains for each subpixel down
}

fn Side.new(upper: Point, lower: Point, radius: Int) -> Side {
  (dx, dy) = (lower.x - upper.x, lower.y - upper.y)
  length_squared = dx * dx + dy * dy

  // The edge meets each arc `radius * dx / length` above its center.
  rise_squared = (radius * radius).mul_div(dx * dx, max(length_squared, 1), :down)
    else panic("the rise is at most the radius")
  edge_start = if dx >= 0 { -rise_squared.isqrt() } else { rise_squared.isqrt() + 1 }
  side = Side { upper, lower, radius, edge_top: upper.y + edge_start, edge_x: 0, slope: 0 }
  if dy == 0 { return side }

  length = (length_squared << (2 * fine_bits)).isqrt() + 1
  offset = (((dx * edge_start) << fine_bits) + radius * length).ceil_div(dy)
  Side { ..side, edge_x: (upper.x << fine_bits) + offset, slope: (dx << fine_bits).ceil_div(dy) }
}

// Returns the first column of this row that's wholly to the right of the stroke.
fn Side.reach(self, row: Int) -> Int {
  // The stroke is convex, so it reaches furthest at the y that's nearest to its rightmost point.
  rightmost_y = if @lower.x > @upper.x { @lower.y } else { @upper.y }
  y = rightmost_y.clamp(row * pixel, (row + 1) * pixel)
  along_edge = y - @edge_top
  x = if along_edge < 0 {
    arc_x(@upper, @radius, y)
  } else if along_edge >= @lower.y - @upper.y {
    arc_x(@lower, @radius, y)
  } else {
    (@edge_x + @slope * along_edge) >> fine_bits
  }

  x.floor_div(pixel) + 1
}

fn arc_x(center: Point, radius: Int, y: Int) -> Int {
  center.x + (radius * radius - (y - center.y) * (y - center.y)).isqrt()
}

pub fn spelled_out(packed: Stretches) -> List<Span> {
  List.filled_by(packed.lobes * packed.per_lobe, i => {
    packed.get(i / packed.per_lobe, i % packed.per_lobe)
  })
}

// Returns the stretches of each of some consecutive lobes.
pub fn lobes(weave: Weave, pen: Pen, band: Band, first_slot: Int, count: Size) -> List<List<Span>> {
  crossings = Crossings.new(band)
  if weave.gap == 0 or crossings.per_lobe() == 0 {
    return List.filled_by(count, _ => [Span { start: 0, end: turn }])
  }

  if weave.edition == 1 {
    return List.filled_by(count, i => stretches(crossings, weave.gap, pen, band, first_slot + i))
  }

  found = weave.stretches(pen, band, first_slot, count)
  List.filled_by(count, lobe => List.filled_by(found.per_lobe, i => found.get(lobe, i)))
}

// Returns the first edition's unbroken stretches that begin in this lobe. The last runs on into the
// next lobe.
fn stretches(crossings: Crossings, gap: Int, pen: Pen, band: Band, slot: Int) -> List<Span> {
  var found = List<Span>(), previous = break_at(crossings, gap, pen, band, slot, 0)
  for index in 2..=crossings.per_lobe() by 2 {
    next = break_at(crossings, gap, pen, band, slot, index)
    found.push(Span { start: previous.end, end: next.start })
    previous = next
  }

  found
}

// The strand on top is followed in straight strokes, which end at these sixteenths of the way to
// its neighboring crossings. They're shortest in the middle, where the gap is measured.
const upper_ends = [-8, -3, -1, 1, 3, 8, 16]

// Returns the phases for which the pen is lifted, to pass under the other strand.
fn break_at(crossings: Crossings, gap: Int, pen: Pen, band: Band, slot: Int, index: Int) -> Span {
  Crossing { phase, ahead } = crossings.at(index)
  (before, after) = (crossings.at(index - 1).phase, crossings.at(index + 1).phase)
  upper_slot = (slot + ahead).floor_mod(band.slots)

  // These strokes cover the upper strand and the gap on each side of it.
  var from = band.point(upper_slot, -before)
  var upper = [Stroke { from, to: from, radius: 0 }; upper_ends.size]
  for i, edit stroke in upper {
    neighbor = if upper_ends[i] < 0 { before } else { after }
    to = band.point(upper_slot, -between(phase, neighbor, upper_ends[i].abs(), 16))
    stroke = Stroke { from, to, radius: max(pen.radius_at(from), pen.radius_at(to)) + gap }
    from = to
  }

  Span {
    start: first_clear(phase, before, at => is_clear(pen, band.point(slot, at), upper)),
    end: first_clear(phase, after, at => is_clear(pen, band.point(slot, at), upper)),
  }
}

fn is_clear(pen: Pen, point: Point, upper: [Stroke]) -> Bool {
  radius = pen.radius_at(point)
  not upper.any(stroke => stroke.is_within(radius, point))
}

// Returns the first clear phase on the way from a crossing to its neighbor. It stops a quarter
// short even if none is clear, since this strand has to be seen going over there.
fn first_clear(crossing: Int, neighbor: Int, is_clear_at: fn(Int) -> Bool) -> Int {
  // Strands that part may come together again, so take strides before narrowing it down.
  (stride, parts) = (32, 256)
  for reached in stride..=parts * 3 / 4 by stride {
    if not is_clear_at(between(crossing, neighbor, reached, parts)) { continue }
    first = reached - stride + 1
    blocked = (stride - 1).partition_point(i => {
      not is_clear_at(between(crossing, neighbor, first + i, parts))
    })

    return between(crossing, neighbor, first + blocked, parts)
  }

  between(crossing, neighbor, 3, 4)
}
