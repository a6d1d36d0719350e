// Places the first edition's breaks. Its answers can never change, since issued certificates have
// to reprint.
//
// It measures a break from a rough outline of the upper strand, and only at the break's own ends,
// so some lines touch.
import cpu/simd512
import ./band { Band }
import ./crossings { Crossing, Crossings }
import ./exact { greater, is_product_less }
import ./geometry { between }
import ./pen { Pen }
import ./points { Column, Count, Places, Points, lanes, room }
import ./trig { turn }

// A stretch passes over one crossing. This is how many parts of the way to that one its two ends
// are, from the crossings before and after it. A break's ends are measured in the same way.
pub data Ends { start: u8, end: u8 }

// Returns the stretches that begin in some consecutive lobes, a lobe at a time.
pub fn stretches(
  crossings: Crossings,
  gap: Int,
  pen: Pen,
  band: Band,
  first_slot: Int,
  lobes: Size,
) -> List<Ends> {
  // The next lobe starts `strands` slots on, and its first break ends this lobe's last stretch.
  per_lobe = crossings.per_lobe() / 2
  var search = Search {}
  breaks = List.filled_by(per_lobe, i => {
    count = if i == 0 { lobes + band.strands } else { lobes }
    var found = List<Ends>()
    for done in 0..count by slots_at_once {
      search.places.size = min(slots_at_once, count - done)
      add_breaks(crossings, gap, pen, band, first_slot + done, 2 * i, edit search, edit found)
    }

    found
  })

  var ends = List<Ends>()
  ends.reserve(lobes * per_lobe)
  for lobe in 0..lobes {
    for i in 0..per_lobe {
      next = if i + 1 < per_lobe { breaks[i + 1][lobe] } else { breaks[0][lobe + band.strands] }
      ends.push(Ends { start: breaks[i][lobe].end, end: next.start })
    }
  }

  ends
}

// The same crossing is searched in this many slots' lobes, one in each lane.
const slots_at_once = 64

// The strand on top is followed in straight strokes, which end at these sixteenths of the way to
// its neighboring crossings. They're shortest in the middle, where the gap is measured.
const upper_marks = [-16, -8, -3, -1, 1, 3, 8, 16]

type Search {
  phases: Column = [0.0; room],
  places: Places = Places {},
  upper: [Points; upper_marks.size] = [Points {}; upper_marks.size],
  lower: Points = Points {},
}

// Adds where the pen is lifted in each slot, to pass under the other strand.
fn add_breaks(
  crossings: Crossings,
  gap: Int,
  pen: Pen,
  band: Band,
  first_slot: Int,
  index: Int,
  edit search: Search,
  edit breaks: List<Ends>,
) {
  Crossing { phase, ahead } = crossings.at(index)
  (before, after) = (crossings.at(index - 1).phase, crossings.at(index + 1).phase)
  for i, mark in upper_marks {
    upper_phase = -between(phase, if mark < 0 { before } else { after }, mark.abs(), 16)
    (along, swing) = (band.along(first_slot + ahead, upper_phase), F64(trig.cos(upper_phase)))
    for k in 0..search.places.size {
      search.places.along[k] = F64(along + k * turn)
      search.places.swing[k] = swing
    }

    pen.locate(band, search.places, edit search.upper[i])
  }

  if not search.is_upper_short() {
    panic("the upper strand's strokes are short enough for floats")
  }

  starts = first_clear(gap, pen, band, first_slot, phase, before, edit search)
  ends = first_clear(gap, pen, band, first_slot, phase, after, edit search)
  for k in 0..search.places.size { breaks.push(Ends { start: starts[k], end: ends[k] }) }
}

// `is_near_line` is exact for a stroke that's up to this long each way. A point that's near it then
// gives products of at most 53 bits, and one that's further off is too far for rounding to matter.
pub const max_upper_stroke = 1 << 25

simd fn Search.is_upper_short(self) -> Bool {
  var is_long = u32(0)
  for j in 1..upper_marks.size {
    (from, to) = (@upper[j - 1], @upper[j])
    for i in 0..@places.size {
      length = greater((to.x[i] - from.x[i]).abs(), (to.y[i] - from.y[i]).abs())
      is_long |= u32(length > F64(max_upper_stroke))
    }
  }

  is_long == 0
}

// The way from a crossing to its neighbor is divided into parts.
pub const parts = 256
const halvings = 5
const stride = 1 << halvings
const last_part = parts * 3 / 4

// Returns each slot's first clear part on the way from a crossing to its neighbor. It stops a
// quarter short even if none is clear, since this strand has to be seen going over there.
//
// Strands that part may come together again, so it takes strides until one ends in the clear, and
// then halves that stride.
simd fn first_clear(
  gap: Int,
  pen: Pen,
  band: Band,
  first_slot: Int,
  crossing: Int,
  neighbor: Int,
  edit search: Search,
) -> [u8; slots_at_once] {
  // `Band.place` needs its phases to be in this range.
  require crossing.abs() <= 2 * turn, neighbor.abs() <= 2 * turn

  simd512.enable()
  size = min(search.places.size, slots_at_once)

  // Each slot is blocked at `low`, and next tries `step` parts past that.
  var low = [0.0; slots_at_once], step = [F64(stride); slots_at_once]
  var is_halving = [0.0; slots_at_once]
  per_part = F64(neighbor - crossing) / F64(parts)
  for _ in 0..last_part / stride + halvings {
    if step[..size].all(parts_on => parts_on == 0.0) { break }
    for k in 0..slots_at_once {
      search.phases[k] = F64(crossing) + (per_part * (low[k] + step[k])).trunc()
    }

    band.place(first_slot, search.phases, edit search.places)
    pen.locate(band, search.places, edit search.lower)
    for at in 0..size by lanes {
      blocked = search.blocked(at, F64(gap))
      for k in 0..lanes {
        i = at + k
        is_blocked = blocked & (u32(1) << k) != 0
        low[i] += if is_blocked { step[i] } else { 0.0 }
        is_halving[i] = if is_blocked { is_halving[i] } else { 1.0 }
        next = if is_halving[i] > 0.0 { (step[i] * 0.5).floor() } else { step[i] }
        step[i] = if low[i] < F64(last_part) { next } else { 0.0 }
      }
    }
  }

  var first = [u8(0); slots_at_once]
  for k in 0..slots_at_once { first[k] = u8((low[k] + 1.0).to_int_clamped(0, last_part)) }
  first
}

// Returns a bit for each lane in which the pen would come within a gap of the upper strand.
inline fn Search.blocked(self, at: Count, gap: F64) -> u32 {
  var blocked = u32(0)
  for j in 1..upper_marks.size {
    (from, to) = (@upper[j - 1], @upper[j])
    for k in 0..lanes {
      i = at + k
      reach = greater(from.radius[i], to.radius[i]) + gap + @lower.radius[i]
      (dx, dy) = (to.x[i] - from.x[i], to.y[i] - from.y[i])
      (px, py) = (@lower.x[i] - from.x[i], @lower.y[i] - from.y[i])
      blocked |= if is_near_line(px, py, dx, dy, reach) { u32(1) << k } else { 0 }
    }
  }

  blocked
}

// The same as `Stroke.is_within`, for a stroke from the origin.
inline fn is_near_line(px: F64, py: F64, dx: F64, dy: F64, reach: F64) -> Bool {
  (along, length_squared) = (px.mul_add(dx, py * dy), dx.mul_add(dx, dy * dy))
  (end_x, end_y) = if along > 0.0 { (px - dx, py - dy) } else { (px, py) }
  across = px.mul_add(dy, -(py * dx))
  is_beside = (along > 0.0) & (along < length_squared)
  (end_x.mul_add(end_x, end_y * end_y) < reach * reach)
    | (is_beside & is_product_less(across, across, reach * reach, length_squared))
}
