// Finds where a band's strands cross, and breaks the one that goes under.
//
// No search of the page is needed. Two strands can only meet where they've swung equally far, which
// is at opposite phases, and they do meet there if their lobes have then drawn level. That depends
// on neither the slot nor the band's shape, so one short list of crossings serves every lobe.
import cpu/simd512
import ./band { Band }
import ./design { Edition }
import ./exact { greater, is_product_less }
import ./geometry { between }
import ./pen { Pen }
import ./points { Column, Count, Places, Points, lanes, room }
import ./spacing
import ./trig { half_turn, turn }

// At `phase`, a lobe meets the one that starts `ahead` slots on, which is at `-phase`.
pub data Crossing { phase: Int, ahead: Int }

// A lobe's crossings, in order. It goes under at the first, over at the second, and so on. The list
// is its own mirror image and its size is even, so the other strand always does the opposite.
pub type Weave {
  pub readonly crossings: List<Crossing>,
  pub readonly gap: Gap,
  pub readonly edition: Edition,
}

// The widest gap at the highest resolution is 1,290,330 subpixels.
type Gap = Int where 0 <= it <= 1 << 21

// Crossings are much further apart than this in any band that has room to show them.
const scan_step = turn / 4096

// With a gap of 0, lines are left unbroken.
pub fn Weave.new(band: Band, gap: Int, edition: Edition = 1) -> Weave {
  if gap == 0 { return Weave { crossings: [], gap, edition } }

  var inward = List<Crossing>()
  for phase in scan_step..half_turn - scan_step by scan_step {
    (before, after) = (slots_passed(band, phase), slots_passed(band, phase + scan_step))
    if before == after { continue }
    offset = scan_step.partition_point(i => slots_passed(band, phase + i) == before)
    inward.push(Crossing { phase: phase + offset, ahead: max(before, after) })
  }

  outward = inward.reversed().map(crossing => Crossing {
    phase: turn - crossing.phase,
    ahead: 2 * band.strands - crossing.ahead,
  })

  Weave { crossings: inward + outward, gap, edition }
}

// A lobe gains on one that's traced backward at twice its own pace.
fn slots_passed(band: Band, phase: Int) -> Int { (2 * band.advance(phase)).floor_div(turn) }

// An index outside the list is a crossing of the lobe before or after.
pub fn Weave.crossing(self, band: Band, index: Int) -> Crossing {
  lobes = index.floor_div(@crossings.size)
  Crossing { phase, ahead } = @crossings[index.floor_mod(@crossings.size)]
  Crossing { phase: phase + lobes * turn, ahead: ahead + lobes * 2 * band.strands }
}

// A range of phases.
pub data Span { start: Int, end: Int }

// The unbroken stretches that begin in some consecutive lobes. Each lobe has equally many, and its
// last runs on into the next lobe.
pub type Stretches {
  pub readonly lobes: Size,
  pub readonly per_lobe: Size,
  phases: List<Phase>,  // of the crossings, and then of the next lobe's first
  ends: AllEnds,
} where phases.size == 2 * per_lobe + 1, ends.size() == lobes * per_lobe

// These go a lobe at a time. The second edition's can be at any phase, and take more memory.
type AllEnds = in_parts(List<Ends>) | in_phases(List<NarrowSpan>)

fn AllEnds.size(self) -> Size {
  match self {
    :in_parts(ends) => ends.size
    :in_phases(bounds) => bounds.size
  }
}

pub type Phase = Int where 0 <= it <= 2 * turn

// A stretch passes over one crossing. This is how many parts of the way to that one its two ends
// are, from the crossings before and after it. A break's ends are measured in the same way.
type Ends { start: u8, end: u8 }

// A stretch's span, kept narrow.
pub data NarrowSpan { start: u32 where it <= 2 * turn, end: u32 where it <= 2 * turn }

pub fn NarrowSpan.new(span: Span) -> NarrowSpan {
  NarrowSpan { start: u32(span.start), end: u32(span.end) }
}

pub fn NarrowSpan.span(self) -> Span { Span { start: @start, end: @end } }

pub fn Stretches.get(self, lobe: Int, index: Int) -> Span {
  require 0 <= lobe < @lobes, 0 <= index < @per_lobe
  claim never panics
  claim 0 <= result.start <= 2 * turn and 0 <= result.end <= 2 * turn

  at = lobe * @per_lobe + index
  match @ends {
    :in_parts(ends) => {
      Ends { start, end } = ends[at]
      [before, over, after] = @phases[2 * index..][..3] else never
      Span { start: between(before, over, start, parts), end: between(after, over, end, parts) }
    }
    :in_phases(bounds) => bounds[at].span()
  }
}

pub fn Stretches.last_phase(self) -> Phase { @phases[@phases.size - 1] }

pub fn Weave.stretches(self, pen: Pen, band: Band, first_slot: Int, lobes: Size) -> Stretches {
  if @crossings.is_empty() {
    whole = List.filled(lobes, Ends { start: 0, end: 0 })
    return Stretches { lobes, per_lobe: 1, phases: [0, half_turn, turn], ends: :in_parts(whole) }
  }

  ends: AllEnds = if @edition == 1 {
    :in_parts(@first_edition_ends(pen, band, first_slot, lobes))
  } else {
    :in_phases(spacing.settle(self, pen, band, first_slot, lobes))
  }

  phases = List.filled_by(@crossings.size + 1, i => Phase(@crossing(band, i).phase))
  Stretches { lobes, per_lobe: @crossings.size / 2, phases, ends }
}

// This measures a break from a rough outline of the upper strand, and only at the break's own ends,
// so some lines touch. It has to stay as it is, for the certificates that have been issued.
fn Weave.first_edition_ends(
  self,
  pen: Pen,
  band: Band,
  first_slot: Int,
  lobes: Size,
) -> List<Ends> {
  // The next lobe starts `strands` slots on, and its first break ends this lobe's last stretch.
  per_lobe = @crossings.size / 2
  var search = Search {}
  breaks = List.filled_by(per_lobe, i => {
    count = if i == 0 { lobes + band.strands } else { lobes }
    var found = List<Ends>()
    for done in 0..count by slots_at_once {
      search.places.size = min(slots_at_once, count - done)
      @add_breaks(pen, band, first_slot + done, 2 * i, edit search, edit found)
    }

    found
  })

  var ends = List<Ends>()
  ends.reserve(lobes * per_lobe)
  for lobe in 0..lobes {
    for i in 0..per_lobe {
      next = if i + 1 < per_lobe { breaks[i + 1][lobe] } else { breaks[0][lobe + band.strands] }
      ends.push(Ends { start: breaks[i][lobe].end, end: next.start })
    }
  }

  ends
}

// The same crossing is searched in this many slots' lobes, one in each lane.
const slots_at_once = 64

// The strand on top is followed in straight strokes, which end at these sixteenths of the way to
// its neighboring crossings. They're shortest in the middle, where the gap is measured.
const upper_marks = [-16, -8, -3, -1, 1, 3, 8, 16]

type Search {
  phases: Column = [0.0; room],
  places: Places = Places {},
  upper: [Points; upper_marks.size] = [Points {}; upper_marks.size],
  lower: Points = Points {},
}

// Adds where the pen is lifted in each slot, to pass under the other strand.
fn Weave.add_breaks(
  self,
  pen: Pen,
  band: Band,
  first_slot: Int,
  index: Int,
  edit search: Search,
  edit breaks: List<Ends>,
) {
  Crossing { phase, ahead } = @crossing(band, index)
  (before, after) = (@crossing(band, index - 1).phase, @crossing(band, index + 1).phase)
  for i, mark in upper_marks {
    upper_phase = -between(phase, if mark < 0 { before } else { after }, mark.abs(), 16)
    (along, swing) = (band.along(first_slot + ahead, upper_phase), F64(trig.cos(upper_phase)))
    for k in 0..search.places.size {
      search.places.along[k] = F64(along + k * turn)
      search.places.swing[k] = swing
    }

    pen.locate(band, search.places, edit search.upper[i])
  }

  if not search.is_upper_short() {
    panic("the upper strand's strokes are short enough for floats")
  }

  starts = @first_clear(pen, band, first_slot, phase, before, edit search)
  ends = @first_clear(pen, band, first_slot, phase, after, edit search)
  for k in 0..search.places.size { breaks.push(Ends { start: starts[k], end: ends[k] }) }
}

// `is_near_line` is exact for a stroke that's up to this long each way. A point that's near it then
// gives products of at most 53 bits, and one that's further off is too far for rounding to matter.
pub const max_upper_stroke = 1 << 25

simd fn Search.is_upper_short(self) -> Bool {
  var is_long = u32(0)
  for j in 1..upper_marks.size {
    (from, to) = (@upper[j - 1], @upper[j])
    for i in 0..@places.size {
      length = greater((to.x[i] - from.x[i]).abs(), (to.y[i] - from.y[i]).abs())
      is_long |= u32(length > F64(max_upper_stroke))
    }
  }

  is_long == 0
}

// The way from a crossing to its neighbor is divided into parts.
const parts = 256
const halvings = 5
const stride = 1 << halvings
const last_part = parts * 3 / 4

// Returns each slot's first clear part on the way from a crossing to its neighbor. It stops a
// quarter short even if none is clear, since this strand has to be seen going over there.
//
// Strands that part may come together again, so it takes strides until one ends in the clear, and
// then halves that stride.
simd fn Weave.first_clear(
  self,
  pen: Pen,
  band: Band,
  first_slot: Int,
  crossing: Int,
  neighbor: Int,
  edit search: Search,
) -> [u8; slots_at_once] {
  // `Band.place` needs its phases to be in this range.
  require crossing.abs() <= 2 * turn, neighbor.abs() <= 2 * turn

  simd512.enable()
  size = min(search.places.size, slots_at_once)

  // Each slot is blocked at `low`, and next tries `step` parts past that.
  var low = [0.0; slots_at_once], step = [F64(stride); slots_at_once]
  var is_halving = [0.0; slots_at_once]
  per_part = F64(neighbor - crossing) / F64(parts)
  for _ in 0..last_part / stride + halvings {
    if step[..size].all(parts_on => parts_on == 0.0) { break }
    for k in 0..slots_at_once {
      search.phases[k] = F64(crossing) + (per_part * (low[k] + step[k])).trunc()
    }

    band.place(first_slot, search.phases, edit search.places)
    pen.locate(band, search.places, edit search.lower)
    for at in 0..size by lanes {
      blocked = search.blocked(at, F64(@gap))
      for k in 0..lanes {
        i = at + k
        is_blocked = blocked & (u32(1) << k) != 0
        low[i] += if is_blocked { step[i] } else { 0.0 }
        is_halving[i] = if is_blocked { is_halving[i] } else { 1.0 }
        next = if is_halving[i] > 0.0 { (step[i] * 0.5).floor() } else { step[i] }
        step[i] = if low[i] < F64(last_part) { next } else { 0.0 }
      }
    }
  }

  var first = [u8(0); slots_at_once]
  for k in 0..slots_at_once { first[k] = u8((low[k] + 1.0).to_int_clamped(0, last_part)) }
  first
}

// Returns a bit for each lane in which the pen would come within a gap of the upper strand.
inline fn Search.blocked(self, at: Count, gap: F64) -> u32 {
  var blocked = u32(0)
  for j in 1..upper_marks.size {
    (from, to) = (@upper[j - 1], @upper[j])
    for k in 0..lanes {
      i = at + k
      reach = greater(from.radius[i], to.radius[i]) + gap + @lower.radius[i]
      (dx, dy) = (to.x[i] - from.x[i], to.y[i] - from.y[i])
      (px, py) = (@lower.x[i] - from.x[i], @lower.y[i] - from.y[i])
      blocked |= if is_near_line(px, py, dx, dy, reach) { u32(1) << k } else { 0 }
    }
  }

  blocked
}

// The same as `Stroke.is_within`, for a stroke from the origin.
inline fn is_near_line(px: F64, py: F64, dx: F64, dy: F64, reach: F64) -> Bool {
  (along, length_squared) = (px.mul_add(dx, py * dy), dx.mul_add(dx, dy * dy))
  (end_x, end_y) = if along > 0.0 { (px - dx, py - dy) } else { (px, py) }
  across = px.mul_add(dy, -(py * dx))
  is_beside = (along > 0.0) & (along < length_squared)
  (end_x.mul_add(end_x, end_y * end_y) < reach * reach)
    | (is_beside & is_product_less(across, across, reach * reach, length_squared))
}
