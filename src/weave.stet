// Finds where a band's strands cross, and breaks the one that goes under.
//
// No search of the page is needed. Two strands can only meet where they've swung equally far, which
// is at opposite phases, and they do meet there if their lobes have then drawn level. That depends
// on neither the slot nor the band's shape, so one short list of crossings serves every lobe.
import ./band { Band }
import ./geometry { Point, Stroke, between }
import ./pen { Pen }
import ./trig { half_turn, turn }

// At `phase`, a lobe meets the one that starts `ahead` slots on, which is at `-phase`.
type Crossing { phase: Int, ahead: Int }

// A lobe's crossings, in order. It goes under at the first, over at the second, and so on. The list
// is its own mirror image and its size is even, so the other strand always does the opposite.
pub type Weave { crossings: List<Crossing>, gap: Int }

// Crossings are much further apart than this in any band that has room to show them.
const scan_step = turn / 4096

// With a gap of 0, lines are left unbroken.
pub fn Weave.new(band: Band, gap: Int) -> Weave {
  if gap == 0 { return Weave { crossings: [], gap } }

  var inward = List<Crossing>()
  for phase in scan_step..half_turn - scan_step by scan_step {
    (before, after) = (slots_passed(band, phase), slots_passed(band, phase + scan_step))
    if before == after { continue }
    offset = scan_step.partition_point(i => slots_passed(band, phase + i) == before)
    inward.push(Crossing { phase: phase + offset, ahead: max(before, after) })
  }

  outward = inward.reversed().map(crossing => Crossing {
    phase: turn - crossing.phase,
    ahead: 2 * band.strands - crossing.ahead,
  })

  Weave { crossings: inward + outward, gap }
}

// A lobe gains on one that's traced backward at twice its own pace.
fn slots_passed(band: Band, phase: Int) -> Int { (2 * band.advance(phase)).floor_div(turn) }

// An index outside the list is a crossing of the lobe before or after.
fn Weave.crossing(self, band: Band, index: Int) -> Crossing {
  lobes = index.floor_div(@crossings.size)
  Crossing { phase, ahead } = @crossings[index.floor_mod(@crossings.size)]
  Crossing { phase: phase + lobes * turn, ahead: ahead + lobes * 2 * band.strands }
}

// A range of phases.
pub data Span { start: Int, end: Int }

// Returns the unbroken stretches that begin in this lobe. The last runs on into the next lobe.
pub fn Weave.stretches(self, pen: Pen, band: Band, slot: Int) -> List<Span> {
  if @crossings.is_empty() { return [Span { start: 0, end: turn }] }

  var stretches = List<Span>(), previous = @break_at(pen, band, slot, 0)
  for index in 2..=@crossings.size by 2 {
    next = @break_at(pen, band, slot, index)
    stretches.push(Span { start: previous.end, end: next.start })
    previous = next
  }

  stretches
}

// The strand on top is followed in straight strokes, which end at these sixteenths of the way to
// its neighboring crossings. They're shortest in the middle, where the gap is measured.
const upper_ends = [-8, -3, -1, 1, 3, 8, 16]

// Returns the phases for which the pen is lifted, to pass under the other strand.
fn Weave.break_at(self, pen: Pen, band: Band, slot: Int, index: Int) -> Span {
  Crossing { phase, ahead } = @crossing(band, index)
  (before, after) = (@crossing(band, index - 1).phase, @crossing(band, index + 1).phase)
  upper_slot = (slot + ahead).floor_mod(band.slots)

  // These strokes cover the upper strand and the gap on each side of it.
  var from = band.point(upper_slot, -before)
  var upper = [Stroke { from, to: from, radius: 0 }; upper_ends.size]
  for i, edit stroke in upper {
    neighbor = if upper_ends[i] < 0 { before } else { after }
    to = band.point(upper_slot, -between(phase, neighbor, upper_ends[i].abs(), 16))
    stroke = Stroke { from, to, radius: max(pen.radius_at(from), pen.radius_at(to)) + @gap }
    from = to
  }

  Span {
    start: first_clear(phase, before, at => is_clear(pen, band.point(slot, at), upper)),
    end: first_clear(phase, after, at => is_clear(pen, band.point(slot, at), upper)),
  }
}

fn is_clear(pen: Pen, point: Point, upper: [Stroke]) -> Bool {
  radius = pen.radius_at(point)
  not upper.any(stroke => stroke.is_within(radius, point))
}

// Returns the first clear phase on the way from a crossing to its neighbor. It stops a quarter
// short even if none is clear, since this strand has to be seen going over there.
fn first_clear(crossing: Int, neighbor: Int, is_clear_at: fn(Int) -> Bool) -> Int {
  // Strands that part may come together again, so take strides before narrowing it down.
  (stride, parts) = (32, 256)
  for reached in stride..=parts * 3 / 4 by stride {
    if not is_clear_at(between(crossing, neighbor, reached, parts)) { continue }
    first = reached - stride + 1
    blocked = (stride - 1).partition_point(i => {
      not is_clear_at(between(crossing, neighbor, first + i, parts))
    })

    return between(crossing, neighbor, first + blocked, parts)
  }

  between(crossing, neighbor, 3, 4)
}
