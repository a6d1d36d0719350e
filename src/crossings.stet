// Finds where a band's strands cross.
//
// No search of the page is needed. Two strands can only meet where they've swung equally far, which
// is at opposite phases, and they do meet there if their lobes have then drawn level. That depends
// on neither the slot nor the band's shape, so one short list of crossings serves every lobe.
import ./band { Band }
import ./trig { half_turn, turn }

// At `phase`, a lobe meets the one that starts `ahead` slots on, which is at `-phase`.
pub data Crossing { phase: Int, ahead: Int }

// A lobe's crossings, in order. It goes under at the first, over at the second, and so on. The list
// is its own mirror image and its size is even, so the other strand always does the opposite.
pub type Crossings { list: List<Crossing>, strands: Int }

// Crossings are much further apart than this in any band that has room to show them.
const scan_step = turn / 4096

pub fn Crossings.new(band: Band) -> Crossings {
  var inward = List<Crossing>()
  for phase in scan_step..half_turn - scan_step by scan_step {
    (before, after) = (slots_passed(band, phase), slots_passed(band, phase + scan_step))
    if before == after { continue }
    offset = scan_step.partition_point(i => slots_passed(band, phase + i) == before)
    inward.push(Crossing { phase: phase + offset, ahead: max(before, after) })
  }

  outward = inward.reversed().map(crossing => Crossing {
    phase: turn - crossing.phase,
    ahead: 2 * band.strands - crossing.ahead,
  })

  Crossings { list: inward + outward, strands: band.strands }
}

// A lobe gains on one that's traced backward at twice its own pace.
fn slots_passed(band: Band, phase: Int) -> Int { (2 * band.advance(phase)).floor_div(turn) }

pub fn Crossings.per_lobe(self) -> Size { @list.size }

// An index outside the list is a crossing of the lobe before or after.
pub fn Crossings.at(self, index: Int) -> Crossing {
  lobes = index.floor_div(@list.size)
  Crossing { phase, ahead } = @list[index.floor_mod(@list.size)]
  Crossing { phase: phase + lobes * turn, ahead: ahead + lobes * 2 * @strands }
}
