// Breaks a band's strands wherever they go under. Each edition places the breaks in its own way.
import ./band { Band, Span }
import ./crossings { Crossings }
import ./design { Design, Edition }
import ./first_edition { Ends, parts }
import ./geometry { between }
import ./pen { Pen }
import ./second_edition { NarrowSpan }
import ./trig { half_turn, turn }

// How a design's lines are broken. With a gap of 0, they aren't.
pub data Weave { gap: Gap, edition: Edition }

// The widest gap at the highest resolution is 1,290,330 subpixels.
type Gap = Int where 0 <= it <= 1 << 21

pub fn Weave.new(design: Design) -> Weave {
  Weave { gap: design.printer.clearance(design.lines.gap), edition: design.edition }
}

// The unbroken stretches that begin in some consecutive lobes. Each lobe has equally many, and its
// last runs on into the next lobe.
pub type Stretches {
  pub readonly lobes: Size,
  pub readonly per_lobe: Size,
  phases: List<Phase>,  // of the crossings, and then of the next lobe's first
  ends: AllEnds,
} where phases.size == 2 * per_lobe + 1, ends.size() == lobes * per_lobe

// These go a lobe at a time. The second edition's can be at any phase, and take more memory.
type AllEnds = in_parts(List<Ends>) | in_phases(List<NarrowSpan>)

fn AllEnds.size(self) -> Size {
  match self {
    :in_parts(ends) => ends.size
    :in_phases(bounds) => bounds.size
  }
}

pub type Phase = Int where 0 <= it <= 2 * turn

pub fn Stretches.get(self, lobe: Int, index: Int) -> Span {
  require 0 <= lobe < @lobes, 0 <= index < @per_lobe
  claim never panics
  claim 0 <= result.start <= 2 * turn and 0 <= result.end <= 2 * turn

  at = lobe * @per_lobe + index
  match @ends {
    :in_parts(ends) => {
      Ends { start, end } = ends[at]
      [before, over, after] = @phases[2 * index..][..3] else never
      Span { start: between(before, over, start, parts), end: between(after, over, end, parts) }
    }
    :in_phases(bounds) => bounds[at].span()
  }
}

pub fn Stretches.last_phase(self) -> Phase { @phases[@phases.size - 1] }

pub fn Weave.stretches(self, pen: Pen, band: Band, first_slot: Int, lobes: Size) -> Stretches {
  if @gap == 0 { return unbroken(lobes) }

  crossings = Crossings.new(band)
  if crossings.per_lobe() == 0 { return unbroken(lobes) }

  ends: AllEnds = if @edition == 1 {
    :in_parts(first_edition.stretches(crossings, @gap, pen, band, first_slot, lobes))
  } else {
    :in_phases(second_edition.stretches(crossings, @gap, pen, band, first_slot, lobes))
  }

  phases = List.filled_by(crossings.per_lobe() + 1, i => Phase(crossings.at(i).phase))
  Stretches { lobes, per_lobe: crossings.per_lobe() / 2, phases, ends }
}

// Each lobe is one stretch, from its start to its end.
fn unbroken(lobes: Size) -> Stretches {
  whole = List.filled(lobes, Ends { start: 0, end: 0 })
  Stretches { lobes, per_lobe: 1, phases: [0, half_turn, turn], ends: :in_parts(whole) }
}
