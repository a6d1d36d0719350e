// A band that's ready to be traced many points at a time.
//
// Strokes end at fixed phases, a step apart, so that moving one end of a stretch doesn't shift all
// the rest. What depends on those phases alone is worked out once, for all the lobes.
import cpu/simd512
import ./band { Band }
import ./points { Count, Places, lanes, max_points, room }
import ./trig
import ./weave { Span, Stretches }

pub type Course {
  pub readonly band: Band,
  pub readonly stretches: Stretches,
  advances: List<F64>,
  swings: List<F32>,
}

pub fn Course.new(band: Band, take stretches: Stretches) -> Course {
  steps = stretches.last_phase().ceil_div(band.step) + lanes
  Course {
    band,
    stretches,
    advances: List.filled_by(steps, i => F64(band.advance(i * band.step))),
    swings: List.filled_by(steps, i => F32(trig.cos(i * band.step))),
  }
}

// Some consecutive strokes of one stretch of a lobe. A plate has very many of these, so they're
// kept narrow. The longest lobe, in the widest border at the finest pitch, has under 20,000 steps.
pub data Piece { slot: u16, first_step: u16, steps: u8, stretch: u8 }

// Calls `visit` with the pieces that make up a stretch, each of which fits in a batch.
pub fn Course.each_piece(self, slot: Int, stretch: Int, visit: fn(Piece)) {
  Span { start, end } = @stretches.get(slot, stretch)
  last = end.ceil_div(@band.step)
  for first in start / @band.step..last by max_points - 1 {
    steps = u8(min(last - first, max_points - 1))
    visit(Piece { slot: u16(slot), first_step: u16(first), steps, stretch: u8(stretch) })
  }
}

pub fn Course.phases(self, piece: Piece) -> Span {
  Span { start, end } = @stretches.get(piece.slot, piece.stretch)
  Span {
    start: max(start, Int(piece.first_step) * @band.step),
    end: min(end, (Int(piece.first_step) + piece.steps) * @band.step),
  }
}

// The places at the ends of some pieces' strokes, one piece after another.
pub type Batch {
  pub readonly places: Places,
  pub readonly is_joined: [Bool; room],  // whether a stroke goes from this place to the next
}

pub fn Batch.new() -> Batch { Batch { places: Places {}, is_joined: [false; room] } }

pub fn Batch.clear(edit self) { @places.size = 0 }

pub fn Batch.has_room_for(self, piece: Piece) -> Bool { @places.size + piece.steps < max_points }

pub simd fn Batch.add(edit self, course: Course, piece: Piece) {
  require @has_room_for(piece)

  simd512.enable()
  (first, last) = (@places.size, @places.size + piece.steps)
  lobe_start = Int(piece.slot) * trig.turn
  for done in 0..=Int(piece.steps) by lanes {
    advances = course.advances[piece.first_step + done..][..lanes]
    swings = course.swings[piece.first_step + done..][..lanes]
    for k in 0..lanes {
      @places.along[first + done + k] = F64(lobe_start) + advances[k]
      @places.swing[first + done + k] = F64(swings[k])
      @is_joined[first + done + k] = true
    }
  }

  // At a break, the piece ends between two steps.
  Span { start, end } = course.phases(piece)
  first_phase = Int(piece.first_step) * course.band.step
  if start != first_phase { @set(first, course.band, lobe_start, start) }
  if end != first_phase + Int(piece.steps) * course.band.step {
    @set(last, course.band, lobe_start, end)
  }

  @is_joined[last] = false
  @places.size = last + 1
}

inline fn Batch.set(edit self, i: Count, band: Band, lobe_start: Int, phase: Int) {
  @places.along[i] = F64(lobe_start + band.advance(phase))
  @places.swing[i] = F64(trig.cos(phase))
}
