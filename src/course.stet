// A band that's ready to be traced many points at a time.
//
// Strokes end at fixed phases, a step apart, so that moving one end of a stretch doesn't shift all
// the rest. What depends on those phases alone is worked out once, for all the lobes.
import cpu/simd512
import ./band { Band, Span }
import ./dots { Dot, Link }
import ./exact { Dividend }
import ./pen { Pen }
import ./points { Count, Places, lanes, max_points, room }
import ./trig
import ./weave { Stretches }

pub type Course {
  pub readonly band: Band,
  pub readonly stretches: Stretches,
  advances: List<F64>,
  swings: List<i32>,
}
  claim @swings.size == @advances.size and @advances.size * @band.step <= 20 * trig.turn
  claim every i in 0..@advances.size { is_step(@band, i, @advances[i], @swings[i]) }

spec fn is_step(band: Band, i: Int, advance: F64, swing: i32) -> Bool {
  0 <= i * band.step <= 20 * trig.turn
    and identical(advance, F64(band.advance(i * band.step)))
    and swing == trig.cos(i * band.step)
}

pub fn Course.new(band: Band, take stretches: Stretches) -> Course {
  steps = stretches.last_phase().ceil_div(band.step) + lanes
  Course {
    band,
    stretches,
    advances: List.filled_by(steps, i => F64(band.advance(i * band.step))),
    swings: List.filled_by(steps, i => i32(trig.cos(i * band.step))),
  }
}

// Names the stroke of a stretch that goes from one step to the next, or to a break before that.
pub spec data Step { slot: Int, stretch: Int, number: Int }

pub spec fn Course.span(self, slot: Int, stretch: Int) -> Span {
  opaque

  claim 0 <= result.start <= 2 * trig.turn and 0 <= result.end <= 2 * trig.turn

  is_stretch = 0 <= slot < @stretches.lobes and 0 <= stretch < @stretches.per_lobe
  if is_stretch { @stretches.get(slot, stretch) } else { Span { start: 0, end: 0 } }
}

// Whether any part of the step is in its stretch.
pub spec fn Course.has(self, step: Step) -> Bool {
  span = @span(step.slot, step.stretch)
  0 <= step.slot < @stretches.lobes
    and 0 <= step.stretch < @stretches.per_lobe
    and 0 <= step.number
    and span.start < (step.number + 1) * @band.step
    and step.number * @band.step < span.end
}

// The places at which a step starts and ends.
pub spec fn Course.start_of(self, step: Step) -> Place {
  @place(step.slot, max(@span(step.slot, step.stretch).start, step.number * @band.step))
}

pub spec fn Course.end_of(self, step: Step) -> Place {
  @place(step.slot, min(@span(step.slot, step.stretch).end, (step.number + 1) * @band.step))
}

// The pen at those two places.
pub spec fn Course.dots(self, pen: Pen, step: Step) -> (Dot, Dot) {
  (start, end) = (@start_of(step), @end_of(step))
  (pen.dot(@band, start.0, start.1), pen.dot(@band, end.0, end.1))
}

// A step's stroke, at the larger of its two radii.
pub spec fn Course.stroke(self, pen: Pen, step: Step) -> Link {
  opaque

  (from, to) = @dots(pen, step)
  Link { x: from.x, y: from.y, next_x: to.x, next_y: to.y, radius: max(from.radius, to.radius) }
}

// Along a stretch, each stroke starts exactly where the one before it ends.
pub proof fn steps_join(course: Course, pen: Pen, step: Step) {
  spec next = Step { ..step, number: step.number + 1 }
  claim if course.has(step) and course.has(next) {
    course.dots(pen, step).1 == course.dots(pen, next).0
  }
}

pub type Place = (F64, F64)

pub spec fn Course.place(self, slot: Int, phase: Int) -> Place {
  opaque

  if not (0 <= slot < 1 << 16 and 0 <= phase <= 2 * trig.turn) { return (0.0, 0.0) }
  (F64(@band.along(slot, phase)), F64(trig.cos(phase)))
}

// Some consecutive strokes of one stretch of a lobe. A plate has very many of these, so they're
// kept narrow. The longest lobe, in the widest border at the finest pitch, has under 20,000 steps.
pub data Piece { slot: u16, first_step: u16, steps: u8 where it > 0, stretch: u8 }

pub spec fn Piece.step(self, n: Int) -> Step {
  Step { slot: @slot, stretch: @stretch, number: @first_step + n }
}

pub spec fn Course.has_piece(self, piece: Piece) -> Bool {
  @has(piece.step(0)) and @has(piece.step(piece.steps - 1))
}

pub spec fn Piece.has(self, step: Step) -> Bool {
  step.slot == @slot and step.stretch == @stretch and 0 <= step.number - @first_step < @steps
}

// Returns the number of a stretch's first step, and of the one after its last.
pub fn Course.steps(self, slot: Size, stretch: Size) -> (Int, Int) {
  claim every step: Step {
    if step.slot == slot and step.stretch == stretch {
      @has(step) == (result.0 <= step.number < result.1)
    }
  }

  Span { start, end } = @stretches.get(slot, stretch)
  (start / @band.step, end.ceil_div(@band.step))
}

pub fn Course.phases(self, piece: Piece) -> Span {
  claim result.start == max(@span(piece.slot, piece.stretch).start, piece.first_step * @band.step)
  claim result.end
    == min(@span(piece.slot, piece.stretch).end, (piece.first_step + piece.steps) * @band.step)

  Span { start, end } = @stretches.get(piece.slot, piece.stretch)
  Span {
    start: max(start, Int(piece.first_step) * @band.step),
    end: min(end, (Int(piece.first_step) + piece.steps) * @band.step),
  }
}

// The places at the ends of some pieces' strokes, one piece after another.
pub type Batch {
  pub readonly places: Places,
  pub readonly is_joined: [Bool; room],  // whether a stroke goes from this place to the next
}

pub fn Batch.new() -> Batch { Batch { places: Places {}, is_joined: [false; room] } }

pub fn Batch.clear(edit self) { @places.size = 0 }

pub fn Batch.has_room_for(self, piece: Piece) -> Bool { @places.size + piece.steps < max_points }

pub spec fn Batch.place(self, i: Int) -> Place {
  if 0 <= i < room { (@places.along[i], @places.swing[i]) } else { (0.0, 0.0) }
}

pub spec fn Batch.joins(self, i: Int) -> Bool { 0 <= i < @places.size and @is_joined[i] }

// Whether the batch's stroke i is this step.
pub spec fn Batch.is_step(self, i: Int, course: Course, step: Step) -> Bool {
  @joins(i)
    and i + 1 < @places.size
    and course.has(step)
    and identical(@place(i), course.start_of(step))
    and identical(@place(i + 1), course.end_of(step))
}

pub spec fn Batch.has(self, course: Course, step: Step) -> Bool {
  any i in 0..max_points { @is_step(i, course, step) }
}

pub simd fn Batch.add(edit self, course: Course, piece: Piece) {
  require @has_room_for(piece)
  claim @places.size == old @places.size + piece.steps + 1 and not @joins(@places.size - 1)
  claim every i in 0..old @places.size {
    identical(@place(i), (old self).place(i)) and @joins(i) == (old self).joins(i)
  }

  // The pen goes through each of the piece's steps in turn.
  claim if course.has_piece(piece) {
    every n in 0..Int(piece.steps) { @is_step(old @places.size + n, course, piece.step(n)) }
  }

  claim every step: Step {
    if (old self).has(course, step) or (course.has_piece(piece) and piece.has(step)) {
      @has(course, step)
    }
  }

  simd512.enable()
  (first, last) = (@places.size, @places.size + piece.steps)
  lobe_start = Int(piece.slot) * trig.turn
  for part in 0..piece.steps / lanes + 1 {
    invariant @places.size == first and @has_steps(old self, course, piece, part * lanes)

    done = Int(part) * lanes
    advances = course.advances[piece.first_step + done..][..lanes]
    swings = course.swings[piece.first_step + done..][..lanes]
    for k in 0..lanes {
      invariant @places.size == first and @has_steps(old self, course, piece, done + k)

      proof table_has_place(course, piece.slot, piece.first_step + done + k)
      @places.along[first + done + k] = F64(lobe_start) + advances[k]
      @places.swing[first + done + k] = F64(swings[k])
      @is_joined[first + done + k] = true
    }
  }

  // At a break, the piece ends between two steps.
  Span { start, end } = course.phases(piece)
  first_phase = Int(piece.first_step) * course.band.step
  if start != first_phase { @set(first, course, piece.slot, start) }
  if end != first_phase + Int(piece.steps) * course.band.step {
    @set(last, course, piece.slot, end)
  }

  @is_joined[last] = false
  @places.size = last + 1
  prove every n in 0..Int(piece.steps) {
    if course.has_piece(piece) { @is_step(first + n, course, piece.step(n)) }
  } by {
    steps_are_inside(course, piece, n)
  }

  prove every step: Step {
    if course.has_piece(piece) and piece.has(step) {
      @is_step(first + step.number - piece.first_step, course, step)
    }
  }
}

// Whether this many of a piece's whole steps have been put after the places that the batch had.
spec fn Batch.has_steps(self, before: Batch, course: Course, piece: Piece, count: Int) -> Bool {
  first = before.places.size
  every i in 0..first + count {
    phase = (piece.first_step + i - first) * course.band.step
    i < room
      and if i < first {
        identical(@place(i), before.place(i)) and @is_joined[i] == before.is_joined[i]
      } else {
        @is_joined[i]
          and (phase > 2 * trig.turn or identical(@place(i), course.place(piece.slot, phase)))
      }
  }
}

inline fn Batch.set(edit self, i: Count, course: Course, slot: u16, phase: Int) {
  @places.along[i] = F64(course.band.along(slot, phase))
  @places.swing[i] = F64(trig.cos(phase))
}

proof fn table_has_place(course: Course, slot: u16, number: Size) {
  require number < course.advances.size
  claim number * course.band.step > 2 * trig.turn
    or identical(
      (F64(slot * trig.turn) + course.advances[number], F64(course.swings[number])),
      course.place(slot, number * course.band.step),
    )

  spec phase = number * course.band.step
  if phase <= 2 * trig.turn { sum_is_exact(slot * trig.turn, course.band.advance(phase)) }
}

proof fn sum_is_exact(a: Dividend, b: Dividend) { claim identical(F64(a) + F64(b), F64(a + b)) }

proof fn steps_are_inside(course: Course, piece: Piece, n: Int) {
  require 0 <= n < piece.steps

  spec span = course.span(piece.slot, piece.stretch)
  claim if course.has_piece(piece) {
    course.has(piece.step(n))
      and (n == 0 or span.start < (piece.first_step + n) * course.band.step)
      and (n + 1 == piece.steps or (piece.first_step + n + 1) * course.band.step < span.end)
  }
}
