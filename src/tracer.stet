// Traces pieces in batches, and draws their strokes on a strip.
import masks
import cpu/simd512
import ./chain { Chain, even_radius }
import ./course { Batch, Course, Piece, Step }
import ./dots { Link }
import ./geometry { Stroke }
import ./pen { Pen, Verdicts }
import ./points { Points, lanes, max_points, room }
import ./strip { Strip, Tray, inks }

// Scratch space.
pub type Tracer {
  batch: Batch,
  points: Points = Points {},
  verdicts: Verdicts = Verdicts {},
  chain: Chain = Chain {},
  odd: List<Stroke> = [],  // strokes that had to be worked out one at a time
  tray: Tray,
}

pub fn Tracer.new() -> Tracer { Tracer { batch: Batch.new(), tray: Tray.new() } }

// Whether it's the same strip, with no ink removed and none added in a text area.
pub spec fn is_drawn_on(before: Strip, after: Strip, pen: Pen) -> Bool {
  after.width == before.width
    and after.top == before.top
    and after.height == before.height
    and every x: Int, y: Int {
      if before.is_inked(x, y) {
        after.is_inked(x, y)
      } else {
        not (after.is_inked(x, y) and pen.reserves(x, y))
      }
    }
}

// Whether the strip has all the ink that a step has in its rows, which is the same on any strip.
// This leaves out a step that swells too fast for one stroke.
pub spec fn is_printed(strip: Strip, pen: Pen, course: Course, step: Step) -> Bool {
  (from, to) = course.dots(pen, step)
  link = Link { ..course.stroke(pen, step), radius: even_radius(from.radius, to.radius) }
  link.radius == 0 or every x: Int, y: Int {
    if strip.top <= y < strip.top + strip.height and inks(link, x, y) { strip.is_inked(x, y) }
  }
}

// The same, unless the step touches a text area.
pub spec fn is_done(strip: Strip, pen: Pen, course: Course, step: Step) -> Bool {
  not pen.is_safe(course.stroke(pen, step).stroke()) or is_printed(strip, pen, course, step)
}

// Draws pieces that the cutter found to be allowed. The first claim holds for any pieces, so no
// slip there can reach the text.
pub fn Tracer.draw<E>(
  edit self,
  pen: Pen,
  course: Course,
  pieces: [Piece],
  edit strip: Strip,
  pause: fn() fails E,
) {
  claim is_drawn_on(old strip, strip, pen)
  claim if succeeds {
    every piece in pieces {
      every step: Step {
        if course.has_piece(piece) and piece.has(step) { is_done(strip, pen, course, step) }
      }
    }
  }

  @batch.clear()
  @odd.clear()
  for at, piece in pieces {
    invariant every done in 0..at {
      every step: Step {
        if course.has_piece(pieces[done]) and pieces[done].has(step) {
          @batch.has(course, step) or is_done(strip, pen, course, step)
        }
      }
    }

    if not @batch.has_room_for(piece) { @draw_batch(pen, course, edit strip, pause) }
    @batch.add(course, piece)
  }

  @draw_batch(pen, course, edit strip, pause)
}

// Draws the parts of these pieces that the pen allows, which it finds a pixel at a time.
pub fn Tracer.draw_doubtful<E>(
  edit self,
  pen: Pen,
  course: Course,
  pieces: [Piece],
  edit strip: Strip,
  pause: fn() fails E,
) {
  claim is_drawn_on(old strip, strip, pen)

  // One piece has too few parts to fill the vectors.
  for few in pieces.chunks(32) {
    @odd.clear()
    for piece in few {
      invariant every stroke in @odd { pen.is_safe(stroke) }

      phases = course.phases(piece)
      pen.trace(course.band, piece.slot, phases.start, phases.end, edit @odd)
      pause()
    }

    @chain.draw_all(@odd, chain => draw_chain(pen, chain, edit strip, edit @tray, pause))
  }
}

fn Tracer.draw_batch<E>(
  edit self,
  pen: Pen,
  course: Course,
  edit strip: Strip,
  pause: fn() fails E,
) {
  proved require every stroke in @odd { pen.is_safe(stroke) }
  claim is_drawn_on(old strip, strip, pen)
  claim if succeeds { @odd.is_empty() }
  claim if succeeds {
    every step: Step {
      if (old self).batch.has(course, step) or is_done(old strip, pen, course, step) {
        is_done(strip, pen, course, step)
      }
    }
  }

  pen.follow(course.band, @batch.places, edit @points, edit @chain.dots)
  pen.judge_by_text(@chain.dots, edit @verdicts)
  @chain.join_even(@batch.is_joined, @verdicts)
  draw_chain(pen, @chain, edit strip, edit @tray, pause)
  prove every i in 0..max_points {
    every step: Step {
      if @batch.is_step(i, course, step) { is_done(strip, pen, course, step) }
    }
  } by {
    if @batch.is_step(i, course, step) {
      prove @chain.dots.widest_link(i) == course.stroke(pen, step)
    }
  }

  add_left_out(pen, course.band.layer, @chain, @batch.is_joined, edit @odd, pause)
  @chain.draw_all(@odd, chain => draw_chain(pen, chain, edit strip, edit @tray, pause))

  @batch.clear()
  @odd.clear()
}

// Adds the strokes of the lines that the chain has left out.
simd fn add_left_out<E>(
  pen: Pen,
  layer: Size,
  chain: Chain,
  is_joined: [Bool; room],
  edit odd: List<Stroke>,
  pause: fn() fails E,
) {
  proved require every i in 0..chain.dots.size { chain.dots.radius[i] >= pen.thin }
  proved require every stroke in odd { pen.is_safe(stroke) }
  claim every stroke in odd { pen.is_safe(stroke) }

  simd512.enable()
  dots = chain.dots
  for at in 0..dots.size by lanes {
    invariant every stroke in odd { pen.is_safe(stroke) }

    if masks.bitmask_x16(k => is_joined[at + k] & chain.is_lifted(at + k)) == 0 { continue }
    for i in at..at + lanes {
      if not (is_joined[i] and chain.is_lifted(i)) { continue }
      (from, to) = (dots.point(i), dots.point(i + 1))
      pen.add_line(from, to, dots.radius[i], dots.radius[i + 1], layer, edit odd)
    }

    pause()
  }
}

// Every stroke is drawn here.
fn draw_chain<E>(pen: Pen, chain: Chain, edit strip: Strip, edit tray: Tray, pause: fn() fails E) {
  proved require chain.is_safe_for(pen)
  claim is_drawn_on(old strip, strip, pen)
  claim every i in 0..max_points {
    every x: Int, y: Int {
      if chain.draws(i)
          and strip.top <= y < strip.top + strip.height
          and inks(chain.link(i), x, y) {
        strip.is_inked(x, y)
      }
    }
  }

  strip.draw(chain, edit tray)
  pause()
}
