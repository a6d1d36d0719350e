// Traces pieces in batches, and draws their strokes on a strip.
import masks
import cpu/simd512
import ./chain { Chain }
import ./course { Batch, Course, Piece }
import ./geometry { Stroke }
import ./pen { Pen, Verdicts }
import ./points { Points, lanes, room }
import ./strip { Strip, Tray }

// Scratch space.
pub type Tracer {
  batch: Batch,
  points: Points = Points {},
  verdicts: Verdicts = Verdicts {},
  chain: Chain = Chain {},
  odd: List<Stroke> = [],  // strokes that had to be worked out one at a time
  tray: Tray,
}

pub fn Tracer.new() -> Tracer { Tracer { batch: Batch.new(), tray: Tray.new() } }

// Whether it's the same strip, with no ink removed and none added in a text area.
pub spec fn is_drawn_on(before: Strip, after: Strip, pen: Pen) -> Bool {
  after.width == before.width
    and after.top == before.top
    and after.height == before.height
    and every x: Int, y: Int {
      if before.is_inked(x, y) {
        after.is_inked(x, y)
      } else {
        not (after.is_inked(x, y) and pen.reserves(x, y))
      }
    }
}

// Takes pieces from a Filing. The claims hold for any pieces, so no slip there can reach the text.
pub fn Tracer.draw(edit self, pen: Pen, course: Course, pieces: [Piece], edit strip: Strip) {
  claim is_drawn_on(old strip, strip, pen)

  @batch.clear()
  @odd.clear()
  for piece in pieces {
    invariant is_drawn_on(old strip, strip, pen)
    invariant every stroke in @odd { pen.is_safe(stroke) }

    if piece.steps == 0 {
      phases = course.phases(Piece { ..piece, steps: 1 })
      pen.trace(course.band, piece.slot, phases.start, phases.end, edit @odd)
      continue
    }

    if not @batch.has_room_for(piece) { @draw_batch(pen, course, edit strip) }
    @batch.add(course, piece)
  }

  @draw_batch(pen, course, edit strip)
}

fn Tracer.draw_batch(edit self, pen: Pen, course: Course, edit strip: Strip) {
  proved require every stroke in @odd { pen.is_safe(stroke) }
  claim is_drawn_on(old strip, strip, pen)
  claim @odd.is_empty()

  pen.follow(course.band, @batch.places, edit @points, edit @chain.dots)
  pen.judge_by_text(@chain.dots, edit @verdicts)
  @chain.join_even(@batch.is_joined, @verdicts)
  draw_chain(pen, @chain, edit strip, edit @tray)

  add_left_out(pen, course.band.layer, @chain, @batch.is_joined, edit @odd)
  @chain.draw_all(@odd, chain => {
    invariant is_drawn_on(old strip, strip, pen)

    draw_chain(pen, chain, edit strip, edit @tray)
  })

  @batch.clear()
  @odd.clear()
}

// Adds the strokes of the lines that the chain has left out.
simd fn add_left_out(
  pen: Pen,
  layer: Size,
  chain: Chain,
  is_joined: [Bool; room],
  edit odd: List<Stroke>,
) {
  proved require every i in 0..chain.dots.size { chain.dots.radius[i] >= pen.thin }
  proved require every stroke in odd { pen.is_safe(stroke) }
  claim every stroke in odd { pen.is_safe(stroke) }

  simd512.enable()
  dots = chain.dots
  for at in 0..dots.size by lanes {
    invariant every stroke in odd { pen.is_safe(stroke) }

    if masks.bitmask_x16(k => is_joined[at + k] & chain.is_lifted(at + k)) == 0 { continue }
    for i in at..at + lanes {
      invariant every stroke in odd { pen.is_safe(stroke) }

      if not (is_joined[i] and chain.is_lifted(i)) { continue }
      (from, to) = (dots.point(i), dots.point(i + 1))
      pen.add_line(from, to, dots.radius[i], dots.radius[i + 1], layer, edit odd)
    }
  }
}

// Every stroke is drawn here.
fn draw_chain(pen: Pen, chain: Chain, edit strip: Strip, edit tray: Tray) {
  proved require chain.is_safe_for(pen)
  claim is_drawn_on(old strip, strip, pen)

  strip.draw(chain, edit tray)
}
