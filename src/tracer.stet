// Traces pieces in batches, and draws their strokes on a strip.
import masks
import cpu/simd512
import ./chain { Chain }
import ./course { Batch, Course, Piece }
import ./geometry { Stroke }
import ./pen { Pen, each_part }
import ./points { Points, each_bit, lanes }
import ./strip { Strip, Tray }

// Scratch space, which is empty between calls.
pub type Tracer {
  batch: Batch,
  points: Points = Points {},
  chain: Chain = Chain {},
  odd: List<Stroke> = [],  // strokes that had to be worked out one at a time
  tray: Tray,
}

pub fn Tracer.new() -> Tracer { Tracer { batch: Batch.new(), tray: Tray.new() } }

// Takes pieces from a Filing.
pub fn Tracer.draw(edit self, pen: Pen, course: Course, pieces: [Piece], edit strip: Strip) {
  for piece in pieces {
    if piece.steps == 0 {
      phases = course.phases(Piece { ..piece, steps: 1 })
      pen.trace(course.band, piece.slot, phases.start, phases.end, edit @odd)
      continue
    }

    if not @batch.has_room_for(piece) { @draw_batch(pen, course, edit strip) }
    @batch.add(course, piece)
  }

  @draw_batch(pen, course, edit strip)
}

simd fn Tracer.draw_batch(edit self, pen: Pen, course: Course, edit strip: Strip) {
  simd512.enable()
  pen.locate(course.band, @batch.places, edit @points)
  @chain.dots.take_from(@points)
  @chain.join_even(@batch.is_joined)
  for at in 0..@chain.dots.size by lanes {
    left_out = masks.bitmask_x16(k => @batch.is_joined[at + k] & @chain.is_lifted(at + k))
    each_bit(left_out, k => {
      dots = @chain.dots
      i = at + k
      each_part(
        dots.point(i),
        dots.point(i + 1),
        dots.radius[i],
        dots.radius[i + 1],
        part => @odd.push(part),
      )
    })
  }

  strip.draw(@chain, edit @tray)
  @batch.clear()
  @chain.draw_all(@odd, chain => strip.draw(chain, edit @tray))
  @odd.clear()
}
