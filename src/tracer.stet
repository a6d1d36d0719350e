// Traces pieces in batches, and draws their strokes on a strip.
import cpu/simd512
import ./chain { Chain }
import ./course { Batch, Course, Piece }
import ./geometry { Point, Stroke }
import ./pen { Pen, each_part, swell_step }
import ./points { lanes }
import ./strip { Strip, Tray }

// Scratch space, which is empty between calls.
pub type Tracer {
  batch: Batch,
  chain: Chain = Chain {},
  odd: List<Stroke> = [],  // strokes that had to be worked out one at a time
  tray: Tray,
}

pub fn Tracer.new() -> Tracer { Tracer { batch: Batch.new(), tray: Tray.new() } }

// Takes pieces from a Filing.
pub fn Tracer.draw(edit self, pen: Pen, course: Course, pieces: [Piece], edit strip: Strip) {
  for piece in pieces {
    if piece.steps == 0 {
      phases = course.phases(Piece { ..piece, steps: 1 })
      pen.trace(course.band, piece.slot, phases.start, phases.end, edit @odd)
      continue
    }

    if not @batch.has_room_for(piece) { @draw_batch(pen, course, edit strip) }
    @batch.add(course, piece)
  }

  @draw_batch(pen, course, edit strip)
}

simd fn Tracer.draw_batch(edit self, pen: Pen, course: Course, edit strip: Strip) {
  simd512.enable()
  edit points = @chain.points
  pen.locate(course.band, @batch.places, edit points)
  for at in 0..points.size by lanes {
    var radii = [0.0; lanes], uneven = u32(0)
    for k in 0..lanes {
      (from, to) = (points.radius[at + k], points.radius[at + k + 1])
      is_stroke = @batch.is_joined[at + k] & (at + k < points.size)
      is_even = (to - from).abs() < F64(swell_step)
      radii[k] = if is_stroke & is_even { from + ((to - from) * 0.5).trunc() } else { 0.0 }
      uneven |= if is_stroke & (not is_even) { u32(1) << k } else { 0 }
    }

    while uneven != 0 {
      i = at + uneven.trailing_zeros()
      (from, to) = (points.point(i), points.point(i + 1))
      each_part(from, to, points.radius_at(i), points.radius_at(i + 1), part => @odd.push(part))
      uneven &= uneven - 1
    }

    for k in 0..lanes { points.radius[at + k] = radii[k] }
  }

  strip.draw(@chain, edit @tray)
  @batch.clear()
  @chain.draw_all(@odd, chain => strip.draw(chain, edit @tray))
  @odd.clear()
}
