// Cuts a band's strands into pieces at the edges of the strips, and files each under its strip.
import masks
import cpu/simd512
import ./course { Batch, Course, Piece }
import ./exact { floor_div, greater, lesser }
import ./geometry { Stroke, pixel }
import ./pen { Pen, Verdicts }
import ./points { Points, lanes, max_points }

// A band's pieces, in order of their strips. A stroke that reaches two strips is filed under both.
//
// A piece's strokes are all allowed, and so needn't be checked again. But a piece of no steps
// stands for one stroke that's so near a boundary that it has to be checked a pixel at a time.
pub type Filing {
  first_strip: Int,
  starts: List<Size>,  // where each strip's pieces start, and then where the last one's end
  pieces: List<Piece>,
}

pub fn Filing.pieces_in(self, strip: Int) -> [Piece] {
  i = strip - @first_strip
  if 0 <= i < @starts.size - 1 { @pieces[@starts[i]..@starts[i + 1]] } else { @pieces[..0] }
}

pub fn Filing.new(pen: Pen, course: Course, strip_rows: Size) -> Filing {
  var cutter = Cutter { strip_rows, batch: Batch.new() }
  for slot in 0..course.stretches.lobes {
    for stretch in 0..course.stretches.per_lobe {
      course.each_piece(slot, stretch, piece => {
        if not cutter.batch.has_room_for(piece) { cutter.cut(pen, course) }
        cutter.add(course, piece)
      })
    }
  }

  cutter.cut(pen, course)
  sorted_by_strip(cutter.found)
}

type Cut { strip: u32, piece: Piece }

fn sorted_by_strip(cuts: [Cut]) -> Filing {
  [one, ..] = cuts else return Filing { first_strip: 0, starts: [], pieces: [] }
  var first = one.strip, last = one.strip
  for cut in cuts {
    (first, last) = (min(first, cut.strip), max(last, cut.strip))
  }

  // Each strip is filled from its end, which leaves that mark at its start.
  var starts = List<Size>.filled(last - first + 2, 0), pieces = List.filled(cuts.size, one.piece)
  for cut in cuts { starts[cut.strip - first] += 1 }
  for i in 1..starts.size { starts[i] += starts[i - 1] }
  for cut in reverse cuts {
    edit start = starts[cut.strip - first]
    start -= 1
    pieces[start] = cut.piece
  }

  Filing { first_strip: first, starts, pieces }
}

type Cutter {
  strip_rows: Size,
  batch: Batch,
  points: Points = Points {},
  verdicts: Verdicts = Verdicts {},

  // The batch's pieces, each with the index of its first point, and the one that owns each point.
  sources: List<(Piece, Int)> = [],
  owners: [u8; points.room] = [0; points.room],

  found: List<Cut> = [],
}

fn Cutter.add(edit self, course: Course, piece: Piece) {
  first = @batch.places.size
  @batch.add(course, piece)
  @owners[first..@batch.places.size].fill(u8(@sources.size))
  @sources.push((piece, first))
}

// Returns the piece that has these strokes of the batch.
fn Cutter.piece(self, start: Int, end: Int) -> Piece {
  (source, first) = @sources[@owners[start]]
  Piece { ..source, first_step: u16(source.first_step + start - first), steps: u8(end - start) }
}

// Traces the batch, adds its pieces to those that have been found, and empties it.
simd fn Cutter.cut(edit self, pen: Pen, course: Course) {
  simd512.enable()
  pen.locate(course.band, @batch.places, edit @points)
  pen.judge(@points, course.band.layer, edit @verdicts)

  // These are the strips that each allowed stroke reaches. Any other stroke is given none.
  var firsts = [i32.max_value(); max_points], lasts = [i32(-1); max_points]
  var doubts = [false; max_points]
  per_strip = 1.0 / F64(@strip_rows * pixel)
  for at in 0..@points.size by lanes {
    for k in 0..lanes {
      i = at + k
      radius = greater(@points.radius[i], @points.radius[i + 1])
      top = floor_div(lesser(@points.y[i], @points.y[i + 1]) - radius, per_strip)
      bottom = floor_div(greater(@points.y[i], @points.y[i + 1]) + radius - 1.0, per_strip)
      is_stroke = @batch.is_joined[i] & (i < @points.size)
      is_allowed = is_stroke & @verdicts.is_allowed(i)
      doubts[i] = is_stroke & @verdicts.is_doubtful(i)
      firsts[i] = if is_allowed { i32(top.to_int_clamped(0, 1 << 20)) } else { i32.max_value() }
      lasts[i] = if is_allowed { i32(bottom.to_int_clamped(0, 1 << 20)) } else { -1 }
    }
  }

  for at in 0..max_points by 64 {
    var doubtful = masks.bitmask_x64(k => doubts[at + k])
    while doubtful != 0 {
      @add_doubtful(pen, course, at + masks.first_set_bit(doubtful))
      doubtful = masks.clear_first_set_bit(doubtful)
    }
  }

  var highest = i32.max_value(), lowest = i32(-1)
  for i in 0..max_points {
    (highest, lowest) = (min(highest, firsts[i]), max(lowest, lasts[i]))
  }

  // A piece starts or ends wherever a stroke is in the strip and the one before isn't, or the
  // reverse. The last point has no stroke, so each piece does end.
  var edges = [u8(0); max_points]
  for strip in highest..=lowest {
    var count = 0, carry = u64(0)
    for at in 0..max_points by 64 {
      inside = masks.bitmask_x64(k => (firsts[at + k] <= strip) & (strip <= lasts[at + k]))
      var changes = inside ^ ((inside <<% 1) | carry)
      carry = inside >> 63
      while changes != 0 {
        edges[count] = u8(at + masks.first_set_bit(changes))
        count += 1
        changes = masks.clear_first_set_bit(changes)
      }
    }

    for i in 0..count by 2 {
      @found.push(Cut { strip: u32(strip), piece: @piece(edges[i], edges[i + 1]) })
    }
  }

  @batch.clear()
  @sources.clear()
}

// Files a stroke under the strips that the allowed parts of it reach.
fn Cutter.add_doubtful(edit self, pen: Pen, course: Course, i: Int) {
  piece = @piece(i, i + 1)
  var allowed = List<Stroke>()
  phases = course.phases(piece)
  pen.trace(course.band, piece.slot, phases.start, phases.end, edit allowed)
  top = allowed.map(stroke => stroke.bounds().top).min() else return
  bottom = allowed.map(stroke => stroke.bounds().bottom).max() else return
  for strip in top / @strip_rows..bottom.ceil_div(@strip_rows) {
    @found.push(Cut { strip: u32(strip), piece: Piece { ..piece, steps: 0 } })
  }
}
