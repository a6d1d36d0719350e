// Cuts a band's strands into pieces at the edges of the strips, and files each under its strip.
import masks
import cpu/simd512
import ./course { Batch, Course, Piece }
import ./dots { Dots }
import ./filing { Cut, Filing }
import ./geometry { Stroke }
import ./pen { Pen, Verdicts }
import ./points { Points, each_bit, each_lane, max_points, room }

// A stroke that reaches two strips is filed under both.
//
// A piece's strokes are all allowed. But a piece of no steps stands for one stroke that's so near a
// boundary that it has to be checked a pixel at a time.
pub fn file(pen: Pen, course: Course, strip_rows: Size) -> Filing {
  var cutter = Cutter { strip_rows, batch: Batch.new() }
  for slot in 0..course.stretches.lobes {
    for stretch in 0..course.stretches.per_lobe {
      course.each_piece(slot, stretch, piece => {
        if not cutter.batch.has_room_for(piece) { cutter.cut(pen, course) }
        cutter.add(course, piece)
      })
    }
  }

  cutter.cut(pen, course)
  Filing.new(cutter.found)
}

type Cutter {
  strip_rows: Size,
  batch: Batch,
  points: Points = Points {},
  dots: Dots = Dots {},
  verdicts: Verdicts = Verdicts {},

  // The batch's pieces, each with the index of its first point, and the one that owns each point.
  sources: List<(Piece, Int)> = [],
  owners: [u8; room] = [0; room],

  found: List<Cut> = [],
}

fn Cutter.add(edit self, course: Course, piece: Piece) {
  first = @batch.places.size
  @batch.add(course, piece)
  @owners[first..@batch.places.size].fill(u8(@sources.size))
  @sources.push((piece, first))
}

// Returns the piece that has these strokes of the batch.
fn Cutter.piece(self, start: Int, end: Int) -> Piece {
  (source, first) = @sources[@owners[start]]
  Piece { ..source, first_step: u16(source.first_step + start - first), steps: u8(end - start) }
}

// Traces the batch, adds its pieces to those that have been found, and empties it.
simd fn Cutter.cut(edit self, pen: Pen, course: Course) {
  simd512.enable()
  pen.follow(course.band, @batch.places, edit @points, edit @dots)
  pen.judge(@dots, course.band.layer, edit @verdicts)

  // These are the rows that each allowed stroke reaches. Any other stroke is given none.
  var tops = [i32.max_value(); room], bottoms = [i32(0); room], doubts = [false; room]
  each_lane(@dots.size, i => {
    frame = @dots.widest_link(i).frame()
    is_stroke = @batch.is_joined[i] & (i < @dots.size)
    is_allowed = is_stroke & @verdicts.is_allowed(i)
    doubts[i] = is_stroke & @verdicts.is_doubtful(i)
    tops[i] = if is_allowed { frame.top } else { i32.max_value() }
    bottoms[i] = if is_allowed { frame.bottom } else { 0 }
  })

  for at in 0..max_points by 64 {
    each_bit(masks.bitmask_x64(k => doubts[at + k]), k => @add_doubtful(pen, course, at + k))
  }

  var highest = i32.max_value(), lowest = i32(0)
  for i in 0..max_points {
    (highest, lowest) = (min(highest, tops[i]), max(lowest, bottoms[i]))
  }

  // A piece starts or ends wherever a stroke is in the strip and the one before isn't, or the
  // reverse. The last point has no stroke, so each piece does end.
  var edges = [u8(0); max_points]
  for strip in highest / @strip_rows..Int(lowest).ceil_div(@strip_rows) {
    (top, bottom) = (i32(strip * @strip_rows), i32((strip + 1) * @strip_rows))
    var count = 0, carry = u64(0)
    for at in 0..max_points by 64 {
      inside = masks.bitmask_x64(k => (tops[at + k] < bottom) & (top < bottoms[at + k]))
      var changes = inside ^ ((inside <<% 1) | carry)
      carry = inside >> 63
      while changes != 0 {
        edges[count] = u8(at + masks.first_set_bit(changes))
        count += 1
        changes = masks.clear_first_set_bit(changes)
      }
    }

    for i in 0..count by 2 {
      @found.push(Cut { strip: u32(strip), piece: @piece(edges[i], edges[i + 1]) })
    }
  }

  @batch.clear()
  @sources.clear()
}

// Files a stroke under the strips that the allowed parts of it reach.
fn Cutter.add_doubtful(edit self, pen: Pen, course: Course, i: Int) {
  piece = @piece(i, i + 1)
  var allowed = List<Stroke>()
  phases = course.phases(piece)
  pen.trace(course.band, piece.slot, phases.start, phases.end, edit allowed)
  top = allowed.map(stroke => stroke.bounds().top).min() else return
  bottom = allowed.map(stroke => stroke.bounds().bottom).max() else return
  for strip in top / @strip_rows..bottom.ceil_div(@strip_rows) {
    @found.push(Cut { strip: u32(strip), piece: Piece { ..piece, steps: 0 } })
  }
}
