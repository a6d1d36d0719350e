// Cuts a band's strands into pieces at the edges of the strips, and files each under its strip.
part proofs/cutter

import masks
import cpu/simd512
import ./course { Batch, Course, Piece, Step }
import ./dots { Dots, Link }
import ./filing { Cut, Filing, pieces_for }
import ./geometry { Rect, Stroke }
import ./pen { Pen, Verdicts }
import ./points { Count, Points, each_bit, max_points, room }
import ./runs { Marks, is_marked }

pub type StripRows = Int where 1 <= it <= 4096

pub spec fn reaches(link: Link, strip: Int, strip_rows: Int) -> Bool {
  link.bounds().top < (strip + 1) * strip_rows and strip * strip_rows < link.bounds().bottom
}

// Whether these are just the pieces that reach a strip. That leaves out the doubtful strokes, which
// `cuts_for_parts` files.
pub spec fn are_pieces_of(
  pen: Pen,
  course: Course,
  pieces: [Piece],
  strip: Int,
  strip_rows: Int,
) -> Bool {
  (every piece in pieces { all_reach(pen, course, piece, strip, strip_rows) })
    and every step: Step {
      if is_needed(pen, course, step, strip, strip_rows) {
        any piece in pieces { piece.has(step) }
      }
    }
}

pub spec fn all_reach(pen: Pen, course: Course, piece: Piece, strip: Int, strip_rows: Int) -> Bool {
  every n in 0..Int(piece.steps) {
    course.has(piece.step(n)) and reaches(course.stroke(pen, piece.step(n)), strip, strip_rows)
  }
}

pub spec fn is_needed(pen: Pen, course: Course, step: Step, strip: Int, strip_rows: Int) -> Bool {
  link = course.stroke(pen, step)
  course.has(step)
    and pen.is_in_the_open(link, course.band.layer)
    and reaches(link, strip, strip_rows)
}

// A band's pieces. A stroke that reaches two strips is filed under both.
pub data Pieces {
  allowed: Filing,   // runs of strokes that may be drawn whole
  doubtful: Filing,  // strokes that are so near a boundary that they're checked a pixel at a time
}

pub fn file(pen: Pen, course: Course, strip_rows: StripRows) -> Pieces {
  claim every strip: Size {
    are_pieces_of(pen, course, result.allowed.pieces_in(strip), strip, strip_rows)
  }

  var cutter = Cutter { strip_rows, lot: Lot { batch: Batch.new() } }
  for slot in 0..course.stretches.lobes {
    invariant every step: Step {
      if course.has(step) and step.slot < slot { cutter.has_taken(pen, course, step) }
    }

    for stretch in 0..course.stretches.per_lobe {
      invariant every step: Step {
        if course.has(step) and step.slot < slot + Int(step.stretch < stretch) {
          cutter.has_taken(pen, course, step)
        }
      }

      cutter.add_stretch(pen, course, slot, stretch)
    }
  }

  cutter.cut(pen, course)

  Pieces { allowed: Filing.new(cutter.allowed), doubtful: Filing.new(cutter.doubtful) }
}

// A batch that knows which piece each of its points came from.
type Lot {
  batch: Batch,
  sources: List<(Piece, Int)> = [],  // each piece, with the index of its first point
  owners: [u8; room] = [0; room],    // each point's source
}

fn Lot.add(edit self, course: Course, piece: Piece) {
  proved require @is_sound(course) and course.has_piece(piece)
  claim @is_sound(course)
  claim every step: Step {
    if (old self).has(step) or piece.has(step) { @has(step) }
  }

  first = @batch.places.size
  @batch.add(course, piece)
  @owners[first..@batch.places.size].fill(u8(@sources.size))
  @sources.push((piece, first))

  prove every step: Step {
    if piece.has(step) { @has(step) }
  } by {
    prove @batch.joins(first + step.number - piece.first_step)
      and @step(first + step.number - piece.first_step) == step
  }
}

// Returns the piece that has these strokes of the batch.
fn Lot.piece(self, start: Count, end: Int) -> Piece {
  claim result.steps == end - start and result.step(0) == @step(start)

  (source, first) = @sources[@owners[start]]
  Piece { ..source, first_step: u16(source.first_step + start - first), steps: u8(end - start) }
}

type Cutter {
  strip_rows: StripRows,
  lot: Lot,
  points: Points = Points {},
  dots: Dots = Dots {},
  verdicts: Verdicts = Verdicts {},
  allowed: List<Cut> = [],
  doubtful: List<Cut> = [],
}

fn Cutter.add_stretch(edit self, pen: Pen, course: Course, slot: Size, stretch: Size) {
  proved require @is_sound(pen, course)
  claim @strip_rows == old @strip_rows and @is_sound(pen, course)
  claim every step: Step {
    if (old self).has_taken(pen, course, step)
        or (course.has(step) and step.slot == slot and step.stretch == stretch) {
      @has_taken(pen, course, step)
    }
  }

  (start, end) = course.steps(slot, stretch)
  var first = start
  while first < end {
    invariant start <= first and @strip_rows == old @strip_rows and @is_sound(pen, course)
    invariant every step: Step {
      if (old self).has_taken(pen, course, step)
          or (step.slot == slot and step.stretch == stretch and start <= step.number < first) {
        @has_taken(pen, course, step)
      }
    }

    steps = min(end - first, max_points - 1)
    piece = Piece {
      slot: u16(slot),
      first_step: u16(first),
      steps: u8(steps),
      stretch: u8(stretch),
    }

    if not @lot.batch.has_room_for(piece) { @cut(pen, course) }
    @lot.add(course, piece)
    first += steps
  }
}

// Traces the batch, adds its pieces to those that have been found, and empties it.
simd fn Cutter.cut(edit self, pen: Pen, course: Course) {
  proved require @is_sound(pen, course)
  claim @strip_rows == old @strip_rows and @is_sound(pen, course)
  claim every step: Step {
    if (old self).has_taken(pen, course, step) {
      is_found(pen, course, @allowed, @strip_rows, step)
    }
  }

  simd512.enable()
  pen.follow(course.band, @lot.batch.places, edit @points, edit @dots)
  pen.judge(@dots, course.band.layer, edit @verdicts)
  prove every i in 0..max_points {
    if @lot.batch.joins(i) { @dots.widest_link(i) == course.stroke(pen, @lot.step(i)) }
  }

  cut_doubtful(pen, course, @lot, @verdicts, @strip_rows, edit @doubtful)
  cut_allowed(pen, course, @lot, reach_of(@lot.batch, @dots, @verdicts), @strip_rows, edit @allowed)
  @lot.batch.clear()
  @lot.sources.clear()
}

// The rows that each of a batch's allowed strokes reaches. Any other stroke is given none.
type Reach { tops: [i32; room] = [i32.max_value(); room], bottoms: [i32; room] = [0; room] }

inline fn reach_of(batch: Batch, dots: Dots, verdicts: Verdicts) -> Reach {
  claim every i in 0..max_points {
    result.is_right(i, batch.joins(i) and verdicts.is_allowed(i), dots.widest_link(i))
  }

  var reach = Reach {}
  for i in 0..batch.places.size {
    bounds = dots.widest_link(i).bounds()
    is_allowed = batch.is_joined[i] & verdicts.is_allowed(i)
    reach.tops[i] = if is_allowed { bounds.top } else { i32.max_value() }
    reach.bottoms[i] = if is_allowed { bounds.bottom } else { 0 }
  }

  reach
}

// Adds a cut for each run of strokes that reach the same strip.
inline fn cut_allowed(
  pen: Pen,
  course: Course,
  lot: Lot,
  reach: Reach,
  strip_rows: StripRows,
  edit found: List<Cut>,
) {
  proved require lot.is_sound(course)
    and reach.is_of(pen, course, lot)
    and are_needed(pen, course, found, strip_rows)
  claim are_needed(pen, course, found, strip_rows) and (old found).is_prefix_of(found)
  claim every i in 0..max_points {
    if lot.batch.joins(i) { is_found(pen, course, found, strip_rows, lot.step(i)) }
  }

  var highest = i32.max_value(), lowest = i32(0)
  for at in 0..max_points {
    invariant lowest >= 0
      and every i in 0..at { highest <= reach.tops[i] and reach.bottoms[i] <= lowest }

    (highest, lowest) = (min(highest, reach.tops[at]), max(lowest, reach.bottoms[at]))
  }

  var edges = [u8(0); max_points]
  (first, end) = (Int(highest) / strip_rows, Int(lowest).ceil_div(strip_rows))
  for strip in first..end {
    invariant every done in first..strip {
      every i in 0..max_points {
        if reach.has(i, done, strip_rows) { has_cut(found, done, lot.step(i)) }
      }
    }

    marks = reach.marks(u32(strip), strip_rows)
    count = runs.find_edges(marks, edit edges)
    add_runs(
      pen,
      course,
      lot,
      proof_only(marks),
      edges[..count],
      u32(strip),
      strip_rows,
      edit found,
    )
  }
}

inline fn Reach.marks(self, strip: u32, strip_rows: StripRows) -> Marks {
  claim every i in 0..max_points { is_marked(result, i) == @has(i, strip, strip_rows) }

  (top, bottom) = (i32(Int(strip) * strip_rows), i32((Int(strip) + 1) * strip_rows))
  var marks: Marks = [0; max_points / 64]
  for word in 0..max_points / 64 {
    invariant every i in 0..word * 64 { is_marked(marks, i) == @has(i, strip, strip_rows) }

    at = word * 64
    marks[word] = masks.bitmask_x64(k => (@tops[at + k] < bottom) & (top < @bottoms[at + k]))
  }

  marks
}

inline fn add_runs(
  pen: Pen,
  course: Course,
  lot: Lot,
  marks: ProofOnly<Marks>,
  edges: [u8],
  strip: u32,
  strip_rows: StripRows,
  edit found: List<Cut>,
) {
  proved require lot.is_sound(course) and runs.are_edges(marks, edges, max_points)
  proved require are_needed(pen, course, found, strip_rows)
  proved require every i in 0..max_points {
    if is_marked(marks, i) {
      lot.batch.joins(i) and reaches(course.stroke(pen, lot.step(i)), strip, strip_rows)
    }
  }

  claim are_needed(pen, course, found, strip_rows) and (old found).is_prefix_of(found)
  claim every i in 0..max_points {
    if is_marked(marks, i) { has_cut(found, strip, lot.step(i)) }
  }

  // The last point has no stroke, so each run does end.
  prove not is_marked(marks, max_points - 1) and edges.size % 2 == 0
  for run in 0..edges.size / 2 {
    invariant every j in 0..2 * run {
      every i in Int(edges[j])..runs.end_of(edges, j, max_points) {
        if j % 2 == 0 { has_cut(found, strip, lot.step(i)) }
      }
    }

    spec before = found
    (start, end) = (Int(edges[2 * run]), Int(edges[2 * run + 1]))
    piece = lot.piece(start, end)
    proof run_is_a_piece(lot, course, start, end, piece)
    prove all_reach(pen, course, piece, strip, strip_rows)

    found.push(Cut { strip, piece })
    prove every i in start..end { found[before.size].piece.has(lot.step(i)) }
  }
}

// Adds the cuts for each stroke that has to be checked a pixel at a time.
inline fn cut_doubtful(
  pen: Pen,
  course: Course,
  lot: Lot,
  verdicts: Verdicts,
  strip_rows: StripRows,
  edit found: List<Cut>,
) {
  for at in 0..max_points by 64 {
    doubtful = masks.bitmask_x64(k => lot.batch.is_joined[at + k] & verdicts.is_doubtful(at + k))
    each_bit(doubtful, k => {
      if at + k < lot.batch.places.size {
        piece = lot.piece(at + k, at + k + 1)
        phases = course.phases(piece)
        var parts = List<Stroke>()
        pen.trace(course.band, piece.slot, phases.start, phases.end, edit parts)
        found.append(cuts_for_parts(piece, parts.map(part => part.bounds()), strip_rows))
      }
    })
  }
}

// Files a stroke under just the strips that the allowed parts of it reach, given their bounds.
fn cuts_for_parts(piece: Piece, parts: [Rect], strip_rows: StripRows) -> List<Cut> {
  claim every cut in result {
    cut.piece == piece and any part in parts { is_in_strip(part, cut.strip, strip_rows) }
  }

  claim every strip: u32 {
    if any part in parts { is_in_strip(part, strip, strip_rows) } {
      any cut in result { cut.strip == strip }
    }
  }

  top = parts.map(part => part.top).min() else return []
  bottom = parts.map(part => part.bottom).max() else return []
  var cuts = List<Cut>()
  for strip in top / strip_rows..bottom.ceil_div(strip_rows) {
    invariant every done: u32 {
      if done < strip and any part in parts { is_in_strip(part, done, strip_rows) } {
        any cut in cuts { cut.strip == done }
      }
    }

    if parts.any(part => is_in_strip(part, u32(strip), strip_rows)) {
      cuts.push(Cut { strip: u32(strip), piece })
    }
  }

  cuts
}

fn is_in_strip(part: Rect, strip: u32, strip_rows: StripRows) -> Bool {
  part.top < (Int(strip) + 1) * strip_rows and Int(strip) * strip_rows < part.bottom
}
