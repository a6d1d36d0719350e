// Pieces, in order of their strips.
import ./course { Piece }

// A piece, and the strip that it's for.
pub data Cut { strip: u32, piece: Piece }

pub type Filing {
  first_strip: u32,
  starts: List<Size>,  // where each strip's pieces start, and then where the last one's end
  pieces: List<Piece>,
}
  claim every i in 1..@starts.size { @starts[i - 1] <= @starts[i] <= @pieces.size }

pub fn Filing.pieces_in(self, strip: Size) -> [Piece] {
  claim never panics

  i = strip - @first_strip
  if 0 <= i < @starts.size - 1 { @pieces[@starts[i]..@starts[i + 1]] } else { @pieces[..0] }
}

pub spec fn pieces_for(cuts: [Cut], strip: Int) -> [Piece] {
  cuts.filter(cut => cut.strip == strip).map(cut => cut.piece)
}

pub fn Filing.new(cuts: [Cut]) -> Filing {
  // Each strip gets all of its own pieces, once and in order, and no others.
  claim every strip: Size { result.pieces_in(strip) == pieces_for(cuts, strip) }

  [one, ..] = cuts else return Filing { first_strip: 0, starts: [], pieces: [] }
  var first = one.strip, last = one.strip
  for at, cut in cuts {
    invariant first <= last and every done in 0..at { first <= cuts[done].strip <= last }

    (first, last) = (min(first, cut.strip), max(last, cut.strip))
  }

  // Each strip is filled from its end, which leaves that mark at its start.
  var starts = find_ends(cuts, first, Int(last - first) + 2)
  var pieces = List.filled(cuts.size, one.piece)
  for at, cut in reverse cuts {
    invariant every i in 0..starts.size { is_filed(cuts, at, first + i, starts[i], pieces) }

    spec (starts_before, pieces_before) = (starts, pieces)
    edit start = starts[cut.strip - first]
    start -= 1
    pieces[start] = cut.piece
    prove every i in 0..starts.size { is_filed(cuts, at, first + i, starts[i], pieces) } by {
      one_more_is_filed(
        cuts,
        at,
        first + i,
        starts_before[i],
        pieces_before,
        starts_before[cut.strip - first],
      )
    }
  }

  Filing { first_strip: first, starts, pieces }
}

spec fn count_above(cuts: [Cut], strip: Int) -> Int { cuts.count(cut => cut.strip < strip) }
spec fn count_in(cuts: [Cut], strip: Int) -> Int { cuts.count(cut => cut.strip == strip) }

// Returns where the pieces of this many strips end.
fn find_ends(cuts: [Cut], first: u32, strips: Size) -> List<Size> {
  proved require strips > 0 and every cut in cuts { first <= cut.strip }
  claim result.size == strips
  claim every i in 0..strips { result[i] == count_above(cuts, first + i + 1) }
  claim every i in 0..strips {
    result[i] == count_above(cuts, first + i) + count_in(cuts, first + i)
  }

  var ends = List<Size>.filled(strips, 0)
  for cut in cuts { ends[cut.strip - first] += 1 }

  for at in 1..strips {
    invariant every i in 0..strips {
      ends[i] == if i < at { count_above(cuts, first + i + 1) } else { count_in(cuts, first + i) }
    }

    ends[at] += ends[at - 1]
  }

  ends
}

// Whether a strip's pieces from cut `at` on are in place from `start`, with room for the rest.
spec fn is_filed(cuts: [Cut], at: Int, strip: Int, start: Int, pieces: [Piece]) -> Bool {
  end = count_above(cuts, strip + 1)
  0 <= at <= cuts.size
    and 0 <= start <= end <= pieces.size
    and start == count_above(cuts, strip) + count_in(cuts[..at], strip)
    and pieces[start..end] == pieces_for(cuts[at..], strip)
}

proof fn one_more_is_filed(
  cuts: [Cut],
  at: Int,
  strip: Int,
  start: Int,
  pieces: [Piece],
  taken: Int,
) {
  require 0 <= at < cuts.size and 0 < taken <= pieces.size
  require is_filed(cuts, at + 1, strip, start, pieces),
    is_filed(cuts, at + 1, cuts[at].strip, taken, pieces)
  claim is_filed(
    cuts,
    at,
    strip,
    start - Int(strip == cuts[at].strip),
    pieces.with_item_at(taken - 1, cuts[at].piece),
  )
}
