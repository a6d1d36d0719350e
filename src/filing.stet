// A band's pieces, in order of their strips.
import ./course { Piece }

// A piece, and the strip that it's for.
pub data Cut { strip: u32, piece: Piece }

pub type Filing {
  first_strip: u32,
  starts: List<Size>,  // where each strip's pieces start, and then where the last one's end
  pieces: List<Piece>,
}
  claim every i in 1..@starts.size { @starts[i - 1] <= @starts[i] <= @pieces.size }

pub fn Filing.pieces_in(self, strip: Size) -> [Piece] {
  claim never panics

  i = strip - @first_strip
  if 0 <= i < @starts.size - 1 { @pieces[@starts[i]..@starts[i + 1]] } else { @pieces[..0] }
}

pub spec fn pieces_for(cuts: [Cut], strip: Int) -> [Piece] {
  cuts.filter(cut => cut.strip == strip).map(cut => cut.piece)
}

pub fn Filing.new(cuts: [Cut]) -> Filing {
  // Each strip gets all of its own pieces, once and in order, and no others.
  claim every strip: Size { result.pieces_in(strip) == pieces_for(cuts, strip) }

  [one, ..] = cuts else return Filing { first_strip: 0, starts: [], pieces: [] }
  var first = one.strip, last = one.strip
  for at, cut in cuts {
    invariant first <= last and every done in 0..at { first <= cuts[done].strip <= last }

    (first, last) = (min(first, cut.strip), max(last, cut.strip))
  }

  // Each strip is filled from its end, which leaves that mark at its start.
  var starts = find_ends(cuts, first, Int(last - first) + 2)
  var pieces = List.filled(cuts.size, one.piece)
  for at, cut in reverse cuts {
    invariant starts.size == last - first + 2 and pieces.size == cuts.size
    invariant every i in 0..starts.size { is_filed(cuts, at, first + i, starts[i], pieces) }

    spec (starts_before, pieces_before) = (starts, pieces)
    edit start = starts[cut.strip - first]
    start -= 1
    pieces[start] = cut.piece
    prove every i in 0..starts.size { is_filed(cuts, at, first + i, starts[i], pieces) } by {
      one_more_is_filed(
        cuts,
        at,
        first + i,
        starts_before[i],
        pieces_before,
        starts_before[cut.strip - first],
      )
    }
  }

  prove every i in 1..starts.size {
    starts[i - 1] <= starts[i] <= pieces.size
      and pieces[starts[i - 1]..starts[i]] == pieces_for(cuts, first + i - 1)
  } by {
    prove is_filed(cuts, 0, first + i - 1, starts[i - 1], pieces)
    prove is_filed(cuts, 0, first + i, starts[i], pieces)
  }

  prove every strip: Size { first <= strip <= last or pieces_for(cuts, strip).size == 0 }
  Filing { first_strip: first, starts, pieces }
}

spec fn count_above(cuts: [Cut], strip: Int) -> Int { cuts.count(cut => cut.strip < strip) }
spec fn count_in(cuts: [Cut], strip: Int) -> Int { cuts.count(cut => cut.strip == strip) }

// Returns where the pieces of this many strips end.
fn find_ends(cuts: [Cut], first: u32, strips: Size) -> List<Size> {
  proved require strips > 0 and every cut in cuts { first <= cut.strip }
  claim result.size == strips
  claim every i in 0..strips { result[i] == count_above(cuts, first + i + 1) }
  claim every i in 0..strips {
    result[i] == count_above(cuts, first + i) + count_in(cuts, first + i)
  }

  var ends = List<Size>.filled(strips, 0)
  for at, cut in cuts {
    invariant ends.size == strips
    invariant every i in 0..strips { ends[i] == count_in(cuts[..at], first + i) }

    ends[cut.strip - first] += 1
  }

  prove count_above(cuts, first) == 0
  prove every i in 0..strips {
    count_above(cuts, first + i + 1) == count_above(cuts, first + i) + count_in(cuts, first + i)
  } by {
    counts_add_up(cuts, first + i)
  }

  for at in 1..strips {
    invariant ends.size == strips
    invariant every i in 0..strips {
      ends[i] == if i < at { count_above(cuts, first + i + 1) } else { count_in(cuts, first + i) }
    }

    ends[at] += ends[at - 1]
  }

  ends
}

// Whether a strip's pieces from cut `at` on are in place from `start`, with room for the rest.
spec fn is_filed(cuts: [Cut], at: Int, strip: Int, start: Int, pieces: [Piece]) -> Bool {
  end = count_above(cuts, strip + 1)
  0 <= at <= cuts.size
    and 0 <= start <= end <= pieces.size
    and start == count_above(cuts, strip) + count_in(cuts[..at], strip)
    and pieces[start..end] == pieces_for(cuts[at..], strip)
}

proof fn counts_add_up(cuts: [Cut], strip: Int) {
  claim count_above(cuts, strip + 1) == count_above(cuts, strip) + count_in(cuts, strip)
}

proof fn counts_grow(cuts: [Cut], strip: Int, later: Int) {
  claim if strip <= later { count_above(cuts, strip) <= count_above(cuts, later) }
}

proof fn one_more_is_filed(
  cuts: [Cut],
  at: Int,
  strip: Int,
  start: Int,
  pieces: [Piece],
  taken: Int,
) {
  require 0 <= at < cuts.size and 0 < taken <= pieces.size
  require is_filed(cuts, at + 1, strip, start, pieces),
    is_filed(cuts, at + 1, cuts[at].strip, taken, pieces)
  claim is_filed(
    cuts,
    at,
    strip,
    start - Int(strip == cuts[at].strip),
    pieces.with_item_at(taken - 1, cuts[at].piece),
  )

  spec own = cuts[at].strip
  counts_grow(cuts, strip + 1, own)
  counts_grow(cuts, own + 1, strip)
  prove count_in(cuts[..at + 1], own) == count_in(cuts[..at], own) + 1
  prove count_in(cuts[..at + 1], strip) == count_in(cuts[..at], strip) + Int(strip == own)
  prove pieces_for(cuts[at..], strip)
    == if strip == own {
      [cuts[at].piece] + pieces_for(cuts[at + 1..], strip)
    } else {
      pieces_for(cuts[at + 1..], strip)
    }
}
