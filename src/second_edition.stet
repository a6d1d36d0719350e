// Places the second edition's breaks, by the ink that the two lines at a crossing really have.
//
// A stroke's width is read from the emblem at its ends, so moving a break also reshapes the stroke
// that ends there, and that may be near a line that goes under. So the breaks are found roughly at
// first, and then moved in rounds until none has to move.
import ./band { Band, Span }
import ./crossings { Crossings }
import ./geometry { between, pixel }
import ./pen { Pen }
import ./taper { Disc, Taper }
import ./trig { turn }

// A stretch's span, in half the memory.
pub data NarrowSpan { start: u32 where it <= 2 * turn, end: u32 where it <= 2 * turn }

fn NarrowSpan.new(span: Span) -> NarrowSpan {
  NarrowSpan { start: u32(span.start), end: u32(span.end) }
}

pub fn NarrowSpan.span(self) -> Span { Span { start: @start, end: @end } }

// What a stretch has in common with the same one of every other lobe.
type Arch {
  whole: Span,   // from the crossing before it to the one after
  least: Span,   // what's left if both of its breaks are their longest
  middle: Span,  // the whole steps that reach halfway to those crossings
  over_start: Upper,
  over_end: Upper,
}

// The stretch that goes over a break. Its lobe starts `ahead` slots after the lower one's.
type Upper { ahead: Int, index: Int }

fn Arch.new(crossings: Crossings, band: Band, index: Int) -> Arch {
  [before, over, after] = [0, 1, 2].map(n => crossings.at(2 * index + n).phase) else never
  Arch {
    whole: Span { start: before, end: after },
    least: Span { start: between(before, over, 3, 4), end: between(after, over, 3, 4) },
    middle: Span {
      start: max((before + over) / 2 / band.step * band.step, before),
      end: min(((over + after) / 2).round_up(band.step), after),
    },
    over_start: Upper(crossings, band, 2 * index),
    over_end: Upper(crossings, band, 2 * index + 2),
  }
}

// The other strand is at the opposite phase, which is in an earlier lobe.
fn Upper.new(crossings: Crossings, band: Band, crossing: Int) -> Upper {
  (mirrored, size) = (-1 - crossing, crossings.per_lobe())
  Upper {
    ahead: crossings.at(crossing).ahead + mirrored.floor_div(size) * band.strands,
    index: mirrored.floor_mod(size) / 2,
  }
}

// A break that's blocked even at its longest may be clear if it's shorter, where the emblem is
// lighter. After this many rounds breaks only lengthen, so that the rounds are sure to end.
const shortening_rounds = 8

// Returns the stretches that begin in some consecutive lobes, a lobe at a time. If that's not the
// whole band, a break under a line from another lobe only goes by that line's middle.
pub fn stretches(
  crossings: Crossings,
  gap: Int,
  pen: Pen,
  band: Band,
  first_slot: Int,
  lobes: Size,
) -> List<NarrowSpan> {
  per_lobe = crossings.per_lobe() / 2
  arches = List.filled_by(per_lobe, i => Arch(crossings, band, i))
  var gauge = Gauge { pen, band, gap }

  // Only the upper line's middle counts at first. Where two strands cross twice running, the rest
  // of it leads to a crossing that its own break will clear.
  var found = List.filled_by(lobes * per_lobe, at => {
    (slot, arch) = (first_slot + at / per_lobe, arches[at % per_lobe])
    var span = arch.whole
    for side in Side.all {
      upper = arch.over(side)
      gauge.cover(slot + upper.ahead, arches[upper.index].middle)
      span = gauge.cleared(slot, span, arch, side, may_shorten: false)
    }

    NarrowSpan(span)
  })

  // Each round goes by the one before, so that lobes that are alike get the same breaks.
  var has_moved = List.filled(found.size, true), round = 0
  while has_moved.has(true) {
    next = List.filled_by(found.size, at => {
      (lobe, arch) = (at / per_lobe, arches[at % per_lobe])
      var span = found[at].span()
      for side in Side.all {
        upper = arch.over(side)
        upper_lobe = (lobe + upper.ahead).floor_mod(band.slots)
        upper_at = upper_lobe * per_lobe + upper.index
        if upper_lobe >= lobes or not (has_moved[at] or has_moved[upper_at]) { continue }
        gauge.cover(first_slot + upper_lobe, found[upper_at].span())
        span = gauge.cleared(first_slot + lobe, span, arch, side, round < shortening_rounds)
      }

      NarrowSpan(span)
    })

    has_moved = List.filled_by(found.size, at => next[at] != found[at])
    found = next
    round += 1
  }

  found
}

// A stretch's end is found in the same way as its start, with every phase negated.
table Side | sign: Int {
  start    | 1
  end      | -1
}

fn Side.facing(self, span: Span) -> Span {
  match self {
    :start => span
    :end => Span { start: -span.end, end: -span.start }
  }
}

fn Arch.over(self, side: Side) -> Upper {
  match side {
    :start => @over_start
    :end => @over_end
  }
}

// Measures one break at a time.
type Gauge {
  pen: read Pen,
  band: Band,
  gap: Int,
  upper: List<Taper> = [],  // the line on top, with the gap around it
}

fn Gauge.disc(self, slot: Int, phase: Int) -> Disc {
  center = @band.point(slot.floor_mod(@band.slots), phase)
  Disc { center, radius: @pen.radius_at(center) }
}

// Follows the line on top, in the same steps as `Pen.trace`.
fn Gauge.cover(edit self, slot: Int, span: Span) {
  @upper.clear()
  var from = @disc(slot, span.start).grown(@gap)
  for step in span.start / @band.step + 1..=span.end.ceil_div(@band.step) {
    to = @disc(slot, min(step * @band.step, span.end)).grown(@gap)
    @upper.push(Taper(from, to))
    from = to
  }
}

fn Gauge.blocks(self, from: Disc, to: Disc) -> Bool {
  lower = Taper(from, to)
  @upper.any(upper => upper.overlaps(lower))
}

// Moves one side of a stretch clear of the line on top. If it can't, that break is its longest.
fn Gauge.cleared(self, slot: Int, span: Span, arch: Arch, side: Side, may_shorten: Bool) -> Span {
  (now, last) = (side.facing(span), side.facing(arch.least).start)
  var start = @first_clear(slot, side, now, last)
  if start is none and may_shorten {
    start = @first_clear(slot, side, Span { ..now, start: side.facing(arch.whole).start }, last)
  }

  side.facing(Span { ..now, start: start else last })
}

// Returns the first phase of the span, up to `last`, at which the line could start and stay clear.
// No break reaches the strokes after the one that has `last`, so they don't count.
fn Gauge.first_clear(self, slot: Int, side: Side, span: Span, last: Int) -> Int? {
  // Strands that part may come together again, so look for the furthest stroke that's blocked.
  var far = min((last + 1).round_up(@band.step), span.end)
  var to = @disc(slot, side.sign * far)
  while far > span.start {
    near = max((far - 1).floor_div(@band.step) * @band.step, span.start)
    from = @disc(slot, side.sign * near)
    if @blocks(from, to) {
      // The line has to start within that stroke, so try it every half pixel or less.
      length = (to.center.x - from.center.x).abs() + (to.center.y - from.center.y).abs()
      stride = (far - near).ceil_div(2 * length / pixel + 1)
      for phase in near + stride..min(far, last) by stride {
        if not @blocks(@disc(slot, side.sign * phase), to) { return phase }
      }

      if far <= last { return far }
      return if @blocks(@disc(slot, side.sign * last), to) { none } else { last }
    }

    (far, to) = (near, from)
  }

  span.start
}
