import random
import ./course { Course }
import ./design { Area, Design, Lines, Page, Rosette }
import ./loupe
import ./pattern
import ./printer { Printer }
import ./samples { speckled }
import ./weave { Weave }

// Its lines swell almost as far as they may, so many of its crossings are crowded.
const crowded = Design {
  edition: 2,
  printer: Printer { dpi: 1000, min_line: 0.05 },
  page: Page { width: 40, height: 40 },
  lines: Lines { hairline: 0.05, swell: 0.48, gap: 0.01, pitch: 1 },
  rosettes: [Rosette { x: 20, y: 20, radius: 19 }],
  emblem: Area { x: 0, y: 0, width: 40, height: 40 },
}

const crowded_gap = crowded.printer.clearance(crowded.lines.gap)

fn speckled_pen() -> Pen {
  var rng = random.new(1)
  Pen.new(crowded, speckled(crowded, side: 400, shades: 2, edit rng))
}

fn each_break(number: Str, pen: Pen, visit: fn(loupe.View)) {
  for band in pattern.bands(number, crowded) {
    if Crossings.new(band).per_lobe() == 0 { continue }
    course = Course.new(band, Weave.new(crowded).stretches(pen, band, 0, band.slots))
    for slot in 0..band.slots {
      for i in 0..2 * course.stretches.per_lobe {
        visit(loupe.look(pen, course, slot, i / 2, i % 2 == 0) else never)
      }
    }
  }
}

test "in a crowded design, a break that can't leave the gap stops three quarters of the way" {
  var short_of_gap = 0
  each_break("A-{each(0..4)}", speckled_pen(), view => {
    view.check(crowded_gap)
    if view.is_short_of(crowded_gap) { short_of_gap += 1 }
  })

  expect short_of_gap > 0
}

test "over an emblem's sharp edges, the space at a break is nearly always about the gap" {
  var all = 0, too_wide = 0
  each_break("A-{each(0..4)}", speckled_pen(), view => {
    all += 1
    if view.is_too_wide(crowded_gap + pixel) { too_wide += 1 }
  })

  expect too_wide * 50 < all
}

// Returns how many breaks are blocked where they are, though they'd be clear if they were shorter.
fn needlessly_blocked(pen: Pen, band: Band) -> Int {
  crossings = Crossings.new(band)
  if crossings.per_lobe() == 0 { return 0 }
  found = Weave.new(crowded).stretches(pen, band, 0, band.slots)
  var gauge = Gauge { pen, band, gap: crowded_gap }, count = 0
  for at in 0..band.slots * found.per_lobe {
    (slot, index) = (at / found.per_lobe, at % found.per_lobe)
    (arch, span) = (Arch(crossings, band, index), found.get(slot, index))
    for side in Side.all {
      upper = arch.over(side)
      upper_slot = (slot + upper.ahead).floor_mod(band.slots)
      gauge.cover(upper_slot, found.get(upper_slot, upper.index))
      count += Int(gauge.cleared(slot, span, arch, side, may_shorten: true) != span)
    }
  }

  count
}

// These numbers have such breaks if none may shorten.
test "no break is left blocked at its longest, where a shorter one would be clear" {
  pen = speckled_pen()
  for band in pattern.bands(each("A-5", "A-12"), crowded) {
    expect needlessly_blocked(pen, band) == 0
  }
}
