import random
import ./design { Area, Border, Design, Edition, Lines, Page, Rosette }
import ./emblem { Emblem }
import ./geometry { Point }
import ./pattern
import ./pgm { Picture }
import ./plain
import ./printer { Printer }

fn sample_design(is_border: Bool) -> Design {
  Design {
    printer: Printer { dpi: 2400, min_line: 0.05 },
    page: Page { width: 40, height: 36 },
    border: if is_border { Border { margin: 1, width: 8 } } else { none },
    rosettes: if is_border { [] } else { [Rosette { x: 20, y: 18, radius: 17 }] },
  }
}

fn gap_of(design: Design) -> Int { design.printer.clearance(design.lines.gap) }

fn distance(a: Point, b: Point) -> Int { ((a.x - b.x).pow(2) + (a.y - b.y).pow(2)).isqrt() }

fn side_of(a: Point, b: Point, point: Point) -> Bool {
  (b.x - a.x) * (point.y - a.y) > (b.y - a.y) * (point.x - a.x)
}

// The plain version cuts every lobe into short straight lines, and tries every pair. It returns the
// phases at which this slot's lobe is crossed.
const cuts = 301

fn crossings_by_search(band: Band, slot: Int) -> List<Int> {
  lobes = List.filled_by(band.slots, each_slot => {
    List.filled_by(cuts + 1, i => band.point(each_slot, i * turn / cuts))
  })

  var phases = List<Int>()
  for i in 0..cuts {
    (a, b) = (lobes[slot][i], lobes[slot][i + 1])
    for lobe in lobes {
      for j in 0..cuts {
        (c, d) = (lobe[j], lobe[j + 1])
        if side_of(a, b, c) == side_of(a, b, d) or side_of(c, d, a) == side_of(c, d, b) { continue }
        if a != d and b != c { phases.push((2 * i + 1) * turn / (2 * cuts)) }
      }
    }
  }

  phases
}

test "the crossings are those that a search of the page finds" {
  design = sample_design(each(false, true))
  for band in pattern.bands("A-{each(0..6)}", design) {
    crossings = Weave.new(band, 1).crossings
    found = crossings_by_search(band, band.slots / 7)
    expect found.size == crossings.size
    for i, phase in found { expect (phase - crossings[i].phase).abs() < turn / cuts }
  }
}

test "where one strand goes under, the other is there and goes over" (
  number: Text,
  is_border: Bool,
) {
  for band in pattern.bands(number, sample_design(is_border)) {
    weave = Weave.new(band, 1)
    for index, crossing in weave.crossings {
      other_slot = (3 + crossing.ahead).floor_mod(band.slots)
      other_index = -1 - index
      other_phase = weave.crossing(band, other_index).phase
      expect distance(band.point(3, crossing.phase), band.point(other_slot, other_phase)) < 8
      expect other_index.floor_mod(2) != index % 2
    }
  }
}

test "each stretch runs from one break to the next, over one crossing" (
  edition: Edition,
  number: Text,
  is_border: Bool,
  slot: u16,
) {
  design = sample_design(is_border)
  for band in pattern.bands(number, design) {
    weave = Weave.new(band, gap_of(design), edition)
    if weave.crossings.is_empty() { continue }
    stretches = plain.spelled_out(weave.stretches(Pen.new(design), band, slot % band.slots, 1))
    expect stretches.size * 2 == weave.crossings.size
    for i, stretch in stretches {
      [under, over, next] = [0, 1, 2].map(n => weave.crossing(band, 2 * i + n).phase) else never
      expect under < stretch.start < over < stretch.end < next
    }
  }
}

// Returns how far the point is from the center of the strand that crosses here.
fn distance_to_upper(weave: Weave, band: Band, slot: Int, index: Int, point: Point) -> Int {
  upper_slot = (slot + weave.crossing(band, index).ahead).floor_mod(band.slots)
  (before, after) = (weave.crossing(band, index - 1).phase, weave.crossing(band, index + 1).phase)
  List
      .filled_by(200, i => distance(point, band.point(upper_slot, -between(before, after, i, 199))))
      .min()
    else panic("there are 200")
}

test "in edition 1, a break leaves about the design's gap on each side of the upper strand" {
  design = sample_design(true)
  (pen, gap) = (Pen.new(design), gap_of(design))
  for band in pattern.bands("A-{each(0..10)}", design) {
    weave = Weave.new(band, gap)
    var search = Search { places: Places { size: 1 } }, breaks = List<Ends>()
    for index in 0..weave.crossings.size by 2 {
      weave.add_breaks(pen, band, 1, index, edit search, edit breaks)
      [before, at, after] = [-1, 0, 1].map(n => weave.crossing(band, index + n).phase) else never
      lifted = breaks[index / 2]
      for phase in [
        between(at, before, lifted.start, parts),
        between(at, after, lifted.end, parts),
      ] {
        end = band.point(1, phase)
        clear = distance_to_upper(weave, band, 1, index, end) - 2 * pen.radius_at(end)
        expect gap * 3 / 4 < clear < gap * 5 / 4
      }
    }
  }
}

test "edition 1's breaks are exactly the plain version's, over any emblem" (
  number: Text,
  is_border: Bool,
  seed: u32,
) {
  var rng = random.new(seed), design = sample_design(is_border)
  design.printer.dpi = 72 + rng.below(12_800 - 72)
  darkness = List.filled_by(30 * 20, _ => u8(rng.below(256)))
  area = Area { x: 3, y: 2, width: 30, height: 30 }
  pen = Pen.new(
    design,
    Emblem.new(Picture { width: 30, height: 20, darkness }, area, design.printer),
  )
  for band in pattern.bands(number, design) {
    weave = Weave.new(band, gap_of(design))
    expected = List.filled_by(band.slots, slot => plain.stretches(weave, pen, band, slot))
    expect plain.spelled_out(weave.stretches(pen, band, 0, band.slots)) == expected.flatten()
  }
}
