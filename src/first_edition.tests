import random
import ./design { Area }
import ./emblem { Emblem }
import ./geometry { Point }
import ./pattern
import ./pgm { Picture }
import ./plain
import ./samples { distance, one_ornament }
import ./weave { Weave }

// Returns how far the point is from the center of the strand that crosses here.
fn distance_to_upper(crossings: Crossings, band: Band, slot: Int, index: Int, point: Point) -> Int {
  upper_slot = (slot + crossings.at(index).ahead).floor_mod(band.slots)
  (before, after) = (crossings.at(index - 1).phase, crossings.at(index + 1).phase)
  List
      .filled_by(200, i => distance(point, band.point(upper_slot, -between(before, after, i, 199))))
      .min()
    else panic("there are 200")
}

test "in edition 1, a break leaves about the design's gap on each side of the upper strand" {
  design = one_ornament(true)
  (pen, gap) = (Pen.new(design), Weave.new(design).gap)
  for band in pattern.bands("A-{each(0..10)}", design) {
    crossings = Crossings.new(band)
    var search = Search { places: Places { size: 1 } }, breaks = List<Ends>()
    for index in 0..crossings.per_lobe() by 2 {
      add_breaks(crossings, gap, pen, band, 1, index, edit search, edit breaks)
      [before, at, after] = [-1, 0, 1].map(n => crossings.at(index + n).phase) else never
      lifted = breaks[index / 2]
      for phase in [
        between(at, before, lifted.start, parts),
        between(at, after, lifted.end, parts),
      ] {
        end = band.point(1, phase)
        clear = distance_to_upper(crossings, band, 1, index, end) - 2 * pen.radius_at(end)
        expect gap * 3 / 4 < clear < gap * 5 / 4
      }
    }
  }
}

test "edition 1's breaks are exactly the plain version's, over any emblem" (
  number: Text,
  is_border: Bool,
  seed: u32,
) {
  var rng = random.new(seed), design = one_ornament(is_border)
  design.printer.dpi = 72 + rng.below(12_800 - 72)
  darkness = List.filled_by(30 * 20, _ => u8(rng.below(256)))
  area = Area { x: 3, y: 2, width: 30, height: 30 }
  pen = Pen.new(
    design,
    Emblem.new(Picture { width: 30, height: 20, darkness }, area, design.printer),
  )
  weave = Weave.new(design)
  for band in pattern.bands(number, design) {
    expected = plain.lobes(weave, pen, band, 0, band.slots)
    expect plain.spelled_out(weave.stretches(pen, band, 0, band.slots)) == expected.flatten()
  }
}
