import ./geometry { Point }
import ./pattern
import ./samples { distance, one_ornament }

fn side_of(a: Point, b: Point, point: Point) -> Bool {
  (b.x - a.x) * (point.y - a.y) > (b.y - a.y) * (point.x - a.x)
}

// The plain version cuts every lobe into short straight lines, and tries every pair. It returns the
// phases at which this slot's lobe is crossed.
const cuts = 301

fn crossings_by_search(band: Band, slot: Int) -> List<Int> {
  lobes = List.filled_by(band.slots, each_slot => {
    List.filled_by(cuts + 1, i => band.point(each_slot, i * turn / cuts))
  })

  var phases = List<Int>()
  for i in 0..cuts {
    (a, b) = (lobes[slot][i], lobes[slot][i + 1])
    for lobe in lobes {
      for j in 0..cuts {
        (c, d) = (lobe[j], lobe[j + 1])
        if side_of(a, b, c) == side_of(a, b, d) or side_of(c, d, a) == side_of(c, d, b) { continue }
        if a != d and b != c { phases.push((2 * i + 1) * turn / (2 * cuts)) }
      }
    }
  }

  phases
}

test "the crossings are those that a search of the page finds" {
  design = one_ornament(each(false, true))
  for band in pattern.bands("A-{each(0..6)}", design) {
    crossings = Crossings.new(band)
    found = crossings_by_search(band, band.slots / 7)
    expect found.size == crossings.per_lobe()
    for i, phase in found { expect (phase - crossings.at(i).phase).abs() < turn / cuts }
  }
}

test "where one strand goes under, the other is there and goes over" (
  number: Text,
  is_border: Bool,
) {
  for band in pattern.bands(number, one_ornament(is_border)) {
    crossings = Crossings.new(band)
    for index in 0..crossings.per_lobe() {
      crossing = crossings.at(index)
      other_slot = (3 + crossing.ahead).floor_mod(band.slots)
      other_index = -1 - index
      other_phase = crossings.at(other_index).phase
      expect distance(band.point(3, crossing.phase), band.point(other_slot, other_phase)) < 8
      expect other_index.floor_mod(2) != index % 2
    }
  }
}
