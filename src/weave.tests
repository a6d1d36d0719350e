import ./pattern
import ./plain
import ./samples { one_ornament }

test "each stretch runs from one break to the next, over one crossing" (
  edition: Edition,
  number: Text,
  is_border: Bool,
  slot: u16,
) {
  design = Design { ..one_ornament(is_border), edition }
  weave = Weave.new(design)
  for band in pattern.bands(number, design) {
    crossings = Crossings.new(band)
    if crossings.per_lobe() == 0 { continue }
    stretches = plain.spelled_out(weave.stretches(Pen.new(design), band, slot % band.slots, 1))
    expect stretches.size * 2 == crossings.per_lobe()
    for i, stretch in stretches {
      [under, over, next] = [0, 1, 2].map(n => crossings.at(2 * i + n).phase) else never
      expect under < stretch.start < over < stretch.end < next
    }
  }
}
