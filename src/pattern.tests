import ./design { Lines, Page }
import ./flaws
import ./lengths { Pitch }

fn certificate(dpi: Int) -> Design {
  Design {
    printer: Printer { dpi, min_line: 0.05 },
    page: Page { width: 297, height: 210 },
    border: Border { margin: 8, width: 18 },
    rosettes: [Rosette { x: 148.5, y: 105, radius: 45 }],
  }
}

// What the number decides about a band, apart from its size.
fn figures(bands: [Band]) -> List<(Int, Int, Int, Int)> {
  bands.map(band => (Int(band.petals), Int(band.slots), Int(band.strands), Int(band.curl)))
}

test "a thousand numbers in a row get a thousand patterns" {
  var seen = Set<List<(Int, Int, Int, Int)>>()
  for n in 0..1000 { seen.add(figures(bands("LIC-{n}", certificate(600)))) }
  expect seen.size == 1000
}

test "a coarse proof has the same curves as the plate" (number: Text) {
  coarse = Design { ..certificate(150), printer: Printer { dpi: 150, min_line: 0.3 } }
  expect figures(bands(number, coarse)) == figures(bands(number, certificate(4800)))
}

test "adding a rosette leaves the other ornaments alone" (number: Text) {
  var more = certificate(600)
  more.rosettes.push(Rosette { x: 30, y: 30, radius: 12 })
  expect figures(bands(number, more)).starts_with(figures(bands(number, certificate(600))))
}

type Pitches = Int where 7 <= it <= 50

// Checks that every band has some height all the way around, and is outside the one before it.
fn check_rings(rings: [Band], low: Int, high: Int) {
  for angle in 0..=half_turn by turn / 32 {
    var reached = low
    for band in rings {
      for edge in [band.inner, band.outer] {
        radius = edge.radius
          + trig.scale(edge.wave, trig.cos(angle))
          + trig.scale(edge.ripple, trig.cos(2 * angle))
        expect radius > reached or edge == band.inner and edge == band.outer and radius == reached
        reached = radius
      }
    }

    expect reached < high
  }
}

fn check_ornament(number: Str, pitch: Pitch, pitches: Pitches, is_border: Bool) {
  size = pitch * min(pitches, if is_border { 28 } else { 50 })
  design = Design {
    printer: Printer { dpi: 2540, min_line: 0.001 },
    page: Page { width: 2000, height: 2000 },
    lines: Lines { hairline: pitch.div(4, :down), gap: pitch.div(4, :down), pitch },
    border: if is_border { Border { margin: 0, width: size } } else { none },
    rosettes: if is_border { [] } else { [Rosette { x: 1000, y: 1000, radius: size }] },
  }

  expect flaws.find(design) is none
  (low, high) = if is_border { (size.units * 3 / 4, size.units * 7 / 4) } else { (0, size.units) }
  check_rings(bands(number, design), design.printer.subpixels(low), design.printer.subpixels(high))
}

test "bands never meet or leave their ornament, even with the widest lines" (
  number: Text,
  pitch: Pitch,
  pitches: Pitches,
  is_border: Bool,
) {
  check_ornament(number, pitch, pitches, is_border)
}

// With the number "bc", the waves once took more than the narrowest border's whole height.
test "bands never meet or leave their ornament, even in the smallest ornaments" {
  check_ornament("bc", 0.2, 7, true)
  for n in 0..300 { check_ornament("{n}", 0.2, 7 + n % 12, n % 5 < 2) }
}

test "rosettes of one size match" (number: Text) {
  one = Design { ..certificate(600), border: none }
  two = Design { ..one, rosettes: one.rosettes + [Rosette { x: 50, y: 60, radius: 45 }] }
  expect figures(bands(number, two)) == figures(bands(number, one)).repeat(2)
}
