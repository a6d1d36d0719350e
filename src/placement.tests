import ./geometry { pixel }
import ./lengths { Millimeters, Position, microns_per_inch }
import ./pattern
import ./printer { Printer }
import ./trig { quarter_turn, turn }

const certificate = Design {
  printer: Printer { dpi: 2400, min_line: 0.05 },
  page: Page { width: 297, height: 210 },
  border: Border { margin: 8, width: 20 },
  rosettes: [Rosette { x: 148.5, y: 116, radius: 58 }],
}

fn square_at(x: Position, y: Position) -> Area { Area { x, y, width: 1, height: 1 } }

test "an area between the ornaments has no lines, and nor has one on a page with none" {
  expect not is_over_lines(Area { x: 40, y: 80, width: 40, height: 40 }, certificate)
  whole = Area { x: 0, y: 0, width: 297, height: 210 }
  expect is_over_lines(whole, certificate)
  expect not is_over_lines(whole, Design { ..certificate, border: none, rosettes: [] })
}

test "an area that just touches an ornament has no lines, until it's a micron further in" {
  (touching, inside) = each(
    (square_at(7, 100), square_at(7.001, 100)),
    (square_at(100, 181), square_at(100, 181.001)),
    (square_at(21, 14), square_at(21.001, 14)),
    (square_at(34, 31), square_at(34, 30.999)),
    (square_at(183.3, 162.4), square_at(183.299, 162.4)),
  )

  expect not is_over_lines(touching, certificate) and is_over_lines(inside, certificate)
}

fn millimeters(subpixels: Int) -> Millimeters {
  Millimeters.units(subpixels * microns_per_inch / (certificate.printer.dpi * pixel))
}

test "an area has lines if a number's curves reach any of its corners" {
  for band in pattern.bands(each("A-1", "B-2"), certificate) {
    for slot in 0..band.slots {
      for phase in 0..turn by quarter_turn {
        point = band.point(slot, phase)
        (x, y) = (millimeters(point.x), millimeters(point.y))
        for (left, top) in [(x, y), (x - 1, y), (x, y - 1), (x - 1, y - 1)] {
          expect is_over_lines(square_at(left, top), certificate)
        }
      }
    }
  }
}
