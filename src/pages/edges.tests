// The page's edge cuts no line of a design that's accepted.
import random
import ../design { Area, Border, Design, Lines, Page, Rosette }
import ../flaws
import ../geometry { Rect, Stroke }
import ../lengths { microns_per_inch }
import ../pattern
import ../pen { Pen }
import ../printer { Dpi, Printer }
import ../samples { microns }
import ../trig

// At 72 dpi, A4's width rounds down by more than the space that this border's outline has outside.
test "a border at the page's edge is refused, and a pixel further in its outline is closed" {
  var design = Design {
    printer: Printer { dpi: 72, min_line: 0.35 },
    page: Page { width: 210, height: 297 },
    border: Border { margin: 0, width: 20 },
  }

  expect flaws.find(design) is some(:border_at_edge)

  design.border = Border { margin: 0.353, width: 20 }
  expect flaws.find(design) is none
  outermost = pattern.bands("{each(0..3)}", design).last() else never
  var strokes = List<Stroke>()
  for slot in 0..outermost.slots {
    Pen.new(design).trace(outermost, slot, 0, trig.turn, edit strokes)
  }

  starts = Set.of(strokes.map(stroke => (stroke.from.x, stroke.from.y)))
  expect strokes.count(stroke => not starts.has((stroke.to.x, stroke.to.y))) == 0
}

// Returns a design whose one ornament is this many microns from an edge of the page, or from all
// four, and whose lines are about as wide as its pitch allows.
fn design_at_edge(dpi: Dpi, inset: Int, edit rng: random.Rng) -> Design {
  pitch = rng.between(200, 200 << rng.below(7))
  [width, height] = [0, 0].map(_ => pitch * rng.between(30, 40)) else never
  radius = rng.between(7 * pitch, 10 * pitch)
  [x, y] = [width, height].map(side => {
    if rng.below(2) == 0 { radius + inset } else { side - radius - inset }
  }) else never

  widest = microns(max(pitch / 2 - rng.below(1 << rng.below(8)), 2))
  (is_border, widener) = (rng.below(2) == 0, rng.below(3))
  Design {
    printer: Printer { dpi, min_line: if widener == 0 { widest } else { 0.001 } },
    page: Page { width: microns(width), height: microns(height) },
    lines: Lines {
      hairline: if widener == 1 { widest } else { 0.001 },
      swell: widest,
      gap: 0,
      pitch: microns(pitch),
    },
    border: if is_border {
      Border { margin: microns(inset), width: microns(7 * pitch) }
    } else {
      none
    },
    rosettes: if is_border {
      []
    } else {
      [Rosette { x: microns(x), y: microns(y), radius: microns(radius) }]
    },
    emblem: if widener == 2 { Area { x: 0, y: 0, width: 1, height: 1 } } else { none },
  }
}

test "in any design that's accepted, the widest pen is on the page all along every line" (
  number: Text,
  seed: u32,
) {
  var rng = random.new(seed)
  dpi = min(rng.between(72, 72 << rng.below(9)), 12_800)
  design = design_at_edge(dpi, rng.below(2) * rng.below(microns_per_inch / dpi), edit rng)
  if flaws.find(design) is not none { return }

  (printer, page) = (design.printer, design.page)
  sheet = Rect {
    left: 0,
    top: 0,
    right: printer.pixels(page.width),
    bottom: printer.pixels(page.height),
  }

  radius = printer.pen_radius(design.lines.swell)
  for band in pattern.bands(number, design) {
    for slot in 0..band.slots {
      for phase in 0..trig.turn by band.step {
        point = band.point(slot, phase)
        expect sheet.holds(Stroke { from: point, to: point, radius }.bounds())
      }
    }
  }
}

test "an ornament that's a pixel from the edge is always accepted" (dpi: Dpi, seed: u32) {
  var rng = random.new(seed)
  expect flaws.find(design_at_edge(dpi, microns_per_inch.ceil_div(dpi), edit rng)) is none
}
