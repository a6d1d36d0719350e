// Designs, emblems and measures that several modules' tests share.
import random
import ./design { Border, Design, Page, Rosette }
import ./emblem { Emblem }
import ./geometry { Point }
import ./pgm { Picture }
import ./printer { Printer }

pub fn one_ornament(is_border: Bool) -> Design {
  Design {
    printer: Printer { dpi: 2400, min_line: 0.05 },
    page: Page { width: 40, height: 36 },
    border: if is_border { Border { margin: 1, width: 8 } } else { none },
    rosettes: if is_border { [] } else { [Rosette { x: 20, y: 18, radius: 17 }] },
  }
}

pub fn distance(a: Point, b: Point) -> Int { ((a.x - b.x).pow(2) + (a.y - b.y).pow(2)).isqrt() }

// Fills the design's emblem area with a square of random pixels, in this many shades from white to
// black.
pub fn speckled(design: Design, side: Size, shades: Int, edit rng: random.Rng) -> Emblem {
  darkness = List.filled_by(side * side, _ => u8(rng.below(shades) * 255 / (shades - 1)))
  picture = Picture { width: side, height: side, darkness }
  Emblem.new(picture, design.emblem else never, design.printer)
}
