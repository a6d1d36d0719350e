// Designs, emblems and measures that several modules' tests share.
import ./design { Border, Design, Page, Rosette }
import ./geometry { Point }
import ./printer { Printer }

pub fn one_ornament(is_border: Bool) -> Design {
  Design {
    printer: Printer { dpi: 2400, min_line: 0.05 },
    page: Page { width: 40, height: 36 },
    border: if is_border { Border { margin: 1, width: 8 } } else { none },
    rosettes: if is_border { [] } else { [Rosette { x: 20, y: 18, radius: 17 }] },
  }
}

pub fn distance(a: Point, b: Point) -> Int { ((a.x - b.x).pow(2) + (a.y - b.y).pow(2)).isqrt() }
