// Designs, emblems and measures that several modules' tests share.
import random
import ./design { Area, Border, Design, Edition, Lines, Page, Rosette, TextArea }
import ./emblem { Emblem }
import ./flaws
import ./geometry { Point }
import ./lengths { Millimeters, microns_per_inch }
import ./pgm { Picture }
import ./printer { Printer }

pub type FewRows = Int where 1 <= it <= 500

pub fn microns(count: Int) -> Millimeters { Millimeters.units(count) }

pub fn distance(a: Point, b: Point) -> Int { ((a.x - b.x).pow(2) + (a.y - b.y).pow(2)).isqrt() }

pub fn one_ornament(is_border: Bool) -> Design {
  Design {
    printer: Printer { dpi: 2400, min_line: 0.05 },
    page: Page { width: 40, height: 36 },
    border: if is_border { Border { margin: 1, width: 8 } } else { none },
    rosettes: if is_border { [] } else { [Rosette { x: 20, y: 18, radius: 17 }] },
  }
}

// At 254 dpi, a millimeter is ten pixels, and so the printer's minimum is three.
pub fn small_design(edition: Edition) -> Design {
  Design {
    edition,
    printer: Printer { dpi: 254, min_line: 0.3 },
    page: Page { width: 40.3, height: 40 },
    lines: Lines { hairline: 0.01, swell: 0.55, gap: 0.2, pitch: 1.5 },
    border: Border { margin: 0, width: 11 },
    rosettes: [Rosette { x: 20, y: 20, radius: 12 }],
  }
}

type Tenths = Int where 0 <= it <= 300
pub data Label { x: Tenths, y: Tenths, width: u8, height: u8 }

// Text areas needn't begin or end on a pixel's edge.
pub fn with_labels(edition: Edition, labels: [Label]) -> Design {
  text = labels.first_items(4).map(label => TextArea {
    x: Millimeters.units(label.x * 97),
    y: Millimeters.units(label.y * 97),
    width: Millimeters.units(1000 + Int(label.width) * 31),
    height: Millimeters.units(1000 + Int(label.height) * 31),
  })

  Design { ..small_design(edition), text }
}

// Returns a design that's a few hundred pixels a side, whose ornaments and text run into each
// other. Its printer often has to widen the hairline.
pub fn any_design(edition: Edition, edit rng: random.Rng) -> Design {
  pitch = rng.between(200, 200 << rng.below(7))
  [width, height] = [0, 0].map(_ => pitch * rng.between(25, 40)) else never
  dpi = (rng.between(2, 30) * microns_per_inch / pitch).clamp(72, 12_800)
  swell = rng.between(2, pitch / 2)
  text = List.filled_by(rng.below(4), _ => {
    area = any_area(width, height, edit rng)
    TextArea { x: area.x, y: area.y, width: area.width, height: area.height }
  })

  rosettes = List.filled_by(rng.below(4), _ => {
    radius = rng.between(7 * pitch, 12 * pitch)
    [x, y] =
      [width, height].map(side => rng.between(0, side).clamp(radius, side - radius)) else never
    Rosette { x: microns(x), y: microns(y), radius: microns(radius) }
  })

  Design {
    edition,
    printer: Printer {
      dpi,
      min_line: microns(if rng.below(4) == 0 { 1 } else { rng.between(1, swell - 1) }),
    },
    page: Page { width: microns(width), height: microns(height) },
    lines: Lines {
      hairline: microns(rng.between(1, swell - 1)),
      swell: microns(swell),
      gap: microns(rng.between(0, pitch / 2 - swell) * min(rng.below(5), 1)),
      pitch: microns(pitch),
    },
    border: Border { margin: microns(rng.below(2) * pitch / 8), width: microns(7 * pitch) },
    rosettes,
    emblem: any_area(width, height, edit rng),
    text,
  }
}

fn any_area(page_width: Int, page_height: Int, edit rng: random.Rng) -> Area {
  (width, height) = (rng.between(1000, page_width), rng.between(1000, page_height / 2))
  (x, y) = (rng.between(0, page_width - width), rng.between(0, page_height - height))
  Area { x: microns(x), y: microns(y), width: microns(width), height: microns(height) }
}

// The command refuses an ornament that the page's edge could cut, which is the last flaw that it
// looks for. These tests draw such designs too, since they try the pen at that edge.
pub fn is_drawable(design: Design) -> Bool {
  flaws.find(design) is none | some(:border_at_edge) | some(:rosette_at_edge(_))
}

// Covers the page with four by four squares, each black or white.
pub fn checkered(squares: u16, design: Design) -> Emblem {
  darkness = List.filled_by(16, i => if (squares >> i) & 1 == 1 { u8(255) } else { 0 })
  area = Area { x: 0, y: 0, width: 40, height: 40 }
  Emblem.new(Picture { width: 4, height: 4, darkness }, area, design.printer)
}

// Fills the design's emblem area with a square of random pixels, in this many shades from white to
// black.
pub fn speckled(design: Design, side: Size, shades: Int, edit rng: random.Rng) -> Emblem {
  darkness = List.filled_by(side * side, _ => u8(rng.below(shades) * 255 / (shades - 1)))
  picture = Picture { width: side, height: side, darkness }
  Emblem.new(picture, design.emblem else never, design.printer)
}

pub fn any_emblem(design: Design, edit rng: random.Rng) -> Emblem {
  side = rng.between(1, 60)
  speckled(design, side, shades: 256, edit rng)
}
