// The design file, which is JSON with every length in millimeters.
import json { Json }
import ./geometry { Rect, pixel }

// The limits on size and resolution keep a page under 2^20 pixels a side, which the fixed-point
// arithmetic relies on.
pub type Millimeters = Decimal(3)
pub type Position = Millimeters where 0 <= it <= 2000
pub type Extent = Millimeters where 1 <= it <= 2000
pub type LineWidth = Millimeters where 0.001 <= it <= 10
pub type Dpi = Int where 72 <= it <= 12_800

pub data Printer is Json { dpi: Dpi, min_line: LineWidth }
pub data Page is Json { width: Extent, height: Extent }

// `x` and `y` are the top left corner.
pub data Area is Json { x: Position, y: Position, width: Extent, height: Extent }

pub data Lines is Json { hairline: LineWidth = 0.07 }

pub data Design is Json {
  printer: Printer,
  page: Page,
  lines: Lines = Lines {},
  text: List<Area> = [],
} where text.all(area => page.holds(area)), "a text area runs off the page"

fn Page.holds(self, area: Area) -> Bool {
  area.x + area.width <= @width and area.y + area.height <= @height
}

// A misspelled name is an error, since ignoring one could leave a text area unprotected.
pub fn parse(source: [u8]) -> Design { json.decode_strict<Design>(source) }

pub const microns_per_inch = 25_400

// Rounds down.
pub fn Printer.subpixels(self, microns: Int) -> Int {
  (microns * @dpi * pixel).floor_div(microns_per_inch)
}

// Rounds to the nearest pixel.
pub fn Printer.pixels(self, length: Extent) -> Size {
  (@subpixels(length.units) + pixel / 2) / pixel
}

// Returns the radius of a pen for lines of this width, or of the printer's minimum if that's more.
pub fn Printer.pen_radius(self, width: LineWidth) -> Int {
  (max(width, @min_line).units * @dpi * pixel).ceil_div(2 * microns_per_inch)
}

// Returns every pixel that has any part inside the area.
pub fn Printer.pixels_of(self, area: Area) -> Rect {
  Rect {
    left: area.x.units * @dpi / microns_per_inch,
    top: area.y.units * @dpi / microns_per_inch,
    right: ((area.x.units + area.width.units) * @dpi).ceil_div(microns_per_inch),
    bottom: ((area.y.units + area.height.units) * @dpi).ceil_div(microns_per_inch),
  }
}
