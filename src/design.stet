// The design file, which is JSON with every length in millimeters.
import json { Json }
import ./geometry { pixel }

// The limits on size and resolution keep a page under 2^20 pixels a side, which the fixed-point
// arithmetic relies on.
pub type Millimeters = Decimal(3)
pub type Position = Millimeters where 0 <= it <= 2000
pub type Extent = Millimeters where 1 <= it <= 2000
pub type LineWidth = Millimeters where 0.001 <= it <= 10
pub type Dpi = Int where 72 <= it <= 12_800

pub data Printer is Json { dpi: Dpi, min_line: LineWidth }
pub data Page is Json { width: Extent, height: Extent }

pub data Design is Json { printer: Printer, page: Page }

// A misspelled name is an error, since ignoring one could leave a text area unprotected.
pub fn parse(source: [u8]) -> Design { json.decode_strict<Design>(source) }

const microns_per_inch = 25_400

// Rounds down.
pub fn Printer.subpixels(self, microns: Int) -> Int {
  (microns * @dpi * pixel).floor_div(microns_per_inch)
}

// Rounds to the nearest pixel.
pub fn Printer.pixels(self, length: Extent) -> Size {
  (@subpixels(length.units) + pixel / 2) / pixel
}
