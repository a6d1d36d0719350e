// Turns a design's lengths into a printer's pixels and subpixels.
import json { Json }
import ./geometry { Point, Rect, pixel }
import ./lengths { Extent, LineWidth, Millimeters, microns_per_inch }

// This limit and that of an `Extent` keep a page under 2^20 pixels a side, which the fixed-point
// arithmetic relies on.
pub type Dpi = Int where 72 <= it <= 12_800

pub data Printer is Json { dpi: Dpi, min_line: LineWidth }

// Rounds down.
pub fn Printer.subpixels(self, microns: Int) -> Int {
  (microns * @dpi * pixel).floor_div(microns_per_inch)
}

// Takes microns from the page's left and top edges.
pub fn Printer.point(self, x: Int, y: Int) -> Point { Point { x: @subpixels(x), y: @subpixels(y) } }

// Rounds to the nearest pixel.
pub fn Printer.pixels(self, length: Extent) -> Size {
  (@subpixels(length.units) + pixel / 2) / pixel
}

// Whether a pen of this radius is at least as wide as the minimum line, with no rounding.
pub spec fn Printer.can_print(self, radius: Int) -> Bool {
  2 * radius * 25_400 >= @min_line.units * @dpi * pixel
}

// Whether a solid rectangle is at least as wide and as high as the minimum line, with no rounding.
pub spec fn Printer.can_fill(self, rect: Rect) -> Bool {
  min(rect.right - rect.left, rect.bottom - rect.top) * 25_400 >= @min_line.units * @dpi
}

// Returns the radius of a pen for lines of this width, or of the printer's minimum if that's more.
pub fn Printer.pen_radius(self, width: LineWidth) -> Int {
  claim @can_print(result)

  (max(width, @min_line).units * @dpi * pixel).ceil_div(2 * microns_per_inch)
}

// Returns the space to leave between two strokes, for a gap of this width. Rounding widens each by
// half a pixel on average, and strokes that are three pixels apart can't touch.
pub fn Printer.clearance(self, gap: Millimeters) -> Int {
  if gap == 0 { 0 } else { max(@subpixels(gap.units) + pixel, 3 * pixel) }
}

// Returns the pixels across a ruled line of this width, or of the printer's minimum if that's more.
pub fn Printer.ruling_pixels(self, width: LineWidth) -> Int {
  claim (result - 1) * 25_400 < max(width, @min_line).units * @dpi <= result * 25_400

  (max(width, @min_line).units * @dpi).ceil_div(microns_per_inch)
}
