// The shapes in a design file, which is JSON with every length in millimeters. flaws.stet reads it.
import json { Json }
import ./geometry { Rect, pixel }
import ./lengths { Extent, LineWidth, Millimeters, Pitch, Position, microns_per_inch }
import ./printer { Printer }

// An issued certificate has to reprint exactly, so a design only gets new bits by asking for them.
pub type Edition = Int where 1 <= it <= 2

pub data Page is Json { width: Extent, height: Extent }

// `x` and `y` are the top left corner.
pub data Area is Json { x: Position, y: Position, width: Extent, height: Extent }

// These fields are spelled out because a `format.Flat<Area>` is read after the other members, which
// would change which of two mistakes is reported.
pub data TextArea { x: Position, y: Position, width: Extent, height: Extent, frame: Ruling? = none }

pub TextArea is Json { null_is_none = false }

// The line that's ruled around a text area. In JSON it's just its width.
pub data Ruling { width: LineWidth }

// A Decimal by itself would also be read from a string, and a frame has to be a number.
pub Ruling is StandIn {
  fn stand_in(self) -> json.Number { json.Number.of(@width.text()) else panic("it's a number") }

  rejection = "must be 0.001 to 10, with up to three decimal places"

  fn from_stand_in(take number: json.Number) -> Ruling? {
    Ruling { width: try json.try_decode<LineWidth>(number.source) }
  }
}

pub data Lines is Json {
  hairline: LineWidth = 0.07,
  swell: LineWidth = 0.26,                      // a line's width where the emblem is black
  gap: Millimeters where 0 <= it <= 10 = 0.08,  // the clear space that's left beside a line
  pitch: Pitch = 0.9,                           // about how far apart neighboring lines are
}

pub data Border is Json { margin: Position, width: Extent }

// `x` and `y` are the center.
pub data Rosette is Json { x: Position, y: Position, radius: Extent }

pub data Design is Json {
  edition: Edition = 1,
  printer: Printer,
  page: Page,
  lines: Lines = Lines {},
  border: Border? = none,
  rosettes: List<Rosette> = [],
  emblem: Area? = none,
  text: List<TextArea> = [],
}

// Returns the microns that are left between two bands, for a line's width and a gap. It depends on
// nothing but the pitch, so that another printer or other line widths give the same curves.
pub fn Lines.room(self) -> Int { @pitch.units / 2 }

// Returns the microns from the page's edges to the center of a corner's arcs.
pub fn Border.corner_inset(self) -> Int { @margin.units + @width.units * 7 / 4 }

pub fn Design.page_pixels(self) -> Rect {
  Rect {
    left: 0,
    top: 0,
    right: @printer.pixels(@page.width),
    bottom: @printer.pixels(@page.height),
  }
}

// Whether any part of the pixel in column x and row y is inside the area, with no rounding.
pub spec fn TextArea.has_pixel(self, printer: Printer, x: Int, y: Int) -> Bool {
  @x.units * printer.dpi < (x + 1) * 25_400
    and x * 25_400 < (@x.units + @width.units) * printer.dpi
    and @y.units * printer.dpi < (y + 1) * 25_400
    and y * 25_400 < (@y.units + @height.units) * printer.dpi
}

// Returns every pixel that has any part inside the area.
pub fn TextArea.pixels(self, printer: Printer) -> Rect {
  claim every x: Int, y: Int { result.has(x, y) == @has_pixel(printer, x, y) }

  Rect {
    left: @x.units * printer.dpi / microns_per_inch,
    top: @y.units * printer.dpi / microns_per_inch,
    right: ((@x.units + @width.units) * printer.dpi).ceil_div(microns_per_inch),
    bottom: ((@y.units + @height.units) * printer.dpi).ceil_div(microns_per_inch),
  }
}

// Returns the area's pixels together with its frame's, if it has one.
pub fn TextArea.framed_pixels(self, printer: Printer) -> Rect? {
  claim (result is none) == (@frame is none)
  claim if result is some(outer) and @frame is some(frame) {
    (inner, width) = (@pixels(printer), printer.ruling_pixels(frame.width))
    inner.left - outer.left == width
      and inner.top - outer.top == width
      and outer.right - inner.right == width
      and outer.bottom - inner.bottom == width
  }

  @pixels(printer).grown(printer.ruling_pixels(try @frame?.width))
}
