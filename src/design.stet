// The design file, which is JSON with every length in millimeters.
import json { Json }
import ./geometry { Rect, pixel }
import ./lengths { Extent, LineWidth, Millimeters, Pitch, Position, microns_per_inch }
import ./printer { Printer }

// An issued certificate has to reprint exactly, so a design only gets new bits by asking for them.
pub type Edition = Int where 1 <= it <= 2

pub data Page is Json { width: Extent, height: Extent }

// `x` and `y` are the top left corner.
pub data Area is Json { x: Position, y: Position, width: Extent, height: Extent }

pub data TextArea { x: Position, y: Position, width: Extent, height: Extent, frame: Ruling? = none }

pub TextArea is Json { null_is_none = false }

// The line that's ruled around a text area. In JSON it's just its width.
pub data Ruling { width: LineWidth }

// A Decimal by itself would also be read from a string, and a frame has to be a number.
pub Ruling is StandIn {
  fn stand_in(self) -> json.Number { json.Number.of(@width.text()) else panic("it's a number") }

  rejection = "must be 0.001 to 10, with up to three decimal places"

  fn from_stand_in(take number: json.Number) -> Ruling? {
    Ruling { width: try json.try_decode<LineWidth>(number.source) }
  }
}

pub data Lines is Json {
  hairline: LineWidth = 0.07,
  swell: LineWidth = 0.26,                      // a line's width where the emblem is black
  gap: Millimeters where 0 <= it <= 10 = 0.08,  // the clear space that's left beside a line
  pitch: Pitch = 0.9,                           // about how far apart neighboring lines are
}

pub data Border is Json { margin: Position, width: Extent }

// `x` and `y` are the center.
pub data Rosette is Json { x: Position, y: Position, radius: Extent }

pub data Design is Json {
  edition: Edition = 1,
  printer: Printer,
  page: Page,
  lines: Lines = Lines {},
  border: Border? = none,
  rosettes: List<Rosette> = [],
  emblem: Area? = none,
  text: List<TextArea> = [],
}

// Each rosette and text area is numbered from 1.
pub type Flaw =
  | lines_too_wide
  | no_swell
  | emblem_off_page
  | border_too_narrow
  | border_too_wide
  | rosette_too_small(Int)
  | rosette_off_page(Int)
  | frame_off_page(Int)
  | text_off_page(Int)
  | border_at_edge
  | rosette_at_edge(Int)

Flaw is Shown {
  fn text(self) -> Text {
    match self {
      :lines_too_wide => "the widest line and a gap don't fit in half the pitch"
      :no_swell => "the swell is no wider than the thinnest line, so the emblem wouldn't show"
      :emblem_off_page => "the emblem runs off the page"
      :border_too_narrow => "the border is narrower than {min_pitches} pitches"
      :border_too_wide => "the border doesn't fit on the page"
      :rosette_too_small(n) => "the radius of rosette {n} is under {min_pitches} pitches"
      :rosette_off_page(n) => "rosette {n} runs off the page"
      :frame_off_page(n) => "the frame of text area {n} runs off the page"
      :text_off_page(n) => "text area {n} runs off the page"
      :border_at_edge => "the page's edge could cut the border's lines, so move it a pixel in"
      :rosette_at_edge(n) => "the page's edge could cut rosette {n}'s lines, so move it a pixel in"
    }
  }
}

// An ornament needs this much room for its outlines and one band.
const min_pitches = 7

// A misspelled name is an error, since ignoring one could leave a text area unprotected.
pub fn parse(source: [u8]) -> Design {
  design = json.decode_strict<Design>(source)
  if design.flaw() is some(flaw) { fail flaw }
  design
}

pub fn Design.flaw(self) -> Flaw? {
  // The page's edge cuts no frame of a design that's accepted.
  claim if result is none {
    every area in @text {
      if area.framed_pixels(@printer) is some(outer) { @page_pixels().holds(outer) }
    }
  }

  thinnest = max(@lines.hairline, @printer.min_line)
  if @emblem is some(area) {
    if @lines.swell <= thinnest { return :no_swell }
    if not @page.holds(area) { return :emblem_off_page }
  }

  widest = if @emblem is none { thinnest } else { @lines.swell }
  if (widest + @lines.gap).units > @lines.room() { return :lines_too_wide }

  min_size = @lines.pitch * min_pitches
  if @border is some(border) {
    if border.width < min_size { return :border_too_narrow }
    if border.corner_inset() * 2 > min(@page.width, @page.height).units { return :border_too_wide }
  }

  for i, rosette in @rosettes {
    if rosette.radius < min_size { return :rosette_too_small(i + 1) }
    room = min(min(rosette.x, @page.width - rosette.x), min(rosette.y, @page.height - rosette.y))
    if rosette.radius > room { return :rosette_off_page(i + 1) }
  }

  for i, area in @text {
    if area.framed_pixels(@printer) is some(outer) and not @page_pixels().holds(outer) {
      return :frame_off_page(i + 1)
    }

    if not @page.holds(area.place()) { return :text_off_page(i + 1) }
  }

  @edge_flaw(widest)
}

// The page is rounded to whole pixels, so an ornament that fits in millimeters may still have its
// outline cut. Whether it does depends on the number, so this goes by the worst case.
fn Design.edge_flaw(self, widest: LineWidth) -> Flaw? {
  sides = [@page.width, @page.height]
  if @border is some(border)
      and not sides.all(side => @fits(border.margin, side - border.margin, side, widest)) {
    return :border_at_edge
  }

  i = try @rosettes.find_where(rosette => {
    Rosette { x, y, radius } = rosette
    not (@fits(x - radius, x + radius, @page.width, widest)
      and @fits(y - radius, y + radius, @page.height, widest))
  })

  :rosette_at_edge(i + 1)
}

// A point is a sum of lengths that are each rounded, which moves it this many subpixels at the
// most.
const max_rounding = 3

// Whether an ornament that runs from `start` to `end`, along this side of the page, has its widest
// line on the page's pixels. Its outline is at least half of `room` inside it.
fn Design.fits(
  self,
  start: Millimeters,
  end: Millimeters,
  side: Extent,
  widest: LineWidth,
) -> Bool {
  (inset, reach) = (@lines.room() / 2, @printer.pen_radius(widest) + max_rounding)
  @printer.subpixels(start.units + inset) - reach >= 0
    and @printer.subpixels(end.units - inset) + reach <= @printer.pixels(side) * pixel
}

// Returns the microns that are left between two bands, for a line's width and a gap. It depends on
// nothing but the pitch, so that another printer or other line widths give the same curves.
pub fn Lines.room(self) -> Int { @pitch.units / 2 }

// Returns the microns from the page's edges to the center of a corner's arcs.
pub fn Border.corner_inset(self) -> Int { @margin.units + @width.units * 7 / 4 }

fn Page.holds(self, area: Area) -> Bool {
  area.x + area.width <= @width and area.y + area.height <= @height
}

fn TextArea.place(self) -> Area { Area { x: @x, y: @y, width: @width, height: @height } }

pub fn Design.page_pixels(self) -> Rect {
  Rect {
    left: 0,
    top: 0,
    right: @printer.pixels(@page.width),
    bottom: @printer.pixels(@page.height),
  }
}

// Whether any part of the pixel in column x and row y is inside the area, with no rounding.
pub spec fn TextArea.has_pixel(self, printer: Printer, x: Int, y: Int) -> Bool {
  @x.units * printer.dpi < (x + 1) * 25_400
    and x * 25_400 < (@x.units + @width.units) * printer.dpi
    and @y.units * printer.dpi < (y + 1) * 25_400
    and y * 25_400 < (@y.units + @height.units) * printer.dpi
}

// Returns every pixel that has any part inside the area.
pub fn TextArea.pixels(self, printer: Printer) -> Rect {
  claim every x: Int, y: Int { result.has(x, y) == @has_pixel(printer, x, y) }

  Rect {
    left: @x.units * printer.dpi / microns_per_inch,
    top: @y.units * printer.dpi / microns_per_inch,
    right: ((@x.units + @width.units) * printer.dpi).ceil_div(microns_per_inch),
    bottom: ((@y.units + @height.units) * printer.dpi).ceil_div(microns_per_inch),
  }
}

// Returns the area's pixels together with its frame's, if it has one.
pub fn TextArea.framed_pixels(self, printer: Printer) -> Rect? {
  claim (result is none) == (@frame is none)
  claim if result is some(outer) and @frame is some(frame) {
    (inner, width) = (@pixels(printer), printer.ruling_pixels(frame.width))
    inner.left - outer.left == width
      and inner.top - outer.top == width
      and outer.right - inner.right == width
      and outer.bottom - inner.bottom == width
  }

  @pixels(printer).grown(printer.ruling_pixels(try @frame?.width))
}
