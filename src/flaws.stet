// Reads a design, and refuses it if it can't be printed as it's written.
import json
import ./design { Design, Page, Rosette }
import ./geometry { pixel }
import ./lengths { Extent, LineWidth, Millimeters }

// Each rosette and text area is numbered from 1.
pub type Flaw =
  | lines_too_wide
  | no_swell
  | emblem_off_page
  | border_too_narrow
  | border_too_wide
  | rosette_too_small(Int)
  | rosette_off_page(Int)
  | frame_off_page(Int)
  | text_off_page(Int)
  | border_at_edge
  | rosette_at_edge(Int)

Flaw is Shown {
  fn text(self) -> Text {
    match self {
      :lines_too_wide => "the widest line and a gap don't fit in half the pitch"
      :no_swell => "the swell is no wider than the thinnest line, so the emblem wouldn't show"
      :emblem_off_page => "the emblem runs off the page"
      :border_too_narrow => "the border is narrower than {min_pitches} pitches"
      :border_too_wide => "the border doesn't fit on the page"
      :rosette_too_small(n) => "the radius of rosette {n} is under {min_pitches} pitches"
      :rosette_off_page(n) => "rosette {n} runs off the page"
      :frame_off_page(n) => "the frame of text area {n} runs off the page"
      :text_off_page(n) => "text area {n} runs off the page"
      :border_at_edge => "the page's edge could cut the border's lines, so move it a pixel in"
      :rosette_at_edge(n) => "the page's edge could cut rosette {n}'s lines, so move it a pixel in"
    }
  }
}

// An ornament needs this much room for its outlines and one band.
const min_pitches = 7

// A misspelled name is an error, since ignoring one could leave a text area unprotected.
pub fn parse_design(source: [u8]) -> Design {
  design = json.decode_strict<Design>(source)
  if find(design) is some(flaw) { fail flaw }
  design
}

pub fn find(design: Design) -> Flaw? {
  // The page's edge cuts no frame of a design that's accepted.
  claim if result is none {
    every area in design.text {
      if area.framed_pixels(design.printer) is some(outer) { design.page_pixels().holds(outer) }
    }
  }

  thinnest = max(design.lines.hairline, design.printer.min_line)
  if design.emblem is some(area) {
    if design.lines.swell <= thinnest { return :no_swell }
    if not is_on_page(design.page, area.x + area.width, area.y + area.height) {
      return :emblem_off_page
    }
  }

  widest = if design.emblem is none { thinnest } else { design.lines.swell }
  if (widest + design.lines.gap).units > design.lines.room() { return :lines_too_wide }

  min_size = design.lines.pitch * min_pitches
  if design.border is some(border) {
    if border.width < min_size { return :border_too_narrow }
    if border.corner_inset() * 2 > min(design.page.width, design.page.height).units {
      return :border_too_wide
    }
  }

  for i, rosette in design.rosettes {
    if rosette.radius < min_size { return :rosette_too_small(i + 1) }
    room = min(
      min(rosette.x, design.page.width - rosette.x),
      min(rosette.y, design.page.height - rosette.y),
    )
    if rosette.radius > room { return :rosette_off_page(i + 1) }
  }

  for i, area in design.text {
    if area.framed_pixels(design.printer) is some(outer) and not design.page_pixels().holds(outer) {
      return :frame_off_page(i + 1)
    }

    if not is_on_page(design.page, area.x + area.width, area.y + area.height) {
      return :text_off_page(i + 1)
    }
  }

  edge_flaw(design, widest)
}

fn is_on_page(page: Page, x: Millimeters, y: Millimeters) -> Bool {
  x <= page.width and y <= page.height
}

// The page is rounded to whole pixels, so an ornament that fits in millimeters may still have its
// outline cut. Whether it does depends on the number, so this goes by the worst case.
fn edge_flaw(design: Design, widest: LineWidth) -> Flaw? {
  sides = [design.page.width, design.page.height]
  if design.border is some(border)
      and not sides.all(side => fits(design, border.margin, side - border.margin, side, widest)) {
    return :border_at_edge
  }

  i = try design.rosettes.find_where(rosette => {
    Rosette { x, y, radius } = rosette
    not (fits(design, x - radius, x + radius, design.page.width, widest)
      and fits(design, y - radius, y + radius, design.page.height, widest))
  })

  :rosette_at_edge(i + 1)
}

// A point is a sum of lengths that are each rounded, which moves it this many subpixels at the
// most.
const max_rounding = 3

// Whether an ornament that runs from `start` to `end`, along this side of the page, has its widest
// line on the page's pixels. Its outline is at least half of `room` inside it.
fn fits(
  design: Design,
  start: Millimeters,
  end: Millimeters,
  side: Extent,
  widest: LineWidth,
) -> Bool {
  printer = design.printer
  (inset, reach) = (design.lines.room() / 2, printer.pen_radius(widest) + max_rounding)
  printer.subpixels(start.units + inset) - reach >= 0
    and printer.subpixels(end.units - inset) + reach <= printer.pixels(side) * pixel
}
