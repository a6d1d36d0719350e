// What the user is told about a design that's printed all the same. These designs aren't refused,
// since a coarse proof is useful and issued pages have to reprint.
import ./design { Design, Lines }
import ./lengths { Millimeters, microns_per_inch }
import ./placement

pub type Warning =
  | too_fine(dpi_needed: Int)
  | too_small(size_needed: Millimeters)  // for the border's width or a rosette's radius
  | no_lines

pub Warning is Shown {
  fn text(self) -> Text {
    match self {
      :too_fine(dpi) =>
        "the pitch is too fine for this printer, so lines may run together below {dpi} dpi"
      :too_small(size) =>
        "the linework is too small, so two numbers may look alike unless the border's width or a "
          + "rosette's radius is at least {size.text().without_trailing_zeros()} mm"
      :no_lines => "there are no lines in the emblem's area, so it won't show"
    }
  }
}

// Returns them in the order that they're shown.
pub fn about(design: Design) -> List<Warning> {
  [too_fine(design), too_small(design), no_lines(design)].filter_map(warning => warning)
}

// With fewer pixels than this to the pitch, lines run together.
const min_pitch_pixels = 10

fn too_fine(design: Design) -> Warning? {
  claim (result is none)
    == ((design.border is none and design.rosettes.is_empty())
      or is_resolved_at(design.lines, design.printer.dpi))

  // It names the lowest resolution that would do, and a printer can be given that.
  claim if result is some(warning) {
    warning is :too_fine(needed)
      and 72 <= needed <= 12_800
      and every dpi: Int { is_resolved_at(design.lines, dpi) == (dpi >= needed) }
  }

  needed = (min_pitch_pixels * microns_per_inch).ceil_div(design.lines.pitch.units)
  if has_lines(design) and design.printer.dpi < needed { :too_fine(needed) } else { none }
}

// Whether the pitch is at least ten pixels, with no rounding.
spec fn is_resolved_at(lines: Lines, dpi: Int) -> Bool { lines.pitch.units * dpi >= 10 * 25_400 }

// An ornament of fewer pitches than this has too few patterns to give each number its own.
const distinct_pitches = 20

fn too_small(design: Design) -> Warning? {
  claim (result is none)
    == ((design.border is none and design.rosettes.is_empty())
      or (design.border is some(border) and border.width.units >= 20 * design.lines.pitch.units)
      or any rosette in design.rosettes { rosette.radius.units >= 20 * design.lines.pitch.units })
  claim if result is some(warning) {
    warning is :too_small(needed) and needed.units == 20 * design.lines.pitch.units
  }

  needed = design.lines.pitch * distinct_pitches
  is_reached = (design.border is some(border) and border.width >= needed)
    or design.rosettes.any(rosette => rosette.radius >= needed)
  if has_lines(design) and not is_reached { :too_small(needed) } else { none }
}

fn no_lines(design: Design) -> Warning? {
  if placement.is_over_lines(try design.emblem, design) { none } else { :no_lines }
}

fn has_lines(design: Design) -> Bool { design.border is not none or not design.rosettes.is_empty() }
