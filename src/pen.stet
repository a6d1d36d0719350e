// Turns a stretch of a strand into strokes.
//
// Where ink isn't allowed, the pen is lifted. Cutting the ink off at the boundary instead would
// leave slivers that are thinner than the printer's minimum.
import cpu/simd512
import ./band { Band }
import ./design { Design }
import ./emblem { Emblem, black }
import ./geometry { Point, Rect, Stroke, between, pixel }
import ./points { Places, Points, lanes }

// A rosette hides what's on the layers below it, as far as a gap outside its radius.
type Cover { center: Point, radius: Int }

pub type Pen {
  pub readonly thin: Int,  // the radius of a hairline
  swelling: Size,          // what's added to that where the emblem is black
  emblem: Emblem?,
  page: Rect,
  pub readonly reserved: List<Rect>,
  covers: List<Cover>,
}

pub spec fn Pen.reserves(self, x: Int, y: Int) -> Bool {
  any area in @reserved { area.has(x, y) }
}

// Whether the stroke is at least a hairline, and stays out of the text areas.
pub spec fn Pen.is_safe(self, stroke: Stroke) -> Bool {
  stroke.radius >= @thin and every area in @reserved { not area.overlaps(stroke.bounds()) }
}

pub fn Pen.new(design: Design, take emblem: Emblem? = none) -> Pen {
  claim design.printer.can_print(result.thin)
  claim every area in design.text {
    every x: Int, y: Int {
      if design.printer.is_in_area(area, x, y) { result.reserves(x, y) }
    }
  }

  printer = design.printer
  (width, height) = (printer.pixels(design.page.width), printer.pixels(design.page.height))
  thin = printer.pen_radius(design.lines.hairline)
  Pen {
    thin,
    swelling: printer.pen_radius(max(design.lines.swell, design.lines.hairline)) - thin,
    emblem,
    page: Rect { left: 0, top: 0, right: width, bottom: height },
    reserved: design.text.map(area => printer.pixels_of(area)),
    covers: design.rosettes.map(rosette => Cover {
      center: printer.point(rosette.x.units, rosette.y.units),
      radius: printer.subpixels(rosette.radius.units + design.lines.gap.units),
    }),
  }
}

pub fn Pen.radius_at(self, point: Point) -> Int {
  claim @thin <= result <= @thin + @swelling

  if @emblem is some(emblem) { @thin + @swelling * emblem.darkness(point) / black } else { @thin }
}

// Finds the points at these places, with the pen's radius at each.
pub simd fn Pen.locate(self, band: Band, places: Places, edit points: Points) {
  simd512.enable()
  band.locate(places, edit points)
  for at in 0..places.size by lanes {
    for k in 0..lanes { points.radius[at + k] = F64(@thin) }
  }

  if @emblem is some(emblem) { emblem.swell(@swelling, edit points) }
}

// A stroke has one width, so a line swells in steps. They add this much to its radius at the most.
const swell_step = pixel / 2

// Adds the strokes of one lobe between two phases.
pub fn Pen.trace(self, band: Band, slot: Int, start: Int, end: Int, edit strokes: List<Stroke>) {
  claim if every s in old strokes { @is_safe(s) } {
    every s in strokes { @is_safe(s) }
  }

  var from = band.point(slot, start)
  var from_radius = @radius_at(from)

  // Strokes end at fixed phases, so that moving one end of a stretch doesn't shift all the rest.
  for step in start.floor_div(band.step) + 1..=end.ceil_div(band.step) {
    to = band.point(slot, min(step * band.step, end))
    to_radius = @radius_at(to)
    parts = (to_radius - from_radius).abs() / swell_step + 1
    for i in 0..parts {
      radius = between(from_radius, to_radius, 2 * i + 1, 2 * parts)
      stroke = Stroke { from: from.toward(to, i, parts), to: from.toward(to, i + 1, parts), radius }
      @add_allowed(stroke, band.layer, edit strokes)
    }

    (from, from_radius) = (to, to_radius)
  }
}

// A stroke that isn't allowed whole is tried a pixel at a time, so that lines stop in a neat row.
fn Pen.add_allowed(self, stroke: Stroke, layer: Size, edit strokes: List<Stroke>) {
  proved require stroke.radius >= @thin
  claim if every s in old strokes { @is_safe(s) } {
    every s in strokes { @is_safe(s) }
  }

  if @allows(stroke, layer) { return strokes.push(stroke) }

  Stroke { from, to, radius } = stroke
  parts = max((to.x - from.x).abs(), (to.y - from.y).abs()).ceil_div(pixel)
  for i in 0..parts {
    part = Stroke { from: from.toward(to, i, parts), to: from.toward(to, i + 1, parts), radius }
    if @allows(part, layer) { strokes.push(part) }
  }
}

fn Pen.allows(self, stroke: Stroke, layer: Size) -> Bool {
  bounds = stroke.bounds()
  @page.holds(bounds)
    and not @reserved.any(area => area.overlaps(bounds))
    and not @covers[layer..].any(cover => stroke.is_within(cover.radius, cover.center))
}
