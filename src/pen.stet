// Turns a stretch of a strand into strokes.
//
// Where ink isn't allowed, the pen is lifted. Cutting the ink off at the boundary instead would
// leave slivers that are thinner than the printer's minimum.
import ./band { Band }
import ./design { Design }
import ./geometry { Point, Rect, Stroke, between, pixel }

// A rosette hides what's on the layers below it, as far as a gap outside its radius.
type Cover { center: Point, radius: Int }

pub type Pen { pub readonly radius: Int, page: Rect, reserved: List<Rect>, covers: List<Cover> }

pub fn Pen.new(design: Design) -> Pen {
  printer = design.printer
  (width, height) = (printer.pixels(design.page.width), printer.pixels(design.page.height))
  Pen {
    radius: printer.pen_radius(design.lines.hairline),
    page: Rect { left: 0, top: 0, right: width, bottom: height },
    reserved: design.text.map(area => printer.pixels_of(area)),
    covers: design.rosettes.map(rosette => Cover {
      center: printer.point(rosette.x.units, rosette.y.units),
      radius: printer.subpixels(rosette.radius.units + design.lines.gap.units),
    }),
  }
}

// Adds the strokes of one lobe between two phases.
pub fn Pen.trace(self, band: Band, slot: Int, start: Int, end: Int, edit strokes: List<Stroke>) {
  steps = (end - start).ceil_div(band.step)
  var from = band.point(slot, start)
  for step in 1..=steps {
    to = band.point(slot, between(start, end, step, steps))
    @add_allowed(Stroke { from, to, radius: @radius }, band.layer, edit strokes)
    from = to
  }
}

// A stroke that isn't allowed whole is tried a pixel at a time, so that lines stop in a neat row.
fn Pen.add_allowed(self, stroke: Stroke, layer: Size, edit strokes: List<Stroke>) {
  if @allows(stroke, layer) { return strokes.push(stroke) }

  Stroke { from, to, radius } = stroke
  parts = max((to.x - from.x).abs(), (to.y - from.y).abs()).ceil_div(pixel)
  for i in 0..parts {
    part = Stroke { from: from.toward(to, i, parts), to: from.toward(to, i + 1, parts), radius }
    if @allows(part, layer) { strokes.push(part) }
  }
}

fn Pen.allows(self, stroke: Stroke, layer: Size) -> Bool {
  bounds = stroke.bounds()
  @page.holds(bounds)
    and not @reserved.any(area => area.overlaps(bounds))
    and not @covers[layer..].any(cover => stroke.is_within(cover.radius, cover.center))
}
