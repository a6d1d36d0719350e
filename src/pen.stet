// Turns a stretch of a strand into strokes.
//
// Where ink isn't allowed, the pen is lifted. Cutting the ink off at the boundary instead would
// leave slivers that are thinner than the printer's minimum.
import cpu/simd512
import ./band { Band }
import ./design { Design }
import ./emblem { Emblem, black }
import ./exact { greater, lesser }
import ./geometry { Point, Rect, Stroke, between, pixel }
import ./points { Places, Points, lanes, room }

// A rosette hides what's on the layers below it, as far as a gap outside its radius.
type Cover { center: Point, radius: Int }

pub type Pen {
  pub readonly thin: Int,  // the radius of a hairline
  swelling: Size,          // what's added to that where the emblem is black
  emblem: Emblem?,
  page: Rect,
  pub readonly reserved: List<Rect>,
  covers: List<Cover>,
}

pub spec fn Pen.reserves(self, x: Int, y: Int) -> Bool {
  any area in @reserved { area.has(x, y) }
}

// Whether the stroke is at least a hairline, and stays out of the text areas.
pub spec fn Pen.is_safe(self, stroke: Stroke) -> Bool {
  stroke.radius >= @thin and every area in @reserved { not area.overlaps(stroke.bounds()) }
}

pub fn Pen.new(design: Design, take emblem: Emblem? = none) -> Pen {
  claim design.printer.can_print(result.thin)
  claim every area in design.text {
    every x: Int, y: Int {
      if design.printer.is_in_area(area, x, y) { result.reserves(x, y) }
    }
  }

  printer = design.printer
  (width, height) = (printer.pixels(design.page.width), printer.pixels(design.page.height))
  thin = printer.pen_radius(design.lines.hairline)
  Pen {
    thin,
    swelling: printer.pen_radius(max(design.lines.swell, design.lines.hairline)) - thin,
    emblem,
    page: Rect { left: 0, top: 0, right: width, bottom: height },
    reserved: design.text.map(area => printer.pixels_of(area)),
    covers: design.rosettes.map(rosette => Cover {
      center: printer.point(rosette.x.units, rosette.y.units),
      radius: printer.subpixels(rosette.radius.units + design.lines.gap.units),
    }),
  }
}

pub fn Pen.radius_at(self, point: Point) -> Int {
  claim @thin <= result <= @thin + @swelling

  if @emblem is some(emblem) { @thin + @swelling * emblem.darkness(point) / black } else { @thin }
}

// Finds the points at these places, with the pen's radius at each.
pub simd fn Pen.locate(self, band: Band, places: Places, edit points: Points) {
  simd512.enable()
  band.locate(places, edit points)
  for at in 0..places.size by lanes {
    for k in 0..lanes { points.radius[at + k] = F64(@thin) }
  }

  if @emblem is some(emblem) { emblem.swell(@swelling, edit points) }
}

// A stroke has one width, so a line swells in steps. They add this much to its radius at the most.
pub const swell_step = pixel / 2

// Cuts a straight line into as many strokes as it takes to swell from one radius to the other.
pub inline fn each_part(
  from: Point,
  to: Point,
  from_radius: Int,
  to_radius: Int,
  visit: fn(Stroke),
) {
  parts = (to_radius - from_radius).abs() / swell_step + 1
  for i in 0..parts {
    radius = between(from_radius, to_radius, 2 * i + 1, 2 * parts)
    visit(Stroke { from: from.toward(to, i, parts), to: from.toward(to, i + 1, parts), radius })
  }
}

// Adds the strokes of one lobe between two phases.
pub fn Pen.trace(self, band: Band, slot: Int, start: Int, end: Int, edit strokes: List<Stroke>) {
  claim if every s in old strokes { @is_safe(s) } {
    every s in strokes { @is_safe(s) }
  }

  var from = band.point(slot, start)
  var from_radius = @radius_at(from)

  // Strokes end at fixed phases, so that moving one end of a stretch doesn't shift all the rest.
  for step in start.floor_div(band.step) + 1..=end.ceil_div(band.step) {
    to = band.point(slot, min(step * band.step, end))
    to_radius = @radius_at(to)
    each_part(from, to, from_radius, to_radius, part => {
      @add_allowed(part, band.layer, edit strokes)
    })

    (from, from_radius) = (to, to_radius)
  }
}

// A stroke that isn't allowed whole is tried a pixel at a time, so that lines stop in a neat row.
fn Pen.add_allowed(self, stroke: Stroke, layer: Size, edit strokes: List<Stroke>) {
  proved require stroke.radius >= @thin
  claim if every s in old strokes { @is_safe(s) } {
    every s in strokes { @is_safe(s) }
  }

  if @allows(stroke, layer) { return strokes.push(stroke) }

  Stroke { from, to, radius } = stroke
  parts = max((to.x - from.x).abs(), (to.y - from.y).abs()).ceil_div(pixel)
  for i in 0..parts {
    part = Stroke { from: from.toward(to, i, parts), to: from.toward(to, i + 1, parts), radius }
    if @allows(part, layer) { strokes.push(part) }
  }
}

fn Pen.allows(self, stroke: Stroke, layer: Size) -> Bool {
  bounds = stroke.bounds()
  @page.holds(bounds)
    and not @reserved.any(area => area.overlaps(bounds))
    and not @covers[layer..].any(cover => stroke.is_within(cover.radius, cover.center))
}

// What `allows` would say of the parts of the stroke from each point to the next.
pub data Verdicts { ranks: [u8; room] = [0; room] }

// Either all the parts are allowed, or none is, or they have to be tried. The highest rank counts.
const allowed: u8 = 0
const doubtful: u8 = 1
const forbidden: u8 = 2

pub inline fn Verdicts.is_allowed(self, i: Int) -> Bool { @ranks[i] == allowed }
pub inline fn Verdicts.is_doubtful(self, i: Int) -> Bool { @ranks[i] == doubtful }

inline fn Verdicts.raise(edit self, i: Int, is_doubtful: Bool, is_forbidden: Bool) {
  rank = if is_forbidden { forbidden } else if is_doubtful { doubtful } else { allowed }
  @ranks[i] = max(@ranks[i], rank)
}

// A rectangle in subpixels.
type Extent { left: F64, top: F64, right: F64, bottom: F64 }

inline fn extent_of(rect: Rect) -> Extent {
  Extent {
    left: F64(rect.left * pixel),
    top: F64(rect.top * pixel),
    right: F64(rect.right * pixel),
    bottom: F64(rect.bottom * pixel),
  }
}

inline fn Extent.grown(self, by: F64) -> Extent {
  Extent { left: @left - by, top: @top - by, right: @right + by, bottom: @bottom + by }
}

inline fn Extent.overlaps(self, other: Extent) -> Bool {
  (@left < other.right) & (other.left < @right) & (@top < other.bottom) & (other.top < @bottom)
}

inline fn Extent.holds(self, other: Extent) -> Bool {
  (@left <= other.left) & (other.right <= @right) & (@top <= other.top) & (other.bottom <= @bottom)
}

// Every part of the stroke from point i has its ends in this, and no more than this radius.
inline fn stroke_at(points: Points, i: Int) -> (Extent, F64) {
  ends = Extent {
    left: lesser(points.x[i], points.x[i + 1]),
    top: lesser(points.y[i], points.y[i + 1]),
    right: greater(points.x[i], points.x[i + 1]),
    bottom: greater(points.y[i], points.y[i + 1]),
  }

  (ends, greater(points.radius[i], points.radius[i + 1]))
}

inline fn extent_of_all(points: Points) -> Extent {
  (x, y) = (points.x[0], points.y[0])
  var rows = [Extent { left: x, top: y, right: x, bottom: y }; lanes]
  for at in 0..points.size by lanes {
    for k in 0..lanes {
      (next_x, next_y) = (points.x[at + k], points.y[at + k])
      is_point = at + k < points.size
      (some_x, some_y) = (if is_point { next_x } else { x }, if is_point { next_y } else { y })
      rows[k] = Extent {
        left: lesser(rows[k].left, some_x),
        top: lesser(rows[k].top, some_y),
        right: greater(rows[k].right, some_x),
        bottom: greater(rows[k].bottom, some_y),
      }
    }
  }

  var all = rows[0]
  for k in 1..lanes {
    all = Extent {
      left: lesser(all.left, rows[k].left),
      top: lesser(all.top, rows[k].top),
      right: greater(all.right, rows[k].right),
      bottom: greater(all.bottom, rows[k].bottom),
    }
  }

  all
}

// Judges a batch of strokes. It only looks closely at the boundaries that the batch comes near.
pub simd fn Pen.judge(self, points: Points, layer: Size, edit verdicts: Verdicts) {
  simd512.enable()
  verdicts.ranks.fill(allowed)
  (all, page) = (extent_of_all(points).grown(F64(@thin + @swelling)), extent_of(@page))
  if not page.holds(all) {
    for at in 0..points.size by lanes {
      for k in 0..lanes {
        (ends, radius) = stroke_at(points, at + k)
        verdicts.raise(at + k, not page.holds(ends.grown(radius)), false)
      }
    }
  }

  for rect in @reserved {
    area = extent_of(rect)
    if not area.overlaps(all) { continue }

    // Even a hairline touches the area from anywhere in this.
    too_near = area.grown(F64(@thin - 1))
    for at in 0..points.size by lanes {
      for k in 0..lanes {
        (ends, radius) = stroke_at(points, at + k)
        verdicts.raise(at + k, area.overlaps(ends.grown(radius)), too_near.holds(ends))
      }
    }
  }

  for cover in @covers[layer..] {
    (x, y, reach) = (F64(cover.center.x), F64(cover.center.y), F64(cover.radius))
    away_x = greater(greater(all.left - x, x - all.right), 0.0)
    away_y = greater(greater(all.top - y, y - all.bottom), 0.0)

    // Distances are rounded here, so each test has a subpixel to spare.
    if away_x.mul_add(away_x, away_y * away_y).sqrt() > reach + 1.0 { continue }
    for at in 0..points.size by lanes {
      for k in 0..lanes {
        (ends, radius) = stroke_at(points, at + k)
        (dx, dy) = (ends.left - x, ends.top - y)
        outside = dx.mul_add(dx, dy * dy).sqrt() - reach
        slack = (ends.right - ends.left) + (ends.bottom - ends.top) + 1.0
        verdicts.raise(at + k, outside - slack < radius, outside + slack < F64(@thin))
      }
    }
  }
}
