// Whether the emblem's area is over any linework. Lengths are in microns.
import ./design { Area, Border, Design, Page, Rosette }

// This goes by the ornaments' shapes, and not by the picture, the text areas or a number's curves.
pub fn is_over_lines(area: Area, design: Design) -> Bool {
  claim result == any x: Int, y: Int { patch_of(area).has(x, y) and is_in_ornament(design, x, y) }

  patch = patch_of(area)
  (design.border is some(border) and band_of(border, design.page).meets(patch))
    or design.rosettes.any(rosette => circle_of(rosette).meets(patch))
}

spec fn is_in_ornament(design: Design, x: Int, y: Int) -> Bool {
  (design.border is some(border) and band_of(border, design.page).has(x, y))
    or any rosette in design.rosettes { circle_of(rosette).has(x, y) }
}

// Some of the way across the page, or down it.
type Span { start: Int, end: Int } where start <= end

// A rectangle, which may have no width or height.
type Patch { across: Span, down: Span }

// What's nearer to `core` than `outer`, and further than `inner` if there's a hole.
type Shape { core: Patch, inner: Int?, outer: Int }
  where inner is not some(radius) or 0 <= radius < outer - 1

fn patch_of(area: Area) -> Patch {
  Patch {
    across: Span { start: area.x.units, end: (area.x + area.width).units },
    down: Span { start: area.y.units, end: (area.y + area.height).units },
  }
}

fn circle_of(rosette: Rosette) -> Shape {
  (x, y) = (rosette.x.units, rosette.y.units)
  core = Patch { across: Span { start: x, end: x }, down: Span { start: y, end: y } }
  Shape { core, inner: none, outer: rosette.radius.units }
}

// The core's corners are the centers of the border's arcs.
fn band_of(border: Border, page: Page) -> Shape {
  inset = border.corner_inset()
  core = Patch {
    across: Span { start: inset, end: page.width.units - inset },
    down: Span { start: inset, end: page.height.units - inset },
  }

  outer = inset - border.margin.units
  Shape { core, inner: outer - border.width.units, outer }
}

spec fn Span.distance_to(self, at: Int) -> Int { (at - min(max(at, @start), @end)).abs() }

spec fn Patch.has(self, x: Int, y: Int) -> Bool {
  @across.start <= x <= @across.end and @down.start <= y <= @down.end
}

spec fn Patch.squared_distance_to(self, x: Int, y: Int) -> Int {
  (dx, dy) = (@across.distance_to(x), @down.distance_to(y))
  dx * dx + dy * dy
}

// A shape's edges aren't in it, so a patch that just touches one doesn't meet it.
spec fn Shape.has(self, x: Int, y: Int) -> Bool {
  squared = @core.squared_distance_to(x, y)
  squared < @outer * @outer and (@inner is not some(inner) or inner * inner < squared)
}

// Returns how near to this span the other one comes, and how far from it that goes.
fn Span.distances_to(self, other: Span) -> (Int, Int) {
  (
    max(max(@start - other.end, other.start - @end), 0),
    max(max(@start - other.start, other.end - @end), 0),
  )
}

fn Shape.meets(self, patch: Patch) -> Bool {
  claim result == any x: Int, y: Int { patch.has(x, y) and @has(x, y) }

  (near_x, far_x) = @core.across.distances_to(patch.across)
  (near_y, far_y) = @core.down.distances_to(patch.down)
  (nearest, furthest) = (near_x * near_x + near_y * near_y, far_x * far_x + far_y * far_y)
  prove every x: Int, y: Int {
    if patch.has(x, y) { nearest <= @core.squared_distance_to(x, y) <= furthest }
  } by {
    if patch.has(x, y) {
      // Each direction is bounded by itself.
      squares_keep_order(near_x, @core.across.distance_to(x), far_x)
      squares_keep_order(near_y, @core.down.distance_to(y), far_y)
    }
  }

  if nearest >= @outer * @outer { return false }
  if @inner is some(inner) and furthest <= inner * inner { return false }

  spec from = (patch.across.nearest_to(@core.across), patch.down.nearest_to(@core.down))
  spec to = (patch.across.furthest_from(@core.across), patch.down.furthest_from(@core.down))
  proof walk_meets_shape(self, patch, from.0, from.1, to.0, to.1)
  true
}

spec fn Span.nearest_to(self, other: Span) -> Int { min(max(other.start, @start), @end) }

spec fn Span.furthest_from(self, other: Span) -> Int {
  if other.distance_to(@start) > other.distance_to(@end) { @start } else { @end }
}

proof fn squares_keep_order(low: Int, middle: Int, high: Int) {
  require 0 <= low <= middle <= high
  claim low * low <= middle * middle <= high * high
}

// A walk out of the hole, a micron at a time, can't step over the shape.
proof fn walk_meets_shape(shape: Shape, patch: Patch, x: Int, y: Int, to_x: Int, to_y: Int) {
  require patch.has(x, y) and patch.has(to_x, to_y)
  require shape.core.squared_distance_to(x, y) < shape.outer * shape.outer
  require if shape.inner is some(inner) {
    inner * inner < shape.core.squared_distance_to(to_x, to_y)
  }

  claim any at_x: Int, at_y: Int { patch.has(at_x, at_y) and shape.has(at_x, at_y) }
  decreases (to_x - x).abs() + (to_y - y).abs()

  if shape.has(x, y) { return }
  if x != to_x {
    walk_meets_shape(shape, patch, x + (to_x - x).sign(), y, to_x, to_y)
  } else {
    walk_meets_shape(shape, patch, x, y + (to_y - y).sign(), to_x, to_y)
  }
}
