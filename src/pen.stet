// Turns a stretch of a strand into strokes.
//
// Where ink isn't allowed, the pen is lifted. Cutting the ink off at the boundary instead would
// leave slivers that are thinner than the printer's minimum.
import cpu/simd512
import ./band { Band }
import ./design { Design }
import ./dots { Dot, Dots, Link, dot_of, max_radius }
import ./emblem { Emblem, black }
import ./exact { greater }
import ./geometry { Point, Rect, Stroke, between, pixel }
import ./points { Places, Points, each_lane, lanes, max_points, room }

// A rosette hides what's on the layers below it, as far as a gap outside its radius.
type Cover { center: Point, radius: Int }

pub type Pen {
  pub readonly thin: Int,  // the radius of a hairline
  swelling: Size,          // what's added to that where the emblem is black
  emblem: Emblem?,
  page: Rect,
  pub readonly reserved: List<Rect>,
  covers: List<Cover>,
}
  claim 0 < @thin and @thin + @swelling <= max_radius

pub spec fn Pen.reserves(self, x: Int, y: Int) -> Bool {
  any area in @reserved { area.has(x, y) }
}

// Whether the stroke is at least a hairline, and stays out of the text areas.
pub spec fn Pen.is_safe(self, stroke: Stroke) -> Bool {
  stroke.radius >= @thin and @is_clear(stroke)
}

pub spec fn Pen.is_clear(self, stroke: Stroke) -> Bool {
  every area in @reserved { not stroke.touches(area) }
}

pub fn Pen.new(design: Design, take emblem: Emblem? = none) -> Pen {
  claim design.printer.can_print(result.thin)
  claim every area in design.text {
    every x: Int, y: Int {
      if area.has_pixel(design.printer, x, y) { result.reserves(x, y) }
    }
  }

  printer = design.printer
  thin = printer.pen_radius(design.lines.hairline)
  Pen {
    thin,
    swelling: printer.pen_radius(max(design.lines.swell, design.lines.hairline)) - thin,
    emblem,
    page: design.page_pixels(),
    reserved: design.text.map(area => area.pixels(printer)),
    covers: design.rosettes.map(rosette => Cover {
      center: printer.point(rosette.x.units, rosette.y.units),
      radius: printer.subpixels(rosette.radius.units + design.lines.gap.units),
    }),
  }
}

pub fn Pen.radius_at(self, point: Point) -> Int {
  claim @thin <= result <= @thin + @swelling

  if @emblem is some(emblem) { @thin + @swelling * emblem.darkness(point) / black } else { @thin }
}

spec fn Pen.float_radius(self, x: F64, y: F64) -> F64 {
  if @emblem is some(emblem) {
    emblem.float_radius(@swelling, x, y, F64(@thin))
  } else {
    F64(@thin)
  }
}

// What `follow` makes of one place, in any batch.
pub spec fn Pen.dot(self, band: Band, along: F64, swing: F64) -> Dot {
  opaque

  claim result.radius >= @thin

  (x, y) = band.float_point(along, swing)
  dot_of(x, y, @float_radius(x, y))
}

// Finds the points at these places, with the pen's radius at each.
pub simd fn Pen.locate(self, band: Band, places: Places, edit points: Points) {
  claim points.size == places.size
  claim every i in 0..points.size {
    (x, y) = band.float_point(places.along[i], places.swing[i])
    identical((points.x[i], points.y[i], points.radius[i]), (x, y, @float_radius(x, y)))
  }

  simd512.enable()
  band.locate(places, edit points)
  points.radius.fill(F64(@thin))

  if @emblem is some(emblem) { emblem.swell(@swelling, edit points) }
}

// The same in integers. `points` is scratch space.
pub fn Pen.follow(self, band: Band, places: Places, edit points: Points, edit dots: Dots) {
  claim dots.size == places.size
  claim every i in 0..dots.size { dots.get(i) == @dot(band, places.along[i], places.swing[i]) }

  @locate(band, places, edit points)
  dots.take_from(points)
}

// A stroke has one width, so a line swells in steps. They add this much to its radius at the most.
pub const swell_step = pixel / 2

// Adds the strokes of one lobe between two phases.
pub fn Pen.trace(self, band: Band, slot: Int, start: Int, end: Int, edit strokes: List<Stroke>) {
  claim if every s in old strokes { @is_safe(s) } {
    every s in strokes { @is_safe(s) }
  }

  var from = band.point(slot, start)
  var from_radius = @radius_at(from)

  // Strokes end at fixed phases, so that moving one end of a stretch doesn't shift all the rest.
  for step in start.floor_div(band.step) + 1..=end.ceil_div(band.step) {
    to = band.point(slot, min(step * band.step, end))
    to_radius = @radius_at(to)
    @add_line(from, to, from_radius, to_radius, band.layer, edit strokes)
    (from, from_radius) = (to, to_radius)
  }
}

// Cuts a straight line into as many strokes as it takes to swell from one radius to the other.
pub fn Pen.add_line(
  self,
  from: Point,
  to: Point,
  from_radius: Int,
  to_radius: Int,
  layer: Size,
  edit strokes: List<Stroke>,
) {
  proved require from_radius >= @thin and to_radius >= @thin
  claim if every s in old strokes { @is_safe(s) } {
    every s in strokes { @is_safe(s) }
  }

  parts = (to_radius - from_radius).abs() / swell_step + 1
  for i in 0..parts {
    radius = between(from_radius, to_radius, 2 * i + 1, 2 * parts)
    part = Stroke { from: from.toward(to, i, parts), to: from.toward(to, i + 1, parts), radius }
    @add_allowed(part, layer, edit strokes)
  }
}

// A stroke that isn't allowed whole is tried a pixel at a time, so that lines stop in a neat row.
fn Pen.add_allowed(self, stroke: Stroke, layer: Size, edit strokes: List<Stroke>) {
  proved require stroke.radius >= @thin
  claim if every s in old strokes { @is_safe(s) } {
    every s in strokes { @is_safe(s) }
  }

  if @allows(stroke, layer) { return strokes.push(stroke) }

  Stroke { from, to, radius } = stroke
  parts = max((to.x - from.x).abs(), (to.y - from.y).abs()).ceil_div(pixel)
  for i in 0..parts {
    part = Stroke { from: from.toward(to, i, parts), to: from.toward(to, i + 1, parts), radius }
    if @allows(part, layer) { strokes.push(part) }
  }
}

fn Pen.allows(self, stroke: Stroke, layer: Size) -> Bool {
  bounds = stroke.bounds()
  @page.holds(bounds)
    and not @reserved.any(area => area.overlaps(bounds))
    and not @covers[layer..].any(cover => stroke.is_within(cover.radius, cover.center))
}

// What `allows` would say of the parts of the stroke from each point to the next.
pub data Verdicts { ranks: [u8; room] = [0; room] }

// Either all the parts are allowed, or none is, or they have to be tried. The highest rank counts.
const allowed: u8 = 0
const doubtful: u8 = 1
const forbidden: u8 = 2

pub inline fn Verdicts.is_allowed(self, i: Int) -> Bool { @ranks[i] == allowed }
pub inline fn Verdicts.is_doubtful(self, i: Int) -> Bool { @ranks[i] == doubtful }

inline fn Verdicts.raise(edit self, i: Int, is_doubtful: Bool, is_forbidden: Bool) {
  claim every j in 0..room {
    @is_allowed(j) == ((old self).is_allowed(j) and (j != i or not (is_doubtful or is_forbidden)))
  }

  rank = if is_forbidden { forbidden } else if is_doubtful { doubtful } else { allowed }
  @ranks[i] = max(@ranks[i], rank)
}

// Like a `Rect`, but in subpixels.
type FineRect { left: i32, top: i32, right: i32, bottom: i32 }

inline fn in_subpixels(rect: Rect) -> FineRect {
  FineRect {
    left: i32(rect.left * pixel),
    top: i32(rect.top * pixel),
    right: i32(rect.right * pixel),
    bottom: i32(rect.bottom * pixel),
  }
}

inline fn FineRect.grown(self, by: i32) -> FineRect {
  FineRect { left: @left - by, top: @top - by, right: @right + by, bottom: @bottom + by }
}

inline fn FineRect.overlaps(self, other: FineRect) -> Bool {
  (@left < other.right) & (other.left < @right) & (@top < other.bottom) & (other.top < @bottom)
}

inline fn FineRect.holds(self, other: FineRect) -> Bool {
  (@left <= other.left) & (other.right <= @right) & (@top <= other.top) & (other.bottom <= @bottom)
}

inline fn ends_of(link: Link) -> FineRect {
  FineRect {
    left: min(link.x, link.next_x),
    top: min(link.y, link.next_y),
    right: max(link.x, link.next_x),
    bottom: max(link.y, link.next_y),
  }
}

inline fn rect_around(link: Link) -> FineRect { ends_of(link).grown(link.radius) }

// Returns a rectangle that holds every stroke between two of these dots.
inline fn rect_around_all(dots: Dots) -> FineRect {
  claim every i in 0..dots.size - 1 { result.holds(rect_around(dots.widest_link(i))) }

  var left = dots.x[0], top = dots.y[0], right = dots.x[0], bottom = dots.y[0]
  var radius = dots.radius[0]
  for i in 0..dots.size {
    invariant every done in 0..i {
      left <= dots.x[done] <= right
        and top <= dots.y[done] <= bottom
        and dots.radius[done] <= radius
    }

    (left, right) = (min(left, dots.x[i]), max(right, dots.x[i]))
    (top, bottom) = (min(top, dots.y[i]), max(bottom, dots.y[i]))
    radius = max(radius, dots.radius[i])
  }

  FineRect { left, top, right, bottom }.grown(radius)
}

// Whether no stroke that's allowed touches a text area, even at the larger of its two radii.
pub spec fn Pen.is_text_spared(self, dots: Dots, verdicts: Verdicts) -> Bool {
  every i in 0..dots.size - 1 {
    if verdicts.is_allowed(i) { @is_clear(dots.widest_link(i).stroke()) }
  }
}

// Judges a batch of strokes by the text areas alone. It only looks closely at those that the batch
// comes near.
pub simd fn Pen.judge_by_text(self, dots: Dots, edit verdicts: Verdicts) {
  claim @is_text_spared(dots, verdicts)
  claim every i in 0..dots.size - 1 {
    if @is_safe(dots.widest_link(i).stroke()) { verdicts.is_allowed(i) }
  }

  simd512.enable()
  verdicts.ranks.fill(allowed)
  all = rect_around_all(dots)
  for rect in @reserved {
    area = in_subpixels(rect)
    if area.overlaps(all) { verdicts.keep_out(dots, area, i32(@thin)) }
  }
}

inline fn Verdicts.keep_out(edit self, dots: Dots, area: FineRect, thin: i32) {
  claim every i in 0..dots.size {
    if @is_allowed(i) {
      (old self).is_allowed(i) and not area.overlaps(rect_around(dots.widest_link(i)))
    }
  }

  claim every i in 0..dots.size {
    link = dots.widest_link(i)
    if (old self).is_allowed(i) and link.radius >= thin and not area.overlaps(rect_around(link)) {
      @is_allowed(i)
    }
  }

  // Even a hairline touches the area from anywhere in this.
  too_near = area.grown(thin - 1)
  each_lane(dots.size, i => {
    link = dots.widest_link(i)
    @raise(i, area.overlaps(rect_around(link)), too_near.holds(ends_of(link)))
  })
}

// Whether a stroke is on the page, and clear of the text and of the rosettes above its layer.
pub spec fn Pen.is_in_the_open(self, link: Link, layer: Size) -> Bool {
  opaque

  link.radius >= @thin
    and link.stroke().is_inside(@page)
    and @is_clear(link.stroke())
    and every at in layer..@covers.size { @covers[at].is_far_from(link, @thin) }
}

spec fn Cover.is_far_from(self, link: Link, thin: Int) -> Bool {
  opaque

  @nearness(link, F64(thin)) == (false, false)
}

// Returns whether a stroke may be too near, and whether all of it is. Distances are rounded here,
// so each test has a subpixel to spare.
inline fn Cover.nearness(self, link: Link, thin: F64) -> (Bool, Bool) {
  ends = ends_of(link)
  (dx, dy) = (F64(ends.left) - F64(@center.x), F64(ends.top) - F64(@center.y))
  outside = dx.mul_add(dx, dy * dy).sqrt() - F64(@radius)
  slack = F64(ends.right - ends.left) + F64(ends.bottom - ends.top) + 1.0
  (outside - slack < F64(link.radius), outside + slack < thin)
}

inline fn Cover.misses(self, all: FineRect) -> Bool {
  (x, y) = (F64(@center.x), F64(@center.y))
  away_x = greater(greater(F64(all.left) - x, x - F64(all.right)), 0.0)
  away_y = greater(greater(F64(all.top) - y, y - F64(all.bottom)), 0.0)
  away_x.mul_add(away_x, away_y * away_y).sqrt() > F64(@radius) + 1.0
}

// Judges them by the page's edges and the rosettes above them too.
pub simd fn Pen.judge(self, dots: Dots, layer: Size, edit verdicts: Verdicts) {
  claim @is_text_spared(dots, verdicts)
  claim @is_open_allowed(dots, layer, verdicts)

  simd512.enable()
  @judge_by_text(dots, edit verdicts)
  (all, page) = (rect_around_all(dots), in_subpixels(@page))
  if not page.holds(all) { verdicts.keep_in(dots, page) }
  for at in layer..@covers.size {
    if not @covers[at].misses(all) { verdicts.keep_away(dots, @covers[at], @thin) }
  }
}

// Whether every stroke that's in the open is allowed.
pub spec fn Pen.is_open_allowed(self, dots: Dots, layer: Size, verdicts: Verdicts) -> Bool {
  every i in 0..dots.size - 1 {
    if @is_in_the_open(dots.widest_link(i), layer) { verdicts.is_allowed(i) }
  }
}

inline fn Verdicts.keep_in(edit self, dots: Dots, page: FineRect) {
  claim every i in 0..dots.size {
    @is_allowed(i) == ((old self).is_allowed(i) and page.holds(rect_around(dots.widest_link(i))))
  }

  each_lane(dots.size, i => @raise(i, not page.holds(rect_around(dots.widest_link(i))), false))
}

inline fn Verdicts.keep_away(edit self, dots: Dots, cover: Cover, thin: Int) {
  claim @is_kept_away(old self, dots, cover, thin, dots.size.ceil_div(lanes) * lanes)

  for group in 0..dots.size.ceil_div(lanes) {
    for k in 0..lanes {
      invariant @is_kept_away(old self, dots, cover, thin, group * lanes + k)

      i = group * lanes + k
      (is_doubtful, is_forbidden) = cover.nearness(dots.widest_link(i), F64(thin))
      @raise(i, is_doubtful, is_forbidden)
    }
  }
}

spec fn Verdicts.is_kept_away(
  self,
  before: Verdicts,
  dots: Dots,
  cover: Cover,
  thin: Int,
  done: Int,
) -> Bool {
  every i in 0..max_points {
    @is_allowed(i)
      == (before.is_allowed(i) and (i >= done or cover.is_far_from(dots.widest_link(i), thin)))
  }
}
