// The shape of one straight step of a line, whose two ends may differ in width.
import ./geometry { Point }
import ./pen { swell_step }

// The pen at one point.
pub data Disc { center: Point, radius: Int }

// What a pen covers as it goes from one disc to the other, and swells evenly on the way.
pub type Taper { from: Disc, to: Disc, left: Int, top: Int, right: Int, bottom: Int }

// Holds the strokes that `Pen.add_line` makes of these ends. Each has the width of its middle, so
// it stands out a little at its thinner end.
pub fn Taper.new(start: Disc, end: Disc) -> Taper {
  extra = min((end.radius - start.radius).abs(), swell_step).ceil_div(2)
  (from, to) = (start.grown(extra), end.grown(extra))
  Taper {
    from,
    to,
    left: min(from.center.x - from.radius, to.center.x - to.radius),
    top: min(from.center.y - from.radius, to.center.y - to.radius),
    right: max(from.center.x + from.radius, to.center.x + to.radius),
    bottom: max(from.center.y + from.radius, to.center.y + to.radius),
  }
}

pub fn Disc.grown(self, by: Int) -> Disc { Disc { center: @center, radius: @radius + by } }

// Two tapers that don't cross are nearest at an end of one of them.
pub fn Taper.overlaps(self, other: Taper) -> Bool {
  @left < other.right
    and other.left < @right
    and @top < other.bottom
    and other.top < @bottom
    and (@meets(other.from)
      or @meets(other.to)
      or other.meets(@from)
      or other.meets(@to)
      or (@separates(other) and other.separates(self)))
}

// At a share t of the way along, the pen meets the disc if a t² - 2 b t + c is negative. That's
// least at an end, or where t is b / a.
fn Taper.meets(self, disc: Disc) -> Bool {
  (dx, dy) = (@to.center.x - @from.center.x, @to.center.y - @from.center.y)
  (px, py) = (disc.center.x - @from.center.x, disc.center.y - @from.center.y)
  (reach, growth) = (@from.radius + disc.radius, @to.radius - @from.radius)
  a = dx * dx + dy * dy - growth * growth
  b = px * dx + py * dy + reach * growth
  c = px * px + py * py - reach * reach
  c < 0 or a - 2 * b + c < 0 or (0 < b < a and i128(a) * i128(c) < i128(b) * i128(b))
}

// Whether the other's ends are on opposite sides of this one's center line.
fn Taper.separates(self, other: Taper) -> Bool {
  @is_on_left(other.from.center) != @is_on_left(other.to.center)
}

fn Taper.is_on_left(self, point: Point) -> Bool {
  (from, to) = (@from.center, @to.center)
  (to.x - from.x) * (point.y - from.y) < (to.y - from.y) * (point.x - from.x)
}
