// A picture that's laid over part of the page, to say how much the lines there should swell.
import ./design { Area, Printer }
import ./geometry { Point }
import ./pgm { Picture }

// A darkness of `black` gives the widest line.
pub const black = 255 * 256 * 256
pub type Darkness = Int where 0 <= it <= black

// Where the picture lies in one direction: `size` subpixels from `start`.
type Axis { start: Int, size: Int, samples: Int, samples_per_subpixel: Int }

const scale_bits = 32

fn Axis.new(printer: Printer, start: Int, size: Int, samples: Int) -> Axis {
  // A very long, thin picture may be under a subpixel across.
  subpixels = max(printer.subpixels(size), 1)
  Axis {
    start: printer.subpixels(start),
    size: subpixels,
    samples,
    samples_per_subpixel: (samples << scale_bits).ceil_div(subpixels),
  }
}

// Returns the samples on either side of a position, and the second one's share out of 256.
fn Axis.neighbors(self, position: Int) -> (Int, Int, Int)? {
  offset = position - @start
  if not 0 <= offset < @size { return none }

  // A sample is at the middle of its square, and the outermost ones extend to the edge.
  place = ((offset * @samples_per_subpixel) >> (scale_bits - 8)) - 128
  first = place.floor_div(256)
  (max(first, 0), min(first + 1, @samples - 1), place.floor_mod(256))
}

pub type Emblem { picture: Picture, across: Axis, down: Axis }

// Makes the picture as large as fits in the middle of the area, without stretching it.
pub fn Emblem.new(take picture: Picture, area: Area, printer: Printer) -> Emblem {
  (area_width, area_height) = (area.width.units, area.height.units)
  width = min(area_width, (area_height * picture.width).ceil_div(picture.height))
  height = min(area_height, (area_width * picture.height).ceil_div(picture.width))
  across = Axis.new(printer, area.x.units + (area_width - width) / 2, width, picture.width)
  down = Axis.new(printer, area.y.units + (area_height - height) / 2, height, picture.height)
  Emblem { picture, across, down }
}

// Blends the four nearest samples. It's white outside the picture.
pub fn Emblem.darkness(self, point: Point) -> Darkness {
  (left, right, right_share) = @across.neighbors(point.x) else return 0
  (above, below, below_share) = @down.neighbors(point.y) else return 0
  blend(
    blend(@sample(left, above), @sample(right, above), right_share),
    blend(@sample(left, below), @sample(right, below), right_share),
    below_share,
  )
}

fn Emblem.sample(self, column: Int, row: Int) -> Int {
  @picture.darkness[row * @picture.width + column]
}

fn blend(first: Int, second: Int, share: Int) -> Int { first * (256 - share) + second * share }
