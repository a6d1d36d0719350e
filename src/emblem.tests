import random
import ./geometry { pixel }
import ./lengths { Millimeters }

// At 254 dpi, a millimeter is ten pixels.
const coarse_printer = Printer { dpi: 254, min_line: 0.1 }
const area = Area { x: 10, y: 10, width: 8, height: 8 }

fn at(x: Int, y: Int) -> Point { Point { x: x * pixel, y: y * pixel } }

test "a picture keeps its shape, in the middle of its area" {
  wide = Emblem.new(Picture { width: 2, height: 1, darkness: [255, 255] }, area, coarse_printer)
  expect [119, 120, 159, 160].map(y => wide.darkness(at(140, y))) == [0, black, black, 0]
  expect [99, 100, 179, 180].map(x => wide.darkness(at(x, 140))) == [0, black, black, 0]

  tall = Emblem.new(Picture { width: 1, height: 2, darkness: [255, 255] }, area, coarse_printer)
  expect [119, 120, 159, 160].map(x => tall.darkness(at(x, 140))) == [0, black, black, 0]
}

test "darkness fades evenly between samples, and the picture is the right way up" {
  emblem =
    Emblem.new(Picture { width: 2, height: 2, darkness: [0, 255, 0, 0] }, area, coarse_printer)
  percents = [at(170, 110), at(140, 110), at(140, 140), at(110, 110), at(170, 170)].map(
    point => emblem.darkness(point) * 100 / black
  )
  expect percents == [100, 50, 25, 0, 0]
}

test "a picture may be too thin to see" {
  line = Picture { width: 100_000, height: 1, darkness: List.filled(100_000, u8(255)) }
  emblem = Emblem.new(line, area, Printer { dpi: 72, min_line: 0.1 })
  expect emblem.darkness(at(40, 40)) == 0
}

test "a batch swells exactly as its points do one at a time" (seed: u32) {
  var rng = random.new(seed)
  [width, height] = [9, 17].map(bits => rng.between(1, 1 << rng.below(bits))) else never
  darkness = List.filled_by(width * min(height, 100_000 / width), _ => u8(rng.below(256)))
  size = Millimeters.units(rng.between(1000, 1000 << rng.below(11)))
  emblem = Emblem.new(
    Picture { width, height: darkness.size / width, darkness },
    Area { x: 3, y: 4, width: size, height: size },
    Printer { dpi: rng.between(72, 12_800), min_line: 0.1 },
  )

  spots = List.filled_by(points.max_points, _ => {
    [x, y] = [emblem.across, emblem.down].map(axis => {
      axis.start
        + (rng.choice([-1, 0, axis.size - 1, axis.size]) else never)
        + rng.below(2) * rng.between(-axis.size, axis.size)
    }) else never

    Point { x, y }
  })

  var batch = Points { size: spots.size }
  for i, spot in spots { (batch.x[i], batch.y[i]) = (F64(spot.x), F64(spot.y)) }
  swelling = rng.below(1 << 20)
  emblem.swell(swelling, edit batch)
  for i, spot in spots {
    expect batch.radius[i] == F64(swelling * emblem.darkness(spot) / black)
  }
}
