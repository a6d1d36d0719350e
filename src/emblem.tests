import ./geometry { pixel }

// At 254 dpi, a millimeter is ten pixels.
const printer = Printer { dpi: 254, min_line: 0.1 }
const area = Area { x: 10, y: 10, width: 8, height: 8 }

fn at(x: Int, y: Int) -> Point { Point { x: x * pixel, y: y * pixel } }

test "a picture keeps its shape, in the middle of its area" {
  wide = Emblem.new(Picture { width: 2, height: 1, darkness: [255, 255] }, area, printer)
  expect [119, 120, 159, 160].map(y => wide.darkness(at(140, y))) == [0, black, black, 0]
  expect [99, 100, 179, 180].map(x => wide.darkness(at(x, 140))) == [0, black, black, 0]

  tall = Emblem.new(Picture { width: 1, height: 2, darkness: [255, 255] }, area, printer)
  expect [119, 120, 159, 160].map(x => tall.darkness(at(x, 140))) == [0, black, black, 0]
}

test "darkness fades evenly between samples, and the picture is the right way up" {
  emblem = Emblem.new(Picture { width: 2, height: 2, darkness: [0, 255, 0, 0] }, area, printer)
  percents = [at(170, 110), at(140, 110), at(140, 140), at(110, 110), at(170, 170)].map(
    point => emblem.darkness(point) * 100 / black
  )
  expect percents == [100, 50, 25, 0, 0]
}

test "a picture may be too thin to see" {
  line = Picture { width: 100_000, height: 1, darkness: List.filled(100_000, u8(255)) }
  emblem = Emblem.new(line, area, Printer { dpi: 72, min_line: 0.1 })
  expect emblem.darkness(at(40, 40)) == 0
}
