test "a page's size is rounded to the nearest pixel" {
  printer = Printer { dpi: 300, min_line: 0.1 }
  expect (printer.pixels(297), printer.pixels(210), printer.pixels(25.4)) == (3508, 2480, 300)
  expect Printer { dpi: 12_800, min_line: 0.1 }.pixels(2000) < 1 << 20
}

test "a line that's too thin for the printer is widened" {
  printer = Printer { dpi: 254, min_line: 0.2 }
  expect (printer.pen_radius(0.05), printer.pen_radius(0.4)) == (pixel, 2 * pixel)
}

test "a frame's width is rounded up to whole pixels, and is at least the printer's minimum" {
  expect Printer { dpi: 2400, min_line: 0.05 }.ruling_pixels(0.25) == 24
  printer = Printer { dpi: 254, min_line: 0.25 }
  expect (printer.ruling_pixels(0.4), printer.ruling_pixels(0.401), printer.ruling_pixels(0.001))
    == (4, 5, 3)
}
