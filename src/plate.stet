// A page that's ready to print, of which any strip can be made without the others.
import parallel
import ./design { Design }
import ./strip { Strip }

pub type Plate { pub readonly width: Size, pub readonly height: Size }

pub fn Plate.new(design: Design) -> Plate {
  Plate {
    width: design.printer.pixels(design.page.width),
    height: design.printer.pixels(design.page.height),
  }
}

pub fn Plate.strip(self, top: Size, bottom: Size) -> Strip {
  require top <= bottom

  Strip.new(@width, top, bottom)
}

// This many strips are made side by side, and they're all of the page that's ever in memory.
const strips_at_once = 8

// Passes on the page's rows from the top down, a strip at a time.
pub fn Plate.stream<E>(self, strip_rows: Size, add: fn([u8]) fails E) {
  require strip_rows > 0

  strip_count = @height.ceil_div(strip_rows)
  for first in 0..strip_count by strips_at_once {
    strips = parallel.filled_by(min(strips_at_once, strip_count - first), i => {
      top = (first + i) * strip_rows
      @strip(top, min(top + strip_rows, @height))
    })

    for strip in strips { add(strip.rows()) }
  }
}
