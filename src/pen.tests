import ./band { Edge }
import ./design { Page, TextArea }
import ./geometry { Point }
import ./printer { Printer }
import ./track
import ./trig { turn }

// At 254 dpi, a millimeter is ten pixels.
const millimeter = 10 * pixel

fn pen_for(text: [TextArea]) -> Pen {
  Pen.new(Design {
    printer: Printer { dpi: 254, min_line: 0.2 },
    page: Page { width: 20, height: 20 },
    text: copy text,
  })
}

// Traces a plain circle about the middle of the page.
fn circle(pen: Pen, radius: Int) -> List<Stroke> {
  edge = Edge { radius, wave: 0, ripple: 0 }
  band = Band {
    track: track.circle(Point { x: 10 * millimeter, y: 10 * millimeter }),
    inner: edge,
    outer: edge,
    petals: 1,
    slots: 1,
    strands: 1,
    curl: 0,
    step: turn / 64,
  }

  var strokes = List<Stroke>()
  pen.trace(band, 0, 0, turn, edit strokes)
  strokes
}

// Returns the strokes after which the pen is lifted.
fn lifts(strokes: [Stroke]) -> List<Stroke> {
  strokes.filter(stroke => not strokes.any(next => next.from == stroke.to))
}

test "a loop in the open is one unbroken line" {
  strokes = circle(pen_for([]), 8 * millimeter)
  expect strokes.size == 64 and lifts(strokes).is_empty()
  expect strokes.all(stroke => stroke.radius == pixel)
}

test "a line stops within a pixel of a text area, at its full width" {
  strokes = circle(pen_for([TextArea { x: 9, y: 0, width: 2, height: 5 }]), 8 * millimeter)
  [last] = lifts(strokes) else panic("the line is broken once")
  expect 89 <= last.bounds().right <= 90 and last.radius == pixel
}

test "a line stops at each edge of the page" {
  pen = pen_for([])
  strokes = circle(pen, 11 * millimeter)
  expect lifts(strokes).size == 4
  expect strokes.all(stroke => pen.page.holds(stroke.bounds()))
}
