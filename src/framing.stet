// Turns the frames around text areas into solid rectangles, which are called bars.
//
// A frame is inked with a square nib that's as wide as the printer's minimum. The nib goes wherever
// it fits inside the frame's outer edge without touching text. So the frame's own area leaves the
// four sides, and any other that's in the way leaves a gap, with no sliver beside it.
import ./design { Design }
import ./geometry { Rect }

pub fn bars(design: Design) -> List<Rect> {
  printer = design.printer
  nib = printer.dots(printer.min_line)
  holes = design.text.map(area => printer.pixels_of(area))
  var all = List<Rect>()
  for area in design.text {
    if printer.framed(area) is some(outer) { all.append(swept(outer, holes, nib)) }
  }

  all
}

// Returns all that the nib can ink in `outer`. It finds where the nib's top left pixel may go.
fn swept(outer: Rect, holes: [Rect], nib: Int) -> List<Rect> {
  reach = nib - 1
  var places: List<Rect> = [
    Rect { ..outer, right: outer.right - reach, bottom: outer.bottom - reach },
  ]
  for hole in holes {
    if not hole.overlaps(outer) { continue }
    places = without(places, Rect { ..hole, left: hole.left - reach, top: hole.top - reach })
  }

  places.map(place => Rect { ..place, right: place.right + reach, bottom: place.bottom + reach })
}

fn without(rects: [Rect], hole: Rect) -> List<Rect> {
  var kept = List<Rect>()
  for rect in rects {
    if not rect.overlaps(hole) {
      kept.push(rect)
      continue
    }

    beside = Rect { ..rect, top: max(rect.top, hole.top), bottom: min(rect.bottom, hole.bottom) }
    if rect.top < hole.top { kept.push(Rect { ..rect, bottom: hole.top }) }
    if rect.left < hole.left { kept.push(Rect { ..beside, right: hole.left }) }
    if hole.right < rect.right { kept.push(Rect { ..beside, left: hole.right }) }
    if hole.bottom < rect.bottom { kept.push(Rect { ..rect, top: hole.bottom }) }
  }

  kept
}
