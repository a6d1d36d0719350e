// Turns the frames around text areas into solid rectangles, which are called bars.
//
// A frame is inked with a square nib that's as wide as the printer's minimum. The nib goes wherever
// it fits inside the frame's outer edge without touching text. So the frame's own area leaves the
// four sides, and any other that's in the way leaves a gap, with no sliver beside it.
import ./design { Design, TextArea }
import ./geometry { Rect }

pub fn bars(design: Design) -> List<Rect> {
  claim every bar in result { is_allowed(design, bar) }

  // A frame that no other text area comes into is whole.
  claim every area in design.text {
    every x: Int, y: Int {
      if is_in_lone_frame(design, area, x, y) { covers(result, x, y) }
    }
  }

  printer = design.printer
  nib = printer.ruling_pixels(printer.min_line)
  holes = design.text.map(area => area.pixels(printer))
  var all = List<Rect>()
  for at, area in design.text {
    invariant every done in 0..at {
      every x: Int, y: Int {
        if is_in_lone_frame(design, design.text[done], x, y) { covers(all, x, y) }
      }
    }

    outer = area.framed_pixels(printer) else continue
    frame = swept(outer, holes, nib)
    prove every x: Int, y: Int {
      if is_in_lone_frame(design, area, x, y) { covers(frame, x, y) }
    } by {
      // The nib can reach the pixel from here.
      spec inner = area.pixels(printer)
      spec left = min(x, (if x < inner.left { inner.left } else { outer.right }) - nib)
      spec top = min(y, (if y < inner.top { inner.top } else { outer.bottom }) - nib)
      prove if is_in_lone_frame(design, area, x, y) { fits(outer, holes, nib, left, top) }
    }

    all.append(frame)
  }

  all
}

// Whether a bar is thick enough to print, is clear of all text, and is part of some frame.
pub spec fn is_allowed(design: Design, bar: Rect) -> Bool {
  printer = design.printer
  printer.can_fill(bar)
    and (every area in design.text { not bar.overlaps(area.pixels(printer)) })
    and any area in design.text {
      area.framed_pixels(printer) is some(outer) and outer.holds(bar)
    }
}

// Whether a pixel is in the area's frame, and no other text area has a pixel there.
pub spec fn is_in_lone_frame(design: Design, area: TextArea, x: Int, y: Int) -> Bool {
  outer = area.framed_pixels(design.printer) else return false
  inner = area.pixels(design.printer)
  outer.has(x, y) and not inner.has(x, y) and every other in design.text {
    hole = other.pixels(design.printer)
    inner.holds(hole) or not hole.overlaps(outer)
  }
}

pub spec fn covers(rects: [Rect], x: Int, y: Int) -> Bool {
  any rect in rects { rect.has(x, y) }
}

// Whether the nib may go with its top left pixel here.
spec fn fits(outer: Rect, holes: [Rect], nib: Int, x: Int, y: Int) -> Bool {
  outer.left <= x <= outer.right - nib
    and outer.top <= y <= outer.bottom - nib
    and every hole in holes {
      not (hole.left - nib < x < hole.right and hole.top - nib < y < hole.bottom)
    }
}

spec fn is_solid(rect: Rect) -> Bool { rect.left < rect.right and rect.top < rect.bottom }

// Returns all that the nib can ink in `outer`. It finds where the nib's top left pixel may go.
fn swept(outer: Rect, holes: [Rect], nib: Int) -> List<Rect> {
  proved require 1 <= nib <= min(outer.right - outer.left, outer.bottom - outer.top)
  proved require every hole in holes { is_solid(hole) }
  claim every bar in result {
    outer.holds(bar)
      and min(bar.right - bar.left, bar.bottom - bar.top) >= nib
      and every hole in holes { not bar.overlaps(hole) }
  }

  claim every x: Int, y: Int {
    if fits(outer, holes, nib, x, y) {
      any bar in result {
        bar.left <= x <= bar.right - nib and bar.top <= y <= bar.bottom - nib
      }
    }
  }

  reach = nib - 1
  var places: List<Rect> = [
    Rect { ..outer, right: outer.right - reach, bottom: outer.bottom - reach },
  ]
  spec all = places[0]
  for at, hole in holes {
    invariant every place in places {
      is_solid(place) and all.holds(place) and every done in 0..at {
        not (place.left < holes[done].right
          and holes[done].left < place.right + reach
          and place.top < holes[done].bottom
          and holes[done].top < place.bottom + reach)
      }
    }

    invariant every x: Int, y: Int {
      if fits(outer, holes, nib, x, y) { covers(places, x, y) }
    }

    if not hole.overlaps(outer) { continue }
    places = without(places, Rect { ..hole, left: hole.left - reach, top: hole.top - reach })
  }

  places.map(place => Rect { ..place, right: place.right + reach, bottom: place.bottom + reach })
}

fn without(rects: [Rect], hole: Rect) -> List<Rect> {
  proved require is_solid(hole) and every rect in rects { is_solid(rect) }
  claim every part in result {
    is_solid(part) and not part.overlaps(hole) and any rect in rects { rect.holds(part) }
  }

  claim every x: Int, y: Int {
    if covers(rects, x, y) and not hole.has(x, y) { covers(result, x, y) }
  }

  var kept = List<Rect>()
  for rect in rects {
    if not rect.overlaps(hole) {
      kept.push(rect)
      continue
    }

    beside = Rect { ..rect, top: max(rect.top, hole.top), bottom: min(rect.bottom, hole.bottom) }
    if rect.top < hole.top { kept.push(Rect { ..rect, bottom: hole.top }) }
    if rect.left < hole.left { kept.push(Rect { ..beside, right: hole.left }) }
    if hole.right < rect.right { kept.push(Rect { ..beside, left: hole.right }) }
    if hole.bottom < rect.bottom { kept.push(Rect { ..rect, top: hole.bottom }) }
  }

  kept
}
