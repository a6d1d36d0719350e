// A page that's ready to print, of which any strip can be made without the others.
import parallel
import ./band { Band }
import ./chain { Chain }
import ./design { Design }
import ./emblem { Emblem }
import ./geometry { Stroke }
import ./pattern
import ./pen { Pen }
import ./strip { Strip, Tray }
import ./weave { Span, Weave }

// A stretch of one lobe that's drawn without a break, and the rows that it reaches. A plate has
// very many of these, so they're kept narrow, and their strokes are traced again when needed.
type Piece { band: u32, slot: u32, start: i32, end: i32, top: i32, bottom: i32 }

pub type Plate {
  pub readonly width: Size,
  pub readonly height: Size,
  pen: Pen,
  bands: List<Band>,
  pieces: List<Piece>,  // in order of their top rows
  tallest: Int,         // the most rows that a piece reaches
}
  claim every i in 0..@pieces.size {
    every j in i..@pieces.size { @pieces[i].top <= @pieces[j].top }
  }
  claim every piece in @pieces { piece.bottom - piece.top <= @tallest }

pub fn Plate.new(number: Str, design: Design, take emblem: Emblem? = none) -> Plate {
  claim design.printer.can_print(result.pen.thin)
  claim every area in design.text {
    every x: Int, y: Int {
      if design.printer.is_in_area(area, x, y) { result.pen.reserves(x, y) }
    }
  }

  pen = Pen.new(design, emblem)
  bands = pattern.bands(number, design)
  var pieces = List<Piece>()
  for index, band in bands {
    weave = Weave.new(band, design.printer.clearance(design.lines.gap))
    lobes = weave.stretches(pen, band, 0, band.slots)
    per_lobe = lobes.size / band.slots
    cut = parallel.filled_by(band.slots, slot => {
      cut_lobe(pen, lobes.chunk(slot, per_lobe), band, index, slot)
    })

    for lobe in take cut { pieces.append(lobe) }
  }

  pieces.sort_by_int(piece => piece.top)
  var tallest = 0
  for piece in pieces { tallest = max(tallest, piece.bottom - piece.top) }
  Plate {
    width: design.printer.pixels(design.page.width),
    height: design.printer.pixels(design.page.height),
    pen,
    bands,
    pieces,
    tallest,
  }
}

// Returns those of a lobe's pieces that leave any ink.
fn cut_lobe(pen: Pen, stretches: [Span], band: Band, index: Int, slot: Int) -> List<Piece> {
  var pieces = List<Piece>(), strokes = List<Stroke>()
  for stretch in stretches {
    Span { start, end } = stretch
    strokes.clear()
    pen.trace(band, slot, start, end, edit strokes)
    (top, bottom) = rows_reached(strokes) else continue
    pieces.push(Piece {
      band: u32(index),
      slot: u32(slot),
      start: i32(start),
      end: i32(end),
      top: i32(top),
      bottom: i32(bottom),
    })
  }

  pieces
}

fn rows_reached(strokes: [Stroke]) -> (Int, Int)? {
  first = (try strokes.first()).bounds()
  var top = first.top, bottom = first.bottom
  for stroke in strokes {
    bounds = stroke.bounds()
    (top, bottom) = (min(top, bounds.top), max(bottom, bounds.bottom))
  }

  (top, bottom)
}

fn Plate.pieces_reaching(self, top: Int, bottom: Int) -> List<Piece> {
  claim every piece in result { piece.top < bottom and piece.bottom > top }
  claim every piece in @pieces {
    if piece.top < bottom and piece.bottom > top { result.has(piece) }
  }

  first = @pieces.partition_point(piece => piece.top + @tallest <= top)
  later = @pieces[first..]
  later[..later.partition_point(piece => piece.top < bottom)].filter(piece => piece.bottom > top)
}

pub fn Plate.strip(self, top: Size, bottom: Size) -> Strip {
  require top <= bottom
  tested claim every area in @pen.reserved {
    every y in max(area.top, top)..min(area.bottom, bottom) {
      every x in area.left..area.right { not result.is_inked(x, y) }
    }
  }

  var strip = Strip.new(@width, top, bottom), strokes = List<Stroke>()
  var chain = Chain {}, tray = Tray.new()
  for piece in @pieces_reaching(top, bottom) {
    strokes.clear()
    @pen.trace(@bands[piece.band], piece.slot, piece.start, piece.end, edit strokes)
    for stroke in strokes {
      if chain.is_full() {
        strip.draw(chain, edit tray)
        chain.size = 0
      }

      chain.push(stroke)
    }
  }

  strip.draw(chain, edit tray)
  strip
}

// This many strips are made side by side, and they're all of the page that's ever in memory.
const strips_at_once = 8

// Passes on the page's rows from the top down, a strip at a time.
pub fn Plate.stream<E>(self, strip_rows: Size, add: fn([u8]) fails E) {
  require strip_rows > 0

  strip_count = @height.ceil_div(strip_rows)
  for first in 0..strip_count by strips_at_once {
    strips = parallel.filled_by(min(strips_at_once, strip_count - first), i => {
      top = (first + i) * strip_rows
      @strip(top, min(top + strip_rows, @height))
    })

    for strip in strips { strip.print(add) }
  }
}
