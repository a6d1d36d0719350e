// A page that's ready to print, of which any strip can be made without the others.
import parallel
import ./course { Course, Piece, Step }
import ./cutter { Pieces, StripRows }
import ./design { Design }
import ./emblem { Emblem }
import ./framing
import ./geometry { Rect }
import ./pattern
import ./pen { Pen }
import ./strip { Strip }
import ./tracer { Tracer, is_done, is_printed }
import ./weave { Weave }

pub type Plate {
  pub readonly width: Size,
  pub readonly height: Size,
  strip_rows: StripRows,
  pen: Pen,
  bands: List<(Course, Pieces)>,
  bars: List<Rect>,  // the frames around text
}
  claim every (course, pieces) in @bands {
    every strip: Size {
      cutter.are_pieces_of(@pen, course, pieces.allowed.pieces_in(strip), strip, @strip_rows)
    }
  }
  claim every bar in @bars {
    every area in @pen.reserved { not bar.overlaps(area) }
  }

pub fn Plate.new(
  number: Str,
  design: Design,
  strip_rows: StripRows,
  take emblem: Emblem? = none,
) -> Plate {
  claim design.printer.can_print(result.pen.thin)
  claim every area in design.text {
    every x: Int, y: Int {
      if area.has_pixel(design.printer, x, y) { result.pen.reserves(x, y) }
    }
  }

  // The frames depend on the design alone.
  claim result.bars == framing.bars(design)

  pen = Pen.new(design, emblem)
  weave = Weave.new(design)
  bands = parallel.map(pattern.bands(number, design), band => {
    course = Course.new(band, weave.stretches(pen, band, 0, band.slots))
    pieces = cutter.file(pen, course, strip_rows)
    (course, pieces)
  })

  Plate {
    width: design.printer.pixels(design.page.width),
    height: design.printer.pixels(design.page.height),
    strip_rows,
    pen,
    bands,
    bars: framing.bars(design),
  }
}

pub fn Plate.strip_count(self) -> Size {
  claim (result - 1) * @strip_rows < @height <= result * @strip_rows

  @height.ceil_div(@strip_rows)
}

// Strips are numbered from the top. One can take minutes, so this calls `pause` after each small
// part of the work, and stops if that fails.
pub fn Plate.draw<E>(
  self,
  index: Size,
  edit strip: Strip,
  edit tracer: Tracer,
  pause: fn() fails E,
) {
  require index < @strip_count()

  // Each row of the page is in just one strip.
  claim strip.width == old strip.width and strip.top == index * @strip_rows
  claim strip.top + strip.height == min((index + 1) * @strip_rows, @height)

  // Whatever the strip and the tracer held before, no pixel of a text area has ink.
  claim every x: Int, y: Int {
    if @pen.reserves(x, y) { not strip.is_inked(x, y) }
  }

  // Every stroke that's drawn is at least a hairline, and is clear of the text areas.
  claim before Strip.draw(_, chain, _) { chain.is_safe_for(@pen) }

  // It has all of the frames' pixels that are in its rows, and fills nothing else.
  claim if succeeds {
    every x: Int, y: Int {
      if framing.covers(@bars, x, y) and strip.top <= y < strip.top + strip.height {
        strip.is_inked(x, y)
      }
    }
  }

  claim before Strip.fill(_, bar) { @bars.has(bar) }

  // It traces just the pieces that reach it.
  claim before Tracer.draw(_, _, course, pieces, _) {
    cutter.are_pieces_of(@pen, course, pieces, index, @strip_rows)
  }

  // Wherever the strips' edges fall, no ink is lost from a stroke that's in the open.
  claim if succeeds {
    every (course, _) in @bands { @has_printed(course, strip) }
  }

  top = index * @strip_rows
  strip.move_to(top, min(top + @strip_rows, @height))
  for bar in @bars {
    if bar.top < top + strip.height and top < bar.bottom {
      strip.fill(bar)
      pause()
    }
  }

  for (course, pieces) in @bands {
    (allowed, doubtful) = (pieces.allowed.pieces_in(index), pieces.doubtful.pieces_in(index))
    tracer.draw_doubtful(@pen, course, doubtful, edit strip, pause)
    if not allowed.is_empty() { tracer.draw(@pen, course, allowed, edit strip, pause) }
    proof pieces_print_the_band(self, course, allowed, index, strip)
  }
}

spec fn Plate.has_printed(self, course: Course, strip: Strip) -> Bool {
  every step: Step {
    if course.has(step) and @pen.is_in_the_open(course.stroke(@pen, step), course.band.layer) {
      is_printed(strip, @pen, course, step)
    }
  }
}

proof fn pieces_print_the_band(
  plate: Plate,
  course: Course,
  pieces: [Piece],
  index: Size,
  strip: Strip,
) {
  require strip.top == index * plate.strip_rows and strip.height <= plate.strip_rows
  require cutter.are_pieces_of(plate.pen, course, pieces, index, plate.strip_rows)
  require every piece in pieces {
    every step: Step {
      if course.has_piece(piece) and piece.has(step) { is_done(strip, plate.pen, course, step) }
    }
  }

  claim plate.has_printed(course, strip)

  prove every piece in pieces { course.has_piece(piece) }
}
