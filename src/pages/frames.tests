// The frames around text areas.
import random
import ../design { Design, Edition, Page, Ruling, TextArea }
import ../flaws
import ../plain
import ../plate { Bitmap, Plate }
import ../printer { Printer }
import ../samples { FewRows, checkered, is_drawable, microns, small_design }

// Returns text areas that are crowded together on `small_design`, most of them with a frame.
fn crowded_text(edit rng: random.Rng) -> List<TextArea> {
  (left, top) = (rng.between(2000, 25_000), rng.between(2000, 25_000))
  List.filled_by(rng.between(1, 8), _ => TextArea {
    x: microns(left + rng.below(8000)),
    y: microns(top + rng.below(8000)),
    width: microns(rng.between(1000, 5000)),
    height: microns(rng.between(1000, 5000)),
    frame: if rng.below(4) == 0 { none } else { Ruling { width: microns(rng.between(1, 2000)) } },
  })
}

test "frames add the plain version's ink to the page without them, and none in its text" (
  edition: Edition,
  number: Text,
  squares: u16,
  seed: u32,
  rows: FewRows,
) {
  var rng = random.new(seed), design = small_design(edition)
  design.printer = Printer { dpi: rng.between(100, 300), min_line: microns(rng.between(1, 500)) }
  design.text = crowded_text(edit rng)
  expect is_drawable(design)
  unframed = Design { ..design, text: design.text.map(area => TextArea { ..area, frame: none }) }
  var expected = Bitmap.of(Plate.new(number, unframed, 64, checkered(squares, design)))
  plain.add_frames(design, expected.width, edit expected.bytes)

  page = Bitmap.of(Plate.new(number, design, rows, checkered(squares, design)))
  expect page.bytes == expected.bytes
  for area in design.text { expect page.ink_in(area.pixels(design.printer)).is_empty() }
}

// Draws text areas on a blank page of 16 by 10 pixels, where the printer's minimum is two.
fn picture_of(text: List<TextArea>) -> Text {
  design = Design {
    printer: Printer { dpi: 127, min_line: 0.3 },
    page: Page { width: 3.2, height: 2 },
    text,
  }

  expect flaws.find(design) is none
  page = Bitmap.of(Plate.new("A-1", design, 3))
  List
    .filled_by(page.height, y => {
      List.filled_by(page.width, x => if page.has_ink(x, y) { "#" } else { "." }).join("")
    })
    .join("\n")
}

test "a frame is widened to the printer's minimum, and stops at other text with no sliver" {
  framed = TextArea { x: 0.4, y: 0.4, width: 1, height: 1, frame: Ruling { width: 0.001 } }
  expect picture_of([framed, TextArea { x: 1.8, y: 0.8, width: 1, height: 1 }]) == """
    #########.......
    #########.......
    ##.....##.......
    ##.....##.......
    ##.....##.......
    ##.....##.......
    ##.....##.......
    #########.......
    #########.......
    ................
    """

  // A pixel closer, it would leave a line of one pixel beside it.
  expect picture_of([framed, TextArea { x: 1.6, y: 0.8, width: 1, height: 1 }]) == """
    #########.......
    #########.......
    ##.....##.......
    ##.....##.......
    ##..............
    ##..............
    ##..............
    ########........
    ########........
    ................
    """
}

test "framed areas that overlap get one frame around them both" {
  first = TextArea { x: 0.4, y: 0.4, width: 1.4, height: 1, frame: Ruling { width: 0.4 } }
  expect picture_of([first, TextArea { ..first, x: 1.4, y: 0.6 }]) == """
    ###########.....
    ################
    ##.......#######
    ##............##
    ##............##
    ##............##
    ##............##
    #######.......##
    ################
    .....###########
    """
}
