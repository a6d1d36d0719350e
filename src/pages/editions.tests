// How each edition's breaks come out in print.
import random
import ../course { Course }
import ../design { Area, Border, Design, Lines, Page, Rosette }
import ../emblem { Emblem }
import ../flaws
import ../loupe
import ../pen { Pen }
import ../plain
import ../plate { Bitmap, Plate, courses_of }
import ../printer { Printer }
import ../samples { any_design, any_emblem, microns, speckled }
import ../trig

// Counts the separate patches of ink. Pixels that touch at a corner are in the same patch.
fn count_patches(page: Bitmap) -> Int {
  var is_seen = List.filled(page.width * page.height, false), patches = 0
  for start in 0..page.width * page.height {
    if is_seen[start] or not page.has_ink(start % page.width, start / page.width) { continue }
    patches += 1
    var waiting: List<(Int, Int)> = [(start % page.width, start / page.width)]
    while waiting.pop() is some((x, y)) {
      if not page.has_ink(x, y) or is_seen[y * page.width + x] { continue }
      is_seen[y * page.width + x] = true
      for i in 0..9 { waiting.push((x + i % 3 - 1, y + i / 3 - 1)) }
    }
  }

  patches
}

test "the breaks show in the printed bits, even if the gap is only a pixel or two" {
  woven = Design {
    edition: each(1, 2),
    printer: Printer { dpi: each(600, 1200), min_line: 0.05 },
    page: Page { width: 30, height: 30 },
    lines: Lines { gap: each(0.03, 0.08) },
    border: Border { margin: 1, width: 8 },
  }

  // Each stretch between two breaks is a patch of its own, and so is each of the two outlines.
  plate = Plate.new("A-{each(0..4)}", woven, 64)
  stretches = courses_of(plate).sum(course => {
    plain.spelled_out(course.stretches).count(span => span.end - span.start < trig.turn)
  })

  expect count_patches(Bitmap.of(plate)) == stretches + 2
}

// Returns a second edition whose one ornament has nothing to cut it but its breaks. Its pitch is
// from 2 to 256 pixels, and its gap is often tiny.
fn woven_design(edit rng: random.Rng) -> Design {
  var design = any_design(2, edit rng)
  design.lines.pitch += 0.002  // This makes room for a gap beside the widest swell.
  Lines { pitch, swell, .. } = design.lines
  pixels = rng.between(2, 4 << rng.below(7))
  design.printer.dpi = (pixels * 25_400 / pitch.units).clamp(72, 12_800)
  design.lines.gap = microns(max((pitch.units / 2 - swell.units) >> rng.below(8), 1))
  design.page = Page { width: pitch * 44, height: pitch * 44 }
  design.emblem = Area { x: 0, y: 0, width: pitch * 44, height: pitch * 44 }
  design.text = []
  is_border = rng.below(2) == 0
  design.border = if is_border { Border { margin: pitch, width: pitch * 11 } } else { none }
  rosette = Rosette { x: pitch * 22, y: pitch * 22, radius: pitch * rng.between(7, 20) }
  design.rosettes = if is_border { [] } else { [rosette] }
  design
}

fn any_break(pen: Pen, courses: [Course], edit rng: random.Rng) -> loupe.View {
  // The first and last bands are the ornament's outlines.
  course = courses[rng.between(1, courses.size - 2)]
  (slot, stretch) = (rng.below(course.band.slots), rng.below(course.stretches.per_lobe))
  loupe.look(pen, course, slot, stretch, rng.below(2) == 0)
    else panic("a line goes over wherever one goes under")
}

test "in edition 2, the lines at a crossing that has room for its gap never touch" (
  number: Text,
  seed: u32,
  has_emblem: Bool,
) {
  var rng = random.new(seed)
  design = woven_design(edit rng)
  expect flaws.find(design) is none

  // These black and white squares may be smaller than a stroke is long.
  emblem: Emblem? = if has_emblem {
    speckled(design, rng.between(1, 400), shades: 2, edit rng)
  } else {
    none
  }

  (pen, courses) = (Pen.new(design, emblem), courses_of(Plate.new(number, design, 4096, emblem)))
  gap = design.printer.clearance(design.lines.gap)
  for _ in 0..60 {
    view = any_break(pen, courses, edit rng)
    view.check(gap)
    if not has_emblem { expect not view.is_too_wide(gap) }
  }
}

test "with a gap of 0, the editions give the same bits" (number: Text, seed: u32) {
  var rng = random.new(seed), design = any_design(1, edit rng)
  design.lines.gap = 0
  emblem = any_emblem(design, edit rng)
  expect Bitmap.of(Plate.new(number, Design { ..design, edition: 2 }, 64, emblem)).bytes
    == Bitmap.of(Plate.new(number, design, 64, emblem)).bytes
}
