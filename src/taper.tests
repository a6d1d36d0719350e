import random
import ./design { Design, Page }
import ./geometry { Stroke, pixel }
import ./loupe
import ./pen { Pen }
import ./printer { Printer }

const blank = Design {
  printer: Printer { dpi: 254, min_line: 0.001 },
  page: Page { width: 10, height: 10 },
  lines: design.Lines { hairline: 0.001 },
}

// Some have no length or one width, and some swell faster than they move.
fn any_ends(edit rng: random.Rng) -> (Disc, Disc) {
  [x, y] = [0, 0].map(_ => rng.between(40 * pixel, 60 * pixel)) else never
  [dx, dy] = [0, 0].map(_ => min(rng.below(4), 1) * rng.between(-20 * pixel, 20 * pixel)) else never
  [radius, other] = [0, 0].map(_ => rng.between(2, 4 << rng.below(10))) else never
  (
    Disc { center: Point { x, y }, radius },
    Disc {
      center: Point { x: x + dx, y: y + dy },
      radius: if rng.below(4) == 0 { radius } else { other },
    },
  )
}

fn strokes_of(from: Disc, to: Disc) -> List<Stroke> {
  var strokes = List<Stroke>()
  Pen.new(blank).add_line(from.center, to.center, from.radius, to.radius, 0, edit strokes)
  strokes
}

test "tapers overlap if the pen's strokes do, and not if those are a pixel apart" (seed: u32) {
  var rng = random.new(seed)
  for _ in 0..100 {
    ((a, b), (c, d)) = (any_ends(edit rng), any_ends(edit rng))
    (line, other_line) = (strokes_of(a, b), strokes_of(c, d))
    if Taper(a, b).overlaps(Taper(c, d)) {
      expect loupe.come_within(pixel + 8, line, other_line)
    } else {
      // Cutting a line into strokes moves each by a subpixel or so.
      thinner = line.map(stroke => Stroke { ..stroke, radius: max(stroke.radius - 4, 0) })
      expect not loupe.come_within(0, thinner, other_line)
    }
  }
}
