// Derives each ornament's bands from the license number.
//
// Every choice is made in microns, before the printer's resolution comes in, so a coarse proof has
// the same curves as the final plate. Changing a choice, or their order, changes every certificate.
import random { Rng }
import sha256
import ./band { Band, Edge }
import ./design { Border, Design, Rosette }
import ./geometry { between, pixel }
import ./printer { Printer }
import ./track { Track }
import ./trig { half_turn, turn }

// Returns the bands of the border, and then of each rosette.
pub fn bands(number: Str, design: Design) -> List<Band> {
  seed = sha256.sha256(number).load_le64(0)
  var all = List<Band>()

  // Each ornament has its own generator, so that adding one leaves the others as they were. A
  // rosette's goes by its radius, so that the four in a page's corners match.
  if design.border is some(border) {
    var rng = random.stream(seed, 0)
    all.append(border_ground(border, design, edit rng).fill(design, edit rng))
  }

  for i, rosette in design.rosettes {
    var rng = random.stream(seed, rosette.radius.units)
    all.append(rosette_ground(rosette, i + 1, design, edit rng).fill(design, edit rng))
  }

  all
}

// The ring that an ornament fills. Its lengths are in microns, as are those of its edges.
type Ground { track: Track, layer: Size, half_straights: Int, inner: Int, outer: Int, petals: Int }

fn Ground.perimeter(self, radius: Int) -> Int { track.perimeter(@half_straights, 0, radius) }

fn border_ground(border: Border, design: Design, edit rng: Rng) -> Ground {
  (printer, page, width) = (design.printer, design.page, border.width.units)
  half_top = page.width.units / 2 - border.corner_inset()
  half_side = page.height.units / 2 - border.corner_inset()
  outer = border.corner_inset() - border.margin.units
  middle = outer - width / 2
  petal_length = width * rng.between(75, 140) / 100
  Ground {
    track: track.rounded_rectangle(
      printer.point(page.width.units / 2, page.height.units / 2),
      printer.subpixels(half_top),
      printer.subpixels(half_side),
      printer.subpixels(middle),
    ),
    layer: 0,
    half_straights: half_top + half_side,
    inner: outer - width,
    outer,

    // An even number makes the bottom mirror the top.
    petals: track.perimeter(half_top, half_side, middle).ceil_div(2 * petal_length) * 2,
  }
}

fn rosette_ground(rosette: Rosette, layer: Size, design: Design, edit rng: Rng) -> Ground {
  (radius, pitch) = (rosette.radius.units, design.lines.pitch.units)
  fewest_petals = 5 + (radius / pitch).isqrt() / 2
  Ground {
    track: track.circle(design.printer.point(rosette.x.units, rosette.y.units)),
    layer,
    half_straights: 0,
    inner: 2 * pitch,
    outer: radius,
    petals: rng.between(fewest_petals, 2 * fewest_petals),
  }
}

// Fills the ground with bands, between two outlines.
fn Ground.fill(self, design: Design, edit rng: Rng) -> List<Band> {
  (pitch, room) = (design.lines.pitch.units, design.lines.room())
  edges = @edges(pitch, room, edit rng)
  (first, last) = (edges[0], edges[edges.size - 1])
  var made: List<Band> = [@outline(first, design)]
  var is_looped = false
  for i in 1..edges.size {
    inner = shifted(edges[i - 1], if i == 1 { room } else { room / 2 })
    outer = shifted(edges[i], if i == edges.size - 1 { -room } else { -room / 2 })
    pitches_high = (outer.radius - inner.radius) / pitch

    // Loops need some height, and stand out best between two meshes.
    is_looped = not is_looped and pitches_high >= 4 and rng.below(3) > 0
    style = if is_looped {
      loops(pitches_high, pitch, edit rng)
    } else {
      mesh(pitches_high, pitch, edit rng)
    }

    made.push(@band(inner, outer, style, design))
  }

  made.push(@outline(last, design))
  made
}

fn shifted(edge: Edge, by: Int) -> Edge { Edge { ..edge, radius: edge.radius + by } }

// Returns the wavy edges that divide the ground into rings, from the inside out. No two meet, and
// they leave half of `room` inside the ground.
fn Ground.edges(self, pitch: Int, room: Int, edit rng: Rng) -> List<Edge> {
  (low, high) = (@inner + room / 2, @outer - room / 2)
  rings = max((high - low) * 10 / (pitch * rng.between(55, 75)), 1)

  // The waves can take four fifths of this from a band's height, at the most.
  spare = (high - low) - rings * 2 * room

  // Part of each wave grows from the inside out, and gives the whole ornament its petals.
  flare = min(spare * rng.between(3, 8) / 100, @perimeter(high) / @petals / 16)

  // The rest mostly alternates. It adds to the flare on the outside, where cancelling would show.
  var edges = List<Edge>(), sign = 1
  for i in reverse 0..rings + 1 {
    radius = between(low, high, i, rings)

    // A wave that's too steep would crowd the lines that follow it.
    limit = min(spare / (4 * (rings + 1)), @perimeter(radius) / @petals / 14)
    wave = flare * i / rings + sign * limit * rng.between(40, 100) / 100
    edges.push(Edge { radius, wave, ripple: limit * rng.between(-25, 25) / 100 })
    if rng.below(4) > 0 { sign = -sign }
  }

  edges.reverse()

  // Draw the edges together, to make room for the waves on the first and last.
  (bottom, top) = (low + swing(edges[0]), high - swing(edges[rings]))
  for i, edit edge in edges { edge.radius = between(bottom, top, i, rings) }
  edges
}

fn swing(edge: Edge) -> Int { edge.wave.abs() + edge.ripple.abs() }

// How a band's strands run. They're `spacing` microns apart along the track.
type Style { strands: Int, spacing: Int, curl: Int }

fn Ground.outline(self, edge: Edge, design: Design) -> Band {
  @band(edge, edge, Style { strands: 1, spacing: 4 * design.lines.pitch.units, curl: 0 }, design)
}

// Strands that cross like a net. The curl is slight, and only makes one edge's tips rounder.
fn mesh(pitches_high: Int, pitch: Int, edit rng: Rng) -> Style {
  strands = max(pitches_high + rng.between(-1, 0), 2)
  spacing = pitch * rng.between(135, 165) / 100
  Style { strands, spacing, curl: strands * turn * rng.between(-60, 60) / 1000 }
}

// One strand that loops like a chain. Loops that end halfway across a slot never just graze
// another.
fn loops(pitches_high: Int, pitch: Int, edit rng: Rng) -> Style {
  reach = (pitches_high / 3) * turn + turn * rng.between(50, 70) / 100
  side = if rng.below(2) == 0 { 1 } else { -1 }
  Style {
    strands: 1,
    spacing: pitch * rng.between(165, 195) / 100,
    curl: side * looping_curl(reach),
  }
}

// Returns the curl whose loops are `reach` wide, where `turn` is one slot.
fn looping_curl(reach: Int) -> Int {
  var least = Int.max_value()
  for phase in turn / 128..half_turn by turn / 128 {
    least = min(least, (phase + reach / 2) * trig.one / trig.sin(phase))
  }

  least
}

fn Ground.band(self, inner: Edge, outer: Edge, style: Style, design: Design) -> Band {
  printer = design.printer
  length = @perimeter((inner.radius + outer.radius) / 2)

  // Each petal gets the same number of slots, so that they all look alike.
  slots = max((length / @petals + style.spacing / 2) / style.spacing, 1) * @petals

  // The pen is fastest either across the band or along it. This is in microns for each lobe.
  across = (outer.radius - inner.radius + swing(inner) + swing(outer)) * 22 / 7
  along = (style.strands * turn + style.curl.abs() * 44 / 7) / slots * length / turn
  Band {
    track: @track,
    layer: @layer,
    inner: to_subpixels(inner, printer),
    outer: to_subpixels(outer, printer),
    petals: @petals,
    slots,
    strands: style.strands,
    curl: style.curl,
    step: min(turn * stroke_length(design) / printer.subpixels(max(across, along)), turn / 16),
  }
}

// A straight stroke strays from its curve by its length squared, over the size of the bend. This
// length keeps that to the same small part of a pixel at every pitch and resolution.
fn stroke_length(design: Design) -> Int {
  (design.printer.subpixels(design.lines.pitch.units) * pixel * 7 / 4).isqrt()
}

fn to_subpixels(edge: Edge, printer: Printer) -> Edge {
  Edge {
    radius: printer.subpixels(edge.radius),
    wave: printer.subpixels(edge.wave),
    ripple: printer.subpixels(edge.ripple),
  }
}
