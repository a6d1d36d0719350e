// What text areas, rosettes and the emblem do to the lines that they lie on.
import ../design { Design, Edition, Page, Rosette }
import ../plate { Bitmap, Plate }
import ../samples { Label, checkered, small_design, with_labels }

test "no pixel that has any part in a text area is inked" (
  edition: Edition,
  number: Text,
  squares: u16,
  labels: List<Label>,
) {
  design = with_labels(edition, labels)
  page = Bitmap.of(Plate.new(number, design, 64, checkered(squares, design)))
  for area in design.text {
    for y in area.y.units / 100..=(area.y + area.height).units.ceil_div(100) - 1 {
      for x in area.x.units / 100..=(area.x + area.width).units.ceil_div(100) - 1 {
        expect not page.has_ink(x, y)
      }
    }
  }
}

test "a rosette hides the ornaments before it, and nothing outside its disc" (
  edition: Edition,
  number: Text,
) {
  below = small_design(edition)
  var both = small_design(edition)
  both.rosettes.push(Rosette { x: 11, y: 12, radius: 11 })

  // Moving the first rosette off to a corner of a larger page leaves the second by itself.
  alone = Design {
    ..both,
    page: Page { width: 80, height: 80 },
    border: none,
    rosettes: [Rosette { x: 60, y: 60, radius: 12 }, both.rosettes[1]],
  }

  [page, inside, outside] =
    [both, alone, below].map(design => Bitmap.of(Plate.new(number, design, 64))) else never
  for y in 0..page.height {
    for x in 0..page.width {
      distance = ((x - 110).pow(2) + (y - 120).pow(2)).isqrt()
      if distance < 110 { expect page.has_ink(x, y) == inside.has_ink(x, y) }
      if distance > 122 { expect page.has_ink(x, y) == outside.has_ink(x, y) }
    }
  }
}

test "lines swell where the emblem is dark, and nowhere else" (edition: Edition, number: Text) {
  design = small_design(edition)
  even = Bitmap.of(Plate.new(number, design, 64))

  // The left half is black. It fades to white between x = 150 and x = 250.
  swollen = Bitmap.of(Plate.new(number, design, 64, checkered(0x3333, design)))
  var even_ink = 0, swollen_ink = 0
  for y in 0..even.height {
    for x in 0..150 {
      even_ink += Int(even.has_ink(x, y))
      swollen_ink += Int(swollen.has_ink(x, y))
    }

    // A break's length depends on the upper strand's width a little way off.
    for x in 290..even.width { expect swollen.has_ink(x, y) == even.has_ink(x, y) }
  }

  expect swollen_ink > even_ink * 5 / 4
}
