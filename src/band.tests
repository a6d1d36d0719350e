import ./track as tracks

type Few = Int where 1 <= it <= 40

fn sample(slots: Count, strands: Count, curl: Int) -> Band {
  Band {
    track: tracks.circle(Point { x: 0, y: 0 }),
    inner: Edge { radius: 50_000, wave: 1000, ripple: 200 },
    outer: Edge { radius: 90_000, wave: -4000, ripple: 30 },
    petals: 4,
    slots,
    strands,
    curl,
    step: turn / 64,
  }
}

test "a lobe swings from the outer edge to the inner one and back" {
  band = sample(8, 4, 0)
  expect band.point(0, 0) == Point { x: 0, y: -86_030 }
  expect band.point(0, turn / 2) == Point { x: 51_200, y: 0 }
  expect band.point(0, turn) == Point { x: 0, y: 86_030 }
}

test "following lobes leads back to the first point" (slots: Few, strands: Few, curl: i32) {
  band = sample(slots, strands, curl)
  var slot = 0
  for _ in 0..slots {
    next = (slot + strands) % slots
    expect band.point(slot, turn) == band.point(next, 0)
    slot = next
  }

  expect slot == 0
}
