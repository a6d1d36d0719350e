import random
import ./track as tracks

type Few = Int where 1 <= it <= 40

fn sample(slots: Count, strands: Count, curl: Int) -> Band {
  Band {
    track: tracks.circle(Point { x: 0, y: 0 }),
    inner: Edge { radius: 50_000, wave: 1000, ripple: 200 },
    outer: Edge { radius: 90_000, wave: -4000, ripple: 30 },
    petals: 4,
    slots,
    strands,
    curl,
    step: turn / 64,
  }
}

test "a lobe swings from the outer edge to the inner one and back" {
  band = sample(8, 4, 0)
  expect band.point(0, 0) == Point { x: 0, y: -86_030 }
  expect band.point(0, turn / 2) == Point { x: 51_200, y: 0 }
  expect band.point(0, turn) == Point { x: 0, y: 86_030 }
}

test "following lobes leads back to the first point" (slots: Few, strands: Few, curl: i32) {
  band = sample(slots, strands, curl)
  var slot = 0
  for _ in 0..slots {
    next = (slot + strands) % slots
    expect band.point(slot, turn) == band.point(next, 0)
    slot = next
  }

  expect slot == 0
}

test "a batch has exactly the points that are found one at a time" (seed: u32, is_border: Bool) {
  var rng = random.new(seed)
  center = Point { x: 1 << 27, y: 1 << 27 }
  [half_top, half_side, radius] =
    [0, 0, 1].map(least => least + rng.below(1 << rng.between(0, 26))) else never
  [inner, outer] = [radius, 2 * radius].map(size => Edge {
    radius: size,
    wave: rng.between(-size / 4, size / 4),
    ripple: rng.between(-size / 9, size / 9),
  }) else never

  curl = rng.between(-16 * turn, 16 * turn)
  band = Band {
    ..sample(rng.between(1, 1 << rng.between(0, 16)), rng.between(1, 64), curl),
    track: if is_border {
      tracks.rounded_rectangle(center, half_top, half_side, radius + 9)
    } else {
      tracks.circle(center)
    },
    inner,
    outer,
    petals: rng.between(1, 1 << rng.between(0, 16)),
  }

  // Whole eighths of a turn land on the table's entries, and on the ends of a track's quarters.
  var places = Places { size: rng.between(0, points.max_points) }, found = Points {}
  phases = List.filled_by(places.size, _ => {
    if rng.below(2) == 0 {
      rng.between(-16, 16) * turn / 8
    } else {
      rng.between(-2 * turn, 2 * turn)
    }
  })

  var column: Column = [0.0; points.room]
  for i, phase in phases { column[i] = F64(phase) }
  first_slot = rng.below(band.slots)
  band.place(first_slot, column, edit places)
  band.locate(places, edit found)
  for i, phase in phases {
    point = band.point((first_slot + i) % band.slots, phase)
    expect (found.x[i], found.y[i]) == (F64(point.x), F64(point.y))
  }
}
