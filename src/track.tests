const center = Point { x: 500_000, y: 400_000 }

test "a track passes the middle of each side, clockwise from the top" {
  track = rounded_rectangle(center, 30_000, 20_000, 5000)
  expect [0, 1, 2, 3].map(n => track.point(n * quarter_turn, 1000)) == [
    Point { x: 500_000, y: 379_000 },
    Point { x: 531_000, y: 400_000 },
    Point { x: 500_000, y: 421_000 },
    Point { x: 469_000, y: 400_000 },
  ]
}

test "a circle keeps its radius" (angle: u32) {
  point = circle(center).point(Int(angle) * 7919 % turn, 100_000)
  (dx, dy) = (point.x - center.x, point.y - center.y)
  expect ((dx * dx + dy * dy).isqrt() - 100_000).abs() <= 2
}

test "equal angles are equally far apart, with no jump at a corner or at the start" {
  (half_top, half_side, radius) = (each(0, 300_000), each(0, 1, 200_000), 50_000)
  track = rounded_rectangle(center, half_top, half_side, radius)
  steps = 1024
  for i in 0..steps {
    a = track.point(i * turn / steps, radius)
    b = track.point((i + 1) % steps * turn / steps, radius)
    distance = ((b.x - a.x).pow(2) + (b.y - a.y).pow(2)).isqrt()
    expect (distance - perimeter(half_top, half_side, radius) / steps).abs() <= 2
  }
}
