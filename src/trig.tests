import math { tau }

test "the quarter turns are exact" {
  expect [0, 1, 2, 3, 4].map(n => sin(n * quarter_turn)) == [0, one, 0, -one, 0]
  expect [-1, 0, 1, 2].map(n => cos(n * quarter_turn)) == [0, one, 0, -one]
}

test "the sine is within half a millionth of the true one, on and between the entries" {
  for angle in -turn..turn by step / 2 {
    exact = (F64(angle) / F64(turn) * tau).sin()
    expect (F64(sin(angle)) / F64(one) - exact).abs() < 0.5e-6
  }
}

test "whole turns change nothing" (angle: i32, turns: i16) {
  expect sin(Int(angle) + Int(turns) * turn) == sin(angle)
}
