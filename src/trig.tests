import math { tau }

test "the quarter turns are exact" {
  expect [0, 1, 2, 3, 4].map(n => sin(n * quarter_turn)) == [0, one, 0, -one, 0]
  expect [-1, 0, 1, 2].map(n => cos(n * quarter_turn)) == [0, one, 0, -one]
}

test "the sine is within half a millionth of the true one, on and between the entries" {
  for angle in -turn..turn by step / 2 {
    exact = (F64(angle) / F64(turn) * tau).sin()
    expect (F64(sin(angle)) / F64(one) - exact).abs() < 0.5e-6
  }
}

test "whole turns change nothing" (angle: i32, turns: i16) {
  expect sin(Int(angle) + Int(turns) * turn) == sin(angle)
}

test "the floats give the same sine, around every entry and up to the largest angle" {
  for index in 0..table_steps {
    for angle in [0, 1, step / 3, step - 1].map(past => index * step + past) {
      for far in [angle, max_float_angle - turn + angle] {
        expect float_sin(F64(far)) == F64(sin(far)) and float_cos(F64(far)) == F64(cos(far))
      }
    }
  }
}

test "they scale exactly, up to the longest length" (below: u16, angle: u32) {
  for length in [max_scaled - Int(below), Int(below) - max_scaled] {
    for sine in [sin(Int(angle) * 7919), one - 1, 1 - one] {
      expect float_scale(F64(length), F64(sine)) == F64(scale(length, sine))
    }
  }
}
