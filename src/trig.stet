// Sines and cosines from a table of integers, so that every machine traces the same curves.

// Angles are counted in parts of a whole turn.
pub const turn = 1 << 30
pub const half_turn = turn / 2
pub const quarter_turn = turn / 4

// A sine of `one` stands for 1.
const sine_bits = 24
pub const one = 1 << sine_bits

pub type Sine = Int where -one <= it <= one

const table_steps = 4096
const step = turn / table_steps

// The last entry repeats the first, so that every step has an entry at each end.
const sines: List<i32> = List.filled_by(table_steps + 1, i => table_entry(i))

// Works out only the first quarter of a turn, so that the table is exactly symmetric.
fn table_entry(index: Int) -> i32 {
  half = table_steps / 2
  in_half = index % half
  size = taylor_sine(min(in_half, half - in_half))
  i32(if index < half { size } else { -size })
}

// Sums the series x - x^3/3! + x^5/5! - …, with 30 bits after the point.
fn taylor_sine(index: Int) -> Int {
  two_pi = 6_746_518_852
  x = two_pi * index / table_steps
  var term = x, total = 0
  for n in 2..=20 by 2 {
    total += term
    term = -((((term * x) >> 30) * x) >> 30) / (n * (n + 1))
  }

  dropped_bits = 30 - sine_bits
  (total + (1 << (dropped_bits - 1))) >> dropped_bits
}

// Takes any angle, and interpolates between the two nearest entries.
pub fn sin(angle: Int) -> Sine {
  reduced = angle.floor_mod(turn)
  low = Int(sines[reduced / step])
  high = Int(sines[reduced / step + 1])
  low + (high - low) * (reduced % step) / step
}

pub fn cos(angle: Int) -> Sine { sin(angle + quarter_turn) }

// Multiplies a length by a sine, rounding down.
pub fn scale(length: Int, sine: Int) -> Int {
  claim if -one <= sine <= one { -length.abs() <= result <= length.abs() }

  (length * sine) >> sine_bits
}

// The same table for vector code, which pays for each lookup. So one float holds an entry as its
// nearest integer, and the rise to the next entry as its fraction.
const rise_scale = 65_536.0

const packed_sines: List<F64> =
  List.filled_by(table_steps, i => F64(sines[i]) + F64(sines[i + 1] - sines[i]) / rise_scale)

pub const max_float_angle = 1 << 48

// Returns exactly `sin(angle + quarters * quarter_turn)`, for an angle from 0 to `max_float_angle`.
pub inline fn float_sin(angle: F64, quarters: Int = 0) -> F64 {
  steps = (angle * (1.0 / F64(step))).floor()
  share = steps.mul_add(-rise_scale, angle * (rise_scale / F64(step)))
  index = i32(steps.to_int_clamped(0, 1 << 30)) + i32(quarters * table_steps / 4)
  entry = packed_sines[index & (table_steps - 1)]
  low = entry.round_half_even()
  low + ((entry - low) * share).trunc()
}

pub inline fn float_cos(angle: F64) -> F64 { float_sin(angle, quarters: 1) }

// A length up to this times a sine has at most 53 bits.
pub const max_scaled = 1 << 29

// The same as `scale`, for a length up to `max_scaled`.
pub inline fn float_scale(length: F64, sine: F64) -> F64 {
  (length * (1.0 / F64(one)) * sine).floor()
}
