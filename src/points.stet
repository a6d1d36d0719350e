// A batch of points, laid out for vector code. The floats hold integers (see exact.stet).
import masks

// Vector code takes this many items at a time, and may run that far past the last one.
pub const lanes = 16

pub const max_points = 256
pub const room = max_points + lanes
pub type Column = [F64; room]
pub type Count = Int where 0 <= it <= max_points
pub type Lane = Int where 0 <= it < room - 1

// Calls `visit` for the first `size` items and perhaps a few more, in a loop that can be
// vectorized.
pub inline fn each_lane(size: Count, visit: fn(Lane)) {
  for at in 0..size by lanes {
    for k in 0..lanes { visit(at + k) }
  }
}

// Calls `visit` with the position of each bit that's set, from the lowest.
pub inline fn each_bit(mask: u64, visit: fn(masks.Lane64)) {
  var left = mask
  while left != 0 {
    visit(masks.first_set_bit(left))
    left = masks.clear_first_set_bit(left)
  }
}

pub data Points {
  size: Count = 0,
  x: Column = [0.0; room],
  y: Column = [0.0; room],
  radius: Column = [0.0; room],  // the pen's
}

// Places on a band's strands, which `Band.locate` turns into points.
pub data Places {
  size: Count = 0,
  along: Column = [0.0; room],  // how far around the track, where `turn` is one slot
  swing: Column = [0.0; room],  // the cosine of the phase
}
