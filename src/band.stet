// One ring of linework: strands that swing between two wavy edges as they go around a track.
//
// A strand is a chain of lobes. A lobe starts on the outer edge, reaches the inner edge at a phase
// of half a turn, and is back after a whole one. The track is divided into equal slots, and one
// lobe starts in each. It ends `strands` slots further on, exactly where that slot's lobe starts,
// so every chain comes back to its first point.
import cpu/simd
import cpu/simd512
import ./dots { max_coordinate }
import ./exact { Dividend, max_dividend }
import ./geometry { Length, Point, max_length }
import ./points { Column, Places, Points, each_lane, lanes, room }
import ./track { Track }
import ./trig { Sine, float_cos, float_scale, float_sin, turn }

// An edge's radius has one wave for each petal, and two ripples.
pub data Edge { radius: Length, wave: Length, ripple: Length }
  where radius.abs() + wave.abs() + ripple.abs() <= max_length

fn Edge.at(self, wave: Sine, ripple: Sine) -> Int {
  claim -max_length <= result <= max_length

  @radius + trig.scale(@wave, wave) + trig.scale(@ripple, ripple)
}

inline fn Edge.float_at(self, wave: F64, ripple: F64) -> F64 {
  F64(@radius) + float_scale(F64(@wave), wave) + float_scale(F64(@ripple), ripple)
}

// The largest border at the finest pitch has under 40,000 slots.
pub type Count = Int where 1 <= it <= 1 << 16

pub data Band {
  track: Track,
  layer: Size = 0,  // 0 in the border, and n in the nth rosette
  inner: Edge,
  outer: Edge,
  petals: Count,
  slots: Count,
  strands: Int where 1 <= it <= 64,  // how many run side by side

  // How far a lobe lags and then runs ahead, where `turn` is one slot. If that's enough, the lobe
  // doubles back in a loop: at the outer edge if it's positive, and otherwise at the inner one.
  curl: Int where -16 * turn <= it <= 16 * turn,

  step: Int where 0 < it <= turn,  // the longest phase that may be traced as one straight stroke
}

// A range of phases.
pub data Span { start: Int, end: Int }

// Returns how far around the track a lobe has come at this phase, where `turn` is one slot.
pub fn Band.advance(self, phase: Int) -> Int {
  @strands * phase - trig.scale(@curl, trig.sin(phase))
}

// A phase outside 0..turn goes on along the same strand.
pub fn Band.point(self, slot: Int, phase: Int) -> Point {
  require 0 <= slot < @slots, -2 * turn <= phase <= (@slots + 1) * turn
  claim never panics

  @point_at(@angle(slot, phase), trig.cos(phase))
}

// Returns how far around the track a lobe is, from the start of the first slot.
pub fn Band.along(self, slot: Int, phase: Int) -> Int {
  // It's small enough to divide in floats, even a few slots past the last.
  claim if slot.abs() <= max_slot and phase.abs() <= 2 * turn { result.abs() <= max_dividend }

  slot * turn + @advance(phase)
}

// A batch's slots may run past the last one, and stand for those at the start.
pub const max_slot = 3 << 15

fn Band.angle(self, slot: Int, phase: Int) -> Int {
  @along(slot, phase).floor_div(@slots).floor_mod(turn)
}

// `swing` is 1 on the outer edge, and -1 on the inner one.
fn Band.point_at(self, angle: Int, swing: Sine) -> Point {
  require 0 <= angle < turn

  // Whatever the band, `locate` can do the same sums in floats, and a `Dots` can hold the point.
  claim before trig.scale(length, _) { -trig.max_scaled <= length <= trig.max_scaled }
  claim before trig.sin(of) { 0 <= of <= trig.max_float_angle }
  claim result.x.abs() <= max_coordinate and result.y.abs() <= max_coordinate

  (wave, ripple) = (trig.cos(@petals * angle), trig.cos(2 * @petals * angle))
  (inner, outer) = (@inner.at(wave, ripple), @outer.at(wave, ripple))
  radius = (inner + outer + trig.scale(outer - inner, swing)) / 2
  prove -max_length <= radius <= max_length
  @track.point(angle, radius)
}

// Finds the places at these phases of consecutive slots' lobes. No phase may be below -2 turns.
pub simd fn Band.place(self, first_slot: Int, phases: Column, edit places: Places) {
  require 0 <= first_slot <= max_slot - points.room

  simd512.enable()
  simd.enable_gathers()
  (curl, one) = (F64(@curl), F64(trig.one))
  for at in 0..places.size by lanes {
    start = F64(first_slot + at)
    for k in 0..lanes {
      phase = phases[at + k]
      angle = phase + F64(2 * turn)
      advance = F64(@strands) * phase - exact.mul_div(float_sin(angle), curl, one, curl / one)
      places.along[at + k] = (start + F64(k)) * F64(turn) + advance
      places.swing[at + k] = float_cos(angle)
    }
  }
}

// The same as `angle`, given `along`.
inline fn float_angle(along: F64, per_slot: F64) -> F64 {
  around = exact.floor_div(along, per_slot)
  laps = exact.floor_div(around, 1.0 / F64(turn))
  F64(i32(laps.mul_add(-F64(turn), around + 0.5).to_int_clamped(0, turn)))
}

inline fn Band.wave_and_ripple(self, angle: F64) -> (F64, F64) {
  (float_cos(F64(@petals) * angle), float_cos(2.0 * F64(@petals) * angle))
}

inline fn Band.float_radius(self, wave: F64, ripple: F64, swing: F64) -> F64 {
  (inner, outer) = (@inner.float_at(wave, ripple), @outer.float_at(wave, ripple))
  ((inner + outer + float_scale(outer - inner, swing)) * 0.5).trunc()
}

// What `locate` makes of one place.
pub spec fn Band.float_point(self, along: F64, swing: F64) -> (F64, F64) {
  opaque

  angle = float_angle(along, 1.0 / F64(@slots))
  (wave, ripple) = @wave_and_ripple(angle)
  @track.float_point(angle, @float_radius(wave, ripple, swing))
}

// Finds exactly the points that `point` would. It uses their radii as scratch space.
pub simd fn Band.locate(self, places: Places, edit points: Points) {
  // A point doesn't depend on the others in its batch.
  claim points.size == places.size
  claim every i in 0..places.size {
    identical((points.x[i], points.y[i]), @float_point(places.along[i], places.swing[i]))
  }

  simd512.enable()
  simd.enable_gathers()
  points.size = places.size

  // Short loops let the processor overlap many points, where one long loop would keep it waiting.
  @find_angles(places.size, places.along, edit points.x)
  @find_waves(places.size, points.x, edit points.y, edit points.radius)
  @find_radii(places.size, edit points.y, points.radius, places.swing)
  @track.locate(edit points)
}

inline fn Band.find_angles(self, size: points.Count, along: Column, edit angles: Column) {
  claim every i in 0..size {
    identical(angles[i], float_angle(along[i], 1.0 / F64(@slots)))
  }

  per_slot = 1.0 / F64(@slots)
  each_lane(size, i => angles[i] = float_angle(along[i], per_slot))
}

inline fn Band.find_waves(
  self,
  size: points.Count,
  angles: Column,
  edit waves: Column,
  edit ripples: Column,
) {
  claim every i in 0..size {
    identical((waves[i], ripples[i]), @wave_and_ripple(angles[i]))
  }

  each_lane(size, i => (waves[i], ripples[i]) = @wave_and_ripple(angles[i]))
}

// Replaces each wave with the radius there.
inline fn Band.find_radii(
  self,
  size: points.Count,
  edit waves: Column,
  ripples: Column,
  swings: Column,
) {
  claim every i in 0..size {
    identical(waves[i], @float_radius((old waves)[i], ripples[i], swings[i]))
  }

  each_lane(size, i => waves[i] = @float_radius(waves[i], ripples[i], swings[i]))
}

// The point that a batch gives for this phase of a lobe.
pub spec fn Band.batch_point(self, slot: Int, phase: Int) -> (F64, F64) {
  @float_point(F64(@along(slot, phase)), F64(trig.cos(phase)))
}

// Each lobe runs on into the one that starts `strands` slots later, with no gap at all.
pub proof fn lobes_join(band: Band, slot: Int, phase: Int) {
  require 0 <= slot < band.slots, -turn <= phase <= turn
  claim band.point(slot, phase + turn) == band.point((slot + band.strands) % band.slots, phase)

  // So it does when its points are found in batches.
  claim identical(
    band.batch_point(slot, phase + turn),
    band.batch_point((slot + band.strands) % band.slots, phase),
  )

  spec next = (slot + band.strands) % band.slots
  spec laps = (slot + band.strands) / band.slots
  prove trig.sin(phase + turn) == trig.sin(phase) and trig.cos(phase + turn) == trig.cos(phase)
  laps_change_nothing(next * turn + band.advance(phase), laps, band.slots)

  // The two differ by whole laps of the track.
  prove band.angle(slot, phase + turn) == band.angle(next, phase)
  same_angle_same_point(
    band,
    band.along(slot, phase + turn),
    band.along(next, phase),
    F64(trig.cos(phase)),
  )
}

// After `slots` lobes, a strand is exactly where it was, and so it goes on as it did before.
pub proof fn loops_close(band: Band, slot: Int, phase: Int) {
  require 0 <= slot < band.slots, -turn <= phase <= turn
  claim band.point(slot, phase + band.slots * turn) == band.point(slot, phase)

  spec later = phase + band.slots * turn
  prove trig.sin(later) == trig.sin(phase) and trig.cos(later) == trig.cos(phase)
  laps_change_nothing(slot * turn + band.advance(phase), band.strands, band.slots)

  // It has made one lap for each strand.
  prove band.angle(slot, later) == band.angle(slot, phase)
}

proof fn laps_change_nothing(along: Int, laps: Int, slots: Int) {
  require slots > 0
  claim (along + laps * slots * turn).floor_div(slots).floor_mod(turn)
    == along.floor_div(slots).floor_mod(turn)

  prove (along + laps * slots * turn).floor_div(slots) == along.floor_div(slots) + laps * turn
}

proof fn same_angle_same_point(band: Band, a: Dividend, b: Dividend, swing: F64) {
  require a.floor_div(band.slots).floor_mod(turn) == b.floor_div(band.slots).floor_mod(turn)
  claim identical(band.float_point(F64(a), swing), band.float_point(F64(b), swing))

  angle_is_exact(a, band.slots)
  angle_is_exact(b, band.slots)
}

proof fn angle_is_exact(along: Dividend, slots: Count) {
  claim identical(
    float_angle(F64(along), 1.0 / F64(slots)),
    F64(along.floor_div(slots).floor_mod(turn)),
  )

  spec around = along.floor_div(slots)
  exact.floor_div_is_exact(along, slots)
  exact.floor_div_is_exact(around, turn)
  rest_is_exact(around, exact.floor_div(F64(around), 1.0 / F64(turn)))
}

proof fn rest_is_exact(around: Dividend, laps: F64) {
  require laps == F64(around.floor_div(turn))
  claim laps.mul_add(-F64(turn), F64(around) + 0.5).to_int_clamped(0, turn)
    == around.floor_mod(turn)
}
