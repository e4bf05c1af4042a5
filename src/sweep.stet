// What a stroke does above one spot on the board: whether the cutter passes over it, when, and how
// low. Whether it does is worked out in whole numbers, so that two strokes that meet never disagree
// about the spots under the point that they share.
import ./path { Coordinate, Point, Radius, Stroke, max_length }

part proofs/sweep

pub data Spot { x: Coordinate, y: Coordinate }

// The spot is under the cutter when its axis is `part / whole` of the way along the stroke.
pub spec fn is_under(stroke: Stroke, spot: Spot, part: Int, whole: Int) -> Bool {
  x = (spot.x - stroke.from.x) * whole - (stroke.to.x - stroke.from.x) * part
  y = (spot.y - stroke.from.y) * whole - (stroke.to.y - stroke.from.y) * part
  0 <= part <= whole and x * x + y * y < stroke.radius * stroke.radius * (whole * whole)
}

pub spec fn is_ever_under(stroke: Stroke, spot: Spot) -> Bool {
  opaque
  any part: Int {
    any whole: Int { is_under(stroke, spot, part, whole) }
  }
}

// At that moment, the tip is at or below the bed's top.
pub spec fn is_at_bed(stroke: Stroke, part: Int, whole: Int) -> Bool {
  stroke.from.z * (whole - part) + stroke.to.z * part <= 0
}

// Whether the cutter passes over the spot at some moment of the stroke.
pub fn covers(stroke: Stroke, spot: Spot) -> Bool {
  claim result == is_ever_under(stroke, spot)

  proof nearest_moment_decides(stroke, spot)
  offset = offset_of(stroke, spot)
  if offset.along <= 0 {
    is_within(stroke.from, stroke.radius, spot)
  } else if offset.along >= offset.length_squared {
    is_within(stroke.to, stroke.radius, spot)
  } else {
    offset.room(stroke.radius) > 0
  }
}

// Whether the cutter passes over the spot at a moment when its tip is at or below the bed's top.
pub fn covers_at_bed(stroke: Stroke, spot: Spot) -> Bool {
  claim never panics
  claim every done: Int {
    every total: Int {
      if is_under(stroke, spot, done, total) and is_at_bed(stroke, done, total) { result }
    }
  } by {
    bed_moment_decides(stroke, spot, done, total)
  }

  if min(stroke.from.z, stroke.to.z) > 0 or not covers(stroke, spot) { return false }
  if max(stroke.from.z, stroke.to.z) <= 0 { return true }

  // The tip meets the bed `part / whole` of the way along. If the cutter is nearest to the spot on
  // the high side of that moment, then on the low side it's nearest at that moment itself.
  (part, whole) = (stroke.from.z.abs(), (stroke.to.z - stroke.from.z).abs())
  offset = offset_of(stroke, spot)
  later = i128(offset.along) * whole - i128(offset.length_squared) * part
  if (if stroke.from.z > 0 { later >= 0 } else { later <= 0 }) { return true }
  x = i128((spot.x - stroke.from.x) * whole - (stroke.to.x - stroke.from.x) * part)
  y = i128((spot.y - stroke.from.y) * whole - (stroke.to.y - stroke.from.y) * part)
  x * x + y * y < i128(stroke.radius * stroke.radius) * (whole * whole)
}

// The lowest that the cutter's tip gets while it's over the spot, or none if it never is.
pub inline fn lowest_tip_over(stroke: Stroke, spot: Spot) -> Int? {
  claim never panics
  claim (result is not none) == is_ever_under(stroke, spot)
  claim if result is some(z) {
    min(stroke.from.z, stroke.to.z) <= z <= max(stroke.from.z, stroke.to.z)
  }

  if not covers(stroke, spot) { return none }
  rise = stroke.to.z - stroke.from.z
  low_end = if rise < 0 { stroke.to } else { stroke.from }
  if rise == 0 or is_within(low_end, stroke.radius, spot) { return low_end.z }

  (arrives, leaves) = passage(stroke, spot)
  share = if rise < 0 { 1.0 - leaves } else { arrives }
  low_end.z + share_of(rise.abs(), share)
}

fn share_of(length: Int, share: F64) -> Int {
  require 0 <= length <= 2 * max_length and 0.0 <= share <= 1.0
  claim never panics
  claim 0 <= result <= length

  exact = F64(length) * share
  prove 0.0 <= exact <= F64(length) + 0.25
  prove 0.0 <= exact.round() <= F64(length) + 0.75
  exact.round().to_int(0, length) else panic("a share is from 0 to 1")
}

// How far along the stroke, from 0 to 1, the tip is first over the spot and at or below `z`. This
// is for a spot that the stroke covers, and a height that it gets down to there.
pub fn tip_first_reaches(stroke: Stroke, spot: Spot, z: Int) -> F64 {
  claim result >= 0.0

  (arrives, _) = passage(stroke, spot)
  if stroke.to.z >= stroke.from.z { return arrives }
  max(arrives, F64(stroke.from.z - z) / F64(stroke.from.z - stroke.to.z))
}

// How far along the stroke, from 0 to 1, the cutter arrives over a covered spot, and leaves it.
pub fn passage(stroke: Stroke, spot: Spot) -> (F64, F64) {
  claim 0.0 <= result.0 <= 1.0 and 0.0 <= result.1 <= 1.0

  offset = offset_of(stroke, spot)
  if offset.length_squared == 0 { return (0.0, 1.0) }

  // No root of a negative number is taken, so `clamp_share` has no NaN to hide.
  prove if is_ever_under(stroke, spot) { offset.room(stroke.radius) >= 0 } by {
    covered_has_room(stroke, spot)
  }

  half = F64(offset.room(stroke.radius)).sqrt()
  (
    clamp_share((F64(offset.along) - half) / F64(offset.length_squared)),
    clamp_share((F64(offset.along) + half) / F64(offset.length_squared)),
  )
}

// The prover can't follow an i128 into a float, so with `clamp` it couldn't rule out a NaN.
pub fn clamp_share(share: F64) -> F64 {
  claim 0.0 <= result <= 1.0

  share.max_ignoring_nan(0.0).min_ignoring_nan(1.0)
}

// Seen from above, the spot is within `reach` of the box around the tip's path, and in a band along
// that path. So is every spot that the tip gets that near to.
pub spec fn is_in_reach(stroke: Stroke, spot: Spot, reach: Int) -> Bool {
  is_in_band(
    spot.x - stroke.from.x,
    spot.y - stroke.from.y,
    stroke.to.x - stroke.from.x,
    stroke.to.y - stroke.from.y,
    reach,
  )
}

// Seen from above, the tip stays at least this far from the spot.
pub inline fn clearance(stroke: Stroke, spot: Spot) -> Int {
  claim never panics
  claim result >= 0
  claim every reach: Int {
    if reach > result { is_in_reach(stroke, spot, reach) }
  }

  x = path.gap(stroke.from.x, stroke.to.x, spot.x, spot.x)
  y = path.gap(stroke.from.y, stroke.to.y, spot.y, spot.y)
  length = (stroke.to.x - stroke.from.x).abs() + (stroke.to.y - stroke.from.y).abs()
  max(max(x, y), offset_of(stroke, spot).across.abs() / max(length, 1))
}

// The least and the greatest x at which the stroke might cover a spot that's in reach and has this
// y. It saves a long diagonal stroke from visiting the whole board, and a short one from its
// corners.
pub fn span(stroke: Stroke, reach: Radius, y: Coordinate) -> (Int, Int) {
  claim every x: Coordinate {
    if is_ever_under(stroke, Spot { x, y }) and is_in_reach(stroke, Spot { x, y }, reach) {
      result.0 <= x <= result.1
    }
  }

  side = min(reach, overhang(stroke, y))
  (left, right) = (min(stroke.from.x, stroke.to.x) - side, max(stroke.from.x, stroke.to.x) + side)
  (dx, dy) = (stroke.to.x - stroke.from.x, stroke.to.y - stroke.from.y)
  if dy == 0 { return (left, right) }

  middle = (y - stroke.from.y) * dx * dy.sign()
  half = reach * (dx.abs() + dy.abs())
  (low, high) = ((middle - half).floor_div(dy.abs()), (middle + half).floor_div(dy.abs()))
  prove every x: Coordinate {
    if is_in_reach(stroke, Spot { x, y }, reach) { low <= x - stroke.from.x <= high }
  } by {
    band_bounds_x(x - stroke.from.x, y - stroke.from.y, dx, dy, half)
  }

  (max(left, stroke.from.x + low), min(right, stroke.from.x + high))
}

// How far to either side of its path's box the stroke might cover a spot with this y.
fn overhang(stroke: Stroke, y: Coordinate) -> Int {
  claim 0 <= result <= stroke.radius
  claim every x: Coordinate {
    if is_ever_under(stroke, Spot { x, y }) { path.gap(stroke.from.x, stroke.to.x, x, x) <= result }
  } by {
    ends_are_round(stroke, Spot { x, y })
  }

  beyond = min(path.gap(stroke.from.y, stroke.to.y, y, y), stroke.radius)
  if beyond == 0 {
    stroke.radius
  } else {
    (stroke.radius * stroke.radius - beyond * beyond).isqrt()
  }
}

// Where a spot lies from the start of a stroke, seen from above. To stay whole, `along` and
// `across` are both multiplied by the stroke's length.
pub data Offset { along: Int, across: Int, length_squared: Int }

pub fn offset_of(stroke: Stroke, spot: Spot) -> Offset {
  (dx, dy) = (stroke.to.x - stroke.from.x, stroke.to.y - stroke.from.y)
  (x, y) = (spot.x - stroke.from.x, spot.y - stroke.from.y)
  Offset { along: x * dx + y * dy, across: x * dy - y * dx, length_squared: dx * dx + dy * dy }
}

// This is positive if the spot is closer than `radius` to the line that the stroke lies on.
fn Offset.room(self, radius: Int) -> i128 {
  i128(radius * radius) * @length_squared - i128(@across) * @across
}

// Whether the spot is under a cutter that stands at `center`.
pub fn is_within(center: Point, radius: Radius, spot: Spot) -> Bool {
  (x, y) = (spot.x - center.x, spot.y - center.y)
  x * x + y * y < radius * radius
}
