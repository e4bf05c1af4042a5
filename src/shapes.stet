// How low a cutter's surface gets over one spot on the board, and when. sweep.stet says whether the
// cutter passes over the spot at all, and has the whole answer for a flat end, whose surface
// is level with its tip.
import ./grid { CellSize }
import ./path { Angle, Radius, Stroke, max_length }
import ./sweep { Spot }

part shortcuts

// How far a V's side rises for each step outward, by the angle of its point.
const v_slopes: List<F64> =
  List.filled_by(171, degrees => (90.0 - F64(degrees) / 2.0).to_radians().tan())

// Lengths that are this many microns apart only differ by a float's error. Without it, two strokes
// along one path could round the same half micron up and down.
const tie = 1e-6

// No cutter's surface gets this far above a stroke's low end.
const max_height = 20 * max_length

// The height that the stroke cuts a cell down to, or none if it doesn't pass over the cell's
// center.
pub inline fn cuts_to(stroke: Stroke, center: Spot, cell_size: CellSize) -> Int? {
  claim never panics
  claim (result is not none) == sweep.is_ever_under(stroke, center)
  claim if result is some(z) { z >= floor_for_skipping(stroke, center) }
  claim if stroke.shape == :flat { result == sweep.lowest_tip_over(stroke, center) }

  if stroke.shape == :flat { return sweep.lowest_tip_over(stroke, center) }

  z = keep_above_floors(try lowest_surface_over(stroke, center), stroke, center)
  if z > 0 and point_through(stroke, center, cell_size) is not none { 0 } else { z }
}

// The lowest that the cutter's surface gets over the spot, or none if it's never over it.
fn lowest_surface_over(stroke: Stroke, spot: Spot) -> Int? {
  claim never panics
  claim (result is not none) == sweep.is_ever_under(stroke, spot)
  claim if result is some(z) { z >= min(stroke.from.z, stroke.to.z) }

  if stroke.shape == :flat { return sweep.lowest_tip_over(stroke, spot) }
  if not sweep.covers(stroke, spot) { return none }
  height = height_at(stroke, spot, lowest_share(stroke, spot))
  min(stroke.from.z, stroke.to.z) + (height + 0.5 + tie).to_int_clamped(0, max_height)
}

// A fine point could slip between centers. So while it's through the board, it cuts like a flat end
// that's two cells wide, as every flat cutter already is. This is that end, if it gets the cell.
fn point_through(stroke: Stroke, center: Spot, cell_size: CellSize) -> Stroke? {
  if stroke.shape == :flat { return none }
  point = Stroke {
    from: stroke.from,
    to: stroke.to,
    radius: try Radius.of(cell_size - stroke.sliver),
  }

  if sweep.covers_at_bed(point, center) { point } else { none }
}

// How far along the stroke, from 0 to 1, a cell is first cut down to `z`. This is for a height that
// it does get down to, and that isn't in the bed.
pub fn first_cuts_to(stroke: Stroke, center: Spot, cell_size: CellSize, z: Int) -> F64 {
  claim result >= 0.0

  point =
    point_through(stroke, center, cell_size) else return surface_first_reaches(stroke, center, z)
  share = sweep.tip_first_reaches(point, center, 0)
  is_reached = lowest_surface_over(stroke, center) is some(lowest) and lowest <= z
  if is_reached { min(share, surface_first_reaches(stroke, center, z)) } else { share }
}

// How far along the stroke, from 0 to 1, the surface is first over the spot and at or below `z`.
// This is for a spot that the stroke covers, and a height that it gets down to there.
fn surface_first_reaches(stroke: Stroke, spot: Spot, z: Int) -> F64 {
  claim result >= 0.0

  if stroke.shape == :flat { return sweep.tip_first_reaches(stroke, spot, z) }
  height = F64(z) - F64(min(stroke.from.z, stroke.to.z)) + tie
  var early = sweep.passage(stroke, spot).0, late = lowest_share(stroke, spot)
  if height_at(stroke, spot, early) <= height { return early }

  // The surface only falls from when it arrives until it's lowest, so halving finds the moment.
  for _ in 0..40 {
    invariant 0.0 <= early <= 1.0 and 0.0 <= late <= 1.0

    middle = (early + late) / 2.0
    if height_at(stroke, spot, middle) <= height { late = middle } else { early = middle }
  }

  late
}

// How high the surface is over a spot that's under it, measured from the stroke's low end.
fn height_at(stroke: Stroke, spot: Spot, share: F64) -> F64 {
  x = F64(spot.x - stroke.from.x) - share * F64(stroke.to.x - stroke.from.x)
  y = F64(spot.y - stroke.from.y) - share * F64(stroke.to.y - stroke.from.y)
  rise = stroke.to.z - stroke.from.z
  tip = share * F64(rise) - F64(min(rise, 0))

  // A pared cutter's surface is the whole one's from a sliver further out, but it keeps its tip.
  var squared = x * x + y * y
  if stroke.sliver > 0 and squared > tie * tie {
    squared = (root(squared) + F64(stroke.sliver)).powi(2)
  }

  tip + above_tip(stroke, squared)
}

// How far the whole cutter's surface is above its tip, by the square of the distance from its axis.
inline fn above_tip(stroke: Stroke, squared: F64) -> F64 {
  radius = F64(stroke.radius + stroke.sliver)
  match stroke.shape {
    :flat => 0.0
    :ball => radius - root(radius * radius - squared)
    :v(degrees) => v_slopes[degrees] * root(squared)
  }
}

// How far along the stroke, from 0 to 1, the surface is lowest over a covered spot. On the level,
// that's when the cutter is nearest. On a ramp, it's further downhill: where the surface over the
// spot slopes as much as the ramp does, or else at the rim. A pared ball is taken to be lowest when
// a round one of its width is, which misses its lowest height by less than a micron or two.
fn lowest_share(stroke: Stroke, spot: Spot) -> F64 {
  claim 0.0 <= result <= 1.0

  offset = sweep.offset_of(stroke, spot)
  rise = F64(stroke.to.z - stroke.from.z)
  if offset.length_squared == 0 {
    return if rise < 0.0 { 1.0 } else { 0.0 }
  }

  // As in an Offset, these distances are multiplied by the stroke's length.
  (across, length_squared) = (F64(offset.across).abs(), F64(offset.length_squared))
  to_rim = root(F64(stroke.radius * stroke.radius) * length_squared - across * across)
  downhill = match stroke.shape {
    :flat => to_rim
    :ball => to_rim * rise.abs() / root(length_squared + rise * rise)
    :v(degrees) => {
      steeper_by = v_slopes[degrees] * v_slopes[degrees] * length_squared - rise * rise
      if steeper_by > 0.0 { min(across * rise.abs() / root(steeper_by), to_rim) } else { to_rim }
    }
  }

  sweep.clamp_share((F64(offset.along) - downhill.copysign(rise)) / length_squared)
}

// At the rim, a float's error can leave a square just below 0.
fn root(square: F64) -> F64 {
  if square > 0.0 { square.sqrt() } else { 0.0 }
}
