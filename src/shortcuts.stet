// Speedups that spare carving from asking `cuts_to` about most cells. None changes an answer.
//
// Each rests on a floor, which is a height that the cutter's surface is never below. Two are
// needed. The one for skipping a cell has to be close to the surface, so it's worked out in floats.
// The one for a stroke's reach has to be solved for the distance, so it's rougher, and in whole
// numbers.
part of shapes

// The floors never win. `cuts_to` goes through this so that the shortcuts are proved, with no
// reasoning on floats.
inline fn keep_above_floors(z: Int, stroke: Stroke, center: Spot) -> Int {
  max(z, max(floor_for_skipping(stroke, center), floor_for_reach(stroke, center)))
}

// A cell that's no higher than this can be skipped, as most are under a ball in a relief. It's the
// cutter's surface at the stroke's low end, and at the nearest place in the box around its path.
pub inline fn floor_for_skipping(stroke: Stroke, center: Spot) -> Int {
  claim never panics
  claim result >= min(stroke.from.z, stroke.to.z)

  lowest = min(stroke.from.z, stroke.to.z)
  if stroke.shape == :flat or lowest <= 0 { return lowest }
  x = path.gap(stroke.from.x, stroke.to.x, center.x, center.x)
  y = path.gap(stroke.from.y, stroke.to.y, center.y, center.y)
  lowest + above_tip(stroke, F64(x * x + y * y)).to_int_clamped(0, max_height)
}

// How far from its path the stroke can cut wood that's no higher than `top`. That's much less than
// the radius if only the end of a wide ball or V is that low.
pub fn reach_below(stroke: Stroke, top: i32, cell_size: CellSize) -> Radius {
  claim every center: Spot {
    if cuts_to(stroke, center, cell_size) is some(z) and z < top {
      sweep.is_in_reach(stroke, center, result)
    }
  } by {
    sweep.stays_near(stroke, center)
    sweep.reach_grows(stroke, center, cell_size - stroke.sliver, result)
    if point_through(stroke, center, cell_size) is some(point) { sweep.stays_near(point, center) }
  }

  // A point that's through the board takes the cells beside it.
  depth = max(top - min(stroke.from.z, stroke.to.z), 0)
  min(max(distance_to_rise(stroke, depth), cell_size), stroke.radius)
}

// This rises with the distance from the stroke's path, so beyond some distance it's above the wood.
inline fn floor_for_reach(stroke: Stroke, center: Spot) -> Int {
  claim never panics

  distance = min(sweep.clearance(stroke, center), stroke.radius)
  min(stroke.from.z, stroke.to.z) + least_rise(stroke, distance)
}

type Distance = Int where 0 <= it <= max_length

// The surface is at least this far above the tip, this far from the axis. A ball is taken to be a
// parabola, and a V to be a little blunter than it is.
inline fn least_rise(stroke: Stroke, distance: Distance) -> Int {
  match stroke.shape {
    :flat => 0
    :ball => distance * distance / (2 * (stroke.radius + stroke.sliver))
    :v(degrees) => distance * least_slope(degrees) / slope_scale
  }
}

// The surface only rises by less than `depth` nearer to the axis than this.
fn distance_to_rise(stroke: Stroke, depth: Size) -> Int {
  claim every distance: Distance {
    if stroke.shape != :flat and least_rise(stroke, distance) < depth { distance < result }
  }

  claim if stroke.shape == :flat { result == stroke.radius }

  match stroke.shape {
    :flat => stroke.radius
    :ball => (2 * (stroke.radius + stroke.sliver) * depth).isqrt() + 1
    :v(degrees) => (depth * slope_scale).ceil_div(least_slope(degrees))
  }
}

// Slopes are counted in 1024ths, to keep them whole.
const slope_scale = 1024

// The steepest V is 10 degrees, and its side rises 11.4 for each step outward.
const max_slope = 12

// A V's slope, rounded down. No V reaches either limit. They're for the prover, which doesn't
// know the tangents, but needs a slope that can be divided by and can't overflow a product.
inline fn least_slope(degrees: Angle) -> Int {
  (v_slopes[degrees] * F64(slope_scale)).to_int_clamped(1, max_slope * slope_scale)
}
