// Keeps a cut that's exactly as deep as the board is thick from being rounded short of the board's
// underside, or past it.
//
// The board's thickness and the start are rounded to microns, but a program's heights add up in
// nanometers. So those two are kept exactly too, and a tip that's near the true underside is
// rounded to the bed.
import ./lengths { Length }
import ./options { ZZero }
import ./units

// These are in nanometers above the bed. If Z0 is the board's top, then that's on a whole micron,
// and so the true underside may be up to half a micron above or below the bed.
pub data ExactHeights { start: Int, underside: Int } where -500 <= underside <= 500

// `given_start` is measured from Z0. Without one, the tip starts at `home_z` microns above the bed.
pub fn ExactHeights.new(
  z_zero: ZZero,
  thickness: Length,
  given_start: Length?,
  home_z: Int,
) -> ExactHeights {
  zero = z_zero.above_underside(thickness.microns) * 1000
  ExactHeights {
    start: if given_start is some(z) { zero + z.nanometers } else { home_z * 1000 },
    underside: zero - z_zero.above_underside(thickness.nanometers),
  }
}

// Rounds a tip's height above the bed to microns.
pub fn ExactHeights.round(self, nanometers: Int) -> Int {
  claim never panics
  claim result == 0 or result == (nanometers + 500).floor_div(1000)
  claim if nanometers == @underside { result == 0 }
  claim if nanometers < @underside { result <= 0 }
  claim if nanometers >= @underside + 1000 { result > 0 }

  is_at_underside = @underside - 500 <= nanometers < @underside + 500
  if is_at_underside { 0 } else { units.nearest_micron(nanometers) }
}
