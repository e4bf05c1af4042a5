// Judges the wood that a stroke took against what the cutter may take.
import ./board { Shaving }
import ./grid { Grid }
import ./path { Point, Radius, Stroke }
import ./sweep

// A stroke may take `depth` plus `slack` off a cell, and any amount within `skim` of its side.
pub data Allowance { depth: Int, slack: Int, skim: Int }

pub const fast_travel = Allowance { depth: 0, slack: 0, skim: 0 }

// Programs round their numbers, so two passes along one groove never quite match. Without some
// give, the sliver that the first one leaves on a wall would be a full-depth bite for the second.
pub fn cutting(max_bite: Int, radius: Radius) -> Allowance {
  Allowance { depth: max_bite, slack: 5, skim: min(25, radius / 10) }
}

// `depth` is the most that was taken off a cell, and `tip` is where the cutter first took too much.
pub data Excess { depth: Int, tip: Point }

pub spec fn is_excessive(
  shaving: Shaving,
  stroke: Stroke,
  grid: Grid,
  allowance: Allowance,
) -> Bool {
  shaving.before - shaving.after > allowance.depth + allowance.slack
    and (allowance.skim == 0
      or not sweep.is_at_side(stroke, grid.center(shaving.column, shaving.row), allowance.skim))
}

pub fn excess(shavings: [Shaving], stroke: Stroke, grid: Grid, allowance: Allowance) -> Excess? {
  require 0 <= allowance.skim < stroke.radius
  proved require every shaving in shavings {
    shaving.column < grid.columns and shaving.row < grid.rows
  }

  claim every shaving in shavings {
    if is_excessive(shaving, stroke, grid, allowance) {
      result is some(found) and found.depth >= shaving.before - shaving.after
    }
  }

  claim if result is some(found) {
    any shaving in shavings {
      is_excessive(shaving, stroke, grid, allowance)
        and found.depth == shaving.before - shaving.after
    }
  }

  var deepest: Int? = none, earliest = 1.0
  for shaving in shavings {
    depth = Int(shaving.before) - shaving.after
    if depth <= allowance.depth + allowance.slack { continue }
    spot = grid.center(shaving.column, shaving.row)
    if allowance.skim > 0 and sweep.is_at_side(stroke, spot, allowance.skim) { continue }
    deepest = max(deepest else depth, depth)
    earliest = min(earliest, sweep.first_reaches(stroke, spot, shaving.before - allowance.depth))
  }

  Excess { depth: try deepest, tip: stroke.at_share(earliest) }
}
