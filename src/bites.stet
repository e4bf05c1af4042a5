// Judges the wood that a stroke took against what the cutter may take.
//
// Programs round their numbers, so two passes along one groove never quite match. Without some
// give, the sliver that the first one leaves on a wall would be a full-depth bite for the second.
// So wood that the cutter's rim takes only counts once its core gets there too. That may be on a
// later stroke, or tiny moves could creep through any depth.
import ./board { Shaving }
import ./gcode { Move }
import ./grid { Grid }
import ./path { Point, Stroke }
import ./rules { Job }
import ./shapes
import ./sweep

// A bite may be this many microns over the limit.
const slack = 5

// The same stroke, by a cutter that's a sliver narrower on each side.
pub fn core_of(stroke: Stroke) -> Stroke {
  sliver = u8(min(25, stroke.radius / 10))
  Stroke { ..stroke, radius: stroke.radius - sliver, sliver }
}

// `depth` is the most that was taken off a cell, and `tip` is where the cutter first took too much.
pub data Excess { depth: Int, tip: Point }

// Judges a job's strokes in order. `at_rim` is the wood that was cut too deeply, is still under the
// cutter, and may yet turn out to be a sliver.
pub type Bites { pub readonly grid: Grid, pub readonly at_rim: List<Shaving> = [] }

pub fn Bites.new(grid: Grid) -> Bites { Bites { grid } }

// A new tool hasn't crept into the wood that the old one took.
pub fn Bites.change_tool(edit self) { @at_rim.clear() }

// The wood at the rim is the job's, after the first `count` strokes of its next move.
pub spec fn Bites.follows(self, job: Job, move: Move, count: Int) -> Bool {
  @grid == job.setup.grid and every shaving: Shaving {
    @at_rim.has(shaving) == job.stays_at_rim(move, count, shaving, job.is_at_rim(shaving))
  }
}

// Judges one of a move's strokes, by the wood that it took.
pub fn Bites.judge(
  edit self,
  move: Move,
  at: Size,
  shavings: [Shaving],
  job: ProofOnly<Job>,
) -> Excess? {
  proved require at < move.strokes.size and @follows(job, move, at)
  proved require every shaving: Shaving { shavings.has(shaving) == job.takes(move, at, shaving) }
  claim @follows(job, move, at + 1)
  claim every shaving: Shaving {
    if job.takes_too_much(move, at, shaving) {
      result is some(found) and found.depth >= shaving.before - shaving.after
    }
  }

  claim if result is some(found) {
    any shaving: Shaving {
      job.takes_too_much(move, at, shaving) and found.depth == shaving.before - shaving.after
    }
  }

  stroke = move.strokes[at]
  (grid, max_bite) = (@grid, move.tool.max_bite)
  found = if move.is_rapid {
    excess(shavings, stroke, grid, max_depth: 0)
  } else {
    @at_rim.append(shavings.filter(it => is_too_deep(it.before, it.after, max_bite)))
    bitten = @at_rim.filter(it => is_past_rim(it, stroke, grid, max_bite))
    @at_rim.retain(it => not is_past_rim(it, stroke, grid, max_bite))
    excess(bitten, stroke, grid, max_bite)
  }

  @at_rim.retain(it => sweep.is_within(stroke.to, stroke.radius, grid.center(it.column, it.row)))
  found
}

fn is_too_deep(before: Int, after: Int, max_bite: Int) -> Bool { before - after > max_bite + slack }

fn is_past_rim(shaving: Shaving, stroke: Stroke, grid: Grid, max_bite: Int) -> Bool {
  shapes.cuts_to(core_of(stroke), grid.center(shaving.column, shaving.row), grid.cell_size)
      is some(z)
    and is_too_deep(shaving.before, z, max_bite)
}

// Sums up the shavings that count against a stroke, if there are any.
fn excess(shavings: [Shaving], stroke: Stroke, grid: Grid, max_depth: Int) -> Excess? {
  claim every shaving in shavings {
    result is some(found) and found.depth >= shaving.before - shaving.after
  }

  claim if result is some(found) {
    any shaving in shavings { found.depth == shaving.before - shaving.after }
  }

  var deepest: Int? = none, earliest = 1.0
  for shaving in shavings {
    depth = Int(shaving.before) - shaving.after
    spot = grid.center(shaving.column, shaving.row)
    deepest = max(deepest else depth, depth)
    earliest =
      min(earliest, shapes.first_cuts_to(stroke, spot, grid.cell_size, shaving.before - max_depth))
  }

  Excess { depth: try deepest, tip: stroke.at_share(earliest) }
}
