// Judges the wood that a stroke took against what the cutter may take.
//
// Programs round their numbers, so two passes along one groove never quite match. Without some
// give, the sliver that the first one leaves on a wall would be a full-depth bite for the second.
// So wood that the cutter's rim takes only counts once its core gets there too. That may be on a
// later stroke, or tiny moves could creep through any depth. But a sloping side leaves wood for the
// next approach to be judged by, so a sliver that it took only waits until its own approach ends.
import ./approaches { Approaches, Bite }
import ./board { Height, Shaving }
import ./gcode { Move }
import ./grid { Grid }
import ./path { Point, Stroke }
import ./rules { Job }
import ./shapes
import ./sweep { Spot }
import ./tools { Tool }

part proofs/bites

// A bite may be this many microns over the limit.
const slack = 5

// The same stroke, by a cutter that's a sliver narrower on each side.
pub fn core_of(stroke: Stroke) -> Stroke {
  sliver = u8(min(25, stroke.radius / 10))
  Stroke { ..stroke, radius: stroke.radius - sliver, sliver }
}

// `depth` is the most that was taken off a cell, and `tip` is where the cutter first took too much.
pub data Excess { depth: Int, tip: Point }

// Judges a job's strokes in order. `at_rim` has the bites that are over the limit, are still under
// the cutter, and may yet turn out to be slivers.
pub type Bites {
  pub readonly grid: Grid,
  pub readonly at_rim: List<Bite> = [],
  pub readonly approaches: Approaches = Approaches(),
}

// A bite that counts against a stroke. Earlier strokes had already taken it down to `found_at`.
data CountedBite { bite: Bite, found_at: Height }

fn counted_from_top(bite: Bite) -> CountedBite { CountedBite { bite, found_at: bite.before } }

pub fn Bites.new(grid: Grid) -> Bites { Bites { grid } }

// A new tool hasn't taken, or crept into, the wood that the old one took.
pub fn Bites.change_tool(edit self) {
  @at_rim.clear()
  @approaches = Approaches()
}

// The wood at the rim and the approaches are the job's, after the first `count` strokes of its next
// move.
pub spec fn Bites.follows(self, job: Job, move: Move, count: Int) -> Bool {
  @grid == job.setup.grid
    and (every bite: Bite {
      @at_rim.has(bite) == job.stays_at_rim(move, count, bite, job.is_at_rim(bite))
    })
    and @approaches.follows(job, move, count)
}

// Judges one of a move's strokes, by the wood that it took.
pub fn Bites.judge(
  edit self,
  move: Move,
  at: Size,
  shavings: [Shaving],
  job: ProofOnly<Job>,
) -> Excess? {
  proved require at < move.strokes.size and @follows(job, move, at)
  proved require job.takes_just(move, at, shavings)
  claim @follows(job, move, at + 1)
  claim every bite: Bite {
    if job.takes_too_much(move, at, bite) {
      result is some(found) and found.depth >= bite.before - bite.after
    }
  }

  claim if result is some(found) {
    any bite: Bite {
      job.takes_too_much(move, at, bite) and found.depth == bite.before - bite.after
    }
  }

  (stroke, grid) = (move.strokes[at], @grid)
  @approaches.enter(stroke, move.is_rapid, grid)
  @at_rim.retain(it => waits_into(stroke, move.is_rapid, grid.center(it.column, it.row)))
  proof bites_are_the_jobs((old self).approaches, @approaches, job, move, at, shavings)
  spec entered = @approaches
  found = if move.is_rapid {
    counted = shavings.map(it => counted_from_top(approaches.lone_bite(it)))
    excess(counted, stroke, grid, max_depth: 0)
  } else {
    counted = @set_slivers_aside(shavings, stroke, move.tool, job)
    excess(counted, stroke, grid, move.tool.max_bite)
  }

  @approaches.leave(stroke, move.is_rapid, shavings, grid)
  proof tops_follow((old self).approaches, entered, @approaches, job, move, at, shavings)
  @at_rim.retain(it => waits_past(stroke, move.is_rapid, grid.center(it.column, it.row)))
  found
}

// The bite was waiting at the rim, or else one of these shavings leaves it over the limit.
spec fn Bites.is_up_for_judging(self, bite: Bite, shavings: [Shaving], tool: Tool) -> Bool {
  @at_rim.has(bite)
    or (bite.before - bite.after > tool.max_bite + slack
      and any shaving in shavings { @approaches.bite_of(shaving) == bite })
}

// Of the bites that are over the limit, leaves the slivers waiting at the rim, and returns the
// rest.
fn Bites.set_slivers_aside(
  edit self,
  shavings: [Shaving],
  stroke: Stroke,
  tool: Tool,
  job: ProofOnly<Job>,
) -> List<CountedBite> {
  proved require @grid == job.setup.grid
  claim @grid == old @grid and identical(@approaches, old @approaches)
  claim every bite: Bite {
    @at_rim.has(bite)
      == ((old self).is_up_for_judging(bite, shavings, tool)
        and not job.is_core_over_limit(tool, stroke, bite))
  }

  claim every bite: Bite {
    (any each in result { each.bite == bite })
      == ((old self).is_up_for_judging(bite, shavings, tool)
        and job.is_core_over_limit(tool, stroke, bite))
  }

  (grid, max_bite) = (@grid, tool.max_bite)
  var counted =
    @at_rim.filter(it => is_core_over_limit(it, stroke, grid, max_bite)).map(counted_from_top)
  @at_rim.retain(it => not is_core_over_limit(it, stroke, grid, max_bite))
  for shaving in shavings {
    bite = @approaches.bite_of(shaving)
    if not is_over_limit(bite.before, bite.after, max_bite) { continue }
    if is_core_over_limit(bite, stroke, grid, max_bite) {
      counted.push(CountedBite { bite, found_at: shaving.before })
    } else {
      @at_rim.push(bite)
    }
  }

  counted
}

// Whether a sliver at this spot is still waiting as the stroke starts.
fn waits_into(stroke: Stroke, is_rapid: Bool, spot: Spot) -> Bool {
  claim result == rules.waits_into(stroke, is_rapid, spot)

  approaches.carries_into(stroke, is_rapid, spot) or not is_under_slope(stroke.at_start(), spot)
}

// The same, once the stroke has ended.
fn waits_past(stroke: Stroke, is_rapid: Bool, spot: Spot) -> Bool {
  claim result == rules.waits_past(stroke, is_rapid, spot)

  sweep.is_within(stroke.to, stroke.radius, spot)
    and (approaches.carries_past(stroke, is_rapid, spot) or not is_under_slope(stroke, spot))
}

fn is_under_slope(stroke: Stroke, spot: Spot) -> Bool {
  stroke.shape != :flat and sweep.covers(core_of(stroke), spot)
}

fn is_over_limit(before: Int, after: Int, max_bite: Int) -> Bool {
  before - after > max_bite + slack
}

// The cutter's core would leave this bite over the limit too, so it's more than a sliver.
fn is_core_over_limit(bite: Bite, stroke: Stroke, grid: Grid, max_bite: Int) -> Bool {
  shapes.cuts_to(core_of(stroke), grid.center(bite.column, bite.row), grid.cell_size) is some(z)
    and is_over_limit(bite.before, z, max_bite)
}

// Sums up the bites that count against a stroke, if there are any.
fn excess(counted: [CountedBite], stroke: Stroke, grid: Grid, max_depth: Int) -> Excess? {
  claim every each in counted {
    result is some(found) and found.depth >= each.bite.before - each.bite.after
  }

  claim if result is some(found) {
    any each in counted { found.depth == each.bite.before - each.bite.after }
  }

  var deepest: Int? = none, earliest = 1.0
  for each in counted {
    depth = Int(each.bite.before) - each.bite.after
    deepest = max(deepest else depth, depth)
    if earliest > 0.0 {
      earliest = min(earliest, each.first_over_limit(stroke, grid, max_depth))
    }
  }

  Excess { depth: try deepest, tip: stroke.at_share(earliest) }
}

// How far along the stroke, from 0 to 1, it first takes wood that leaves this bite over the limit.
fn CountedBite.first_over_limit(self, stroke: Stroke, grid: Grid, max_depth: Int) -> F64 {
  claim result >= 0.0

  spot = grid.center(@bite.column, @bite.row)
  lowest_allowed = @bite.before - max_depth

  // Heights are rounded, so a cutter that's still on the wood that it left may seem to be above it.
  if @found_at < lowest_allowed
      and shapes.cuts_to(stroke.at_start(), spot, grid.cell_size) is some(z)
      and z <= @found_at {
    return 0.0
  }

  shapes.first_cuts_to(stroke, spot, grid.cell_size, min(lowest_allowed, Int(@found_at)))
}
