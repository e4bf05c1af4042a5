// What's true of a job, in the words of the spec and the notes. Nothing here runs: it's what a dry
// run's findings are proved against, so it keeps its own copy of each allowance.
import ./board
import ./collisions
import ./findings { Finding, Kind }
import ./gcode { Move }
import ./path { Stroke }
import ./setup { Setup }
import ./sweep { Spot }

pub spec data Job { setup: Setup, moves: List<Move> }

pub spec fn Job.then(self, move: Move) -> Job { Job { ..self, moves: @moves + [move] } }

// The job as it stood before the move at this position.
pub spec fn Job.before(self, at: Int) -> Job {
  require 0 <= at <= @moves.size

  Job { ..self, moves: @moves[..at] }
}

// The wood that's left on a cell, once every stroke of every move has been carved in order.
pub spec fn Job.height(self, cell: Int) -> Int {
  decreases @moves.size

  last = @moves.last() else return @setup.board.top
  carved(@before(@moves.size - 1).height(cell), last.strokes, @setup.grid.spot_of(cell))
}

pub spec fn carved(height: Int, strokes: [Stroke], spot: Spot) -> Int {
  claim result <= height

  last = strokes.last() else return height
  board.height_after(carved(height, strokes[..strokes.size - 1], spot), last, spot)
}

// One of a move's strokes takes too much off this cell, if the move comes after this job.
pub spec fn Job.takes_too_much(self, move: Move, at: Int, cell: Int, depth: Int) -> Bool {
  if not (0 <= at < move.strokes.size and 0 <= cell < @setup.grid.cell_count()) { return false }
  spot = @setup.grid.spot_of(cell)
  before = carved(@height(cell), move.strokes[..at], spot)
  depth == before - board.height_after(before, move.strokes[at], spot)
    and depth > 0
    and (move.is_rapid or (depth > @setup.max_bite + 5 and not @is_sliver(move.strokes[at], spot)))
}

pub spec fn Job.is_sliver(self, stroke: Stroke, spot: Spot) -> Bool {
  width = min(25, 2 * @setup.machine.radius / 20)
  0 < width < stroke.radius and sweep.is_at_side(stroke, spot, width)
}

// The move takes too much somewhere, and `depth` is the worst of it.
pub spec fn Job.is_worst_bite(self, move: Move, depth: Int) -> Bool {
  (any at in 0..move.strokes.size {
    any cell in 0..@setup.grid.cell_count() { @takes_too_much(move, at, cell, depth) }
  })
    and every at in 0..move.strokes.size {
      every cell in 0..@setup.grid.cell_count() {
        every other: Int {
          if @takes_too_much(move, at, cell, other) { other <= depth }
        }
      }
    }
}

// The move has this fault, if it comes after this job.
pub spec fn Job.next_has_fault(self, move: Move, kind: Kind) -> Bool {
  match kind {
    :clamp_strike(at) => @setup.clamps.get(at) is some(clamp)
      and move.strokes.any(stroke => collisions.hits(stroke, clamp))
    :into_bed(depth) => collisions.cuts_bed(move, @setup.max_overcut, depth)
    :fast_travel(depth) => move.is_rapid and @is_worst_bite(move, depth)
    :excessive_bite(depth) => not move.is_rapid and @is_worst_bite(move, depth)
    :loose_too_early(_, _) | :loose_at_end(_) | :loose_speck => false
  }
}

pub spec fn Job.has_fault(self, line: Int, kind: Kind) -> Bool {
  any at in 0..@moves.size {
    @moves[at].line == line and @before(at).next_has_fault(@moves[at], kind)
  }
}

pub spec fn is_listed(found: [Finding], line: Int, kind: Kind) -> Bool {
  any finding in found { finding.line == line and finding.kind == kind }
}
