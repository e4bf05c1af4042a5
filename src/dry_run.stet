// Runs a program's moves in order, and gathers what goes wrong.
import ./bites { Excess }
import ./board { Board, Height }
import ./collisions
import ./findings { Finding, Problem, Report }
import ./gcode { Move }
import ./setup { Setup }

pub type DryRun { setup: Setup, board: Board, findings: List<Finding> = [], moves: Int = 0 }

pub fn DryRun.new(setup: Setup) -> DryRun {
  DryRun { setup, board: Board(setup.grid, Height(setup.board.top)) }
}

pub fn DryRun.follow(edit self, move: Move) {
  @moves += 1
  @findings.append(collisions.clamp_strikes(move, @setup.clamps))
  if @carve(move) is some(excess) {
    problem: Problem = if move.is_rapid {
      :fast_travel(excess.depth)
    } else {
      :excessive_bite(excess.depth)
    }

    @findings.push(findings.in_move(move, excess.tip, problem))
  }

  if collisions.bed_strike(move, @setup.max_overcut) is some(finding) { @findings.push(finding) }
}

// A faulty move takes its wood like any other, so that one mistake isn't reported again and again.
fn DryRun.carve(edit self, move: Move) -> Excess? {
  allowance = if move.is_rapid {
    bites.fast_travel
  } else {
    bites.cutting(@setup.max_bite, @setup.machine.radius)
  }

  var worst: Excess? = none
  for stroke in move.strokes {
    shavings = @board.carve(stroke)
    if bites.excess(shavings, stroke, @board.grid, allowance) is some(excess) {
      first = worst else excess
      worst = Excess { tip: first.tip, depth: max(first.depth, excess.depth) }
    }
  }

  worst
}

pub fn DryRun.finish(take self) -> Report { Report { findings: @findings, moves: @moves } }
