// Runs a program's moves in order, and gathers what goes wrong.
import ./bites { Excess }
import ./board { Board, Height }
import ./collisions
import ./findings { Finding, Kind }
import ./gcode { Move }
import ./history { History }
import ./report { Report }
import ./setup { Setup }

pub type DryRun {
  setup: Setup,
  board: Board,
  history: History,
  findings: List<Finding> = [],
  moves: Int = 0,
}

pub fn DryRun.new(setup: Setup) -> DryRun {
  DryRun { setup, board: Board(setup.grid, Height(setup.board.top)), history: History(setup) }
}

pub fn DryRun.follow(edit self, move: Move) {
  @moves += 1
  @findings.append(collisions.clamp_strikes(move, @setup.clamps))
  if @carve(move) is some(excess) {
    kind: Kind = if move.is_rapid {
      :fast_travel(excess.depth)
    } else {
      :excessive_bite(excess.depth)
    }

    @findings.push(findings.in_move(move, excess.tip, kind))
  }

  if collisions.bed_strike(move, @setup.max_overcut) is some(finding) { @findings.push(finding) }
}

// A faulty move takes its wood like any other, so that one mistake isn't reported again and again.
fn DryRun.carve(edit self, move: Move) -> Excess? {
  allowance = if move.is_rapid {
    bites.fast_travel
  } else {
    bites.cutting(@setup.max_bite, @setup.machine.radius)
  }

  var worst: Excess? = none
  for stroke in move.strokes {
    shavings = @board.carve(stroke)
    @history.add(move, stroke, shavings)
    if bites.excess(shavings, stroke, @board.grid, allowance) is some(excess) {
      first = worst else excess
      worst = Excess { tip: first.tip, depth: max(first.depth, excess.depth) }
    }
  }

  worst
}

pub fn DryRun.finish(take self) -> Report {
  @findings.append(@history.loose_pieces(@setup.machine.radius))
  @findings.sort_by(finding => finding.line)
  Report { findings: @findings, moves: @moves }
}
