// Runs a program's moves in order, and gathers what goes wrong.
import ./approaches { Bite }
import ./bites { Bites, Excess }
import ./board { Board, Height, Shaving }
import ./collisions
import ./findings { Finding, Kind }
import ./gcode { Move }
import ./grid { Address }
import ./history { History, cuts_through }
import ./holding
import ./path { Stroke }
import ./pieces
import ./report { Report }
import ./rules { Job }
import ./setup { Setup }

part proofs/dry_run

pub type DryRun {
  setup: Setup,
  board: Board,
  bites: Bites,
  history: History,
  findings: List<Finding> = [],
  moves: Int = 0,
  pub readonly job: ProofOnly<Job>,  // The moves that it has followed
}

// The board and the findings are those of the job so far. A move that's refused ends that.
pub spec fn DryRun.is_faithful(self) -> Bool {
  @job.setup == @setup
    and @board.grid == @setup.grid
    and @moves == @job.moves.size
    and (every cell in 0..@setup.grid.cell_count() { @board.height(cell) == @job.height(cell) })
    and @bites.grid == @setup.grid
    and (every bite: Bite { @bites.at_rim.has(bite) == @job.is_at_rim(bite) })
    and (every address: Address {
      if @setup.grid.has_address(address) {
        @bites.approaches.top(address, @job.height(address.1 * @setup.grid.columns + address.0))
          == @job.top(address)
      }
    })
    and is_recorded(@history, @job)
    and every line: Int {
      every kind: Kind {
        rules.is_listed(@findings, line, kind) == @job.has_fault(line, kind)
      }
    }
}

pub fn DryRun.new(setup: Setup) -> DryRun {
  // Otherwise the whole board would be loose, though no line had freed it.
  proved require setup.holds_a_cell()
  claim result.is_faithful() and result.job == Job { setup, moves: [] }

  DryRun {
    setup,
    board: Board(setup.grid, Height(setup.board.top)),
    bites: Bites(setup.grid),
    history: History(setup),
    job: proof_only(Job { setup, moves: [] }),
  }
}

pub fn DryRun.follow(edit self, move: Move) {
  proved require @is_faithful() and @job.is_before(move.line)
  claim if succeeds { @is_faithful() and @job == (old @job).then(move) }

  excess = @carve(move)
  faults = faults_of(move, excess, @setup, @job)
  proof move_is_recorded(@history, @job, move)
  proof faults_add_up(@job, move, @findings, faults)
  @findings.append(faults)
  @moves += 1
  @job = proof_only(@job.then(move))
}

fn faults_of(move: Move, excess: Excess?, setup: Setup, job: ProofOnly<Job>) -> List<Finding> {
  proved require job.setup == setup and is_worst_of(excess, job, move, move.strokes.size)
  claim every finding in result { finding.line == move.line }
  claim every kind: Kind {
    rules.is_listed(result, move.line, kind) == job.next_has_fault(move, kind)
  }

  var faults = collisions.clamp_strikes(move, setup.clamps)
  if excess is some(Excess { depth, tip }) {
    kind: Kind = if move.is_rapid { :fast_travel(depth) } else { :excessive_bite(depth) }
    faults.push(findings.in_move(move, tip, kind))
  }

  if collisions.bed_strike(move, setup.max_overcut) is some(finding) { faults.push(finding) }
  faults
}

// A faulty move takes its wood like any other, so that one mistake isn't reported again and again.
fn DryRun.carve(edit self, move: Move) -> Excess? {
  proved require @is_faithful() and @job.is_before(move.line)
  claim @setup == old @setup
    and @job == old @job
    and @findings == old @findings
    and @moves == old @moves
  claim if succeeds {
    is_carved(@board, @job, move.strokes) and is_worst_of(result, @job, move, move.strokes.size)
  }

  claim if succeeds {
    is_recording(@history, @job, move, move.strokes)
      and @bites.follows(@job, move, move.strokes.size)
  }

  if move.is_after_change {
    @bites.change_tool()
    @history.change_tool()
  }

  proof recording_starts(@history, @job, move)
  var worst: Excess? = none
  for at, stroke in move.strokes {
    // The board is that of the strokes so far.
    invariant is_carved(@board, @job, move.strokes[..at])

    // So is the history.
    invariant is_recording(@history, @job, move, move.strokes[..at])

    // So are the worst bite, and the wood that's waiting at the cutter's rim.
    invariant is_worst_of(worst, @job, move, at) and @bites.follows(@job, move, at)

    spec before = @board
    shavings = @board.carve(stroke)
    prove are_shavings(shavings, before, @board)
    spec earlier = @history
    @history.add(move, stroke, shavings)
    proof stroke_is_recorded(earlier, @history, @job, move, at, before, @board, shavings)
    proof shavings_are_taken(@job, move, at, before, @board, shavings)
    found = @bites.judge(move, at, shavings, @job)
    if found is some(excess) {
      first = worst else excess
      worst = Excess { tip: first.tip, depth: max(first.depth, excess.depth) }
    }
  }

  worst
}

pub fn DryRun.finish(take self) -> Report {
  proved require @is_faithful()
  claim result.job == old @job and result.moves == result.job.moves.size
  claim result.job.has_findings(result.findings)
  claim findings.are_in_order(result.findings)

  loose = @history.loose_pieces()
  proof history_is_the_jobs(@history, @job)
  prove every finding in @findings { rules.is_listed(@findings, finding.line, finding.kind) }
  prove every finding in @findings { not finding.is_loose_wood() }
  prove @job.misses_no_piece(loose)
  prove every finding in loose { @job.bears_out(finding) }
  @findings.append(loose)
  @findings.sort_by(finding => finding.line)
  Report { findings: @findings, moves: @moves, job: @job }
}
