// Why a dry run's board and findings stay those of its job, a stroke at a time.
part of dry_run

// The board is the job's, with these further strokes carved.
spec fn is_carved(board: Board, job: Job, strokes: [Stroke]) -> Bool {
  board.grid == job.setup.grid and every cell in 0..board.grid.cell_count() {
    board.height(cell) == rules.carved(job.height(cell), strokes, board.grid.spot_of(cell))
  }
}

// `worst` has the depth of the worst bite in the move's first `count` strokes, if there is one.
spec fn is_worst_of(worst: Excess?, job: Job, move: Move, count: Int) -> Bool {
  (if worst is some(excess) {
    any at in 0..count {
      any cell in 0..job.setup.grid.cell_count() {
        job.takes_too_much(move, at, cell, excess.depth)
      }
    }
  })
    and every at in 0..count {
      every cell in 0..job.setup.grid.cell_count() {
        every depth: Int {
          if job.takes_too_much(move, at, cell, depth) {
            worst is some(excess) and depth <= excess.depth
          }
        }
      }
    }
}

spec fn is_shaving_of(shaving: Shaving, cell: Int, before: Board, after: Board) -> Bool {
  shaving.column == before.grid.column_of(cell)
    and shaving.row == before.grid.row_of(cell)
    and shaving.before == before.height(cell)
    and shaving.after == after.height(cell)
    and shaving.after < shaving.before
}

spec fn cell_of(shaving: Shaving, board: Board) -> Int {
  shaving.row * board.grid.columns + shaving.column
}

spec fn are_shavings(shavings: [Shaving], before: Board, after: Board) -> Bool {
  before.grid == after.grid
    and (every shaving in shavings {
      0 <= cell_of(shaving, before) < before.grid.cell_count()
        and is_shaving_of(shaving, cell_of(shaving, before), before, after)
    })
    and every cell in 0..before.grid.cell_count() {
      after.height(cell) == before.height(cell)
        or any shaving in shavings { is_shaving_of(shaving, cell, before, after) }
    }
}

proof fn shavings_show_bites(
  job: Job,
  move: Move,
  at: Int,
  before: Board,
  after: Board,
  shavings: [Shaving],
  allowance: Allowance,
) {
  require 0 <= at < move.strokes.size and are_shavings(shavings, before, after)
  require is_carved(before, job, move.strokes[..at])
    and is_carved(after, job, move.strokes[..at + 1])
  require 0 <= allowance.skim < move.strokes[at].radius
  require allowance
    == if move.is_rapid {
      bites.fast_travel
    } else {
      bites.cutting(job.setup.max_bite, job.setup.machine.radius)
    }

  claim every shaving in shavings {
    if bites.is_excessive(shaving, move.strokes[at], after.grid, allowance) {
      job.takes_too_much(move, at, cell_of(shaving, before), shaving.before - shaving.after)
    }
  }

  claim every cell in 0..after.grid.cell_count() {
    every depth: Int {
      if job.takes_too_much(move, at, cell, depth) {
        any shaving in shavings {
          bites.is_excessive(shaving, move.strokes[at], after.grid, allowance)
            and shaving.before - shaving.after == depth
        }
      }
    }
  }
}

proof fn faults_add_up(job: Job, move: Move, earlier: [Finding], faults: [Finding]) {
  require every line: Int {
    every kind: Kind {
      rules.is_listed(earlier, line, kind) == job.has_fault(line, kind)
    }
  }

  require every finding in faults { finding.line == move.line }
  require every kind: Kind {
    rules.is_listed(faults, move.line, kind) == job.next_has_fault(move, kind)
  }

  claim every line: Int {
    every kind: Kind {
      rules.is_listed(earlier + faults, line, kind) == job.then(move).has_fault(line, kind)
    }
  }

  prove every at in 0..=job.moves.size { job.then(move).before(at) == job.before(at) }
  prove job.then(move).before(job.moves.size) == job
}
