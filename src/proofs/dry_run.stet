// Why a dry run's board and findings stay those of its job, a stroke at a time.
part of dry_run

// The board is the job's, with these further strokes carved.
spec fn is_carved(board: Board, job: Job, strokes: [Stroke]) -> Bool {
  board.grid == job.setup.grid and every cell in 0..board.grid.cell_count() {
    board.height(cell) == rules.carved(job.height(cell), strokes, board.grid, cell)
  }
}

// `worst` has the depth of the worst bite in the move's first `count` strokes, if there is one.
spec fn is_worst_of(worst: Excess?, job: Job, move: Move, count: Int) -> Bool {
  (if worst is some(excess) {
    any at in 0..count {
      any bite: Bite {
        job.takes_too_much(move, at, bite) and bite.before - bite.after == excess.depth
      }
    }
  })
    and every at in 0..count {
      every bite: Bite {
        if job.takes_too_much(move, at, bite) {
          worst is some(excess) and bite.before - bite.after <= excess.depth
        }
      }
    }
}

spec fn is_shaving_of(shaving: Shaving, cell: Int, before: Board, after: Board) -> Bool {
  shaving.column == before.grid.column_of(cell)
    and shaving.row == before.grid.row_of(cell)
    and shaving.before == before.height(cell)
    and shaving.after == after.height(cell)
    and shaving.after < shaving.before
}

spec fn cell_of(shaving: Shaving, board: Board) -> Int {
  shaving.row * board.grid.columns + shaving.column
}

spec fn are_shavings(shavings: [Shaving], before: Board, after: Board) -> Bool {
  before.grid == after.grid
    and (every shaving in shavings {
      0 <= cell_of(shaving, before) < before.grid.cell_count()
        and is_shaving_of(shaving, cell_of(shaving, before), before, after)
    })
    and every cell in 0..before.grid.cell_count() {
      after.height(cell) == before.height(cell)
        or any shaving in shavings { is_shaving_of(shaving, cell, before, after) }
    }
}

proof fn shavings_are_taken(
  job: Job,
  move: Move,
  at: Int,
  before: Board,
  after: Board,
  shavings: [Shaving],
) {
  require 0 <= at < move.strokes.size and are_shavings(shavings, before, after)
  require is_carved(before, job, move.strokes[..at])
    and is_carved(after, job, move.strokes[..at + 1])
  claim job.takes_just(move, at, shavings)
}

proof fn faults_add_up(job: Job, move: Move, earlier: [Finding], faults: [Finding]) {
  require every line: Int {
    every kind: Kind {
      rules.is_listed(earlier, line, kind) == job.has_fault(line, kind)
    }
  }

  require every finding in faults { finding.line == move.line }
  require every kind: Kind {
    rules.is_listed(faults, move.line, kind) == job.next_has_fault(move, kind)
  }

  claim every line: Int {
    every kind: Kind {
      rules.is_listed(earlier + faults, line, kind) == job.then(move).has_fault(line, kind)
    }
  }

  prove every at in 0..=job.moves.size { job.then(move).before(at) == job.before(at) }
}

spec fn has_setup(history: History, setup: Setup) -> Bool {
  history.grid == setup.grid
    and history.board == setup.board
    and every cell, is_held in history.wood.is_held { is_held == setup.holds(cell) }
}

spec fn has_visits(history: History, job: Job) -> Bool {
  every line: Int {
    (if job.leaves_after(line) { history.has_left_since(line) })
      and if job.returns_after(line) { history.has_returned_since(line) }
  }
}

// The places and the meeting with wood that the history has kept are on the job's path.
spec fn is_on_path(history: History, job: Job) -> Bool {
  (every place: rules.Place {
    if history.passes(place) { job.passes(place) }
  }) and if history.last_wood_at is some(met) { job.meets_wood(met) }
}

// After each line, the history has wood just where the job's heights do.
spec fn is_recorded(history: History, job: Job) -> Bool {
  has_setup(history, job.setup)
    and (history.line() == 0 or any move in job.moves { move.line == history.line() })
    and history.last_working_line() == job.last_working_line()
    and has_visits(history, job)
    and identical(history.travel(), job.travel())
    and is_on_path(history, job)
    and every cell in 0..history.grid.cell_count() {
      every line: Int {
        history.has_wood(cell, line) == (job.up_to(line).height(cell) > 0)
      }
    }
}

// The same, partway through the job's next move.
spec fn is_recording(history: History, job: Job, move: Move, strokes: [Stroke]) -> Bool {
  has_setup(history, job.setup)
    and job.is_before(move.line)
    and has_visits(history, job)
    and identical(history.travel(), rules.travel_after(job.travel(), strokes))
    and is_on_path(history, job.then(move))
    and (every line: Int {
      (if line < move.line and (move.is_after_change or job.rises_clear(strokes)) {
        history.has_left_since(line)
      })
        and if job.has_left_before(move, line) and job.is_work(strokes) {
          history.has_returned_since(line)
        }
    })
    and (history.line() == 0
      or history.line() == move.line
      or any other in job.moves { other.line == history.line() })
    and history.last_working_line()
      == (if job.is_work(strokes) { move.line } else { job.last_working_line() })
    and every cell in 0..history.grid.cell_count() {
      every line: Int {
        history.has_wood(cell, line)
          == if line < move.line {
            job.up_to(line).height(cell) > 0
          } else {
            rules.carved(job.height(cell), strokes, history.grid, cell) > 0
          }
      }
    }
}

proof fn recording_starts(history: History, job: Job, move: Move) {
  require is_recorded(history, job) and job.is_before(move.line)
  require every line: Int {
    if move.is_after_change { history.has_left_since(line) }
  }

  claim is_recording(history, job, move, [])

  prove every at in 0..=job.moves.size { job.then(move).before(at) == job.before(at) }
  prove every line: Int {
    if line >= move.line { job.up_to(line) == job }
  }
}

proof fn stroke_is_recorded(
  earlier: History,
  history: History,
  job: Job,
  move: Move,
  at: Int,
  before: Board,
  after: Board,
  shavings: [Shaving],
) {
  require 0 <= at < move.strokes.size and are_shavings(shavings, before, after)
  require is_carved(before, job, move.strokes[..at])
    and is_carved(after, job, move.strokes[..at + 1])
  require is_recording(earlier, job, move, move.strokes[..at])
  require has_setup(history, job.setup)
    and history.line() == move.line
    and history.follows(earlier, shavings)
  require history.counts_visits(earlier, move.strokes[at])
  require history.measures(earlier, move.tool, move.strokes[at], shavings)
  require history.last_working_line()
    == if collisions.hits(move.strokes[at], history.board) {
      move.line
    } else {
      earlier.last_working_line()
    }

  claim is_recording(history, job, move, move.strokes[..at + 1])

  stroke_is_on_path(earlier, history, job, move, at, shavings)
  prove every cell in 0..after.grid.cell_count() {
    cuts_through(shavings, after.grid, cell)
      == (before.height(cell) > 0 and after.height(cell) == 0)
  }
}

proof fn stroke_is_on_path(
  earlier: History,
  history: History,
  job: Job,
  move: Move,
  at: Int,
  shavings: [Shaving],
) {
  require 0 <= at < move.strokes.size
    and history.line() == move.line
    and history.grid == job.setup.grid
  require every shaving in shavings { job.takes(move, at, shaving) }
  require identical(earlier.travel(), rules.travel_after(job.travel(), move.strokes[..at]))
  require is_on_path(earlier, job.then(move))
    and history.measures(earlier, move.tool, move.strokes[at], shavings)
  claim identical(history.travel(), rules.travel_after(job.travel(), move.strokes[..at + 1]))
  claim is_on_path(history, job.then(move))

  prove job.then(move).before(job.moves.size) == job
}

proof fn move_is_recorded(history: History, job: Job, move: Move) {
  require is_recording(history, job, move, move.strokes)
  claim is_recorded(history, job.then(move))

  prove every at in 0..=job.moves.size { job.then(move).before(at) == job.before(at) }
  prove job.then(move).before(job.moves.size) == job
  prove every line: Int {
    job.then(move).up_to(line) == if line < move.line { job.up_to(line) } else { job.then(move) }
  }
}

proof fn history_is_the_jobs(history: History, job: Job) {
  require is_recorded(history, job)
  claim every cell in 0..history.grid.cell_count() {
    every line: Int {
      history.frees(cell, line) == job.frees(cell, line)
        and history.has_square(cell, line) == job.up_to(line).has_square(cell)
        and history.has_strip(cell, line) == job.up_to(line).has_strip(cell)
    }
  } by {
    holds_alike(history, job, cell, line)
    strips_alike(history, job, cell, line)
    if line < 0 { prove job.up_to(line - 1) == job.up_to(line) }
  }
}

proof fn holds_alike(history: History, job: Job, cell: Int, line: Int) {
  require is_recorded(history, job)
  claim history.is_held(cell, line) == job.up_to(line).is_held(cell)

  prove every route: holding.Route {
    holding.is_route(history.wood, route.cells, cell, history.tick_after(line))
      == job.up_to(line).is_route(route.cells, cell)
  }
}

proof fn strips_alike(history: History, job: Job, cell: Int, line: Int) {
  require is_recorded(history, job)
  claim history.has_strip(cell, line) == job.up_to(line).has_strip(cell)

  prove every route: holding.Route {
    pieces.is_strip(history.wood, history.grid, route.cells, cell, history.tick_after(line))
      == job.up_to(line).is_strip(route.cells, cell)
  }
}
