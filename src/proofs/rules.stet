// Why no wood grows back over a whole job, why a bite's top only sinks, and why a board starts as
// one held piece.
part of rules

proof fn height_up_to(job: Job, cell: Int, line: Int) {
  require job.moves.size > 0

  spec last = job.moves[job.moves.size - 1]
  spec before = job.before(job.moves.size - 1).up_to(line).height(cell)
  claim job.up_to(line).height(cell)
    == if last.line <= line { carved(before, last.strokes, job.setup.grid, cell) } else { before }
}

proof fn carving_keeps_order(low: Int, high: Int, strokes: [Stroke], grid: Grid, cell: Int) {
  claim if low <= high {
    carved(low, strokes, grid, cell) <= carved(high, strokes, grid, cell)
  }
}

proof fn top_sinks(job: Job, address: Address, earlier: Int) {
  require 0 <= earlier <= job.moves.size
  claim job.height(address.1 * job.setup.grid.columns + address.0)
    <= job.top(address)
    <= job.before(earlier).top(address)
  decreases job.moves.size

  if job.moves.last() is some(last) {
    before = job.before(job.moves.size - 1)
    top_sinks(before, address, min(earlier, before.moves.size))
    top_sinks_in_move(before, last, address, 0, last.strokes.size)
  }
}

proof fn top_sinks_in_move(job: Job, move: Move, address: Address, earlier: Int, count: Int) {
  require 0 <= earlier <= count <= move.strokes.size
  require job.height(address.1 * job.setup.grid.columns + address.0) <= job.top(address)
  claim job.height_after(move, count, address)
    <= job.top_after(move, count, address, job.top(address))
    <= job.top_after(move, earlier, address, job.top(address))
  decreases count

  if count > 0 {
    top_sinks_in_move(job, move, address, min(earlier, count - 1), count - 1)
  }
}

proof fn stays_ahead(
  first: Stroke,
  second: Stroke,
  spot: Spot,
  x: Int,
  y: Int,
  steps: Int,
  more_steps: Int,
) {
  require first.to == second.from and steps > 0 and more_steps > 0
  require first.to.x - first.from.x == steps * x and first.to.y - first.from.y == steps * y
  require second.to.x - second.from.x == more_steps * x
    and second.to.y - second.from.y == more_steps * y
  claim if ahead(second, second.from, spot) > 0 {
    ahead(first, first.from, spot) >= ahead(first, first.to, spot) > 0
  }

  along = (spot.x - first.to.x) * x + (spot.y - first.to.y) * y
  prove ahead(second, second.from, spot) == more_steps * along
  prove ahead(first, first.to, spot) == steps * along
}

proof fn uncut_board_is_held(job: Job, cell: Int) {
  require job.moves.is_empty() and job.setup.holds_a_cell()
  claim if job.has_wood(cell) { job.is_held(cell) }

  prove every held in 0..job.setup.grid.cell_count() {
    if job.setup.holds(held) { job.is_held(0) }
  } by {
    route_holds(job, Route { cells: [held] }, held)
    joins_first_cell(job, held)
  }

  if job.has_wood(cell) { joins_first_cell(job, cell) }
}

// From any cell, go to the front row and then to the left.
proof fn joins_first_cell(job: Job, cell: Int) {
  require job.moves.is_empty() and 0 <= cell < job.setup.grid.cell_count()
  claim job.is_held(cell) == job.is_held(0)
  decreases cell

  if cell > 0 {
    columns = job.setup.grid.columns
    next = if cell >= columns { cell - columns } else { cell - 1 }
    joins_first_cell(job, next)
    holds_neighbor(job, cell, next)
    holds_neighbor(job, next, cell)
  }
}

proof fn holds_neighbor(job: Job, cell: Int, next: Int) {
  require job.has_wood(next) and holding.are_neighbors(cell, next, job.setup.grid.columns)
  claim if job.is_held(cell) { job.is_held(next) }

  prove every route: Route {
    if job.is_route(route.cells, cell) { job.is_held(next) }
  } by {
    route_holds(job, Route { cells: route.cells + [next] }, next)
  }
}

proof fn route_holds(job: Job, route: Route, cell: Int) {
  require job.is_route(route.cells, cell)
  claim job.is_held(cell)
}
