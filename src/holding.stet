// Finds how long each cell stays connected to a held area.
//
// Wood never grows back, so one search at the end answers that for every moment of the job. A route
// lasts until the first of its cells is cut through, and a cell is held as long as its best route.
import ./grid { CellCount, max_cells }

part proofs/holding

// A moment of the job. The board is whole at tick 0.
pub type Tick = u32
pub const forever: Tick = 0xffff_ffff

// The board's cells, row by row. A cell has wood at every tick before its `gone_at`.
pub data Wood { columns: CellCount, gone_at: List<Tick>, is_held: List<Bool> }
  where gone_at.size == is_held.size and gone_at.size <= max_cells

// Two cells share a side. Wood that only meets at a corner isn't joined.
pub spec fn are_neighbors(a: Int, b: Int, columns: CellCount) -> Bool {
  (a - b).abs() == columns or ((a - b).abs() == 1 and max(a, b) % columns != 0)
}

pub spec data Route { cells: List<Int> }

// These cells all have wood at this tick, and lead from a held cell, side by side, to `cell`.
pub spec fn is_route(wood: Wood, cells: [Int], cell: Int, tick: Int) -> Bool {
  cells.size > 0
    and (every step in cells { 0 <= step < wood.gone_at.size and tick < wood.gone_at[step] })
    and wood.is_held[cells[0]]
    and (every at in 1..cells.size { are_neighbors(cells[at - 1], cells[at], wood.columns) })
    and cells[cells.size - 1] == cell
}

pub spec fn is_connected(wood: Wood, cell: Int, tick: Int) -> Bool {
  opaque
  any route: Route { is_route(wood, route.cells, cell, tick) }
}

// No neighbor of this cell could last longer by a route through it.
pub spec fn is_settled(wood: Wood, until: [Tick], cell: Int) -> Bool {
  0 <= cell < until.size and until.size == wood.gone_at.size and every next in 0..until.size {
    if are_neighbors(cell, next, wood.columns) {
      until[next] >= min(until[cell], wood.gone_at[next])
    }
  }
}

// For each cell, the first tick at which no remaining wood connects it to a held area.
pub fn held_until(wood: Wood) -> List<Tick> {
  claim result.size == wood.gone_at.size
  claim every cell in 0..result.size { is_settled(wood, result, cell) }
  claim every cell in 0..result.size {
    every tick: Tick { (tick < result[cell]) == is_connected(wood, cell, tick) }
  } by {
    labels_are_exact(wood, result, cell, tick)
  }

  var until = List.filled(wood.gone_at.size, Tick(0)), frontier = Frontier {}
  for cell in 0..until.size {
    if wood.is_held[cell] {
      proof route_starts(wood, cell)
      until[cell] = wood.gone_at[cell]
      frontier.push(cell, until[cell])
    }
  }

  loop {
    invariant every other in 0..until.size { frontier.has(other) or is_settled(wood, until, other) }

    cell = frontier.pop() else break
    for next in neighbors(wood, cell) { offer(wood, cell, next, edit until, edit frontier) }
  }

  until
}

// The cells on a cell's four sides. The cell itself stands in for any that's off the board.
pub fn neighbors(wood: Wood, cell: Size) -> [Size; 4] {
  require cell < wood.gone_at.size
  claim every next in result {
    next < wood.gone_at.size and (next == cell or are_neighbors(cell, next, wood.columns))
  }

  claim every next in 0..wood.gone_at.size {
    if are_neighbors(cell, next, wood.columns) {
      next == result[0] or next == result[1] or next == result[2] or next == result[3]
    }
  }

  size = wood.gone_at.size
  [
    if cell >= wood.columns { cell - wood.columns } else { cell },
    if cell + wood.columns < size { cell + wood.columns } else { cell },
    if cell % wood.columns != 0 { cell - 1 } else { cell },
    if (cell + 1) % wood.columns != 0 and cell + 1 < size { cell + 1 } else { cell },
  ]
}

// Has `next` take the route through `cell`, if that lasts longer than the one that it has.
fn offer(wood: Wood, cell: Size, next: Size, edit until: [Tick], edit frontier: Frontier) {
  require until.size == wood.gone_at.size and cell < until.size and next < until.size
  proved require next == cell or are_neighbors(cell, next, wood.columns)
  proved require is_justified(wood, until)
  claim is_justified(wood, until)
  claim until[cell] == (old until)[cell] and until[next] >= min(until[cell], wood.gone_at[next])
  claim every other in 0..until.size {
    until[other] == (old until)[other]
      or (until[other] > (old until)[other] and frontier.has(other))
  }

  claim every other in 0..until.size {
    if (old frontier).has(other) { frontier.has(other) }
  }

  lasts = min(until[cell], wood.gone_at[next])
  if lasts <= until[next] { return }
  proof route_extends(wood, cell, until[cell] - 1, next, lasts - 1)
  until[next] = lasts
  frontier.push(next, lasts)
}

// The cells whose neighbors are still to be visited. Any order gives the right answer, but taking
// the longest held first visits each cell once. Most cells tie with the last, and skip the heap.
type Frontier { level: Tick = forever, at_level: List<u32> = [], later: Heap<Waiting> = Heap() }

data Waiting { cell: u32, until: Tick }

fn lasts_longer(a: Waiting, b: Waiting) -> Bool { a.until > b.until }

spec fn Frontier.has(self, cell: Int) -> Bool {
  @at_level.any(each => each == cell) or @later.items().any(waiting => waiting.cell == cell)
}

fn Frontier.push(edit self, cell: Size, until: Tick) {
  claim @has(cell)
  claim every other: Size {
    if (old self).has(other) { @has(other) }
  }

  if until == @level {
    @at_level.push(u32(cell))
  } else {
    @later.push(Waiting { cell: u32(cell), until }, lasts_longer)
  }
}

fn Frontier.pop(edit self) -> Size? {
  claim every other: Size {
    if (old self).has(other) { result is some(cell) and (other == cell or @has(other)) }
  }

  if @at_level.pop() is some(cell) { return cell }
  waiting = try @later.pop(lasts_longer)
  @level = waiting.until
  waiting.cell
}
