// Why a long strip is gathered whole, and why long bounds have far-off cells in them.
part of pieces

// These neighbors lose their hold at the same tick, and both still have wood.
spec fn are_freed_together(wood: Wood, until: [Tick], a: Int, b: Int) -> Bool {
  until.size == wood.gone_at.size
    and 0 <= a < until.size
    and 0 <= b < until.size
    and holding.are_neighbors(a, b, wood.columns)
    and until[a] == until[b]
    and until[a] < wood.gone_at[a]
    and until[b] < wood.gone_at[b]
}

// No piece is only partly listed.
spec fn has_whole_pieces(is_listed: [Bool], wood: Wood, until: [Tick]) -> Bool {
  every a in 0..is_listed.size {
    every b in 0..is_listed.size {
      if is_listed[a] and are_freed_together(wood, until, a, b) { is_listed[b] }
    }
  }
}

// The whole cell is within the bounds, and not just its center.
spec fn surrounds(bounds: Area?, grid: Grid, cell: Int) -> Bool {
  (left, front) = (grid.column_of(cell) * grid.cell_size, grid.row_of(cell) * grid.cell_size)
  bounds is some(area)
    and area.left <= left
    and left + grid.cell_size <= area.right
    and area.front <= front
    and front + grid.cell_size <= area.back
}

// Each side of the bounds is that of one of the piece's cells.
spec fn is_tight(piece: Piece, wood: Wood, until: [Tick], grid: Grid) -> Bool {
  area = piece.bounds else return true
  size = grid.cell_size
  (any cell in 0..until.size {
    has_cell(piece, wood, until, grid, cell) and area.left == grid.column_of(cell) * size
  })
    and (any cell in 0..until.size {
      has_cell(piece, wood, until, grid, cell) and area.right == grid.column_of(cell) * size + size
    })
    and (any cell in 0..until.size {
      has_cell(piece, wood, until, grid, cell) and area.front == grid.row_of(cell) * size
    })
    and (any cell in 0..until.size {
      has_cell(piece, wood, until, grid, cell) and area.back == grid.row_of(cell) * size + size
    })
}

proof fn strip_is_long(
  wood: Wood,
  grid: Grid,
  until: [Tick],
  before: [Bool],
  after: [Bool],
  bounds: Area?,
  cell: Int,
  tick: Int,
) {
  require are_settled(wood, until) and before.size == until.size and after.size == until.size
  require has_whole_pieces(before, wood, until) and has_whole_pieces(after, wood, until)
  require every other in 0..until.size {
    if after[other] != before[other] and tick < wood.gone_at[other] {
      surrounds(bounds, grid, other)
    }
  }

  require 0 <= cell < until.size and after[cell] != before[cell] and until[cell] <= tick
  require has_strip(wood, grid, cell, tick)
  claim encloses(bounds, grid, cell) and bounds is some(area) and is_long(area)

  prove every route: Route {
    if is_strip(wood, grid, route.cells, cell, tick) {
      encloses(bounds, grid, cell) and bounds is some(area) and is_long(area)
    }
  } by {
    strip_is_one_piece(wood, grid, until, before, route.cells, tick, route.cells.size - 1)
    strip_is_one_piece(wood, grid, until, after, route.cells, tick, route.cells.size - 1)
  }
}

proof fn strip_is_one_piece(
  wood: Wood,
  grid: Grid,
  until: [Tick],
  is_listed: [Bool],
  cells: [Int],
  tick: Int,
  at: Int,
) {
  require are_settled(wood, until)
    and is_listed.size == until.size
    and has_whole_pieces(is_listed, wood, until)
  require 0 <= at < cells.size
    and is_strip(wood, grid, cells, cells[0], tick)
    and until[cells[0]] <= tick
  claim until[cells[at]] == until[cells[0]] and is_listed[cells[at]] == is_listed[cells[0]]
  decreases at

  if at > 0 {
    strip_is_one_piece(wood, grid, until, is_listed, cells, tick, at - 1)
    prove holding.is_settled(wood, until, cells[at - 1])
      and holding.is_settled(wood, until, cells[at])
  }
}
