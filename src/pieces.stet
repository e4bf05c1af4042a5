// Groups the cells that lose their hold into pieces.
import ./grid { Grid }
import ./holding { Route, Tick, Wood }
import ./path { Area }

part proofs/pieces

// A grid breaks a sharp tip into specks that real wood wouldn't shed. Anything longer is real.
pub const max_speck_length = 25_000

// `bounds` is none for a speck, which is short and nowhere two cells by two at `measured_at`.
pub data Piece { loose_at: Tick, measured_at: Tick, bounds: Area? }

// This cell and the three to its right and behind it all have wood at this tick.
pub spec fn is_square(wood: Wood, cell: Int, tick: Int) -> Bool {
  0 <= cell
    and (cell + 1) % wood.columns != 0
    and cell + wood.columns + 1 < wood.gone_at.size
    and tick < wood.gone_at[cell]
    and tick < wood.gone_at[cell + 1]
    and tick < wood.gone_at[cell + wood.columns]
    and tick < wood.gone_at[cell + wood.columns + 1]
}

// These cells all have wood at this tick, and lead from `cell`, side by side, to one that's far
// off.
pub spec fn is_strip(wood: Wood, grid: Grid, cells: [Int], cell: Int, tick: Int) -> Bool {
  cells.size > 0
    and (every step in cells { 0 <= step < wood.gone_at.size and tick < wood.gone_at[step] })
    and cells[0] == cell
    and (every at in 1..cells.size {
      holding.are_neighbors(cells[at - 1], cells[at], wood.columns)
    })
    and grid.span(cell, cells[cells.size - 1]) > max_speck_length
}

pub spec fn has_strip(wood: Wood, grid: Grid, cell: Int, tick: Int) -> Bool {
  opaque
  any route: Route { is_strip(wood, grid, route.cells, cell, tick) }
}

pub spec fn encloses(bounds: Area?, grid: Grid, cell: Int) -> Bool {
  bounds is some(area) and grid.is_in(cell, area)
}

// No cell is held longer than a neighbor that still has wood, so joined wood comes loose together.
pub spec fn are_settled(wood: Wood, until: [Tick]) -> Bool {
  until.size == wood.gone_at.size
    and every cell in 0..until.size { holding.is_settled(wood, until, cell) }
}

// Each piece is listed once, even if it's cut up later. The earliest comes first. A piece is
// measured at `end_of_line` of the tick that frees it, since the rest of that line still trims it.
pub fn loose_pieces(
  wood: Wood,
  until: [Tick],
  grid: Grid,
  end_of_line: fn(Tick) -> Tick,
) -> List<Piece> {
  proved require until.size == wood.gone_at.size and are_settled(wood, until)
  claim every piece in result { piece.measured_at == end_of_line(piece.loose_at) }

  // All wood that loses its hold is listed, and a square or a strip of it is never passed off as a
  // speck.
  claim every cell in 0..until.size {
    if until[cell] < wood.gone_at[cell] {
      any piece in result { accounts_for(piece, wood, until, grid, cell) }
    }
  }

  // No piece is made up.
  claim every piece in result { is_real(piece, wood, until, grid) }

  var is_listed = List.filled(until.size, false), pieces = List<Piece>()
  for cell, tick in until {
    // Each piece is listed in one go, so its bounds are those of all of it.
    invariant has_whole_pieces(is_listed, wood, until)

    // Every loose cell so far is listed.
    invariant every other in 0..cell { is_listed[other] or until[other] >= wood.gone_at[other] }
    invariant every other in 0..until.size {
      if is_listed[other] {
        any piece in pieces { accounts_for(piece, wood, until, grid, other) }
      }
    }

    if not is_listed[cell] and is_freed_at(wood, until, cell, tick) {
      measured_at = end_of_line(tick)
      bounds = gather(wood, grid, until, cell, measured_at, edit is_listed)
      pieces.push(Piece { loose_at: tick, measured_at, bounds })
    }
  }

  pieces.sort_by(piece => piece.loose_at)
  pieces
}

// The piece comes loose when the cell does, and has bounds around it if it starts a square or a
// strip.
pub spec fn accounts_for(piece: Piece, wood: Wood, until: [Tick], grid: Grid, cell: Int) -> Bool {
  until.get(cell) == piece.loose_at
    and if is_square(wood, cell, piece.measured_at)
        or (piece.loose_at <= piece.measured_at
          and has_strip(wood, grid, cell, piece.measured_at)) {
            encloses(piece.bounds, grid, cell)
          }
}

// Some wood loses its hold at the piece's tick, and any bounds have more than a speck of it in
// them.
pub spec fn is_real(piece: Piece, wood: Wood, until: [Tick], grid: Grid) -> Bool {
  any cell in 0..wood.gone_at.size {
    until.get(cell) == piece.loose_at
      and piece.loose_at < wood.gone_at[cell]
      and (piece.bounds is none
        or has_far_cells(piece, wood, until, grid)
        or (is_square(wood, cell, piece.measured_at) and encloses(piece.bounds, grid, cell)))
  }
}

// The cell loses its hold at the piece's tick, and is within its bounds when it's measured.
pub spec fn has_cell(piece: Piece, wood: Wood, until: [Tick], grid: Grid, cell: Int) -> Bool {
  0 <= cell < wood.gone_at.size
    and until.get(cell) == piece.loose_at
    and max(piece.loose_at, piece.measured_at) < wood.gone_at[cell]
    and encloses(piece.bounds, grid, cell)
}

pub spec fn has_far_cells(piece: Piece, wood: Wood, until: [Tick], grid: Grid) -> Bool {
  any cell in 0..wood.gone_at.size {
    any other in 0..wood.gone_at.size {
      has_cell(piece, wood, until, grid, cell)
        and has_cell(piece, wood, until, grid, other)
        and grid.span(cell, other) > max_speck_length
    }
  }
}

// Whether the cell loses its hold at this tick, and still has wood.
fn is_freed_at(wood: Wood, until: [Tick], cell: Size, tick: Tick) -> Bool {
  until[cell] == tick and tick < wood.gone_at[cell]
}

// Marks all of the piece that has the cell `first`, and returns its bounds at `measured_at`.
fn gather(
  wood: Wood,
  grid: Grid,
  until: [Tick],
  first: Size,
  measured_at: Tick,
  edit is_listed: [Bool],
) -> Area? {
  proved require first < until.size == wood.gone_at.size and is_listed.size == until.size
  proved require until[first] < wood.gone_at[first] and not is_listed[first]
  proved require are_settled(wood, until) and has_whole_pieces(is_listed, wood, until)
  spec piece = Piece { loose_at: until[first], measured_at, bounds: result }
  claim is_listed[first] and is_real(piece, wood, until, grid)
  claim has_whole_pieces(is_listed, wood, until)
  claim every cell in 0..until.size {
    is_listed[cell] == (old is_listed)[cell]
      or (is_listed[cell] and accounts_for(piece, wood, until, grid, cell))
  }

  var bounds: Area? = none, has_square = false, waiting: List<u32> = [u32(first)]
  spec var square = 0
  is_listed[first] = true
  while waiting.pop() is some(cell) {
    invariant every next in waiting {
      next < until.size and until[next] == until[first] and until[next] < wood.gone_at[next]
    }

    // A neighbor is only left unlisted while the cell beside it is waiting.
    invariant every other in 0..until.size {
      every next in 0..until.size {
        if is_listed[other] and are_freed_together(wood, until, other, next) {
          is_listed[next] or waiting.any(each => each == other)
        }
      }
    }

    // The bounds go around each cell that has been visited, and each of their sides touches one.
    invariant every other in 0..until.size {
      if is_listed[other] != (old is_listed)[other] and measured_at < wood.gone_at[other] {
        waiting.any(next => next == other) or surrounds(bounds, grid, other)
      }
    }

    invariant is_tight(Piece { loose_at: until[first], measured_at, bounds }, wood, until, grid)

    invariant not has_square
      or (0 <= square < until.size
        and until[square] == until[first]
        and until[square] < wood.gone_at[square]
        and is_square(wood, square, measured_at)
        and encloses(bounds, grid, square))
    invariant every other in 0..until.size {
      is_listed[other] == (old is_listed)[other]
        or (is_listed[other]
          and until[other] == until[first]
          and (waiting.any(next => next == other)
            or not is_square(wood, other, measured_at)
            or (has_square and encloses(bounds, grid, other))))
    }

    if measured_at < wood.gone_at[cell] {
      area = grid.area_of(cell)
      bounds = area.around(bounds else area)
      if not has_square and starts_square(wood, cell, measured_at) {
        has_square = true
        spec square = cell
      }
    }

    sides = holding.neighbors(wood, cell)
    for side, next in sides {
      invariant every done in 0..side {
        is_listed[sides[done]] or not are_freed_together(wood, until, cell, sides[done])
      }

      if is_listed[next] or not is_freed_at(wood, until, next, until[first]) { continue }
      is_listed[next] = true
      waiting.push(u32(next))
    }
  }

  prove every other in 0..until.size {
    if is_listed[other] != (old is_listed)[other]
        and until[first] <= measured_at
        and has_strip(wood, grid, other, measured_at) {
      encloses(bounds, grid, other) and bounds is some(area) and is_long(area)
    }
  } by {
    strip_is_long(wood, grid, until, old is_listed, is_listed, bounds, other, measured_at)
  }

  if has_square or (bounds is some(area) and is_long(area)) { bounds } else { none }
}

pub fn is_long(area: Area) -> Bool {
  max(area.right - area.left, area.back - area.front) > max_speck_length
}

// Whether the three cells to the right of this one and behind it all have wood at this tick.
fn starts_square(wood: Wood, cell: Size, tick: Tick) -> Bool {
  claim if cell < wood.gone_at.size and tick < wood.gone_at[cell] {
    result == is_square(wood, cell, tick)
  }

  behind = cell + wood.columns
  (cell + 1) % wood.columns != 0
    and behind + 1 < wood.gone_at.size
    and [cell + 1, behind, behind + 1].all(other => tick < wood.gone_at[other])
}
