// Groups the cells that lose their hold into pieces.
import ./grid { Grid }
import ./holding { Tick, Wood }
import ./path { Area }

// A piece as it is at the tick when it comes loose. A speck is nowhere two cells by two.
pub data Piece { loose_at: Tick, bounds: Area, is_speck: Bool }

// Each piece is listed once, even if it's cut up later. The earliest comes first.
pub fn loose_pieces(wood: Wood, grid: Grid) -> List<Piece> {
  until = holding.held_until(wood)
  var is_listed = List.filled(until.size, false), pieces = List<Piece>()
  for cell, tick in until {
    if not is_listed[cell] and is_freed_at(wood, until, cell, tick) {
      pieces.push(gather(wood, grid, until, cell, edit is_listed))
    }
  }

  pieces.sort_by(piece => piece.loose_at)
  pieces
}

// Whether the cell loses its hold at this tick, and still has wood.
fn is_freed_at(wood: Wood, until: [Tick], cell: Size, tick: Tick) -> Bool {
  until[cell] == tick and tick < wood.gone_at[cell]
}

fn gather(wood: Wood, grid: Grid, until: [Tick], first: Size, edit is_listed: [Bool]) -> Piece {
  tick = until[first]
  var bounds = grid.area_of(first), is_speck = true, waiting: List<u32> = [u32(first)]
  is_listed[first] = true
  while waiting.pop() is some(cell) {
    bounds = bounds.around(grid.area_of(cell))
    if is_speck and starts_square(wood, cell, tick) { is_speck = false }
    for next in holding.neighbors(wood, cell) {
      if is_listed[next] or not is_freed_at(wood, until, next, tick) { continue }
      is_listed[next] = true
      waiting.push(u32(next))
    }
  }

  Piece { loose_at: tick, bounds, is_speck }
}

// Whether the three cells to the right of this one and behind it all have wood at this tick.
fn starts_square(wood: Wood, cell: Size, tick: Tick) -> Bool {
  behind = cell + wood.columns
  (cell + 1) % wood.columns != 0
    and behind + 1 < wood.gone_at.size
    and [cell + 1, behind, behind + 1].all(other => tick < wood.gone_at[other])
}
