// Groups the cells that lose their hold into pieces.
import ./grid { Grid }
import ./holding { Tick, Wood }
import ./path { Area }

// `bounds` is none for a speck, which is nowhere two cells by two.
pub data Piece { loose_at: Tick, bounds: Area? }

// Each piece is listed once, even if it's cut up later. The earliest comes first. A piece is
// measured at `end_of_line` of the tick that frees it, since the rest of that line still trims it.
pub fn loose_pieces(wood: Wood, grid: Grid, end_of_line: fn(Tick) -> Tick) -> List<Piece> {
  until = holding.held_until(wood)
  var is_listed = List.filled(until.size, false), pieces = List<Piece>()
  for cell, tick in until {
    if not is_listed[cell] and is_freed_at(wood, until, cell, tick) {
      bounds = gather(wood, grid, until, cell, end_of_line(tick), edit is_listed)
      pieces.push(Piece { loose_at: tick, bounds })
    }
  }

  pieces.sort_by(piece => piece.loose_at)
  pieces
}

// Whether the cell loses its hold at this tick, and still has wood.
fn is_freed_at(wood: Wood, until: [Tick], cell: Size, tick: Tick) -> Bool {
  until[cell] == tick and tick < wood.gone_at[cell]
}

// Marks all of the piece that has the cell `first`, and returns its bounds at `measured_at`.
fn gather(
  wood: Wood,
  grid: Grid,
  until: [Tick],
  first: Size,
  measured_at: Tick,
  edit is_listed: [Bool],
) -> Area? {
  var bounds: Area? = none, is_speck = true, waiting: List<u32> = [u32(first)]
  is_listed[first] = true
  while waiting.pop() is some(cell) {
    if measured_at < wood.gone_at[cell] {
      area = grid.area_of(cell)
      bounds = area.around(bounds else area)
      if is_speck and starts_square(wood, cell, measured_at) { is_speck = false }
    }

    for next in holding.neighbors(wood, cell) {
      if is_listed[next] or not is_freed_at(wood, until, next, until[first]) { continue }
      is_listed[next] = true
      waiting.push(u32(next))
    }
  }

  if is_speck { none } else { bounds }
}

// Whether the three cells to the right of this one and behind it all have wood at this tick.
fn starts_square(wood: Wood, cell: Size, tick: Tick) -> Bool {
  behind = cell + wood.columns
  (cell + 1) % wood.columns != 0
    and behind + 1 < wood.gone_at.size
    and [cell + 1, behind, behind + 1].all(other => tick < wood.gone_at[other])
}
