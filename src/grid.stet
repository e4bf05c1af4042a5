// How the board is divided into square cells. A cell stands for the wood at its center.
import ./path { Area, Coordinate, max_length }
import ./sweep { Spot }

// This many cells take about 4 GB to check.
pub const max_cells = 250_000_000

pub type CellSize = Int where 1 <= it <= max_length
pub type CellCount = Int where 1 <= it <= max_cells

// In the code, a `cell` is always a cell's number, from `number_of`. Its column and row are its
// address.
pub type Address = (u32, u32)

pub data Grid { columns: CellCount, rows: CellCount, cell_size: CellSize }
  where columns * rows <= max_cells
    and columns * cell_size <= max_length
    and rows * cell_size <= max_length

// The column or row whose center is here, along X or along Y.
pub spec fn center_of(index: Int, cell_size: Int) -> Int { index * cell_size + cell_size / 2 }

pub fn Grid.center(self, column: Int, row: Int) -> Spot {
  require 0 <= column < @columns and 0 <= row < @rows
  claim never panics
  claim result.x == center_of(column, @cell_size) and result.y == center_of(row, @cell_size)

  Spot { x: column * @cell_size + @cell_size / 2, y: row * @cell_size + @cell_size / 2 }
}

// The columns whose centers are from `low` to `high`, as the first one and the one after the last.
pub fn Grid.columns_between(self, low: Int, high: Int) -> (Size, Size) {
  indexes_between(low, high, @cell_size, @columns)
}

pub fn Grid.rows_between(self, low: Int, high: Int) -> (Size, Size) {
  indexes_between(low, high, @cell_size, @rows)
}

// Cells are numbered row by row, from the front left.
pub fn Grid.number_of(self, column: Int, row: Int) -> Int {
  claim if 0 <= column < @columns and 0 <= row < @rows {
    0 <= result < @cell_count() and @column_of(result) == column and @row_of(result) == row
  }

  row * @columns + column
}

pub spec fn Grid.has_address(self, address: Address) -> Bool {
  address.0 < @columns and address.1 < @rows
}

pub spec fn Grid.cell_count(self) -> Int { @columns * @rows }
pub spec fn Grid.column_of(self, cell: Int) -> Int { cell % @columns }
pub spec fn Grid.row_of(self, cell: Int) -> Int { cell / @columns }

pub spec fn Grid.spot_of(self, cell: Int) -> Spot {
  claim if 0 <= cell < @cell_count() {
    0 <= @column_of(cell) < @columns and 0 <= @row_of(cell) < @rows
  }

  if 0 <= cell < @cell_count() {
    @center(@column_of(cell), @row_of(cell))
  } else {
    Spot { x: 0, y: 0 }
  }
}

// The cell's center is in the area, or on its edge.
pub spec fn Grid.is_in(self, cell: Int, area: Area) -> Bool {
  area.left <= center_of(@column_of(cell), @cell_size) <= area.right
    and area.front <= center_of(@row_of(cell), @cell_size) <= area.back
}

// The longer side of the box around these two cells.
pub spec fn Grid.span(self, a: Int, b: Int) -> Int {
  x = center_of(@column_of(a), @cell_size) - center_of(@column_of(b), @cell_size)
  y = center_of(@row_of(a), @cell_size) - center_of(@row_of(b), @cell_size)
  max(x.abs(), y.abs()) + @cell_size
}

pub fn Grid.area_of(self, cell: Size) -> Area {
  claim @is_in(cell, result)

  (left, front) = (cell % @columns * @cell_size, cell / @columns * @cell_size)
  Area { left, right: left + @cell_size, front, back: front + @cell_size }
}

pub fn Grid.has_cells_in(self, area: Area) -> Bool {
  claim if result {
    any cell in 0..@cell_count() { @is_in(cell, area) }
  }

  (columns, rows) = (@columns_between(area.left, area.right), @rows_between(area.front, area.back))
  prove if columns.0 < columns.1 and rows.0 < rows.1 { @is_in(@number_of(columns.0, rows.0), area) }
  columns.0 < columns.1 and rows.0 < rows.1
}

fn indexes_between(low: Int, high: Int, cell_size: CellSize, count: CellCount) -> (Size, Size) {
  claim result.0 <= result.1 <= count
  claim every index in 0..count {
    (result.0 <= index < result.1) == (low <= center_of(index, cell_size) <= high)
  }

  first = (low - cell_size / 2).ceil_div(cell_size).clamp(0, count)
  end = ((high - cell_size / 2).floor_div(cell_size) + 1).clamp(first, count)
  (first, end)
}

test "a range includes the centers at its ends, and stops at the board's edges" {
  grid = Grid { columns: 10, rows: 4, cell_size: 100 }
  expect grid.columns_between(150, 350) == (1, 4)
  expect grid.columns_between(151, 349) == (2, 3)
  expect grid.rows_between(-900, 900) == (0, 4)
  expect grid.rows_between(351, 900) == (4, 4)
}
