// The wood that's left, as a height above the bed for each cell.
import ./grid { Address, Grid }
import ./path { Radius, Stroke }
import ./shapes
import ./sweep { Spot }

pub type Height = i32 where it >= 0

pub type Board {
  pub readonly grid: Grid,
  thickness: Height,
  pub readonly heights: List<List<Height>>,
}
  claim @heights.size == @grid.rows
  claim every row in @heights { row.size == @grid.columns }
  claim every row in @heights {
    every height in row { height <= @thickness }
  }

// The wood that a stroke took off one cell.
pub data Shaving { column: u32, row: u32, before: Height, after: Height }

pub fn Shaving.address(self) -> Address { (@column, @row) }

pub spec fn Shaving.is_on(self, grid: Grid) -> Bool { @column < grid.columns and @row < grid.rows }

pub fn Board.new(grid: Grid, thickness: Height) -> Board {
  claim result.grid == grid
  claim every row in result.heights {
    every height in row { height == thickness }
  }

  Board {
    grid,
    thickness,
    heights: List.filled_by(grid.rows, _ => List.filled(grid.columns, thickness)),
  }
}

pub spec fn Board.height(self, cell: Int) -> Int {
  if 0 <= cell < @grid.cell_count() {
    @heights[@grid.row_of(cell)][@grid.column_of(cell)]
  } else {
    0
  }
}

// Wood is cut down to the lowest that the cutter gets over it, and below the bed there's none to
// cut.
pub spec fn height_after(before: Int, stroke: Stroke, spot: Spot, grid: Grid) -> Int {
  if shapes.cuts_to(stroke, spot, grid.cell_size) is some(z) {
    min(before, max(z, 0))
  } else {
    before
  }
}

// Seen from above, the tip is in the box between two spots when it's `part / whole` of the way
// along.
pub spec fn passes_between(stroke: Stroke, a: Spot, b: Spot, part: Int, whole: Int) -> Bool {
  x = stroke.from.x * whole + (stroke.to.x - stroke.from.x) * part
  y = stroke.from.y * whole + (stroke.to.y - stroke.from.y) * part
  0 <= part <= whole
    and whole > 0
    and min(a.x, b.x) * whole <= x <= max(a.x, b.x) * whole
    and min(a.y, b.y) * whole <= y <= max(a.y, b.y) * whole
}

// No wood is left joined across the path of a tip that's through the board, however fine the point.
// A flat cutter's ramp is left out, since its height over a cell is worked out in floats.
pub proof fn through_cut_parts_wood(
  stroke: Stroke,
  grid: Grid,
  a: Spot,
  b: Spot,
  part: Int,
  whole: Int,
) {
  require grid.cell_size <= stroke.radius and stroke.sliver == 0
  require stroke.shape != :flat or max(stroke.from.z, stroke.to.z) <= 0
  require (a.x - b.x).abs() + (a.y - b.y).abs() == grid.cell_size
  require passes_between(stroke, a, b, part, whole) and sweep.is_at_bed(stroke, part, whole)
  claim (every before: Height { height_after(before, stroke, a, grid) == 0 })
    or every before: Height { height_after(before, stroke, b, grid) == 0 }

  // The tip is within half a cell of one of them.
  x = (a.x - stroke.from.x) * whole - (stroke.to.x - stroke.from.x) * part
  y = (a.y - stroke.from.y) * whole - (stroke.to.y - stroke.from.y) * part
  nearer = if 2 * (x.abs() + y.abs()) <= grid.cell_size * whole { a } else { b }
  point = Stroke { from: stroke.from, to: stroke.to, radius: grid.cell_size }
  sweep.half_a_radius_is_under(point, nearer, part, whole)
  sweep.half_a_radius_is_under(stroke, nearer, part, whole)

  // So a flat cutter takes that cell with its end, and any other shape with its point.
  prove sweep.covers_at_bed(point, nearer)
}

// Cuts away the wood in the stroke's path, and returns what came off.
pub fn Board.carve(edit self, stroke: Stroke) -> List<Shaving> {
  claim @grid == old @grid

  // No cell's height ever rises.
  claim every row in 0..@grid.rows {
    every column in 0..@grid.columns { @heights[row][column] <= (old @heights)[row][column] }
  }

  // Every cell under the cutter is cut, and no other.
  claim every row in 0..@grid.rows {
    every column in 0..@grid.columns {
      @heights[row][column]
        == height_after((old @heights)[row][column], stroke, @grid.center(column, row), @grid)
    }
  }

  // The shavings are exactly what was taken from the wood that was left at this moment.
  claim every shaving in result {
    shaving.row < @grid.rows
      and shaving.column < @grid.columns
      and is_taken_from(shaving, (old @heights)[shaving.row], @heights[shaving.row])
  }

  claim every row in 0..@grid.rows {
    every column in 0..@grid.columns {
      @heights[row][column] == (old @heights)[row][column] or has_shaving_at(result, column, row)
    }
  }

  var shavings = List<Shaving>()
  reach = shapes.reach_below(stroke, @thickness, @grid.cell_size)
  (first, end) = @grid.rows_between(
    min(stroke.from.y, stroke.to.y) - reach,
    max(stroke.from.y, stroke.to.y) + reach,
  )

  for row in first..end {
    carve_row(edit @heights[row], @grid, row, stroke, reach, edit shavings)
  }

  shavings
}

spec fn is_taken_from(shaving: Shaving, before: [Height], after: [Height]) -> Bool {
  shaving.column < before.size
    and shaving.column < after.size
    and shaving.before == before[shaving.column]
    and shaving.after == after[shaving.column]
    and shaving.after < shaving.before
}

spec fn has_shaving_at(shavings: [Shaving], column: Int, row: Int) -> Bool {
  any shaving in shavings { shaving.column == column and shaving.row == row }
}

fn carve_row(
  edit heights: [Height],
  grid: Grid,
  row: Size,
  stroke: Stroke,
  reach: Radius,
  edit shavings: List<Shaving>,
) {
  require row < grid.rows and heights.size == grid.columns
  proved require every column in 0..grid.columns {
    sweep.is_in_reach(stroke, grid.center(column, row), reach)
      or height_after(heights[column], stroke, grid.center(column, row), grid) == heights[column]
  }

  claim every column in 0..grid.columns {
    heights[column] == height_after((old heights)[column], stroke, grid.center(column, row), grid)
  }

  claim (old shavings).is_prefix_of(shavings)
  claim every at in (old shavings).size..shavings.size {
    shavings[at].row == row and is_taken_from(shavings[at], old heights, heights)
  }

  claim every column in 0..grid.columns {
    heights[column] == (old heights)[column] or has_shaving_at(shavings, column, row)
  }

  lowest = max(min(stroke.from.z, stroke.to.z), 0)
  (left, right) = sweep.span(stroke, reach, grid.center(0, row).y)
  (first, end) = grid.columns_between(left, right)
  for column in first..end {
    before = heights[column]
    if before <= lowest { continue }
    center = grid.center(column, row)
    if stroke.shape != :flat and before <= shapes.floor_for_skipping(stroke, center) { continue }
    z = shapes.cuts_to(stroke, center, grid.cell_size) else continue
    if z >= before { continue }
    after = Height(max(z, 0))
    heights[column] = after
    shavings.push(Shaving { column: u32(column), row: u32(row), before, after })
  }
}
