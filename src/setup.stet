// Builds the job from its options: the board and its grid, the clamps, and the machine.
import ./grid { Grid, max_cells }
import ./heights { ExactHeights }
import ./lengths { Invalid, Length }
import ./options { Cutter, Options }
import ./path { Area, Block, Point }
import ./router { Machine }
import ./tools { Tool }

pub data Setup {
  board: Block,
  grid: Grid,
  machine: Machine,
  clamps: List<Block>,
  held_areas: List<Area>,  // These include the areas under the clamps.
  max_overcut: Int,
} where board.top > 0

// The center of this cell is in a held area, or on its edge.
pub spec fn Setup.holds(self, cell: Int) -> Bool {
  any area in @held_areas { @grid.is_in(cell, area) }
}

pub spec fn Setup.holds_a_cell(self) -> Bool {
  any cell in 0..@grid.cell_count() { @holds(cell) }
}

const default_cell_size = 250
const home_clearance = 10_000

pub fn from_options(options: Options) -> Setup {
  // No clamp or hold is left out, and every clamp holds the wood under it.
  claim if succeeds {
    result.clamps.size == options.clamps.size
      and result.held_areas.size == options.clamps.size + options.holds.size
      and every at, clamp in result.clamps { result.held_areas[at] == clamp.area }
  }

  claim if succeeds { result.holds_a_cell() }

  // The cutter starts clear of everything, which is why its first move may be let off as a lift.
  claim if succeeds { is_clear(result.machine, result.board, result.clamps) }

  claim if succeeds { result.machine.is_start_given == (options.start is not none) }

  // No tool's groove can pass between the cells' centers.
  claim if succeeds {
    every tool in result.machine.tools { result.grid.cell_size <= tool.radius }
  }

  size = options.read_board()
  cutters = options.read_cutters()
  narrowest = cutters.map(cutter => cutter.diameter).min() else panic("a job has a cutter")
  board = Block { area: size.area, top: size.thickness.microns }

  clamps = options.read_clamps().map(it => Block { area: it.area, top: board.top + it.height })
  held_areas = clamps.map(clamp => clamp.area) + options.read_holds()

  grid = grid_of(options, board.area, narrowest)
  if not held_areas.any(area => grid.has_cells_in(area)) {
    fail Invalid { reason: "nothing holds the board: give a --clamp or a --hold that's over it" }
  }

  tools = cutters.map(tool_of)
  Setup {
    board,
    grid,
    machine: machine_of(options, board, size.thickness, clamps, tools),
    clamps,
    held_areas,
    max_overcut: options.read_max_overcut(),
  }
}

fn tool_of(cutter: Cutter) -> Tool {
  Tool {
    number: cutter.number,
    shape: cutter.shape,
    radius: cutter.diameter.ceil_div(2),
    max_bite: cutter.max_bite,
  }
}

fn grid_of(options: Options, board: Area, diameter: Int) -> Grid {
  cell_size = options.read_cell_size() else min(default_cell_size, diameter.ceil_div(8))

  // With larger cells, a groove could pass between their centers and leave no trace.
  if not (0 < cell_size <= diameter / 2) {
    cutter = if options.tools.is_empty() { "cutter" } else { "narrowest tool" }
    fail Invalid { reason: "--cell must be more than 0, and at most half the {cutter}'s diameter" }
  }

  columns = (board.right - cell_size / 2).ceil_div(cell_size)
  rows = (board.back - cell_size / 2).ceil_div(cell_size)
  if columns < 1 or rows < 1 {
    fail Invalid { reason: "the board is smaller than a cell: give a smaller --cell" }
  }

  if columns * rows > max_cells {
    fail Invalid {
      reason: "the board has more than {max_cells.with_commas()} cells: give a larger --cell",
    }
  }

  Grid { columns, rows, cell_size }
}

// The machine knows every solid. It starts outside them all, and home is at least 10 mm above them.
pub spec fn is_clear(machine: Machine, board: Block, clamps: [Block]) -> Bool {
  machine.solids == clamps + [board] and machine.start.z >= 0 and every block in clamps + [board] {
    not path.overlaps(machine.start, machine.tools[0].radius, block)
      and machine.home_z >= block.top + 10_000
  }
}

fn machine_of(
  options: Options,
  board: Block,
  thickness: Length,
  clamps: [Block],
  tools: List<Tool>,
) -> Machine {
  claim if succeeds { is_clear(result, board, clamps) and result.tools == tools }
  claim if succeeds { result.is_start_given == (options.start is not none) }

  (x, y) = options.read_origin()
  origin = Point { x, y, z: options.z_zero.above_underside(board.top) }

  var home_z = board.top + home_clearance
  for clamp in clamps { home_z = max(home_z, clamp.top + home_clearance) }

  given_start = options.read_start()
  start = match given_start {
    some(given) => Point { x: x + given.x, y: y + given.y, z: origin.z + given.z.microns }
    none => Point { x, y, z: home_z }
  }

  solids = clamps + [board]
  if start.z < 0 or not path.stands_clear(start, tools[0].radius, solids) {
    fail Invalid { reason: "--start puts the cutter inside the board, the bed or a clamp" }
  }

  exact = ExactHeights(options.z_zero, thickness, given_start?.z, home_z)
  Machine { origin, start, is_start_given: given_start is not none, exact, home_z, tools, solids }
}
