// The board, the cutters and the clamps, read from the command line and checked.
import cli
import ./grid { Grid, max_cells }
import ./path { Angle, Area, Block, Point, Shape }
import ./router { Machine }
import ./tools { Tool, ToolNumber }
import ./units { Remainder, Unit }

// Carves a router's G-code through an imaginary board, and reports what would go wrong. Lengths are
// in millimeters, or in inches if the value ends with "in". X and Y are measured from the board's
// front left corner.
pub data Options {
  program: cli.File?,  // the G-code, or else standard input
  board: Text,         // the board's length along X, width along Y and thickness
  cutter: Text?,       // the diameter of the job's only cutter, which is flat
  // in place of --cutter, one of the job's tools: flat, ball, or a V such as v60
  tools: List<Text> = [],
  clamps: List<Text>,  // a clamp's front left corner, its size, and its height above the board
  holds: List<Text>,  // an area that's held from below, by tape or a vacuum
  max_bite: Text?,  // the deepest bite allowed (default: the cutter's diameter)
  max_overcut: Text = "1",  // how far the cutter may go below the board
  origin: Text = "0,0",  // where the program's X0 Y0 is
  z_zero: ZZero = :top,  // whether Z0 is the board's top or the bed
  start: Text?,  // where the cutter starts, in the program's coordinates (default: high over X0 Y0)
  cell: Text?,  // the grid's cell size (default: 0.25, or an eighth of a finer cutter)
  brief: Bool = false,  // gather a problem's repeats into one line
}

pub type ZZero = top | bed

pub Options is cli.Cli {
  program as "PROGRAM",
  board as "--board LxWxT",
  cutter as "--cutter DIAMETER",
  tools as "--tool N,SHAPE,DIAMETER[,BITE]",
  clamps as "--clamp X,Y,LxWxH",
  holds as "--hold X,Y,LxW",
  max_bite as "--max-bite DEPTH",
  max_overcut as "--max-overcut DEPTH",
  origin as "--origin X,Y",
  z_zero as "--z-zero",
  start as "--start X,Y,Z",
  cell as "--cell SIZE",
  brief as "--brief"
}

pub data Setup {
  board: Block,
  grid: Grid,
  machine: Machine,
  clamps: List<Block>,
  held_areas: List<Area>,  // These include the areas under the clamps.
  max_overcut: Int,
} where board.top > 0

// The center of this cell is in a held area, or on its edge.
pub spec fn Setup.holds(self, cell: Int) -> Bool {
  any area in @held_areas { @grid.is_in(cell, area) }
}

pub spec fn Setup.holds_a_cell(self) -> Bool {
  any cell in 0..@grid.cell_count() { @holds(cell) }
}

pub data Invalid { reason: Text }

// 20 m is longer than any board, and a sum of a few such lengths is still a Coordinate.
const max_given = 20_000_000

const default_cell_size = 250
const home_clearance = 10_000

pub fn from_options(options: Options) -> Setup {
  // No clamp or hold is left out, and every clamp holds the wood under it.
  claim if succeeds {
    result.clamps.size == options.clamps.size
      and result.held_areas.size == options.clamps.size + options.holds.size
      and every at, clamp in result.clamps { result.held_areas[at] == clamp.area }
  }

  claim if succeeds { result.holds_a_cell() }

  // The cutter starts clear of everything, which is why its first move may be let off as a lift.
  claim if succeeds { is_clear(result.machine, result.board, result.clamps) }

  claim if succeeds { result.machine.is_start_given == (options.start is not none) }

  // No tool's groove can pass between the cells' centers.
  claim if succeeds {
    every tool in result.machine.tools { result.grid.cell_size <= tool.radius }
  }

  sides = exact_lengths("--board", "LxWxT", options.board)
  size = sides.map(side => side.microns)
  if size.any(side => side <= 0) {
    fail Invalid { reason: "--board's sides must be more than 0" }
  }

  cutters = cutters_of(options)
  narrowest = cutters.map(cutter => cutter.diameter).min() else panic("a job has a cutter")
  board = Block { area: Area { left: 0, right: size[0], front: 0, back: size[1] }, top: size[2] }

  clamps = options.clamps.map(text => {
    numbers = lengths("--clamp", "X,Y,LxWxH", text)
    Block { area: area_of("--clamp", numbers), top: board.top + numbers[4] }
  })

  holds = options.holds.map(text => area_of("--hold", lengths("--hold", "X,Y,LxW", text)))
  held_areas = clamps.map(clamp => clamp.area) + holds

  grid = grid_of(options, board.area, narrowest)
  if not held_areas.any(area => grid.has_cells_in(area)) {
    fail Invalid { reason: "nothing holds the board: give a --clamp or a --hold that's over it" }
  }

  tools = cutters.map(cutter => cutter.tool())
  Setup {
    board,
    grid,
    machine: machine_of(options, board, sides[2].remainder, clamps, tools),
    clamps,
    held_areas,
    max_overcut: length("--max-overcut", options.max_overcut),
  }
}

// A tool as it's given. Its diameter may be an odd number of microns.
data Cutter { number: ToolNumber?, shape: Shape, diameter: Int, max_bite: Int }

fn Cutter.tool(self) -> Tool {
  Tool { number: @number, shape: @shape, radius: @diameter.ceil_div(2), max_bite: @max_bite }
}

fn cutters_of(options: Options) -> List<Cutter> {
  if (options.cutter is none) == options.tools.is_empty() {
    fail Invalid { reason: "give --cutter or --tool, but not both" }
  }

  max_bite: Int? = if options.max_bite is some(text) { length("--max-bite", text) } else { none }
  if options.cutter is some(text) {
    diameter = length("--cutter", text)
    if diameter < 2 {
      fail Invalid { reason: "--cutter must be at least 0.002 mm" }
    }

    return [Cutter { number: none, shape: :flat, diameter, max_bite: max_bite else diameter }]
  }

  var cutters = List<Cutter>()
  for text in options.tools {
    cutter = listed_cutter(text, max_bite)
    if cutter.number is some(number) and cutters.any(other => other.number == number) {
      fail Invalid { reason: "--tool {number} is given twice" }
    }

    cutters.push(cutter)
  }

  cutters
}

// Reads a value such as "2,v60,0.5,0.125in".
fn listed_cutter(text: Str, max_bite: Int?) -> Cutter {
  misfit = Invalid { reason: "--tool takes N,SHAPE,DIAMETER[,BITE], not \"{text}\"" }
  (digits, some(rest)) = text.cut(',') else fail misfit
  (name, some(sizes_text)) = rest.cut(',') else fail misfit
  number = tool_number(digits)
    else fail Invalid { reason: "--tool's N must be a whole number from 1 to 9999" }
  shape = shape_named(name)
    else fail Invalid { reason: "--tool's SHAPE must be flat, ball, or from v10 to v170" }

  sizes =
    lengths("--tool", if sizes_text.has(',') { "DIAMETER,BITE" } else { "DIAMETER" }, sizes_text)
  if sizes[0] < 2 {
    fail Invalid { reason: "--tool's DIAMETER must be at least 0.002 mm" }
  }

  bite = sizes.get(1) else max_bite else sizes[0]
  if bite < 0 { fail Invalid { reason: "--tool's BITE can't be negative" } }
  Cutter { number, shape, diameter: sizes[0], max_bite: bite }
}

fn tool_number(digits: Str) -> ToolNumber? { ToolNumber.of(try digits.parse_digits(10)) }

fn shape_named(name: Str) -> Shape? {
  match name {
    "flat" => :flat
    "ball" => :ball
    else => :v(try Angle.of(try (try name.strip_prefix("v")).parse_digits(10)))
  }
}

fn grid_of(options: Options, board: Area, diameter: Int) -> Grid {
  cell_size = if options.cell is some(text) {
    length("--cell", text)
  } else {
    min(default_cell_size, diameter.ceil_div(8))
  }

  // With larger cells, a groove could pass between their centers and leave no trace.
  if not (0 < cell_size <= diameter / 2) {
    cutter = if options.tools.is_empty() { "cutter" } else { "narrowest tool" }
    fail Invalid { reason: "--cell must be more than 0, and at most half the {cutter}'s diameter" }
  }

  columns = (board.right - cell_size / 2).ceil_div(cell_size)
  rows = (board.back - cell_size / 2).ceil_div(cell_size)
  if columns < 1 or rows < 1 {
    fail Invalid { reason: "the board is smaller than a cell: give a smaller --cell" }
  }

  if columns * rows > max_cells {
    fail Invalid {
      reason: "the board has more than {max_cells.with_commas()} cells: give a larger --cell",
    }
  }

  Grid { columns, rows, cell_size }
}

// The machine knows every solid. It starts outside them all, and home is at least 10 mm above them.
pub spec fn is_clear(machine: Machine, board: Block, clamps: [Block]) -> Bool {
  machine.solids == clamps + [board] and machine.start.z >= 0 and every block in clamps + [board] {
    not path.overlaps(machine.start, machine.tools[0].radius, block)
      and machine.home_z >= block.top + 10_000
  }
}

fn machine_of(
  options: Options,
  board: Block,
  thickness_remainder: Remainder,
  clamps: [Block],
  tools: List<Tool>,
) -> Machine {
  claim if succeeds { is_clear(result, board, clamps) and result.tools == tools }
  claim if succeeds { result.is_start_given == (options.start is not none) }

  corner = lengths("--origin", "X,Y", options.origin)
  origin = Point {
    x: corner[0],
    y: corner[1],
    z: if options.z_zero == :top { board.top } else { 0 },
  }

  var home_z = board.top + home_clearance
  for clamp in clamps { home_z = max(home_z, clamp.top + home_clearance) }

  var start = Point { ..origin, z: home_z }, start_remainder: Remainder = 0
  if options.start is some(text) {
    given = exact_lengths("--start", "X,Y,Z", text)
    start = Point {
      x: origin.x + given[0].microns,
      y: origin.y + given[1].microns,
      z: origin.z + given[2].microns,
    }

    start_remainder = given[2].remainder
  }

  solids = clamps + [board]
  if start.z < 0 or not path.stands_clear(start, tools[0].radius, solids) {
    fail Invalid { reason: "--start puts the cutter inside the board, the bed or a clamp" }
  }

  underside = if options.z_zero == :top { -thickness_remainder } else { 0 }
  is_start_given = options.start is not none
  Machine { origin, start, is_start_given, start_remainder, underside, home_z, tools, solids }
}

fn area_of(option: Str, numbers: [Int]) -> Area {
  (x, y) = (numbers[0], numbers[1])
  if numbers[2] <= 0 or numbers[3] <= 0 {
    fail Invalid { reason: "{option}'s sides must be more than 0" }
  }

  Area { left: x, right: x + numbers[2], front: y, back: y + numbers[3] }
}

fn length(option: Str, text: Str) -> Int {
  microns = lengths(option, "a length", text)[0]
  if microns < 0 { fail Invalid { reason: "{option} can't be negative" } }
  microns
}

const separators = ascii_set(",x")

fn lengths(option: Str, shape: Str, text: Str) -> List<Int> {
  exact_lengths(option, shape, text).map(it => it.microns)
}

data ExactLength { microns: Int, remainder: Remainder }

// Reads a value such as "10,20,30x40in", whose commas and x's have to match those in `shape`.
fn exact_lengths(option: Str, shape: Str, text: Str) -> List<ExactLength> {
  misfit = Invalid { reason: "{option} takes {shape}, not \"{text}\"" }
  if text.bytes.filter(byte => separators.has(byte))
      != shape.bytes.filter(byte => separators.has(byte)) {
    fail misfit
  }

  unit = Unit.all.first_where(unit => text.ends_with(unit.symbol)) else Unit.millimeter
  text.trim_suffix(unit.symbol).split_in(separators).map(part => {
    number = part.to_float() else fail misfit
    exact = number * F64(unit.microns)
    microns = exact.round().to_int(-max_given, max_given)
      else fail Invalid { reason: "{option} has a length of more than 20 m" }
    remainder = ((exact - F64(microns)) * 1000.0).round().to_int(-500, 500)
      else panic("rounding moves a length by at most half a micron")
    ExactLength { microns, remainder }
  })
}
