// The command line, and what each option's text means by itself. Lengths come out in microns.
import cli
import ./lengths { Invalid, Length }
import ./path { Angle, Area, Shape }
import ./tools { ToolNumber }

// Carves a router's G-code through an imaginary board, and reports what would go wrong. Lengths are
// in millimeters, or in inches if the value ends with "in". X and Y are measured from the board's
// front left corner.
pub data Options {
  program: cli.File?,  // the G-code, or else standard input
  board: Text,         // the board's length along X, width along Y and thickness
  cutter: Text?,       // the diameter of the job's only cutter, which is flat
  // in place of --cutter, one of the job's tools: flat, ball, or a V such as v60
  tools: List<Text> = [],
  clamps: List<Text>,  // a clamp's front left corner, its size, and its height above the board
  holds: List<Text>,  // an area that's held from below, by tape or a vacuum
  max_bite: Text?,  // the deepest bite allowed (default: the cutter's diameter)
  max_overcut: Text = "1",  // how far the cutter may go below the board
  origin: Text = "0,0",  // where the program's X0 Y0 is
  z_zero: ZZero = :top,  // whether Z0 is the board's top or the bed
  start: Text?,  // where the cutter starts, in the program's coordinates (default: high over X0 Y0)
  cell: Text?,  // the grid's cell size (default: 0.25, or an eighth of a finer cutter)
  brief: Bool = false,  // gather a problem's repeats into one line
}

pub type ZZero = top | bed

// How high Z0 is, in the same unit as the board's thickness.
pub fn ZZero.above_underside(self, thickness: Int) -> Int {
  if self == :top { thickness } else { 0 }
}

pub Options is cli.Cli {
  program as "PROGRAM",
  board as "--board LxWxT",
  cutter as "--cutter DIAMETER",
  tools as "--tool N,SHAPE,DIAMETER[,BITE]",
  clamps as "--clamp X,Y,LxWxH",
  holds as "--hold X,Y,LxW",
  max_bite as "--max-bite DEPTH",
  max_overcut as "--max-overcut DEPTH",
  origin as "--origin X,Y",
  z_zero as "--z-zero",
  start as "--start X,Y,Z",
  cell as "--cell SIZE",
  brief as "--brief"
}

pub data BoardSize { area: Area, thickness: Length }

pub fn Options.read_board(self) -> BoardSize {
  sides = lengths.read_list("--board", "LxWxT", @board)
  if sides.any(side => side.microns <= 0) {
    fail Invalid { reason: "--board's sides must be more than 0" }
  }

  area = Area { left: 0, right: sides[0].microns, front: 0, back: sides[1].microns }
  BoardSize { area, thickness: sides[2] }
}

// Its height is measured from the board's top.
pub data Clamp { area: Area, height: Int }

pub fn Options.read_clamps(self) -> List<Clamp> {
  @clamps.map(text => {
    numbers = lengths.read_list("--clamp", "X,Y,LxWxH", text)
    Clamp { area: area_of("--clamp", numbers), height: numbers[4].microns }
  })
}

pub fn Options.read_holds(self) -> List<Area> {
  @holds.map(text => area_of("--hold", lengths.read_list("--hold", "X,Y,LxW", text)))
}

// The numbers begin with a corner and two sides.
fn area_of(option: Str, numbers: [Length]) -> Area {
  (x, y) = (numbers[0].microns, numbers[1].microns)
  (length, width) = (numbers[2].microns, numbers[3].microns)
  if length <= 0 or width <= 0 {
    fail Invalid { reason: "{option}'s sides must be more than 0" }
  }

  Area { left: x, right: x + length, front: y, back: y + width }
}

pub fn Options.read_origin(self) -> (Int, Int) {
  corner = lengths.read_list("--origin", "X,Y", @origin)
  (corner[0].microns, corner[1].microns)
}

// It's measured from the program's zero.
pub data Start { x: Int, y: Int, z: Length }

pub fn Options.read_start(self) -> Start? {
  given = lengths.read_list("--start", "X,Y,Z", try @start)
  Start { x: given[0].microns, y: given[1].microns, z: given[2] }
}

pub fn Options.read_cell_size(self) -> Int? { lengths.read_size("--cell", try @cell) }

pub fn Options.read_max_overcut(self) -> Int { lengths.read_size("--max-overcut", @max_overcut) }

fn Options.read_max_bite(self) -> Int? { lengths.read_size("--max-bite", try @max_bite) }

// A tool as it's given. Its diameter may be an odd number of microns.
pub data Cutter { number: ToolNumber?, shape: Shape, diameter: Int, max_bite: Int }

pub fn Options.read_cutters(self) -> List<Cutter> {
  if (@cutter is none) == @tools.is_empty() {
    fail Invalid { reason: "give --cutter or --tool, but not both" }
  }

  max_bite = @read_max_bite()
  if @cutter is some(text) {
    diameter = lengths.read_size("--cutter", text)
    if diameter < 2 {
      fail Invalid { reason: "--cutter must be at least 0.002 mm" }
    }

    return [Cutter { number: none, shape: :flat, diameter, max_bite: max_bite else diameter }]
  }

  var cutters = List<Cutter>()
  for text in @tools {
    cutter = listed_cutter(text, max_bite)
    if cutter.number is some(number) and cutters.any(other => other.number == number) {
      fail Invalid { reason: "--tool {number} is given twice" }
    }

    cutters.push(cutter)
  }

  cutters
}

// Reads a value such as "2,v60,0.5,0.125in".
fn listed_cutter(text: Str, max_bite: Int?) -> Cutter {
  misfit = lengths.misfit("--tool", "N,SHAPE,DIAMETER[,BITE]", text)
  (digits, some(rest)) = text.cut(',') else fail misfit
  (name, some(sizes_text)) = rest.cut(',') else fail misfit
  number = tool_number(digits)
    else fail Invalid { reason: "--tool's N must be a whole number from 1 to 9999" }
  shape = shape_named(name)
    else fail Invalid { reason: "--tool's SHAPE must be flat, ball, or from v10 to v170" }

  pattern = if sizes_text.has(',') { "DIAMETER,BITE" } else { "DIAMETER" }
  sizes = lengths.read_list("--tool", pattern, sizes_text).map(it => it.microns)
  if sizes[0] < 2 {
    fail Invalid { reason: "--tool's DIAMETER must be at least 0.002 mm" }
  }

  bite = sizes.get(1) else max_bite else sizes[0]
  if bite < 0 { fail Invalid { reason: "--tool's BITE can't be negative" } }
  Cutter { number, shape, diameter: sizes[0], max_bite: bite }
}

fn tool_number(digits: Str) -> ToolNumber? { ToolNumber.of(try digits.parse_digits(10)) }

fn shape_named(name: Str) -> Shape? {
  match name {
    "flat" => :flat
    "ball" => :ball
    else => :v(try Angle.of(try (try name.strip_prefix("v")).parse_digits(10)))
  }
}
