// Follows a G-code program a line at a time, and turns it into strokes of the cutter.
import ./commands { Command, Motion }
import ./path { Coordinate, Point, Radius, Stroke }
import ./units { Unit }
import ./words { Unreadable }

// How the router is set up for the job.
pub data Machine {
  origin: Point,  // The program's X0 Y0 Z0
  start: Point,
  home_z: Coordinate,
  radius: Radius,
}

// What one line does. Its strokes join end to end.
pub data Move { line: Int, unit: Unit, is_rapid: Bool, strokes: List<Stroke> }

// Positions are kept in nanometers, so that rounding doesn't build up over relative moves.
type Position = [Int; 3]

pub type Reader {
  machine: Machine,
  position: Position,
  pub readonly line: Int = 0,
  motion: Motion? = none,
  unit: Unit = :millimeter,
  is_relative: Bool = false,
  tool: F64? = none,
  has_fed: Bool = false,
  has_ended: Bool = false,
}

pub fn Reader.new(machine: Machine) -> Reader {
  Reader { machine, position: position_of(machine.start) }
}

// Reads the next line, and returns its move if it has one.
pub fn Reader.read(edit self, line: [u8]) -> Move? {
  @line += 1
  if @has_ended { return none }
  command = commands.parse(line)
  @motion = command.motion else @motion
  @unit = command.unit else @unit
  @is_relative = command.is_relative else @is_relative
  @has_ended = command.ends_program
  @keep_one_tool(command)

  if command.goes_home { return @go_home(command) }
  if not command.has_axes() { return none }
  motion = @motion else fail Unreadable { reason: "a move needs G0, G1, G2 or G3 before it" }
  if motion != :rapid { @has_fed = true }
  target = @target(command)
  @travel([target], is_rapid: motion == :rapid)
}

// The checker knows one cutter's size, so it can't follow a change to another.
fn Reader.keep_one_tool(edit self, command: Command) {
  is_another = match @tool {
    some(tool) => command.tool is some(named) and named != tool
    none => @has_fed and (command.changes_tool or command.tool is not none)
  }

  if is_another {
    fail Unreadable { reason: "a second tool isn't supported: check each tool's program by itself" }
  }

  @tool = command.tool else @tool
}

// G28 goes to the point on its line. Then the axes that it names go home, or all if it names none.
fn Reader.go_home(edit self, command: Command) -> Move {
  via = @target(command)
  var home = position_of(Point { ..@machine.start, z: @machine.home_z })
  home[2] = max(home[2], via[2])
  for axis in 0..3 {
    if command.has_axes() and command.axes[axis] is none { home[axis] = via[axis] }
  }

  @travel([via, home], is_rapid: true)
}

fn Reader.target(self, command: Command) -> Position {
  base = if @is_relative { @position } else { position_of(@machine.origin) }
  var target = @position
  for axis, value in command.axes {
    if value is some(length) { target[axis] = base[axis] + @nanometers(length) }
  }

  target
}

fn Reader.nanometers(self, length: F64) -> Int {
  (length * F64(@unit.microns * 1000)).round().to_int() else panic("a word's value is limited")
}

fn Reader.travel(edit self, stops: [Position], is_rapid: Bool) -> Move {
  var strokes = List<Stroke>()
  for stop in stops {
    strokes.push(Stroke { from: point_of(@position), to: point_of(stop), radius: @machine.radius })
    @position = stop
  }

  Move { line: @line, unit: @unit, is_rapid, strokes }
}

fn position_of(point: Point) -> Position { [point.x * 1000, point.y * 1000, point.z * 1000] }

fn point_of(position: Position) -> Point {
  Point { x: microns(position[0]), y: microns(position[1]), z: microns(position[2]) }
}

fn microns(nanometers: Int) -> Coordinate {
  Coordinate.of((nanometers + 500).floor_div(1000))
    else fail Unreadable { reason: "the move goes more than 100 m from the board" }
}
