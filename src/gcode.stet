// Follows a G-code program a line at a time, and turns it into strokes of the cutter.
import ./arcs { Arc, Flat }
import ./commands { Command }
import ./guesses { TipHeight }
import ./modes { Modes }
import ./only_cutter { OnlyCutter }
import ./path { Coordinate, Point, Stroke }
import ./router { Machine, Position }
import ./tool_changer { ToolChanger }
import ./tools { Tool }
import ./units { Unit }
import ./words { Unreadable }

// What one line does. Its strokes join end to end.
pub data Move {
  line: Size,
  unit: Unit,
  tool: Tool,
  is_after_change: Bool,  // The tool has changed since the last move, even if it then changed back.
  is_rapid: Bool,
  strokes: List<Stroke>,
}

// Along an arc the cutter is taken to be this many microns wider on each side. That makes up for
// the chords and their rounding, so that it passes over all that the true curve does.
const arc_margin = 2

// The rules on tools and their length offsets, which differ between --cutter and --tool.
type Tooling = only_cutter(OnlyCutter) | changer(ToolChanger)

pub type Reader {
  pub readonly machine: Machine,
  pub readonly line: Size = 0,
  modes: Modes = Modes {},
  position: Position,
  tip_height: TipHeight,
  tooling: Tooling,
  is_after_change: Bool = false,  // The tool has changed since the last move.
  has_ended: Bool = false,
  pub readonly moves: ProofOnly<List<Move>> = proof_only([]),  // Those that it has returned
}
  claim (@tooling is :changer(_)) == @machine.has_numbered_tools()

pub fn Reader.new(machine: Machine) -> Reader {
  claim result.machine == machine
    and result.loaded() == machine.tools[0]
    and result.chosen() is none
  claim result.line == 0 and result.moves == [] and result.knows_height() == machine.is_start_given

  tooling: Tooling = if machine.has_numbered_tools() {
    :changer(ToolChanger(machine.tools[0]))
  } else {
    :only_cutter(OnlyCutter())
  }

  tip_height = guesses.at_start(machine.is_start_given)
  Reader { machine, position: machine.start_position(), tip_height, tooling }
}

pub fn Reader.loaded(self) -> Tool {
  match @tooling {
    :only_cutter(_) => @machine.tools[0]
    :changer(changer) => changer.loaded
  }
}

// The listed tool that the last T named.
pub spec fn Reader.chosen(self) -> Tool? {
  if @tooling is :changer(changer) { changer.chosen } else { none }
}

// The line names a position, an arc or home.
pub spec fn asks_to_move(command: Command) -> Bool {
  command.goes_home or command.arc_radius is not none or any axis in 0..3 {
    command.axes[axis] is not none or command.center[axis] is not none
  }
}

// Only T chooses a tool, from those that are listed. Only M6 loads one, and it loads the chosen
// one.
pub spec fn Reader.obeys_tool_words(self, before: Reader, command: Command) -> Bool {
  is_chosen_right = match command.tool {
    some(number) => @chosen() is some(tool)
      and @machine.tools.has(tool)
      and tool.number is some(own)
      and F64(own) == number
    none => @chosen() == before.chosen()
  }

  is_chosen_right
    and if command.changes_tool { @chosen() == @loaded() } else { @loaded() == before.loaded() }
}

// This tool would overlap no clamp, and not the uncut board, if it stood where the tip does.
pub spec fn Reader.has_room_for(self, tool: Tool) -> Bool {
  Coordinate.of((@position[0] + 500).floor_div(1000)) is some(x)
    and Coordinate.of((@position[1] + 500).floor_div(1000)) is some(y)
    and Coordinate.of(@machine.exact.round(@position[2])) is some(z)
    and every solid in @machine.solids { not path.overlaps(Point { x, y, z }, tool.radius, solid) }
}

pub spec fn Reader.knows_height(self) -> Bool { @tip_height == :known }

// The line that it has just read names a height under G90, or else the tip's height was known
// before that line, and the tool is the same.
pub spec fn Reader.has_true_height(self, before: Reader, command: Command) -> Bool {
  (command.axes[2] is not none and not @modes.is_relative)
    or (before.knows_height() and @loaded() == before.loaded())
}

pub spec fn sends_z_home(command: Command) -> Bool {
  command.goes_home
    and (command.axes[2] is not none or (command.axes[0] is none and command.axes[1] is none))
}

// Each stroke has the tool's shape and its width, or an arc's 0.002 mm more on each side.
pub spec fn Move.is_made_by(self, tool: Tool) -> Bool {
  @tool == tool and every stroke in @strokes {
    stroke.shape == tool.shape
      and stroke.sliver == 0
      and tool.radius <= stroke.radius <= tool.radius + 2
  }
}

// Reads the next line, and returns its move if it has one.
pub fn Reader.read(edit self, line: [u8]) -> Move? {
  claim @line == old @line + 1
  claim if succeeds {
    match result {
      some(move) => move.line == @line and @moves == old @moves + [move]
      none => @moves == old @moves
    }
  }

  // Every line is parsed, and one that asks for a move is either followed or refused.
  claim if succeeds { (result is not none) == asks_to_move(commands.parse(line)) }

  claim @machine == old @machine
  claim if succeeds and @machine.has_numbered_tools() {
    @obeys_tool_words(old self, commands.parse(line))
  }

  claim if succeeds and @loaded() != (old self).loaded() {
    @machine.has_numbered_tools() and (old self).has_room_for(@loaded())
  }

  // A machine that changes on T alone would make each cut with the same tool as one that waits.
  claim if succeeds and result is some(move) {
    move.is_made_by(@loaded())
      and (move.is_rapid
        or (@chosen() else @loaded()) == @loaded()
        or not @machine.has_numbered_tools())
  }

  // No part of a move goes down from a height that's only a guess.
  claim if succeeds and result is some(move) {
    @has_true_height(old self, commands.parse(line))
      or every stroke in move.strokes { stroke.to.z >= stroke.from.z }
  }

  claim if succeeds {
    @knows_height()
      == (@has_true_height(old self, commands.parse(line))
        and not sends_z_home(commands.parse(line)))
  }

  @line += 1
  command = commands.parse(line)
  @modes.follow(command)
  @keep_one_program(command)
  @follow_tools(command)
  if command.has_arc_words() and not @modes.is_arc(command) {
    fail Unreadable { reason: "I, J, K and R need G2 or G3" }
  }

  if not @modes.is_move(command) { return none }

  @tip_height.begin_move(command, @modes)
  move = @make_move(command)
  @tip_height.end_move(command)
  move
}

// Some senders stop at M2 or M30 and others run past it, so a later move may or may not be made.
fn Reader.keep_one_program(edit self, command: Command) {
  if @has_ended and @modes.is_move(command) {
    fail Unreadable { reason: "the move comes after the program's end (M2 or M30)" }
  }

  if command.ends_program { @has_ended = true }
}

fn Reader.follow_tools(edit self, command: Command) {
  match edit @tooling {
    :only_cutter(cutter) => cutter.follow(command, @modes)
    :changer(changer) => if changer.follow(command, @modes, @machine, @position) {
      @is_after_change = true
      @tip_height.change_tool()
    }
  }
}

fn Reader.make_move(edit self, command: Command) -> Move {
  if command.goes_home { return @travel(@home_stops(command), is_rapid: true) }

  motion = @modes.motion else fail Unreadable { reason: "a move needs G0, G1, G2 or G3 before it" }
  if @modes.is_arc(command) {
    stops = @arc_stops(command, is_clockwise: motion == :clockwise)
    return @travel(stops, is_rapid: false, margin: arc_margin)
  }

  target = @target(command)
  @travel([target], is_rapid: motion == :rapid)
}

// G28 goes to the point on its line, and then home.
fn Reader.home_stops(self, command: Command) -> [Position; 2] {
  via = @target(command)
  var home = router.position_of(Point { ..@machine.start, z: @machine.home_z })
  home[2] = max(home[2], via[2])
  for axis in 0..3 {
    if not command.homes_axis(axis) { home[axis] = via[axis] }
  }

  [via, home]
}

// The ends of an arc's chords.
fn Reader.arc_stops(self, command: Command, is_clockwise: Bool) -> List<Position> {
  target = @target(command)
  (from, to) = (@flatten(@position), @flatten(target))
  center = if command.arc_radius is some(radius) {
    if command.has_center() {
      fail Unreadable { reason: "an arc can't have both R and a center" }
    }

    arcs.center_for(from, to, F64(@nanometers(radius)), is_clockwise)
  } else {
    @given_center(command)
  }

  // Only a center can make a full circle, since R doesn't say which one.
  arc = Arc { from, to, center, is_clockwise }
  if command.has_center() and arc.may_close() {
    fail Unreadable { reason: "the arc's ends are so close that it may be cut as a full circle" }
  }

  plane = @modes.plane
  var stops = List<Position>()
  arc.each_corner((corner, share) => {
    var stop = @position
    stop[plane.u] = whole(corner.u)
    stop[plane.v] = whole(corner.v)
    stop[plane.climb] += whole(F64(target[plane.climb] - @position[plane.climb]) * share)

    // Refuse a vast circle here, before listing millions of its chords.
    _ = @machine.point_of(stop)
    stops.push(stop)
  })

  stops + [target]
}

fn Reader.given_center(self, command: Command) -> Flat {
  given = [@modes.plane.u, @modes.plane.v].count(axis => command.center[axis] is not none)
  if given == 0 {
    fail Unreadable { reason: "an arc needs R, or a center in its plane" }
  }

  if given == 1 and not @modes.is_center_relative {
    fail Unreadable { reason: "after G90.1, an arc needs both coordinates of its center" }
  }

  if command.center[@modes.plane.climb] is some(offset) and offset != 0.0 {
    fail Unreadable { reason: "the arc's center is outside its plane" }
  }

  @flatten(@locate(command.center, @modes.is_center_relative))
}

fn Reader.flatten(self, position: Position) -> Flat {
  Flat { u: F64(position[@modes.plane.u]), v: F64(position[@modes.plane.v]) }
}

fn Reader.target(self, command: Command) -> Position { @locate(command.axes, @modes.is_relative) }

// An axis that has no word stays where it is.
fn Reader.locate(self, axes: [F64?; 3], is_relative: Bool) -> Position {
  base = if is_relative { @position } else { router.position_of(@machine.origin) }
  var position = @position
  for axis, value in axes {
    if value is some(length) { position[axis] = base[axis] + @nanometers(length) }
  }

  position
}

fn Reader.nanometers(self, length: F64) -> Int { whole(length * F64(@modes.unit.microns * 1000)) }

fn whole(nanometers: F64) -> Int {
  nanometers.round().to_int() else panic("a word's value is limited")
}

fn Reader.travel(edit self, stops: [Position], is_rapid: Bool, margin: Int = 0) -> Move {
  tool = @loaded()
  radius = tool.radius + margin
  var strokes = List<Stroke>()
  for stop in stops {
    strokes.push(Stroke {
      from: @machine.point_of(@position),
      to: @machine.point_of(stop),
      radius,
      shape: tool.shape,
    })

    if stop[2] < @position[2] { @tip_height.check_descent() }
    @position = stop
  }

  is_after_change = replace(edit @is_after_change, false)
  move = Move { line: @line, unit: @modes.unit, tool, is_after_change, is_rapid, strokes }
  @moves = proof_only(@moves + [move])
  move
}
