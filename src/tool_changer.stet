// The rules for a job with --tool: which of the listed tools is cutting, and whether Z0 is right
// for it.
import ./commands { Command, LengthOffset }
import ./modes { Modes }
import ./offsets { Offsets }
import ./path
import ./router { Machine, Position }
import ./tools { Tool }
import ./words { Unreadable }

pub type ToolChanger {
  pub readonly loaded: Tool,
  pub readonly chosen: Tool? = none,  // The one that the last T named
  offsets: Offsets = Offsets(),
  // The offset that's in force is the loaded tool's, and was given since it was loaded.
  has_own_offset: Bool = false,
}

pub fn ToolChanger.new(first: Tool) -> ToolChanger { ToolChanger { loaded: first } }

// A line's T comes first, then its M6, then its G43 or G49, and then its move. Some machines change
// on T alone, so between T and M6 there's no telling which tool would cut. Returns whether the line
// has loaded another tool. It runs on every line, so it's inline.
pub inline fn ToolChanger.follow(
  edit self,
  command: Command,
  modes: Modes,
  machine: Machine,
  tip: Position,
) -> Bool {
  if command.tool is some(number) {
    @chosen = machine.tools.first_where(tool => tool.has_number(number))
      else fail Unreadable { reason: "T{number} isn't listed with --tool" }
  }

  is_change = command.changes_tool and @load_chosen(machine, tip)
  if @chosen is some(tool) and tool != @loaded and modes.is_feed(command) {
    fail Unreadable { reason: "T has chosen another tool, so a feed move needs M6 first" }
  }

  @keep_z_zero(command, modes)
  is_change
}

// The new tip stands where the old one stood. It has to be clear, as the first is at the start.
// Returns false if that tool is already loaded.
fn ToolChanger.load_chosen(edit self, machine: Machine, tip: Position) -> Bool {
  tool = @chosen else fail Unreadable { reason: "M6 needs a T on or before its line" }
  if tool == @loaded { return false }
  if not path.stands_clear(machine.point_of(tip), tool.radius, machine.solids) {
    fail Unreadable { reason: "the new tool would overlap a clamp or the uncut board" }
  }

  @loaded = tool
  @has_own_offset = false
  true
}

// A program whose first feed move is under G43 relies on each tool's own offset to put Z0 right.
// Any other program has the same Z0 for every tool, so it has to stay without an offset.
fn ToolChanger.keep_z_zero(edit self, command: Command, modes: Modes) {
  had_fed = @offsets.has_fed()
  @offsets.follow(command, modes)
  if command.length_offset is some(offset) { @has_own_offset = is_offset_of(offset, @loaded) }

  if @offsets.of_first_feed is none | some(:off) {
    @offsets.keep_first_z_zero(command, modes)
  } else if modes.measures_from_z_zero(command) {
    @need_own_offset("a height")
  } else if not had_fed {
    @need_own_offset("the first feed move")
  }
}

fn ToolChanger.need_own_offset(self, what: Str) {
  if not @has_own_offset {
    fail Unreadable { reason: "{what} needs the loaded tool's own G43, given since it was loaded" }
  }
}

fn is_offset_of(offset: LengthOffset, loaded: Tool) -> Bool {
  match offset {
    :off => false
    :of_tool => true
    :numbered(number) => loaded.has_number(number)
  }
}
