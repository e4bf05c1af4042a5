// The rules for a job with --cutter. The checker knows one cutter's size, so it can't follow a
// change to another, or to another length offset.
import ./commands { Command }
import ./modes { Modes }
import ./offsets { Offsets }
import ./words { Unreadable }

pub type OnlyCutter {
  t_number: F64? = none,         // What the program calls it
  is_loaded_by_t: Bool = false,  // An M6 has loaded that T, so another M6 changes nothing.
  offsets: Offsets = Offsets(),
}

pub fn OnlyCutter.new() -> OnlyCutter { OnlyCutter {} }

pub fn OnlyCutter.follow(edit self, command: Command, modes: Modes) {
  if @may_be_another(command) {
    fail Unreadable { reason: "a second tool isn't supported: check each tool's program by itself" }
  }

  @t_number = command.tool else @t_number
  if command.changes_tool and @t_number is not none { @is_loaded_by_t = true }

  @offsets.follow(command, modes)
  @offsets.keep_first_z_zero(command, modes)
}

// The line names a second T, or names or loads a tool that the cuts so far may not have had.
fn OnlyCutter.may_be_another(self, command: Command) -> Bool {
  names_another = match @t_number {
    some(number) => command.tool is some(named) and named != number
    none => @offsets.has_fed() and command.tool is not none
  }

  names_another or (command.changes_tool and @offsets.has_fed() and not @is_loaded_by_t)
}
