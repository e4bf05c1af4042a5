// The tool length offset (G43, G49) that's in force, and the one that the first feed move had.
import ./commands { Command, LengthOffset }
import ./modes { Modes }
import ./words { Unreadable }

pub type Offsets { current: LengthOffset = :off, pub readonly of_first_feed: LengthOffset? = none }

pub fn Offsets.new() -> Offsets { Offsets {} }

// A line's G43 or G49 comes before its move.
pub fn Offsets.follow(edit self, command: Command, modes: Modes) {
  @current = command.length_offset else @current
  if not @has_fed() and modes.is_feed(command) { @of_first_feed = @current }
}

pub fn Offsets.has_fed(self) -> Bool { @of_first_feed is not none }

// Z0 is taken to be right for the first feed move, and another offset moves it by an amount that
// isn't known. A line that doesn't depend on Z0 is let off, so a program may cancel its offset and
// go home.
pub fn Offsets.keep_first_z_zero(self, command: Command, modes: Modes) {
  if @of_first_feed is some(first) and first != @current and modes.measures_from_z_zero(command) {
    fail Unreadable { reason: "the tool's length offset has changed since it began to cut" }
  }
}
