// Whether the tip is really at the height that the reader has for it. Only the machine knows how
// high its home is, and how long a new tool is, so nothing may go down from a guess at those.
import ./commands { Command }
import ./modes { Modes }
import ./words { Unreadable }

pub type TipHeight = known | guessed_at_start | guessed_later

pub fn at_start(is_start_given: Bool) -> TipHeight {
  if is_start_given { :known } else { :guessed_at_start }
}

pub fn TipHeight.change_tool(edit self) { self = :guessed_later }

// The line that names a height ends there, so it may go down from a guess.
pub fn TipHeight.begin_move(edit self, command: Command, modes: Modes) {
  if modes.names_tip_height(command) { self = :known }
}

// Refuses a stroke that goes down, unless the height is known.
pub fn TipHeight.check_descent(self) {
  reason = "the move goes down from a height that's only a guess: give a height under G90 first"
  match self {
    :known => {}
    :guessed_at_start => fail Unreadable { reason: "{reason}, or give --start" }
    :guessed_later => fail Unreadable { reason }
  }
}

pub fn TipHeight.end_move(edit self, command: Command) {
  if command.homes_axis(2) { self = :guessed_later }
}
