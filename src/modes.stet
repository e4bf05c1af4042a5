// G-code's settings, which last until a later line changes them, and what a line means under them.
import ./commands { Command, Motion, Plane }
import ./units { Unit }

pub data Modes {
  motion: Motion? = none,
  unit: Unit = :millimeter,
  is_relative: Bool = false,
  plane: Plane = :xy,
  is_center_relative: Bool = true,
}

// A line's settings apply to its own move, so this comes before the questions below.
pub fn Modes.follow(edit self, command: Command) {
  @motion = command.motion else @motion
  @unit = command.unit else @unit
  @is_relative = command.is_relative else @is_relative
  @plane = command.plane else @plane
  @is_center_relative = command.is_center_relative else @is_center_relative
}

// Any move on this line is an arc.
pub fn Modes.is_arc(self, command: Command) -> Bool {
  @motion is some(:clockwise | :counterclockwise) and not command.goes_home
}

pub fn Modes.is_move(self, command: Command) -> Bool {
  command.goes_home or command.has_axes() or (@is_arc(command) and command.has_arc_words())
}

pub fn Modes.is_feed(self, command: Command) -> Bool {
  @is_move(command) and not command.goes_home and @motion is some(motion) and motion != :rapid
}

// The line has a Z under G90, so it says how high the tip ends up, wherever it was before.
pub fn Modes.names_tip_height(self, command: Command) -> Bool {
  command.axes[2] is not none and not @is_relative
}

// The line's path depends on where Z0 is. An arc's K under G90.1 counts here, since it's measured
// from Z0. It doesn't count above, since it only places the arc's center, and not the tip.
pub fn Modes.measures_from_z_zero(self, command: Command) -> Bool {
  @names_tip_height(command) or (command.center[2] is not none and not @is_center_relative)
}
