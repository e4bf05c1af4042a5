// Sorts a line's words into what it asks of the machine. Any word that might move the cutter in a
// way that the checker doesn't know is refused, and never skipped.
import ./units { Unit }
import ./words { Unreadable, Word }

pub type Motion = rapid | straight | clockwise | counterclockwise

// The two axes that an arc turns in, and the one that it may climb along, where X is 0 and Z is 2.
pub table Plane | u: Size | v: Size | climb: Size {
  xy            | 0       | 1       | 2
  zx            | 2       | 0       | 1
  yz            | 1       | 2       | 0
}

// What the machine adds to each height for the tool's length. The amounts are kept in the machine.
pub type LengthOffset = off | of_tool | numbered(F64)

// One line of a program. A setting is none if the line leaves it as it was.
pub data Command {
  motion: Motion? = none,
  unit: Unit? = none,
  is_relative: Bool? = none,
  axes: [F64?; 3] = [none; 3],  // X, Y and Z
  plane: Plane? = none,
  is_center_relative: Bool? = none,
  center: [F64?; 3] = [none; 3],  // I, J and K
  arc_radius: F64? = none,
  goes_home: Bool = false,
  tool: F64? = none,
  changes_tool: Bool = false,
  length_offset: LengthOffset? = none,
  ends_program: Bool = false,
}

pub fn parse(line: [u8]) -> Command {
  line_words = words.split(line)
  var command = Command {}, letters = List<u8>(), offset_number: F64? = none
  for word in line_words {
    if word.letter is not 'G' | 'M' {
      if letters.has(word.letter) {
        fail Unreadable { reason: "{Char(word.letter)} is given twice" }
      }

      letters.push(word.letter)
    }

    match word.letter {
      'G' => command.add_g_code(word)
      'M' => command.add_m_code(word)
      'X'..='Z' => command.axes[word.letter - 'X'] = word.value
      'I'..='K' => command.center[word.letter - 'I'] = word.value
      'R' => command.arc_radius = word.value
      'T' => command.tool = word.value
      'F' | 'S' | 'N' | 'O' => {}  // Speeds and labels don't change the path.
      'P' if has_g_code(line_words, 4.0) or has_g_code(line_words, 64.0) => {}
      'Q' if has_g_code(line_words, 64.0) => {}
      'H' if has_g_code(line_words, 43.0) => offset_number = word.value
      else => fail unsupported(word)
    }
  }

  if offset_number is some(number) { command.length_offset = :numbered(number) }

  // Some machines read the X of a pause as its length, and others as a move.
  if has_g_code(line_words, 4.0) and command.has_axes() {
    fail Unreadable { reason: "G4 can't share a line with X, Y or Z" }
  }

  // On an arc, P can ask for extra full turns, even if the line has a G4 or a G64 to use it too.
  if letters.has('P') and command.has_arc_words() {
    fail Unreadable { reason: "an arc can't share a line with P" }
  }

  command
}

pub fn Command.has_axes(self) -> Bool { @axes.any(axis => axis is not none) }

pub fn Command.has_center(self) -> Bool { @center.any(axis => axis is not none) }

pub fn Command.has_arc_words(self) -> Bool { @has_center() or @arc_radius is not none }

// G28 sends the axes that it names home, or all of them if it names none.
pub fn Command.homes_axis(self, axis: Size) -> Bool {
  @goes_home and (@axes[axis] is not none or not @has_axes())
}

fn Command.add_g_code(edit self, word: Word) {
  match "{word}" {
    "G0" => choose(edit @motion, :rapid, word)
    "G1" => choose(edit @motion, :straight, word)
    "G2" => choose(edit @motion, :clockwise, word)
    "G3" => choose(edit @motion, :counterclockwise, word)
    "G17" => choose(edit @plane, :xy, word)
    "G18" => choose(edit @plane, :zx, word)
    "G19" => choose(edit @plane, :yz, word)
    "G20" => choose(edit @unit, :inch, word)
    "G21" => choose(edit @unit, :millimeter, word)
    "G28" => @goes_home = true
    "G43" => choose(edit @length_offset, :of_tool, word)
    "G49" => choose(edit @length_offset, :off, word)
    "G90" => choose(edit @is_relative, false, word)
    "G91" => choose(edit @is_relative, true, word)
    "G90.1" => choose(edit @is_center_relative, false, word)
    "G91.1" => choose(edit @is_center_relative, true, word)
    // A pause, the usual work offset, and ways of setting the speed all leave the path as written.
    "G4" | "G40" | "G54" | "G61" | "G64" | "G80" | "G93" | "G94" => {}
    else => fail unsupported(word)
  }
}

fn Command.add_m_code(edit self, word: Word) {
  match "{word}" {
    "M2" | "M30" => @ends_program = true
    "M6" => @changes_tool = true
    "M0" | "M1" | "M3" | "M4" | "M5" | "M7" | "M8" | "M9" => {}  // Pauses, the spindle and air
    else => fail unsupported(word)
  }
}

fn choose<T: Copy + Equal>(edit setting: T?, take choice: T, word: Word) {
  if setting is some(earlier) and earlier != choice {
    fail Unreadable { reason: "{word} conflicts with an earlier code on its line" }
  }

  setting = choice
}

fn has_g_code(line_words: [Word], value: F64) -> Bool {
  line_words.has(Word { letter: 'G', value })
}

fn unsupported(word: Word) -> Unreadable { Unreadable { reason: "{word} isn't supported" } }
