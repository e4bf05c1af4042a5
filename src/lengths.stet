// Reads the lengths in an option's value, in millimeters or with a unit at the end.
import ./units { Unit }

// Why a job's options are refused.
pub data Invalid { reason: Text }

// 20 m is longer than any board, and a sum of a few such lengths is still a Coordinate.
const max_given = 20_000_000

const separators = ascii_set(",x")

// One length, rounded to each of these.
pub data Length { microns: Int, nanometers: Int }

// Reads a value that's a single size or depth, such as "0.25in", as microns.
pub fn read_size(option: Str, text: Str) -> Int {
  (number, unit) = split_unit(text)
  length = read_number(option, number, unit) else fail misfit(option, "a length", text)
  if length.microns < 0 { fail Invalid { reason: "{option} can't be negative" } }
  length.microns
}

// Reads a value such as "10,20,30x40in". Its commas and x's have to match those in `pattern`, which
// is how the help writes it, as in "X,Y,LxW".
pub fn read_list(option: Str, pattern: Str, text: Str) -> List<Length> {
  if separators_in(text) != separators_in(pattern) { fail misfit(option, pattern, text) }
  (numbers, unit) = split_unit(text)
  numbers.split_in(separators).map(number => {
    read_number(option, number, unit) else fail misfit(option, pattern, text)
  })
}

pub fn misfit(option: Str, expected: Str, text: Str) -> Invalid {
  Invalid { reason: "{option} takes {expected}, not \"{text}\"" }
}

fn separators_in(text: Str) -> List<u8> { text.bytes.filter(byte => separators.has(byte)) }

fn split_unit(text: Str) -> (Str, Unit) {
  unit = Unit.all.first_where(unit => text.ends_with(unit.symbol)) else Unit.millimeter
  (text.trim_suffix(unit.symbol), unit)
}

// This is none if the text isn't a number.
fn read_number(option: Str, text: Str, unit: Unit) -> Length? {
  exact = (try text.to_float()) * F64(unit.microns)
  microns = exact.round().to_int(-max_given, max_given)
    else fail Invalid { reason: "{option} has a length of more than 20 m" }
  remainder = ((exact - F64(microns)) * 1000.0).round().to_int(-500, 500)
    else panic("rounding moves a length by at most half a micron")
  Length { microns, nanometers: microns * 1000 + remainder }
}
