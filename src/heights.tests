import ./gcode { Reader }
import ./options { Options }
import ./setup { usual }
import ./units { Unit }

// The steps that people measure in, and some finer ones.
table Step          | nanometers: Int {
  sixteenth         | 1_587_500
  ten_thousandth    | 2540
  half_micron       | 500
  tenth_of_a_micron | 100
  odd               | 1001
}

type StepCount = Int where 1 <= it <= 999

// A length, and the unit that it's written in.
data Written { step: Step, count: StepCount, unit: Unit }

fn Written.nanometers(self) -> Int { 2000 + @step.nanometers * @count }

fn number(nanometers: Int, unit: Unit) -> Text {
  (F64(nanometers) / F64(unit.microns * 1000)).to_fixed(9)
}

// How a program gets to its depth: by naming it, or by a relative move from a height or the start.
type Descent = absolute | from_height | from_start

test "a cut as deep as the board is thick ends on the bed, and one that's 0.001 mm short doesn't" (
  board: Written,
  above: Written,
  unit: Unit,
) {
  (z_zero, descent) = (each(ZZero.all), each(Descent.all))
  underside = if z_zero == :top { -board.nanometers() } else { 0 }
  start = underside + board.nanometers() + above.nanometers()
  machine = setup.from_options(Options {
    ..usual,
    board: "9x9x{number(board.nanometers(), board.unit)}{board.unit.symbol}",
    clamps: [],
    holds: ["0,0,9x9"],
    z_zero,
    start: "0,0,{number(start, above.unit)}{above.unit.symbol}",
  }).machine

  for short_by in [0, 1000] {
    var reader = Reader(machine)
    _ = reader.read(if unit == :inch { "G20 G1" } else { "G21 G1" })
    if descent == :from_height { _ = reader.read("Z{number(start, unit)}") }
    z = underside + short_by
    plunge = if descent == :absolute {
      "Z{number(z, unit)}"
    } else {
      "G91 Z{number(z - start, unit)}"
    }

    expect reader.read(plunge) is some(move) and move.strokes[0].to.z.sign() == short_by.sign()
  }
}
