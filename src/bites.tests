// What a sliver may and may not hide, tried on whole jobs that are drawn to the micron.
import ./dry_run { DryRun }
import ./gcode
import ./setup { Options }
import ./units { Unit }

// The board is 6 mm thick, and a bite may be 3 mm deep.
fn has_bite(program: Str) -> Bool {
  shop = setup.from_options(Options {
    program: none,
    board: "12x12x6",
    cutter: "3",
    clamps: [],
    holds: ["0,0,12x12"],
    max_bite: "3",
    start: none,
    cell: none,
  })

  var reader = gcode.Reader(shop.machine), run = DryRun(shop)
  for line in program.lines() {
    if reader.read(line) is some(move) { run.follow(move) }
  }

  run.finish().findings.any(finding => finding.kind is :excessive_bite(_))
}

fn place(x: Int, y: Int) -> Text { "X{Unit.millimeter.number(x)} Y{Unit.millimeter.number(y)}" }

type Across = Int where 3000 <= it <= 9000
type Drift = Int where -17 <= it <= 17  // On both axes at once, this is just under 0.025 mm.
data Corner { x: Across, y: Across, drift_x: Drift, drift_y: Drift }
type Groove = List<Corner> where 1 <= it.size <= 12

fn pass(places: [Text], z: Int) -> Text { "G0 Z1\n{places[0]}\nG1 Z{z}\n{places.join("\n")}\n" }

test "a pass that stays within a sliver of the one above it is never a bite" (
  groove: Groove,
  is_reversed: Bool,
) {
  upper = groove.map(it => place(it.x, it.y))
  var lower = groove.map(it => place(it.x + it.drift_x, it.y + it.drift_y))
  if is_reversed { lower.reverse() }
  expect not has_bite(pass(upper, -3) + pass(lower, -6))
}

type Stride = Int where 1 <= it <= 60
type Veer = Int where -3 <= it <= 3
type Between = nothing | rest | fast_rest | lift | rise

test "a cut that's too deep is a bite, however it's chopped up" (
  y: Across,
  stride: Stride,
  veer: Veer,
  between: Between,
) {
  extra = match between {
    :nothing => ""
    :rest => "G1 X0\n"
    :fast_rest => "G0 X0\n"
    :lift => "G0 Z9\nG1 Z-9\n"
    :rise => "G1 Z0.001\n"
  }

  // The cutter comes in at the board's left edge, and goes half a millimeter into it.
  steps = "G1 {place(stride, veer)}\n{extra}".repeat(500.ceil_div(stride))
  expect has_bite("G0 {place(-1500, y)}\nZ-5\nG91\n{steps}")
}
