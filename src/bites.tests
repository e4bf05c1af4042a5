// What a sliver may and may not hide, tried on whole jobs that are drawn to the micron.
import ./dry_run { DryRun }
import ./gcode
import ./options { Options }
import ./path { Angle }
import ./setup { ball_or_v }
import ./units { Unit }

// The board is 6 mm thick, and a bite may be 3 mm deep.
fn has_bite(program: Str, shape: Str = "flat") -> Bool { deepest_bite(program, shape) is not none }

// The deepest bite that's reported, from this line on.
fn deepest_bite(program: Str, shape: Str, from_line: Int = 1, max_bite: Int = 3000) -> Int? {
  shop = setup.from_options(Options {
    program: none,
    board: "12x12x6",
    cutter: if shape == "flat" { "3" } else { none },
    tools: if shape == "flat" { [] } else { ["1,{shape},3"] },
    clamps: [],
    holds: ["0,0,12x12"],
    max_bite: Unit.millimeter.number(max_bite),
    start: none,
    cell: none,
  })

  var reader = gcode.Reader(shop.machine), run = DryRun(shop)
  for line in program.lines() {
    if reader.read(line) is some(move) { run.follow(move) }
  }

  run.finish().findings
    .filter(finding => finding.line >= from_line)
    .filter_map(finding => if finding.kind is :excessive_bite(depth) { depth } else { none })
    .max()
}

fn place(x: Int, y: Int) -> Text { "X{Unit.millimeter.number(x)} Y{Unit.millimeter.number(y)}" }

type Across = Int where 3000 <= it <= 9000
type Drift = Int where -17 <= it <= 17  // On both axes at once, this is just under 0.025 mm.
data Corner { x: Across, y: Across, drift_x: Drift, drift_y: Drift }
type Groove = List<Corner> where 1 <= it.size <= 12

fn pass(places: [Text], depth: Int) -> Text {
  "G0 Z1\n{places[0]}\nG1 Z-{Unit.millimeter.number(depth)}\n{places.join("\n")}\n"
}

test "a pass that stays within a sliver of the one above it is never a bite" (
  groove: Groove,
  is_reversed: Bool,
) {
  upper = groove.map(it => place(it.x, it.y))
  var lower = groove.map(it => place(it.x + it.drift_x, it.y + it.drift_y))
  if is_reversed { lower.reverse() }
  expect not has_bite(pass(upper, 3000) + pass(lower, 6000))
}

// Going right over a cell's center is the one way for a point to take too much of a sloping wall.
fn meets_a_center(a: Corner, b: Corner) -> Bool {
  (x, y) = (a.x + a.drift_x, a.y + a.drift_y)
  (dx, dy) = (b.x + b.drift_x - x, b.y + b.drift_y - y)
  List
    .filled_by(48 * 48, n => (n % 48 * 250 + 125 - x, n / 48 * 250 + 125 - y))
    .any(((u, v)) => u * dy == v * dx and u * (u - dx) <= 0 and v * (v - dy) <= 0)
}

test "nor is it with a ball or a V, unless the point goes right over a cell's center" (
  groove: Groove,
  angle: Angle?,
) {
  upper = groove.map(it => place(it.x, it.y))
  lower = groove.map(it => place(it.x + it.drift_x, it.y + it.drift_y))
  shape = ball_or_v(angle)
  meets = List.filled_by(groove.size, at => meets_a_center(groove[max(at - 1, 0)], groove[at]))
  expect not has_bite(pass(upper, 2000) + pass(lower, 5000), shape)
    or (angle is not none and meets.has(true))
}

test "a point that misses a center by under a nanometer doesn't go right over it" {
  upper = pass(["X3.316 Y4.236", "X6.596 Y3.86"], 2000)
  expect not has_bite(upper + pass(["X3.333 Y4.248", "X6.603 Y3.862"], 5000), "v10")
}

test "a tip's bite may be 0.005 mm over the limit, and no more" {
  shape = each("ball", "v10", "v90", "v170")
  for cut in ["G0 X6.125 Y6.125\nG1 Z0", "G0 X-2 Y6.125\nZ0\nG1 X9"] {
    expect not has_bite(cut.replace("Z0", "Z-3.005"), shape)
    expect has_bite(cut.replace("Z0", "Z-3.006"), shape)
  }
}

test "a sliver off a V's wall is measured sideways, and so is one beside a point that's through" {
  // The first row of cells has its centers at Y0.125. This V's side rises 1.732 mm in each 1 mm.
  expect not has_bite("G0 X-2 Y-0.875\nZ-4.78\nG1 X9", "v60")
  expect has_bite("G0 X-2 Y-0.875\nZ-4.781\nG1 X9", "v60")

  // On the second pass the side takes 3 mm, and the point takes the rest.
  passes = "G0 X-2 Y-0.1\nZ-3\nG1 X9\nG0 Z1\nX-2 Y-0.1\nZ-6\nG1 X9"
  expect not has_bite(passes, "v60")
  expect has_bite(passes.replace("Y-0.1", "Y-0.099"), "v60")
}

type Stride = Int where 1 <= it <= 60
type Veer = Int where -3 <= it <= 3
type Between = nothing | rest | fast_rest | lift | rise

test "a cut that's too deep is a bite, however it's chopped up" (
  y: Across,
  stride: Stride,
  veer: Veer,
  between: Between,
) {
  extra = match between {
    :nothing => ""
    :rest => "G1 X0\n"
    :fast_rest => "G0 X0\n"
    :lift => "G0 Z9\nG1 Z-9\n"
    :rise => "G1 Z0.001\n"
  }

  // The cutter comes in at the board's left edge, and goes half a millimeter into it.
  steps = "G1 {place(stride, veer)}\n{extra}".repeat(500.ceil_div(stride))
  program = "G0 {place(-1500, y)}\nZ-5\nG91\n{steps}"
  expect has_bite(program)

  // These are so deep that their straight sides take too much.
  expect has_bite(program, "ball") and has_bite(program, "v90")
}

type Heading = Int where -12 <= it <= 12
type Strides = List<u8> where 1 <= it.size <= 30
type Depth = Int where 1 <= it <= 7000
type Limit = Int where 0 <= it <= 4000

test "a straight, level cut has the same deepest bite, however it's split into lines" (
  earlier: Groove,
  start: (Across, Across),
  heading: (Heading, Heading),
  strides: Strides,
  depth: Depth,
  max_bite: Limit,
  angle: Angle?,
) {
  // The wood is uneven, and every corner of the split cut is exactly on its line.
  lead_in = pass(earlier.map(it => place(it.x, it.y)), 1000)
    + "G0 Z1\n{place(start.0, start.1)}\nG1 Z-{Unit.millimeter.number(depth)}\nG91\n"
  length = strides.sum(it => Int(it))
  whole = place(length * heading.0, length * heading.1)
  split = strides.map(it => place(it * heading.0, it * heading.1)).join("\n")
  (shape, from_line) = (ball_or_v(angle), lead_in.count("\n") + 1)
  expect deepest_bite(lead_in + split, shape, from_line, max_bite)
    == deepest_bite(lead_in + whole, shape, from_line, max_bite)
}

type Shallow = Int where 1 <= it <= 5999

test "a pass that's within the limit of the last is never a bite, whatever that one took" (
  groove: Groove,
  depth: Shallow,
  step: Limit,
  is_reversed: Bool,
  angle: Angle?,
) {
  var places = groove.map(it => place(it.x, it.y))
  upper = pass(places, depth)
  if is_reversed { places.reverse() }

  // It stays above the bed, where a point would take more than its own shape.
  lower = pass(places, min(depth + step, 5999))
  expect deepest_bite(upper + lower, ball_or_v(angle), upper.count("\n") + 1, max_bite: step)
    is none
}
