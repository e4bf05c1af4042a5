// Compares whole dry runs, from their options and G-code on, with the slow model in model.tests.
import math { tau }
import ./model
import ./options { Options }
import ./path { Area, Block, Point, Stroke }
import ./tools { Tool }

// Jobs are drawn in whole millimeters, with Z0 at the board's top.
type Across = Int where -1 <= it <= 14
type Level = Int where -5 <= it <= 3
type Side = Int where 1 <= it <= 4
type Offset = Int where -3 <= it <= 3
type Quarters = Int where -4 <= it <= 4 and it != 0

// An arc's center is I and J from its start. It turns counterclockwise if `quarters` is positive.
data Turn { i: Offset, j: Offset, quarters: Quarters } where (i, j) != (0, 0)

// `part` cuts right through on the way to a point, so that pieces often come loose.
type Step =
  | slide(Across, Across, is_rapid: Bool)
  | sink(Level, is_rapid: Bool)
  | ramp(Across, Across, Level, is_rapid: Bool)
  | part(Across, Across)
  | arc(Turn)
  | helix(Turn, Level)

// A job with several tools may also change to one of them, above the board or beside it.
type Which = Int where 0 <= it <= 3
data Change { to: Which, is_beside: Bool }
type Operations = List<(Change?, Step)> where it.size <= 10

type Steps = List<Step> where it.size <= 14

data Clamp { x: Across, y: Across, length: Side, width: Side, height: Level }
type Clamps = List<Clamp> where it.size <= 3

const start = [0, 0, 3]
const cutter = Tool { number: none, radius: 800, max_bite: 2000 }

const tool_options: List<Text> = ["5,ball,2.4,1.5", "6,v60,2.2,1", "7,v130,3", "8,flat,1.2"]

const listed_tools: List<Tool> = [
  Tool { number: 5, shape: :ball, radius: 1200, max_bite: 1500 },
  Tool { number: 6, shape: :v(60), radius: 1100, max_bite: 1000 },
  Tool { number: 7, shape: :v(130), radius: 1500, max_bite: 2000 },
  Tool { number: 8, shape: :flat, radius: 600, max_bite: 2000 },
]

data Line { to: [Int; 3], is_rapid: Bool, turn: Turn? = none, loads: Which? = none }

fn lines_of(steps: [Step], from: [Int; 3] = start) -> List<Line> {
  var lines = List<Line>(), tip = from
  for step in steps {
    if step is :part(_, _) {
      tip[2] = -3
      lines.push(Line { to: tip, is_rapid: false })
    }

    match step {
      :slide(x, y, _) | :part(x, y) => tip = [x, y, tip[2]]
      :sink(z, _) => tip[2] = z
      :ramp(x, y, z, _) => tip = [x, y, z]
      :arc(turn) => tip = end_of(turn, tip, tip[2])
      :helix(turn, z) => tip = end_of(turn, tip, z)
    }

    is_rapid = step is :slide(_, _, true) | :sink(_, true) | :ramp(_, _, _, true)
    turn: Turn? = if step is :arc(it) | :helix(it, _) { it } else { none }
    lines.push(Line { to: tip, is_rapid, turn })
  }

  lines
}

// The first line loads a tool, which is how the rest of this file tells that there are several.
fn lines_with_changes(first: Which, operations: [(Change?, Step)]) -> List<Line> {
  var lines: List<Line> = [Line { to: start, is_rapid: true, loads: first }]
  for (change, step) in operations {
    var tip = lines[lines.size - 1].to
    if change is some(Change { is_beside, .. }) {
      if is_beside { tip[0] = -3 } else { tip[2] = 3 }
      lines.push(Line { to: tip, is_rapid: false })
    }

    var more = lines_of([step], tip)
    more[0].loads = change?.to
    lines.append(more)
  }

  lines
}

fn has_tools(lines: [Line]) -> Bool { lines.any(line => line.loads is not none) }

fn end_of(turn: Turn, from: [Int; 3], z: Int) -> [Int; 3] {
  var (x, y) = (-turn.i, -turn.j)
  for _ in 0..turn.quarters.floor_mod(4) { (x, y) = (-y, x) }
  [from[0] + turn.i + x, from[1] + turn.j + y, z]
}

fn Line.gcode(self) -> Text {
  change = if @loads is some(which) { " T{5 + which} M6" } else { "" }
  target = "X{@to[0]} Y{@to[1]} Z{@to[2]}{change}"
  turn = @turn else return "G{Int(not @is_rapid)} {target}"
  "G{if turn.quarters < 0 { 2 } else { 3 }} {target} I{turn.i} J{turn.j}"
}

fn setup_with(lines: [Line], clamps: [Clamp]) -> Setup {
  setup.from_options(Options {
    program: none,
    board: "13x12x3",
    cutter: if has_tools(lines) { none } else { "1.6" },
    tools: if has_tools(lines) { tool_options } else { [] },
    clamps: clamps.map(it => "{it.x},{it.y},{it.length}x{it.width}x{it.height}"),
    holds: ["0,5,2x2"],
    max_bite: "2",
    start: "{start[0]},{start[1]},{start[2]}",
    cell: "0.5",
  })
}

fn moves_of(lines: [Line]) -> List<Move> {
  var reader = gcode.Reader(setup_with(lines, []).machine)
  lines.filter_map(line => reader.read(line.gcode()))
}

fn checked(lines: [Line], clamps: [Clamp]) -> List<Finding> {
  var run = DryRun(setup_with(lines, clamps))
  for move in moves_of(lines) { run.follow(move) }
  run.finish().findings
}

fn point_of(tip: [Int; 3]) -> Point {
  Point { x: tip[0] * 1000, y: tip[1] * 1000, z: tip[2] * 1000 + model.board.top }
}

fn block_of(clamp: Clamp) -> Block {
  near = point_of([clamp.x, clamp.y, clamp.height])
  far = point_of([clamp.x + clamp.length, clamp.y + clamp.width, clamp.height])
  Block { area: Area { left: near.x, right: far.x, front: near.y, back: far.y }, top: far.z }
}

// The notes don't say how many chords an arc has, so the model gets the checker's own, once they're
// seen to follow the true curve.
fn modeled(lines: [Line], clamps: [Clamp]) -> List<Finding> {
  var moves = List<Move>(), from = point_of(start)
  var tool = if has_tools(lines) { listed_tools[0] } else { cutter }
  for index, read in moves_of(lines) {
    line = lines[index]
    to = point_of(line.to)
    earlier = tool
    if line.loads is some(which) { tool = listed_tools[which] }
    strokes: List<Stroke> = if line.turn is some(turn) {
      expect_chords(read.strokes, turn, from, to, tool)
      read.strokes
    } else {
      [Stroke { from, to, radius: tool.radius, shape: tool.shape }]
    }

    moves.push(Move {
      line: index + 1,
      unit: :millimeter,
      tool,
      is_after_change: tool != earlier,
      is_rapid: line.is_rapid,
      strokes,
    })

    from = to
  }

  expect moves.size == lines.size
  model.findings_of(moves, clamps.map(block_of))
}

fn expect_chords(chords: [Stroke], turn: Turn, from: Point, to: Point, tool: Tool) {
  (i, j) = (F64(turn.i * 1000), F64(turn.j * 1000))
  angle = tau * F64(turn.quarters) / 4.0 / F64(chords.size)

  // No chord strays more than a micron from its arc.
  expect i.hypot(j) * (1.0 - (angle / 2.0).cos()) <= 1.0

  // They join end to end, and each corner is the nearest micron to its point on the curve.
  var corner = from
  for at, chord in chords {
    expect chord.from == corner and chord.radius == tool.radius + 2 and chord.shape == tool.shape
    corner = chord.to
    turned = angle * F64(at + 1)
    expect F64(corner.x - from.x).is_near(i - i * turned.cos() + j * turned.sin(), 0.501)
    expect F64(corner.y - from.y).is_near(j - i * turned.sin() - j * turned.cos(), 0.501)
    expect F64(corner.z - from.z).is_near(F64((to.z - from.z) * (at + 1)) / F64(chords.size), 0.501)
  }

  expect corner == to
}

test "a dry run agrees with the model" (steps: Steps, clamps: Clamps) {
  lines = lines_of(steps)
  expect checked(lines, clamps) == modeled(lines, clamps)
}

test "so does a job with several tools" (first: Which, operations: Operations, clamps: Clamps) {
  lines = lines_with_changes(first, operations)
  expect checked(lines, clamps) == modeled(lines, clamps)
}

// Few of those jobs free a piece on their last line, where early and late are hardest to tell
// apart.
test "both judge the pieces that a job's last line frees" (
  corners: [(Across, Across); 4],
  last_turn: Turn?,
) {
  var steps = corners.map(((x, y)) => Step.part(x, y))
  if last_turn is some(turn) { steps.push(:arc(turn)) }
  lines = lines_of(steps)
  expect checked(lines, []) == modeled(lines, [])
}

test "both judge the pieces that each shape frees" (
  tool: Which,
  corners: [(Across, Across); 3],
  last: (Change?, Step),
) {
  var operations = List<(Change?, Step)>()
  for (x, y) in corners { operations.push((none, :part(x, y))) }
  lines = lines_with_changes(tool, operations + [last])
  expect checked(lines, []) == modeled(lines, [])
}

test "both spare a cell that's exactly a cell's width from where a rising point leaves the bed" {
  beside = Change { to: 0, is_beside: true }
  lines = lines_with_changes(0, [(none, :ramp(0, 0, -4, false)), (beside, :ramp(8, 5, 0, false))])
  found = checked(lines, [])
  expect found == modeled(lines, []) and found.last()?.kind == :excessive_bite(2894)
}

type Corner = Int where 2 <= it <= 3
type Through = Int where -5 <= it <= -4

// Those last lines are all level, so they cut through wherever they take wood.
test "both judge a last line that frees a corner, and then rises or sinks as it goes on" (
  corner: (Corner, Corner),
  first_z: Through,
  end: (Across, Level),
) {
  (x, y) = corner
  groove = [Step.slide(x, -1, true), :part(x, y), :sink(1, true)]
  lines =
    lines_of(groove + [:slide(-1, y, true), :sink(first_z, false), :ramp(end.0, y, end.1, false)])
  expect checked(lines, []) == modeled(lines, [])
}

test "both find each kind of fault" {
  lines = lines_of([
    :part(13, 13),
    :sink(-1, false),
    :slide(14, 0, true),
    :slide(6, 0, true),
    :ramp(2, 0, -5, false),
  ])
  clamps = [
    Clamp { x: 0, y: 11, length: 1, width: 1, height: 1 },
    Clamp { x: 14, y: 5, length: 1, width: 1, height: 1 },
  ]
  found = modeled(lines, clamps)
  expect checked(lines, clamps) == found
  expect found.map(finding => (finding.line, finding.kind)) == [
    (1, :excessive_bite(3000)),
    (2, :excessive_bite(3000)),
    (2, :loose_too_early(Area { left: 1500, right: 13_000, front: 0, back: 11_500 }, 6)),
    (4, :clamp_strike(1)),
    (4, :fast_travel(1000)),
    (5, :fast_travel(1000)),
    (6, :excessive_bite(3000)),
    (6, :into_bed(2000)),
  ]
}

test "both tell a piece that's freed at the end from one that's freed too early" {
  corner = Area { left: 1500, right: 13_000, front: 0, back: 11_500 }
  (next, kind) = each(
    (Step.sink(1, true), Kind.loose_at_end(corner)),
    (Step.slide(9, 9, false), Kind.loose_too_early(corner, 3)),
  )

  lines = lines_of([:part(12, 12), next])
  found = modeled(lines, [])
  expect checked(lines, []) == found and found.any(finding => finding.kind == kind)
}

test "both free a disc, at the end of a helix and a circle" {
  circle = Turn { i: 3, j: 0, quarters: each(-4, 4) }
  lines = lines_of([:ramp(4, 6, 0, true), :helix(circle, -2), :helix(circle, -3), :arc(circle)])
  found = modeled(lines, [])
  expect checked(lines, []) == found
  expect found.map(finding => (finding.line, finding.kind))
    == [(4, :loose_at_end(Area { left: 5000, right: 9000, front: 4000, back: 8000 }))]
}
