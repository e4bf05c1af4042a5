// Compares whole dry runs, from their options and G-code on, with the slow model in model.tests.
import ./model
import ./path { Area, Block, Point, Stroke }
import ./setup { Options }

// Jobs are drawn in whole millimeters, with Z0 at the board's top.
type Across = Int where -1 <= it <= 14
type Level = Int where -5 <= it <= 3
type Side = Int where 1 <= it <= 4

// `part` cuts right through on the way to a point, so that pieces often come loose.
type Step =
  | slide(Across, Across, is_rapid: Bool)
  | sink(Level, is_rapid: Bool)
  | ramp(Across, Across, Level, is_rapid: Bool)
  | part(Across, Across)

type Steps = List<Step> where it.size <= 14

data Clamp { x: Across, y: Across, length: Side, width: Side, height: Level }
type Clamps = List<Clamp> where it.size <= 3

const start = [0, 0, 3]

data Line { to: [Int; 3], is_rapid: Bool }

fn lines_of(steps: [Step]) -> List<Line> {
  var lines = List<Line>(), tip = start
  for step in steps {
    if step is :part(_, _) {
      tip[2] = -3
      lines.push(Line { to: tip, is_rapid: false })
    }

    match step {
      :slide(x, y, _) | :part(x, y) => tip = [x, y, tip[2]]
      :sink(z, _) => tip[2] = z
      :ramp(x, y, z, _) => tip = [x, y, z]
    }

    is_rapid = step is :slide(_, _, true) | :sink(_, true) | :ramp(_, _, _, true)
    lines.push(Line { to: tip, is_rapid })
  }

  lines
}

fn checked(lines: [Line], clamps: [Clamp]) -> List<Finding> {
  job = setup.from_options(Options {
    program: none,
    board: "13x12x3",
    cutter: "1.6",
    clamps: clamps.map(it => "{it.x},{it.y},{it.length}x{it.width}x{it.height}"),
    holds: ["0,5,2x2"],
    max_bite: "2",
    start: "{start[0]},{start[1]},{start[2]}",
    cell: "0.5",
  })

  var reader = gcode.Reader(job.machine), run = DryRun(job)
  for line in lines {
    text = "G{Int(not line.is_rapid)} X{line.to[0]} Y{line.to[1]} Z{line.to[2]}"
    if reader.read(text) is some(move) { run.follow(move) }
  }

  run.finish().findings
}

fn point_of(tip: [Int; 3]) -> Point {
  Point { x: tip[0] * 1000, y: tip[1] * 1000, z: tip[2] * 1000 + model.board.top }
}

fn block_of(clamp: Clamp) -> Block {
  near = point_of([clamp.x, clamp.y, clamp.height])
  far = point_of([clamp.x + clamp.length, clamp.y + clamp.width, clamp.height])
  Block { area: Area { left: near.x, right: far.x, front: near.y, back: far.y }, top: far.z }
}

fn modeled(lines: [Line], clamps: [Clamp]) -> List<Finding> {
  var moves = List<Move>(), from = start
  for index, line in lines {
    strokes = [Stroke { from: point_of(from), to: point_of(line.to), radius: model.cutter_radius }]
    moves.push(Move { line: index + 1, unit: :millimeter, is_rapid: line.is_rapid, strokes })
    from = line.to
  }

  model.findings_of(moves, clamps.map(block_of))
}

test "a dry run agrees with the model" (steps: Steps, clamps: Clamps) {
  lines = lines_of(steps)
  expect checked(lines, clamps) == modeled(lines, clamps)
}

test "both find each kind of fault" {
  lines = lines_of([
    :part(13, 13),
    :sink(-1, false),
    :slide(14, 0, true),
    :slide(6, 0, true),
    :ramp(2, 0, -5, false),
  ])
  clamps = [
    Clamp { x: 0, y: 11, length: 1, width: 1, height: 1 },
    Clamp { x: 14, y: 5, length: 1, width: 1, height: 1 },
  ]
  found = modeled(lines, clamps)
  expect checked(lines, clamps) == found
  expect found.map(finding => (finding.line, finding.kind)) == [
    (1, :excessive_bite(3000)),
    (2, :excessive_bite(3000)),
    (2, :loose_too_early(Area { left: 1500, right: 13_000, front: 0, back: 11_500 }, 6)),
    (4, :clamp_strike(1)),
    (4, :fast_travel(1000)),
    (5, :fast_travel(1000)),
    (6, :excessive_bite(3000)),
    (6, :into_bed(2000)),
  ]
}

test "both tell a piece that's freed at the end from one that's freed too early" {
  corner = Area { left: 1500, right: 13_000, front: 0, back: 11_500 }
  (next, kind) = each(
    (Step.sink(1, true), Kind.loose_at_end(corner)),
    (Step.slide(9, 9, false), Kind.loose_too_early(corner, 3)),
  )

  lines = lines_of([:part(12, 12), next])
  found = modeled(lines, [])
  expect checked(lines, []) == found and found.any(finding => finding.kind == kind)
}
