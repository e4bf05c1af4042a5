// Compares whole dry runs with a slow model, which looks at every cell after every line. It's
// written from the spec and the notes, in millimeters, and calls none of the checker's code.
import ./setup { Options }

const side = 12
const thickness = 3
const radius = 0.8
const max_bite = 2

type Across = Int where -1 <= it <= 13
type Level = Int where -3 <= it <= 1

// `part` cuts right through on the way to a point, so that pieces often come loose.
type Step =
  | slide(Across, Across, is_rapid: Bool)
  | sink(Level, is_rapid: Bool)
  | part(Across, Across)

type Steps = List<Step> where it.size <= 14

data Line { to: [Int; 3], is_rapid: Bool }

fn lines_of(steps: [Step]) -> List<Line> {
  var lines = List<Line>(), tip = [0, 0, 1]
  for step in steps {
    if step is :part(_, _) {
      tip[2] = -thickness
      lines.push(Line { to: tip, is_rapid: false })
    }

    match step {
      :slide(x, y, _) | :part(x, y) => tip = [x, y, tip[2]]
      :sink(z, _) => tip[2] = z
    }

    lines.push(Line { to: tip, is_rapid: step is :slide(_, _, true) | :sink(_, true) })
  }

  lines
}

fn checked(lines: [Line]) -> List<Text> {
  job = setup.from_options(Options {
    program: none,
    board: "{side}x{side}x{thickness}",
    cutter: "{2.0 * radius}",
    clamps: [],
    holds: ["0,5,2x2"],
    max_bite: "{max_bite}",
    start: "0,0,1",
    cell: "0.5",
  })

  var reader = gcode.Reader(job.machine), run = DryRun(job)
  for line in lines {
    text = "G{Int(not line.is_rapid)} X{line.to[0]} Y{line.to[1]} Z{line.to[2]}"
    if reader.read(text) is some(move) { run.follow(move) }
  }

  var found = run.finish().findings.filter_map(finding => match finding.kind {
    :fast_travel(depth) => "{finding.line}: fast {depth}"
    :excessive_bite(depth) => "{finding.line}: bite {depth}"
    :loose_too_early(_, _) | :loose_at_end(_) => "{finding.line}: loose"
    :clamp_strike(_) | :into_bed(_) => "{finding.line}: collision"
    :loose_speck => none
  })

  found.dedup()
  found
}

const cells = 2 * side
type Heights = [[Int; cells]; cells]

fn modeled(lines: [Line]) -> List<Text> {
  var heights: Heights = [[thickness; cells]; cells], from = [0, 0, 1], found = List<Text>()
  for index, line in lines {
    was_held = held_cells(heights)
    var deepest = 0
    for x in 0..cells {
      for y in 0..cells {
        (to_path, to_wall) = distances(from, line.to, F64(x) / 2.0 + 0.25, F64(y) / 2.0 + 0.25)
        taken = heights[x][y] - (thickness + min(from[2], line.to[2]))
        if to_path >= radius or taken <= 0 { continue }
        heights[x][y] -= taken
        if line.is_rapid or to_wall > 0.025 { deepest = max(deepest, taken) }
      }
    }

    if line.is_rapid and deepest > 0 { found.push("{index + 1}: fast {deepest * 1000}") }
    if not line.is_rapid and deepest > max_bite { found.push("{index + 1}: bite {deepest * 1000}") }
    if frees_square(heights, was_held, held_cells(heights)) { found.push("{index + 1}: loose") }
    from = line.to
  }

  found
}

// How far a point is from the path, and from the wall of its groove.
fn distances(from: [Int; 3], to: [Int; 3], x: F64, y: F64) -> (F64, F64) {
  (dx, dy, px, py) =
    (F64(to[0] - from[0]), F64(to[1] - from[1]), x - F64(from[0]), y - F64(from[1]))
  ahead = if dx == 0.0 and dy == 0.0 {
    0.0
  } else {
    max((px * dx + py * dy) / (dx * dx + dy * dy), 0.0)
  }

  nearest = min(ahead, 1.0)
  ((px - nearest * dx).hypot(py - nearest * dy), radius - (px - ahead * dx).hypot(py - ahead * dy))
}

type Marks = [[Bool; cells]; cells]

fn held_cells(heights: Heights) -> Marks {
  var held: Marks = [[false; cells]; cells], waiting = List.filled_by(16, n => (n % 4, 10 + n / 4))
  while waiting.pop() is some((x, y)) {
    if not (0 <= x < cells and 0 <= y < cells) or heights[x][y] == 0 or held[x][y] { continue }
    held[x][y] = true
    waiting.extend([(x - 1, y), (x + 1, y), (x, y - 1), (x, y + 1)])
  }

  held
}

fn frees_square(heights: Heights, was_held: Marks, is_held: Marks) -> Bool {
  for x in 1..cells {
    for y in 1..cells {
      square = [(x, y), (x - 1, y), (x, y - 1), (x - 1, y - 1)]
      if square.all(((a, b)) => heights[a][b] > 0 and was_held[a][b] and not is_held[a][b]) {
        return true
      }
    }
  }

  false
}

test "a dry run agrees with the model" (steps: Steps) {
  lines = lines_of(steps)
  expect checked(lines) == modeled(lines)
}

test "both find each kind of fault" {
  lines = lines_of([:part(13, 13), :sink(-1, false), :slide(13, 0, true), :slide(6, 0, true)])
  expected: List<Text> = ["1: bite 3000", "2: bite 3000", "2: loose", "5: fast 1000"]
  expect checked(lines) == expected and modeled(lines) == expected
}
