// A slow model of a dry run, which looks at every cell and walks every micron. It's written from
// the spec and the notes. It shares the checker's data types, and calls none of its code.
import ./findings { Finding, Kind }
import ./gcode { Move }
import ./path { Area, Block, Point, Stroke }

// The model's shop, in microns. A strip of tape holds the board's left edge.
pub const board = Block { area: Area { left: 0, right: 13_000, front: 0, back: 12_000 }, top: 3000 }
pub const cutter_radius = 800
const tape = Area { left: 0, right: 2000, front: 5000, back: 7000 }
const max_bite = 2000
const max_overcut = 1000
const cell_size = 500
const columns = 26
const rows = 24

// A column and a row.
type Cell = (Int, Int)

const cells: List<Cell> = List.filled_by(columns * rows, n => (n % columns, n / columns))

fn center(cell: Cell) -> (Int, Int) {
  (cell.0 * cell_size + cell_size / 2, cell.1 * cell_size + cell_size / 2)
}

type Heights = [[Int; rows]; columns]
type Marks = [[Bool; rows]; columns]

type Model {
  clamps: List<Block>,
  heights: Heights = [[board.top; rows]; columns],
  findings: List<Finding> = [],
}

// The faults, and the lines that free a piece.
pub fn findings_of(moves: [Move], clamps: List<Block>) -> (List<Finding>, List<Int>) {
  var model = Model { clamps }, freeing_lines = List<Int>()
  for move in moves {
    was_held = model.held_cells()
    model.follow(move)
    if model.frees_square(was_held) { freeing_lines.push(move.line) }
  }

  (model.findings, freeing_lines)
}

fn Model.note(edit self, line: Int, tip: Point, kind: Kind) {
  @findings.push(Finding { line, unit: :millimeter, tip, kind })
}

fn Model.follow(edit self, move: Move) {
  for at, clamp in copy @clamps {
    if first_tip(move, clamp.top, tip => is_over(tip, move, clamp.area)) is some(tip) {
      @note(move.line, tip, :clamp_strike(at))
    }
  }

  bites = move.strokes.flat_map(stroke => @carve(stroke, move.is_rapid))
  if bites.first() is some(first) {
    depth = bites.map(bite => bite.depth).max() else first.depth
    kind: Kind = if move.is_rapid { :fast_travel(depth) } else { :excessive_bite(depth) }
    @note(move.line, first.tip, kind)
  }

  if first_tip(move, -max_overcut, _ => true) is some(tip) {
    lowest = move.strokes.map(stroke => min(stroke.from.z, stroke.to.z)).min() else tip.z
    @note(move.line, tip, :into_bed(-lowest))
  }
}

// The first place along the move, apart from a lift, that's below `top` and passes the test.
fn first_tip(move: Move, top: Int, passes: fn(Point) -> Bool) -> Point? {
  for stroke in move.strokes {
    if is_lift(stroke) or min(stroke.from.z, stroke.to.z) >= top { continue }
    steps = steps_of(stroke)
    for step in 0..=steps {
      tip = tip_at(stroke, step, steps)
      if tip.z < top and passes(tip) { return tip }
    }
  }

  none
}

fn is_over(tip: Point, move: Move, area: Area) -> Bool {
  x = tip.x - tip.x.clamp(area.left, area.right)
  y = tip.y - tip.y.clamp(area.front, area.back)
  x * x + y * y < move.strokes[0].radius.pow(2)
}

// Too much wood, taken off one cell. `share` and `tip` say when it first became too much.
data Bite { depth: Int, share: F64, tip: Point }

// Cuts the wood, and returns the stroke's bites with the earliest first.
fn Model.carve(edit self, stroke: Stroke, is_rapid: Bool) -> List<Bite> {
  var bites = List<Bite>()
  for cell in cells {
    (arrives, leaves) = passage(stroke, cell) else continue
    lowest = whole(min(z_at(stroke, arrives), z_at(stroke, leaves)))
    before = @heights[cell.0][cell.1]
    depth = before - max(lowest, 0)
    if depth <= 0 { continue }
    @heights[cell.0][cell.1] -= depth
    if not is_rapid and (depth <= max_bite + 5 or is_sliver(stroke, cell)) { continue }

    limit = before - if is_rapid { 0 } else { max_bite }
    share = boundary(arrives, 1.0, share => z_at(stroke, share) <= F64(limit))
    steps = steps_of(stroke)
    bites.push(Bite { depth, share, tip: tip_at(stroke, whole(share * F64(steps)), steps) })
  }

  bites.sorted_by(bite => bite.share)
}

// The cells that a path of remaining wood joins to the tape or a clamp.
fn Model.held_cells(self) -> Marks {
  areas = @clamps.map(clamp => clamp.area) + [tape]
  var held: Marks = [[false; rows]; columns]
  var waiting = cells.filter(cell => {
    (x, y) = center(cell)
    areas.any(area => area.left <= x <= area.right and area.front <= y <= area.back)
  })

  while waiting.pop() is some((x, y)) {
    if not (0 <= x < columns and 0 <= y < rows) or @heights[x][y] == 0 or held[x][y] { continue }
    held[x][y] = true
    waiting.extend([(x - 1, y), (x + 1, y), (x, y - 1), (x, y + 1)])
  }

  held
}

fn Model.frees_square(self, was_held: Marks) -> Bool {
  is_held = @held_cells()
  cells.any(((x, y)) => {
    square = [(x, y), (x - 1, y), (x, y - 1), (x - 1, y - 1)]
    x > 0
      and y > 0
      and square.all(((a, b)) => @heights[a][b] > 0 and was_held[a][b] and not is_held[a][b])
  })
}

fn is_lift(stroke: Stroke) -> Bool {
  (stroke.from.x, stroke.from.y) == (stroke.to.x, stroke.to.y) and stroke.to.z >= stroke.from.z
}

fn steps_of(stroke: Stroke) -> Int {
  Stroke { from, to, .. } = stroke
  [to.x - from.x, to.y - from.y, to.z - from.z, 1].map(n => n.abs()).max() else 1
}

fn tip_at(stroke: Stroke, step: Int, steps: Int) -> Point {
  Point {
    x: (stroke.from.x * (steps - step) + stroke.to.x * step).floor_div(steps),
    y: (stroke.from.y * (steps - step) + stroke.to.y * step).floor_div(steps),
    z: (stroke.from.z * (steps - step) + stroke.to.z * step).floor_div(steps),
  }
}

// A share says how much of a stroke is done, from 0 to 1.
fn z_at(stroke: Stroke, share: F64) -> F64 {
  F64(stroke.from.z) + share * F64(stroke.to.z - stroke.from.z)
}

fn distance_at(stroke: Stroke, share: F64, cell: Cell) -> F64 {
  (x, y) = center(cell)
  (F64(x - stroke.from.x) - share * F64(stroke.to.x - stroke.from.x)).hypot(
    F64(y - stroke.from.y) - share * F64(stroke.to.y - stroke.from.y)
  )
}

// The share at which the cutter would be nearest to the cell, if it carried on past the end.
fn nearest_share(stroke: Stroke, cell: Cell) -> F64 {
  (x, y) = center(cell)
  (dx, dy) = (stroke.to.x - stroke.from.x, stroke.to.y - stroke.from.y)
  ahead = (x - stroke.from.x) * dx + (y - stroke.from.y) * dy
  if ahead <= 0 { 0.0 } else { F64(ahead) / F64(dx * dx + dy * dy) }
}

fn is_sliver(stroke: Stroke, cell: Cell) -> Bool {
  distance_at(stroke, nearest_share(stroke, cell), cell) >= F64(stroke.radius - 25)
}

// The shares at which the cutter arrives over the cell and leaves it.
fn passage(stroke: Stroke, cell: Cell) -> (F64, F64)? {
  nearest = min(nearest_share(stroke, cell), 1.0)
  if distance_at(stroke, nearest, cell) >= F64(stroke.radius) { return none }
  (
    boundary(0.0, nearest, share => distance_at(stroke, share, cell) < F64(stroke.radius)),
    boundary(1.0, nearest, share => distance_at(stroke, share, cell) < F64(stroke.radius)),
  )
}

// The share nearest to `from` at which the test passes, found by halving. It has to pass at `to`.
fn boundary(from: F64, to: F64, passes: fn(F64) -> Bool) -> F64 {
  if passes(from) { return from }
  var failing = from, passing = to
  for _ in 0..44 {
    middle = (failing + passing) / 2.0
    if passes(middle) { passing = middle } else { failing = middle }
  }

  passing
}

fn whole(number: F64) -> Int {
  number.round().to_int() else panic("the model's shop is small")
}
