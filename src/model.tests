// A slow model of a dry run, which looks at every cell and walks every micron. It's written from
// the spec and the notes. It shares the checker's data types, and calls none of its code.
import ./findings { Finding, Kind }
import ./gcode { Move }
import ./path { Area, Block, Point, Stroke }
import ./tools { Tool }

// The model's shop, in microns. A strip of tape holds the board's left edge.
pub const board = Block { area: Area { left: 0, right: 13_000, front: 0, back: 12_000 }, top: 3000 }
const tape = Area { left: 0, right: 2000, front: 5000, back: 7000 }
const max_overcut = 1000
const cell_size = 500
const columns = 26
const rows = 24

// A cell's column and row.
type Address = (Int, Int)

const addresses: List<Address> = List.filled_by(columns * rows, n => (n % columns, n / columns))

fn center(address: Address) -> (Int, Int) {
  (address.0 * cell_size + cell_size / 2, address.1 * cell_size + cell_size / 2)
}

type Heights = [[Int; rows]; columns]
type Marks = [[Bool; rows]; columns]

type Model {
  clamps: List<Block>,
  heights: Heights = [[board.top; rows]; columns],
  tops: Heights = [[board.top; rows]; columns],  // Each cell's height when its approach began
  // The last stroke that went anywhere, if an approach can go on from it
  last_feed: Stroke? = none,
  at_rim: List<Cut> = [],
  findings: List<Finding> = [],
  pieces: List<Piece> = [],
  last_work: Int = 0,
}

// Wood that has come loose, and what the cutter has done since.
data Piece {
  line: Int,
  tool: Tool,
  tip: Point,
  addresses: List<Address>,
  bounds: Area? = none,
  run_on: F64,
  has_cutter_left: Bool = false,
  is_too_early: Bool = false,
}

pub fn findings_of(moves: [Move], clamps: List<Block>) -> List<Finding> {
  var model = Model { clamps }
  for move in moves { model.follow(move) }
  for piece in copy model.pieces {
    kind: Kind = match piece.bounds {
      none => :loose_speck
      some(bounds) if piece.is_too_early => :loose_too_early(bounds, model.last_work)
      some(bounds) => :loose_at_end(bounds)
    }

    model.note(piece.line, piece.tool, piece.tip, kind)
  }

  model.findings.sorted_by(finding => finding.line)
}

fn Model.note(edit self, line: Int, tool: Tool, tip: Point, kind: Kind) {
  @findings.push(Finding { line, unit: :millimeter, tool, tip, kind })
}

fn Model.follow(edit self, move: Move) {
  if move.is_after_change {
    @at_rim = []
    @last_feed = none
    for edit piece in @pieces { piece.has_cutter_left = true }
  }

  for at, clamp in copy @clamps {
    if first_tip(move, clamp.top, tip => is_over(tip, move.strokes[0].radius, clamp.area))
        is some(tip) {
      @note(move.line, move.tool, tip, :clamp_strike(at))
    }
  }

  var bites = List<Bite>()
  for stroke in move.strokes {
    before = @heights
    @begin_approaches(stroke, move.is_rapid)
    bites.append(@carve(stroke, move.is_rapid, move.tool.max_bite))
    @free_pieces(before, stroke, move)
    @cut_on(before, stroke)
    @go_on(stroke, move.line)
  }

  for edit piece in @pieces {
    if piece.line == move.line { piece.bounds = bounds_of(piece.addresses, @heights) }
  }

  if bites.first() is some(first) {
    depth = bites.map(bite => bite.depth).max() else first.depth
    kind: Kind = if move.is_rapid { :fast_travel(depth) } else { :excessive_bite(depth) }
    @note(move.line, move.tool, first.tip, kind)
  }

  if first_tip(move, -max_overcut, _ => true) is some(tip) {
    lowest = move.strokes.map(stroke => min(stroke.from.z, stroke.to.z)).min() else tip.z
    @note(move.line, move.tool, tip, :into_bed(-lowest))
  }
}

// The first place along the move, apart from a lift, that's below `top` and passes the test.
fn first_tip(move: Move, top: Int, passes: fn(Point) -> Bool) -> Point? {
  for stroke in move.strokes {
    if is_lift(stroke) or min(stroke.from.z, stroke.to.z) >= top { continue }
    steps = steps_of(stroke)
    for step in 0..=steps {
      tip = tip_at(stroke, step, steps)
      if tip.z < top and passes(tip) { return tip }
    }
  }

  none
}

fn is_over(tip: Point, radius: Int, area: Area) -> Bool {
  x = tip.x - tip.x.clamp(area.left, area.right)
  y = tip.y - tip.y.clamp(area.front, area.back)
  x * x + y * y < radius * radius
}

// Too much wood, taken off one cell. `share` and `tip` say when it first became too much.
data Bite { depth: Int, share: F64, tip: Point }

// Starts a new bite for each cell whose approach doesn't carry on into this stroke.
fn Model.begin_approaches(edit self, stroke: Stroke, is_rapid: Bool) {
  if stroke.shape != :flat and stroke.from == stroke.to { return }
  earlier = @last_feed
  @last_feed = if is_rapid or stroke.shape == :flat { none } else { stroke }
  for address in addresses {
    carries_on = earlier is some(last)
      and @last_feed is some(next)
      and squared_distance(last, moments, address) < squared_distance(last, moments - 1, address)
      and squared_distance(next, 1, address) < squared_distance(next, 0, address)
    if carries_on { continue }
    @tops[address.0][address.1] = @heights[address.0][address.1]
    @at_rim.retain(cut => cut.address != address or not cut.is_on_slope)
  }
}

// A stroke has so many moments that the cutter can't get nearer and then further within one of
// them.
const moments = 10_000_000_000

// How far the cutter is from the cell at one of those, seen from above, in a unit that keeps it
// exact.
fn squared_distance(stroke: Stroke, moment: Int, address: Address) -> i128 {
  x = i128((center(address).0 - stroke.from.x) * moments - (stroke.to.x - stroke.from.x) * moment)
  y = i128((center(address).1 - stroke.from.y) * moments - (stroke.to.y - stroke.from.y) * moment)
  x * x + y * y
}

// A cell's height before and after a bite, and its height when this stroke came to take more of it.
data Cut {
  address: Address,
  before: Int,
  after: Int,
  found_at: Int,
  is_on_slope: Bool = false,  // The core of a ball or a V has been over it.
}

// Cuts the wood, and returns the stroke's bites with the earliest first.
fn Model.carve(edit self, stroke: Stroke, is_rapid: Bool, max_bite: Int) -> List<Bite> {
  var cuts = List<Cut>()
  for address in addresses {
    before = @heights[address.0][address.1]
    after = max(lowest_over(stroke, address) else before, 0)
    if after >= before { continue }
    @heights[address.0][address.1] = after
    top = if is_rapid { before } else { @tops[address.0][address.1] }
    cuts.push(Cut { address, before: top, after, found_at: before })
  }

  if not is_rapid {
    deep = @at_rim + cuts.filter(cut => cut.before - cut.after > max_bite + 5)
    cuts = deep.filter(cut => is_core_over_limit(stroke, cut, max_bite))
    @at_rim = deep
      .filter(cut => not is_core_over_limit(stroke, cut, max_bite))
      .map(cut => Cut { ..cut, found_at: cut.before })
  }

  @at_rim.retain(cut => distance_at(stroke, 1.0, cut.address) < F64(stroke.radius))
  for edit cut in @at_rim {
    if stroke.shape != :flat and passage(core_of(stroke), cut.address) is not none {
      cut.is_on_slope = true
    }
  }

  cuts
    .map(cut => bite_of(stroke, cut, if is_rapid { 0 } else { max_bite }))
    .sorted_by(it => it.share)
}

// The stroke of a cutter that's a sliver narrower on each side.
fn core_of(stroke: Stroke) -> Stroke { Stroke { ..stroke, radius: stroke.radius - 25, sliver: 25 } }

fn is_core_over_limit(stroke: Stroke, cut: Cut, max_bite: Int) -> Bool {
  lowest_over(core_of(stroke), cut.address) is some(z) and cut.before - z > max_bite + 5
}

// When the stroke first takes wood from the cell and leaves its bite over the limit.
fn share_too_deep(stroke: Stroke, cut: Cut, limit: Int) -> F64? {
  if cut.before - cut.found_at <= limit {
    return share_cut_to(stroke, cut.address, cut.before - limit)
  }

  is_touching =
    lowest_over(Stroke { ..stroke, to: stroke.from }, cut.address) is some(z) and z <= cut.found_at
  if is_touching { 0.0 } else { share_cut_to(stroke, cut.address, cut.found_at) }
}

fn bite_of(stroke: Stroke, cut: Cut, limit: Int) -> Bite {
  share = share_too_deep(stroke, cut, limit) else panic("the cutter passes over what it bites")
  steps = steps_of(stroke)
  Bite {
    depth: cut.before - cut.after,
    share,
    tip: tip_at(stroke, whole(share * F64(steps)), steps),
  }
}

// Takes the cells that the stroke has just cut through away again, a cell's length of the stroke at
// a time, and looks for loose wood after each.
fn Model.free_pieces(edit self, before: Heights, stroke: Stroke, move: Move) {
  var wood = before
  var through = addresses.filter(((x, y)) => before[x][y] > 0 and @heights[x][y] == 0)
  steps = steps_of(stroke)
  looks = steps.ceil_div(cell_size)
  for look in 0..=looks {
    share = F64(look) / F64(looks)
    gone = through.filter(address => has_cut_through(stroke, address, share))
    if gone.is_empty() { continue }
    through.retain(address => not gone.has(address))
    for (x, y) in gone { wood[x][y] = 0 }

    // What's left unmarked is neither held nor part of an earlier piece.
    var marks: Marks = [[false; rows]; columns]
    _ = flood(wood, @held_addresses() + @pieces.flat_map(piece => piece.addresses), edit marks)
    for (x, y) in addresses {
      if wood[x][y] == 0 or marks[x][y] { continue }
      @pieces.push(Piece {
        line: move.line,
        tool: move.tool,
        tip: tip_at(stroke, whole(share * F64(steps)), steps),
        addresses: flood(wood, [(x, y)], edit marks),
        run_on: -share * length_of(stroke),
      })
    }
  }
}

fn has_cut_through(stroke: Stroke, address: Address, share: F64) -> Bool {
  share_cut_to(stroke, address, 0) is some(through) and through <= share
}

// The cells that are on the tape or under a clamp.
fn Model.held_addresses(self) -> List<Address> {
  areas = @clamps.map(clamp => clamp.area) + [tape]
  addresses.filter(address => {
    (x, y) = center(address)
    areas.any(area => area.left <= x <= area.right and area.front <= y <= area.back)
  })
}

// Marks and returns the wood that's joined to these cells.
fn flood(wood: Heights, take waiting: List<Address>, edit marks: Marks) -> List<Address> {
  var reached = List<Address>()
  while waiting.pop() is some((x, y)) {
    if not (0 <= x < columns and 0 <= y < rows) or wood[x][y] == 0 or marks[x][y] { continue }
    marks[x][y] = true
    reached.push((x, y))
    waiting.extend([(x - 1, y), (x + 1, y), (x, y - 1), (x, y + 1)])
  }

  reached
}

// The box around what's left of a piece, or none if it's a speck.
fn bounds_of(piece: [Address], heights: Heights) -> Area? {
  left = piece.filter(((x, y)) => heights[x][y] > 0)
  (xs, ys) = (left.map(address => address.0), left.map(address => address.1))
  box = Area {
    left: (try xs.min()) * cell_size,
    right: ((try xs.max()) + 1) * cell_size,
    front: (try ys.min()) * cell_size,
    back: ((try ys.max()) + 1) * cell_size,
  }

  is_thin =
    not left.any(((x, y)) => [(x + 1, y), (x, y + 1), (x + 1, y + 1)].all(it => left.has(it)))
  is_short = box.right - box.left <= 25_000 and box.back - box.front <= 25_000
  if is_thin and is_short { none } else { box }
}

// No piece may be loose while the cutter goes on into more than a sliver of wood, more than two
// widths further on. It makes no difference which line that's on.
fn Model.cut_on(edit self, before: Heights, stroke: Stroke) {
  for (x, y) in addresses {
    if before[x][y] == @heights[x][y] { continue }
    z = lowest_over(core_of(stroke), (x, y)) else continue
    if stroke.shape != :flat and z >= before[x][y] { continue }
    share = share_cut_to(core_of(stroke), (x, y), before[x][y]) else continue
    for edit piece in @pieces {
      if piece.is_far_behind(stroke, share) { piece.is_too_early = true }
    }
  }
}

fn Piece.is_far_behind(self, stroke: Stroke, share: F64) -> Bool {
  @run_on + share * length_of(stroke) > F64(2 * 2 * @tool.radius)
}

// Judges whether this stroke is more work for each piece that's loose.
fn Model.go_on(edit self, stroke: Stroke, line: Int) {
  if last_share_in_board(stroke) is some(share) {
    @last_work = line
    for edit piece in @pieces {
      is_far = piece.is_far_behind(stroke, share)
      if line > piece.line and (piece.has_cutter_left or is_far) { piece.is_too_early = true }
    }
  }

  for edit piece in @pieces {
    piece.run_on += length_of(stroke)
    if stroke.to.z >= board.top { piece.has_cutter_left = true }
  }
}

fn last_share_in_board(stroke: Stroke) -> F64? {
  if is_lift(stroke) or min(stroke.from.z, stroke.to.z) >= board.top { return none }
  steps = steps_of(stroke)
  for step in reverse 0..=steps {
    tip = tip_at(stroke, step, steps)
    if tip.z < board.top and is_over(tip, stroke.radius, board.area) {
      return F64(step) / F64(steps)
    }
  }

  none
}

// Seen from above.
fn length_of(stroke: Stroke) -> F64 {
  F64(stroke.to.x - stroke.from.x).hypot(F64(stroke.to.y - stroke.from.y))
}

fn is_lift(stroke: Stroke) -> Bool {
  (stroke.from.x, stroke.from.y) == (stroke.to.x, stroke.to.y) and stroke.to.z >= stroke.from.z
}

fn steps_of(stroke: Stroke) -> Int {
  Stroke { from, to, .. } = stroke
  [to.x - from.x, to.y - from.y, to.z - from.z, 1].map(n => n.abs()).max() else 1
}

fn tip_at(stroke: Stroke, step: Int, steps: Int) -> Point {
  Point {
    x: (stroke.from.x * (steps - step) + stroke.to.x * step).floor_div(steps),
    y: (stroke.from.y * (steps - step) + stroke.to.y * step).floor_div(steps),
    z: (stroke.from.z * (steps - step) + stroke.to.z * step).floor_div(steps),
  }
}

// A share says how much of a stroke is done, from 0 to 1.
fn z_at(stroke: Stroke, share: F64) -> F64 {
  F64(stroke.from.z) + share * F64(stroke.to.z - stroke.from.z)
}

// When a falling tip gets down to this height. That's often exactly between two micron steps, where
// `boundary`'s last digit would decide which of them is reported.
fn share_down_to(stroke: Stroke, z: Int) -> F64 {
  if stroke.to.z >= stroke.from.z { return 0.0 }
  F64(stroke.from.z - z) / F64(stroke.from.z - stroke.to.z)
}

fn distance_at(stroke: Stroke, share: F64, address: Address) -> F64 {
  (x, y) = center(address)
  (F64(x - stroke.from.x) - share * F64(stroke.to.x - stroke.from.x)).hypot(
    F64(y - stroke.from.y) - share * F64(stroke.to.y - stroke.from.y)
  )
}

// The share at which the cutter would be nearest to the cell, if it carried on past the end.
fn nearest_share(stroke: Stroke, address: Address) -> F64 {
  (x, y) = center(address)
  (dx, dy) = (stroke.to.x - stroke.from.x, stroke.to.y - stroke.from.y)
  ahead = (x - stroke.from.x) * dx + (y - stroke.from.y) * dy
  if ahead <= 0 { 0.0 } else { F64(ahead) / F64(dx * dx + dy * dy) }
}

fn lowest_over(stroke: Stroke, address: Address) -> Int? {
  (arrives, leaves) = try passage(stroke, address)
  if stroke.shape == :flat {
    return whole(min(z_at(stroke, arrives), z_at(stroke, leaves)))
  }

  z = whole(surface_at(stroke, lowest_share(stroke, address, arrives, leaves), address) + tie)
  if share_through(stroke, address) is none { z } else { min(z, 0) }
}

// When the cell is first cut down to this height.
fn share_cut_to(stroke: Stroke, address: Address, z: Int) -> F64? {
  (arrives, leaves) = try passage(stroke, address)
  if stroke.shape == :flat { return max(arrives, share_down_to(stroke, z)) }
  lowest = lowest_share(stroke, address, arrives, leaves)
  through = share_through(stroke, address)
  if whole(surface_at(stroke, lowest, address) + tie) > z { return through }
  share = boundary(arrives, lowest, it => surface_at(stroke, it, address) <= F64(z) + tie)
  min(share, through else share)
}

// Lengths that are this close are the same, but for a float's error.
const tie = 1e-6

// The height of a ball's or a V's surface over the cell. A core keeps its tip.
fn surface_at(stroke: Stroke, share: F64, address: Address) -> F64 {
  radius = F64(stroke.radius + stroke.sliver)
  from_axis = distance_at(stroke, share, address)
  distance = if from_axis < tie { from_axis } else { min(from_axis + F64(stroke.sliver), radius) }
  z_at(stroke, share) + match stroke.shape {
    :v(degrees) => distance / (F64(degrees) / 2.0).to_radians().tan()
    else => radius - ((radius - distance) * (radius + distance)).sqrt()
  }
}

// When the surface stops falling. The notes don't say when a core is judged, so as in the checker,
// that's when a whole cutter of its width would be lowest.
fn lowest_share(stroke: Stroke, address: Address, arrives: F64, leaves: F64) -> F64 {
  whole_cutter = Stroke { ..stroke, sliver: 0 }
  var (low, high) = (arrives, leaves)
  for _ in 0..60 {
    (early, late) = (low + 0.4 * (high - low), low + 0.6 * (high - low))
    if surface_at(whole_cutter, early, address) <= surface_at(whole_cutter, late, address) {
      high = late
    } else {
      low = early
    }
  }

  low
}

// When the tip is first at or below the board's underside, and less than a cell's width away.
fn share_through(stroke: Stroke, address: Address) -> F64? {
  reach = cell_size - Int(stroke.sliver)
  (arrives, _) = try passage(Stroke { ..stroke, radius: reach }, address)

  // A rising tip that only gets that near as it leaves the underside is too late.
  if stroke.to.z > stroke.from.z and arrives > 0.0 and z_at(stroke, arrives) > -tie { return none }
  share = max(arrives, share_down_to(stroke, 0))
  is_near = share == arrives or distance_at(stroke, share, address) < F64(reach) - tie
  if share <= 1.0 and z_at(stroke, share) <= tie and is_near { share } else { none }
}

// The shares at which the cutter arrives over the cell and leaves it.
fn passage(stroke: Stroke, address: Address) -> (F64, F64)? {
  nearest = min(nearest_share(stroke, address), 1.0)
  if distance_at(stroke, nearest, address) >= F64(stroke.radius) { return none }
  (
    boundary(0.0, nearest, share => distance_at(stroke, share, address) < F64(stroke.radius)),
    boundary(1.0, nearest, share => distance_at(stroke, share, address) < F64(stroke.radius)),
  )
}

// The share nearest to `from` at which the test passes, found by halving. It has to pass at `to`.
fn boundary(from: F64, to: F64, passes: fn(F64) -> Bool) -> F64 {
  if passes(from) { return from }
  var failing = from, passing = to
  for _ in 0..44 {
    middle = (failing + passing) / 2.0
    if passes(middle) { passing = middle } else { failing = middle }
  }

  passing
}

fn whole(number: F64) -> Int {
  number.round().to_int() else panic("the model's shop is small")
}
