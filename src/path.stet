// Where the cutter goes, and when it runs into something solid.
//
// All lengths are whole microns. X and Y are measured from the board's front left corner, and Z
// from the bed that the board lies on.

// 100 m is far beyond any router, and lets a product of two lengths fit in an Int.
pub const max_length = 100_000_000

pub type Coordinate = Int where -max_length <= it <= max_length
pub type Radius = Int where 1 <= it <= max_length

pub data Point { x: Coordinate, y: Coordinate, z: Coordinate }

// The whole angle of a V's point, in degrees.
pub type Angle = Int where 10 <= it <= 170

// A ball ends in a half sphere. A V widens from a point to its diameter, and is straight above
// that.
pub type Shape = flat | ball | v(Angle)

// A straight movement of the cutter's tip. The cutter is an upright cylinder, and only the wood
// that it carves depends on the shape of its end.
pub data Stroke {
  from: Point,
  to: Point,
  radius: Radius,
  shape: Shape = :flat,
  sliver: u8 = 0,  // How much has been pared off each side at every height, to leave this radius
}

pub data Area { left: Int, right: Int, front: Int, back: Int }
  where -2 * max_length <= left <= right <= 2 * max_length
    and -2 * max_length <= front <= back <= 2 * max_length

// The smallest area that has both in it.
pub fn Area.around(self, other: Area) -> Area {
  Area {
    left: min(@left, other.left),
    right: max(@right, other.right),
    front: min(@front, other.front),
    back: max(@back, other.back),
  }
}

// Something solid that stands on the bed.
pub data Block { area: Area, top: Int }

pub fn Stroke.reversed(self) -> Stroke { Stroke { ..self, from: @to, to: @from } }

// The cutter as it stands when the stroke starts.
pub fn Stroke.at_start(self) -> Stroke { Stroke { ..self, to: @from } }

// A lift only passes through space that the cutter already fills.
pub fn Stroke.is_lift(self) -> Bool {
  claim every block: Block {
    if result and overlaps(@to, @radius, block) { overlaps(@from, @radius, block) }
  }

  @from.x == @to.x and @from.y == @to.y and @from.z <= @to.z
}

// A stroke is taken in steps, as a machine takes it. No axis moves more than a micron in one step.
pub fn Stroke.steps(self) -> Int {
  claim 1 <= result <= 2 * max_length
  claim (@to.x - @from.x).abs() <= result
    and (@to.y - @from.y).abs() <= result
    and (@to.z - @from.z).abs() <= result

  max(max((@to.x - @from.x).abs(), (@to.y - @from.y).abs()), max((@to.z - @from.z).abs(), 1))
}

pub fn Stroke.at(self, step: Int) -> Point {
  require 0 <= step <= @steps()
  claim if step == 0 { result == @from }
  claim if step == @steps() { result == @to }
  claim is_on_line(result.x, @from.x, @to.x, step, @steps())
    and is_on_line(result.y, @from.y, @to.y, step, @steps())
    and is_on_line(result.z, @from.z, @to.z, step, @steps())

  steps = @steps()
  Point {
    x: part_way(@from.x, @to.x, step, steps),
    y: part_way(@from.y, @to.y, step, steps),
    z: part_way(@from.z, @to.z, step, steps),
  }
}

// This is the tip at the step that's nearest to this share of the stroke.
pub spec fn Stroke.is_at(self, share: F64, tip: Point) -> Bool {
  (share * F64(@steps())).round().to_int(0, @steps()) is some(step) and @at(step) == tip
}

// Where the tip is when this share of the stroke is done, from 0 to 1.
pub fn Stroke.at_share(self, share: F64) -> Point {
  claim @is_at(share, result)

  @at((share * F64(@steps())).round().to_int(0, @steps()) else panic("a share is from 0 to 1"))
}

// `n` is within a micron of where the true line is at this step.
spec fn is_on_line(n: Int, from: Int, to: Int, step: Int, steps: Int) -> Bool {
  (n * steps - (from * (steps - step) + to * step)).abs() < steps
}

fn part_way(from: Coordinate, to: Coordinate, step: Int, steps: Int) -> Coordinate {
  require 0 <= step <= steps and 1 <= steps <= 2 * max_length
  claim is_on_line(result, from, to, step, steps)

  from + ((to - from) * step).floor_div(steps)
}

// Some of the block is inside the cutter. Only touching its side or its top doesn't count.
pub spec fn overlaps(tip: Point, radius: Int, block: Block) -> Bool {
  x = distance_to(tip.x, block.area.left, block.area.right)
  y = distance_to(tip.y, block.area.front, block.area.back)
  tip.z < block.top and x * x + y * y < radius * radius
}

pub spec fn ever_overlaps(stroke: Stroke, block: Block) -> Bool {
  any step in 0..=stroke.steps() { overlaps(stroke.at(step), stroke.radius, block) }
}

spec fn distance_to(n: Int, low: Int, high: Int) -> Int {
  if n < low { low - n } else if n > high { n - high } else { 0 }
}

// Returns the first step at which the cutter overlaps the block.
pub fn Stroke.first_overlap(self, block: Block) -> Int? {
  claim if result is some(first) {
    0 <= first <= @steps() and overlaps(@at(first), @radius, block)
  }

  claim every step in 0..(result else @steps() + 1) { not overlaps(@at(step), @radius, block) }

  // Skip a stretch if it's all clear, and try a longer one next. If it may not be, try half of it.
  var first = 0, stride = @steps()
  while first <= @steps() {
    // Nothing is skipped unless it's known to be clear.
    invariant every step in 0..first { not overlaps(@at(step), @radius, block) }

    last = min(first + stride, @steps())
    if is_clear_between(@at(first), @at(last), @radius, block) {
      prove every step in first..=last { not overlaps(@at(step), @radius, block) } by {
        stays_in_box(self, first, step, last)
      }

      stride = 2 * (last - first) + 1
      first = last + 1
    } else if first == last {
      return first
    } else {
      stride = (last - first) / 2
    }
  }

  none
}

// Whether a cutter that stands here is outside every block.
pub fn stands_clear(tip: Point, radius: Radius, blocks: [Block]) -> Bool {
  claim result == every block in blocks { not overlaps(tip, radius, block) }

  blocks.all(block => is_clear_between(tip, tip, radius, block))
}

// Whether the cutter clears the block everywhere in the box that has these opposite corners.
fn is_clear_between(a: Point, b: Point, radius: Radius, block: Block) -> Bool {
  claim every tip: Point {
    if result and is_in_box(tip, a, b) { not overlaps(tip, radius, block) }
  }

  claim if a == b { result == not overlaps(a, radius, block) }

  x = gap(a.x, b.x, block.area.left, block.area.right)
  y = gap(a.y, b.y, block.area.front, block.area.back)

  min(a.z, b.z) >= block.top or x * x + y * y >= radius * radius
}

// How far the range from `a` to `b` is from the one from `low` to `high`.
pub inline fn gap(a: Int, b: Int, low: Int, high: Int) -> Int {
  max(0, max(low - max(a, b), min(a, b) - high))
}

spec fn is_between(n: Int, a: Int, b: Int) -> Bool { min(a, b) <= n <= max(a, b) }

spec fn is_in_box(tip: Point, a: Point, b: Point) -> Bool {
  is_between(tip.x, a.x, b.x) and is_between(tip.y, a.y, b.y) and is_between(tip.z, a.z, b.z)
}

pub proof fn overlaps_either_way(stroke: Stroke, block: Block) {
  claim ever_overlaps(stroke.reversed(), block) == ever_overlaps(stroke, block)

  // The way back passes through the same steps, since each is rounded down whichever way it goes.
  prove every step in 0..=stroke.steps() {
    stroke.reversed().at(stroke.steps() - step) == stroke.at(step)
  } by {
    retraces(stroke, step)
  }

  prove every step in 0..=stroke.steps() {
    stroke.reversed().at(step) == stroke.at(stroke.steps() - step)
  }
}

proof fn retraces(stroke: Stroke, step: Int) {
  require 0 <= step <= stroke.steps()
  claim stroke.reversed().at(stroke.steps() - step) == stroke.at(step)

  // It's the same on each axis.
  axis_retraces(stroke.from.x, stroke.to.x, step, stroke.steps())
  axis_retraces(stroke.from.y, stroke.to.y, step, stroke.steps())
  axis_retraces(stroke.from.z, stroke.to.z, step, stroke.steps())
}

proof fn axis_retraces(from: Coordinate, to: Coordinate, step: Int, steps: Int) {
  require 0 <= step <= steps and 1 <= steps <= 2 * max_length
  claim part_way(to, from, steps - step, steps) == part_way(from, to, step, steps)
}

proof fn stays_in_box(stroke: Stroke, first: Int, step: Int, last: Int) {
  require 0 <= first <= step <= last <= stroke.steps()
  claim is_in_box(stroke.at(step), stroke.at(first), stroke.at(last))

  never_turns_back(stroke.from.x, stroke.to.x, first, step, last, stroke.steps())
  never_turns_back(stroke.from.y, stroke.to.y, first, step, last, stroke.steps())
  never_turns_back(stroke.from.z, stroke.to.z, first, step, last, stroke.steps())
}

proof fn never_turns_back(
  from: Coordinate,
  to: Coordinate,
  first: Int,
  step: Int,
  last: Int,
  steps: Int,
) {
  require 0 <= first <= step <= last <= steps and 1 <= steps <= 2 * max_length
  claim is_between(
    part_way(from, to, step, steps),
    part_way(from, to, first, steps),
    part_way(from, to, last, steps),
  )

  prove is_between((to - from) * step, (to - from) * first, (to - from) * last)
}
