// Adds up the wood that a cell loses while a cutter keeps getting nearer to it.
//
// A ball or a V lowers a cell a little with each short line or chord, where one long line would
// take it all at once. So its bite is all that the cell loses in one approach.
import ./board { Height, Shaving }
import ./gcode { Move }
import ./grid { Address, Grid }
import ./path { Stroke }
import ./rules { Job }
import ./sweep { Spot }

// All the wood that one cell has lost in an approach, which may be the shavings of many strokes. A
// flat cutter's bite, or a fast move's, is a single shaving.
pub data Bite { column: u32, row: u32, before: Height, after: Height }

pub fn lone_bite(shaving: Shaving) -> Bite {
  Bite { column: shaving.column, row: shaving.row, before: shaving.before, after: shaving.after }
}

pub spec fn Bite.address(self) -> Address { (@column, @row) }

// The cutter is getting nearer to the spot as the stroke starts, or else it stays where it is.
pub fn carries_into(stroke: Stroke, is_rapid: Bool, spot: Spot) -> Bool {
  claim result == rules.carries_into(stroke, is_rapid, spot)

  carries(stroke, is_rapid, is_nearing: sweep.offset_of(stroke, spot).along > 0)
}

// The same, as the stroke ends. It's still getting nearer if it stops just abreast of the spot.
pub fn carries_past(stroke: Stroke, is_rapid: Bool, spot: Spot) -> Bool {
  claim result == rules.carries_past(stroke, is_rapid, spot)

  offset = sweep.offset_of(stroke, spot)
  carries(stroke, is_rapid, is_nearing: offset.along >= offset.length_squared > 0)
}

fn carries(stroke: Stroke, is_rapid: Bool, is_nearing: Bool) -> Bool {
  stroke.shape != :flat and ((is_nearing and not is_rapid) or stroke.from == stroke.to)
}

// The height that each cell had when its approach began. It only has cells that have lost wood and
// are still being approached, so they're all under the cutter.
pub type Approaches { pub readonly tops: Map<Address, Height> = Map() }

pub fn Approaches.new() -> Approaches { Approaches {} }

// Where the bite of a cell that has this height is measured from.
pub spec fn Approaches.top(self, address: Address, height: Int) -> Int {
  if @tops.get(address) is some(top) { top } else { height }
}

// These are the job's approaches, after the first `count` strokes of its next move.
pub spec fn Approaches.follows(self, job: Job, move: Move, count: Int) -> Bool {
  0 <= count <= move.strokes.size and every address: Address {
    if job.setup.grid.has_address(address) {
      @top(address, job.height_after(move, count, address))
        == job.top_after(move, count, address, job.top(address))
    }
  }
}

// These are the ones from before that carry on into the stroke.
pub spec fn Approaches.has_entered(
  self,
  before: Approaches,
  stroke: Stroke,
  is_rapid: Bool,
  grid: Grid,
) -> Bool {
  every address: Address {
    if grid.has_address(address) {
      @tops.get(address)
        == if rules.carries_into(stroke, is_rapid, grid.center(address.0, address.1)) {
          before.tops.get(address)
        } else {
          none
        }
    }
  }
}

// These are the ones from before, and those that the shavings began, that carry past the stroke.
pub spec fn Approaches.has_left(
  self,
  before: Approaches,
  stroke: Stroke,
  is_rapid: Bool,
  shavings: [Shaving],
  grid: Grid,
) -> Bool {
  every address: Address {
    if grid.has_address(address) {
      if not rules.carries_past(stroke, is_rapid, grid.center(address.0, address.1)) {
        not @tops.has(address)
      } else if before.tops.has(address) {
        @tops.get(address) == before.tops.get(address)
      } else if @tops.get(address) is some(top) {
        any shaving in shavings { shaving.address() == address and shaving.before == top }
      } else {
        every shaving in shavings { shaving.address() != address }
      }
    }
  }
}

// Ends the approaches that don't carry on into this stroke.
pub fn Approaches.enter(edit self, stroke: Stroke, is_rapid: Bool, grid: Grid) {
  claim @has_entered(old self, stroke, is_rapid, grid)

  @tops.retain((address, _) => carries_into(stroke, is_rapid, grid.center(address.0, address.1)))
}

// The bite that ends with this shaving.
pub fn Approaches.bite_of(self, shaving: Shaving) -> Bite {
  if @tops.is_empty() { return lone_bite(shaving) }  // This spares a flat cutter the lookup.
  Bite { ..lone_bite(shaving), before: @tops.get(shaving.address()) else shaving.before }
}

// Keeps the approaches that may carry on past this stroke, which took these shavings.
pub fn Approaches.leave(
  edit self,
  stroke: Stroke,
  is_rapid: Bool,
  shavings: [Shaving],
  grid: Grid,
) {
  claim @has_left(old self, stroke, is_rapid, shavings, grid)

  @tops.retain((address, _) => carries_past(stroke, is_rapid, grid.center(address.0, address.1)))
  if stroke.shape == :flat { return }
  for shaving in shavings {
    if carries_past(stroke, is_rapid, grid.center(shaving.column, shaving.row)) {
      _ = @tops.get_or_insert(shaving.address(), shaving.before)
    }
  }
}
