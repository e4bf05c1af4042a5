// What's true of a job, in the words of the spec and the notes. Nothing here runs: it's what a dry
// run's findings are proved against, so it keeps its own copy of each allowance.
import ./approaches { Bite }
import ./board { Shaving }
import ./collisions
import ./findings { Finding, Kind }
import ./gcode { Move }
import ./grid { Address, Grid }
import ./holding { Route }
import ./path { Area, Point, Stroke }
import ./pieces
import ./setup { Setup }
import ./shapes
import ./sweep { Spot }
import ./tools { Tool }

part proofs/rules

pub spec data Job { setup: Setup, moves: List<Move> }

pub spec fn Job.then(self, move: Move) -> Job { Job { ..self, moves: @moves + [move] } }

// The job as it stood before the move at this position.
pub spec fn Job.before(self, at: Int) -> Job {
  require 0 <= at <= @moves.size

  Job { ..self, moves: @moves[..at] }
}

pub spec fn Job.is_before(self, line: Int) -> Bool {
  line > 0 and every move in @moves { move.line < line }
}

// The wood that's left on a cell, once every stroke of every move has been carved in order.
pub spec fn Job.height(self, cell: Int) -> Int {
  decreases @moves.size

  last = @moves.last() else return @setup.board.top
  carved(@before(@moves.size - 1).height(cell), last.strokes, @setup.grid, cell)
}

pub spec fn carved(height: Int, strokes: [Stroke], grid: Grid, cell: Int) -> Int {
  claim result <= height

  last = strokes.last() else return height
  board.height_after(
    carved(height, strokes[..strokes.size - 1], grid, cell),
    last,
    grid.spot_of(cell),
    grid,
  )
}

// One of a move's strokes takes just this wood off a cell, if the move comes after this job.
pub spec fn Job.takes(self, move: Move, at: Int, shaving: Shaving) -> Bool {
  if not (0 <= at < move.strokes.size and shaving.is_on(@setup.grid)) { return false }
  cell = shaving.row * @setup.grid.columns + shaving.column
  spot = @setup.grid.spot_of(cell)
  shaving.before == carved(@height(cell), move.strokes[..at], @setup.grid, cell)
    and shaving.after == board.height_after(shaving.before, move.strokes[at], spot, @setup.grid)
    and shaving.after < shaving.before
}

// The wood that's left on a cell after the first `count` strokes of the job's next move.
pub spec fn Job.height_after(self, move: Move, count: Int, address: Address) -> Int {
  require 0 <= count <= move.strokes.size

  cell = address.1 * @setup.grid.columns + address.0
  carved(@height(cell), move.strokes[..count], @setup.grid, cell)
}

// These shavings are all that the stroke takes.
pub spec fn Job.takes_just(self, move: Move, at: Int, shavings: [Shaving]) -> Bool {
  0 <= at < move.strokes.size
    and (every shaving: Shaving { shavings.has(shaving) == @takes(move, at, shaving) })
    and every address: Address {
      if @setup.grid.has_address(address)
          and @height_after(move, at + 1, address) != @height_after(move, at, address) {
        any shaving in shavings { shaving.address() == address }
      }
    }
}

// Seen from above, this is positive if the spot lies ahead of the tip, in the stroke's direction.
pub spec fn ahead(stroke: Stroke, tip: Point, spot: Spot) -> Int {
  (spot.x - tip.x) * (stroke.to.x - stroke.from.x)
    + (spot.y - tip.y) * (stroke.to.y - stroke.from.y)
}

// A ball or a V feeds toward the spot just after the stroke starts, or else stays where it is.
pub spec fn carries_into(stroke: Stroke, is_rapid: Bool, spot: Spot) -> Bool {
  stroke.shape != :flat
    and (stroke.from == stroke.to or (not is_rapid and ahead(stroke, stroke.from, spot) > 0))
}

// The same, just before it ends.
pub spec fn carries_past(stroke: Stroke, is_rapid: Bool, spot: Spot) -> Bool {
  carries_into(stroke, is_rapid, spot) and ahead(stroke, stroke.to, spot) >= 0
}

// The height that the cell's next bite is measured from, if its approach carries on.
pub spec fn Job.top(self, address: Address) -> Int {
  decreases @moves.size

  last = @moves.last() else return @setup.board.top
  earlier = @before(@moves.size - 1)
  earlier.top_after(last, last.strokes.size, address, top_before: earlier.top(address))
}

// The same, after the first `count` strokes of the job's next move.
pub spec fn Job.top_after(self, move: Move, count: Int, address: Address, top_before: Int) -> Int {
  require 0 <= count <= move.strokes.size
  decreases count

  is_open = match move.strokes.get(count - 1) {
    some(stroke) => @setup.grid.has_address(address)
      and carries_past(stroke, move.is_rapid, @setup.grid.center(address.0, address.1))
    none => not move.is_after_change
  }

  if not is_open { return @height_after(move, count, address) }
  if count == 0 { top_before } else { @top_after(move, count - 1, address, top_before) }
}

// The cell's height when the approach that has one of a move's strokes in it began.
pub spec fn Job.bite_top(self, move: Move, at: Int, address: Address) -> Int {
  require 0 <= at < move.strokes.size and @setup.grid.has_address(address)

  if carries_into(move.strokes[at], move.is_rapid, @setup.grid.center(address.0, address.1)) {
    @top_after(move, at, address, @top(address))
  } else {
    @height_after(move, at, address)
  }
}

// One of a move's strokes takes wood off a cell, and this is all that it has lost in that approach.
pub spec fn Job.bites(self, move: Move, at: Int, bite: Bite) -> Bool {
  0 <= at < move.strokes.size
    and @setup.grid.has_address(bite.address())
    and bite.before == @bite_top(move, at, bite.address())
    and bite.after == @height_after(move, at + 1, bite.address())
    and bite.after < @height_after(move, at, bite.address())
}

pub spec fn Job.bites_over_limit(self, move: Move, at: Int, bite: Bite) -> Bool {
  @bites(move, at, bite) and bite.before - bite.after > move.tool.max_bite + 5
}

// A pass is over for this spot once the stroke ends: it's a fast move, a plunge or a lift, it's a
// flat cutter's, or it has gone by the spot.
pub spec fn ends_pass(stroke: Stroke, is_rapid: Bool, spot: Spot) -> Bool {
  is_upright = stroke.from.x == stroke.to.x and stroke.from.y == stroke.to.y
  stroke.shape == :flat
    or ((is_rapid or is_upright) and stroke.from != stroke.to)
    or ahead(stroke, stroke.to, spot) < 0
}

// A bite has all that its own stroke takes, and no wood that an earlier pass or tool took. The bite
// is stroke `at` of move `last`, and the pass ended after `count` strokes of move `earlier`.
pub proof fn bite_spares_earlier_wood(
  job: Job,
  last: Int,
  at: Int,
  address: Address,
  earlier: Int,
  count: Int,
) {
  require 0 <= earlier <= last < job.moves.size and job.setup.grid.has_address(address)
  require 0 <= at < job.moves[last].strokes.size and 0 <= count <= job.moves[earlier].strokes.size
  require earlier < last or count <= at

  spec top = job.before(last).bite_top(job.moves[last], at, address)
  spec move = job.moves[earlier]
  claim top >= job.before(last).height_after(job.moves[last], at, address)
  claim if (count == 0 and move.is_after_change)
      or (count > 0
        and ends_pass(
          move.strokes[count - 1],
          move.is_rapid,
          job.setup.grid.center(address.0, address.1),
        )) {
    top <= job.before(earlier).height_after(move, count, address)
  }

  top_sinks(job.before(last), address, if earlier < last { earlier + 1 } else { last })
  top_sinks_in_move(
    job.before(last),
    job.moves[last],
    address,
    if earlier < last { 0 } else { count },
    at,
  )
  top_sinks_in_move(job.before(last), job.moves[last], address, 0, 0)
  if earlier < last {
    top_sinks_in_move(job.before(earlier), move, address, count, move.strokes.size)
    prove job.before(last).before(earlier + 1) == job.before(earlier + 1)
    prove job.before(earlier + 1).before(earlier) == job.before(earlier)
  }
}

// The move is one feed of a ball or a V. Seen from above, it goes this many steps of (x, y).
pub spec fn feeds_along(move: Move, x: Int, y: Int, steps: Int) -> Bool {
  move.strokes is [stroke]
    and stroke.shape != :flat
    and not move.is_rapid
    and steps > 0
    and stroke.to.x - stroke.from.x == steps * x
    and stroke.to.y - stroke.from.y == steps * y
}

// Splitting a straight cut doesn't start a new bite on any cell that's still ahead of the cutter.
// That cell was ahead of the first line too, so this holds however many lines there are.
pub proof fn straight_cut_is_one_bite(
  job: Job,
  first: Move,
  second: Move,
  address: Address,
  x: Int,
  y: Int,
  steps: Int,
  more_steps: Int,
) {
  require feeds_along(first, x, y, steps) and feeds_along(second, x, y, more_steps)
  require first.strokes[0].to == second.strokes[0].from and not second.is_after_change
  require job.setup.grid.has_address(address)

  spec spot = job.setup.grid.center(address.0, address.1)
  claim if ahead(second.strokes[0], second.strokes[0].from, spot) > 0 {
    job.then(first).bite_top(second, 0, address) == job.bite_top(first, 0, address)
      and ahead(first.strokes[0], first.strokes[0].from, spot) > 0
  }

  prove job.then(first).before(job.moves.size) == job
  stays_ahead(first.strokes[0], second.strokes[0], spot, x, y, steps, more_steps)
}

// The stroke of a cutter that's a sliver narrower on each side.
pub spec fn core_of(stroke: Stroke) -> Stroke {
  sliver = u8(min(25, 2 * stroke.radius / 20))
  Stroke { ..stroke, radius: stroke.radius - sliver, sliver }
}

// The narrower cutter would leave this bite over the limit too.
pub spec fn Job.is_core_over_limit(self, tool: Tool, stroke: Stroke, bite: Bite) -> Bool {
  @setup.grid.has_address(bite.address())
    and shapes.cuts_to(
      core_of(stroke),
      @setup.grid.center(bite.column, bite.row),
      @setup.grid.cell_size,
    ) is some(z)
    and bite.before - z > tool.max_bite + 5
}

// The narrower cutter's sloping side passes over the spot.
pub spec fn is_under_slope(stroke: Stroke, spot: Spot) -> Bool {
  stroke.shape != :flat and sweep.is_ever_under(core_of(stroke), spot)
}

// A sliver that a sloping side is over doesn't wait for a later approach.
pub spec fn waits_into(stroke: Stroke, is_rapid: Bool, spot: Spot) -> Bool {
  opaque
  carries_into(stroke, is_rapid, spot)
    or not is_under_slope(Stroke { ..stroke, to: stroke.from }, spot)
}

pub spec fn waits_past(stroke: Stroke, is_rapid: Bool, spot: Spot) -> Bool {
  opaque
  sweep.is_under(stroke, spot, 1, 1)
    and (carries_past(stroke, is_rapid, spot) or not is_under_slope(stroke, spot))
}

// This bite is over the limit, but was only taken by the cutter's rim, which has been over it ever
// since.
pub spec fn Job.is_at_rim(self, bite: Bite) -> Bool {
  decreases @moves.size

  last = @moves.last() else return false
  earlier = @before(@moves.size - 1)
  earlier.stays_at_rim(last, last.strokes.size, bite, was_at_rim: earlier.is_at_rim(bite))
}

// The same, after the first `count` strokes of the job's next move. A new tool starts with none.
pub spec fn Job.stays_at_rim(self, move: Move, count: Int, bite: Bite, was_at_rim: Bool) -> Bool {
  decreases max(count, 0)

  stroke = move.strokes.get(count - 1) else return was_at_rim and not move.is_after_change
  if not @setup.grid.has_address(bite.address()) { return false }
  spot = @setup.grid.center(bite.column, bite.row)
  is_waiting =
    @stays_at_rim(move, count - 1, bite, was_at_rim) and waits_into(stroke, move.is_rapid, spot)
  waits_past(stroke, move.is_rapid, spot)
    and if move.is_rapid {
      is_waiting
    } else {
      (is_waiting or @bites_over_limit(move, count - 1, bite))
        and not @is_core_over_limit(move.tool, stroke, bite)
    }
}

// This bite counts against one of a move's strokes. Any wood at all does at speed. Otherwise it has
// to be too deep, and it counts when the cutter gets more than a sliver into it.
pub spec fn Job.takes_too_much(self, move: Move, at: Int, bite: Bite) -> Bool {
  stroke = move.strokes.get(at) else return false
  if move.is_rapid {
    Bite { column, row, before, after } = bite
    return @takes(move, at, Shaving { column, row, before, after })
  }

  if not @setup.grid.has_address(bite.address()) { return false }
  spot = @setup.grid.center(bite.column, bite.row)
  is_waiting =
    @stays_at_rim(move, at, bite, @is_at_rim(bite)) and waits_into(stroke, move.is_rapid, spot)
  (@bites_over_limit(move, at, bite) or is_waiting) and @is_core_over_limit(move.tool, stroke, bite)
}

// The move takes too much somewhere, and `depth` is the worst of it.
pub spec fn Job.is_worst_bite(self, move: Move, depth: Int) -> Bool {
  (any at in 0..move.strokes.size {
    any bite: Bite {
      @takes_too_much(move, at, bite) and bite.before - bite.after == depth
    }
  })
    and every at in 0..move.strokes.size {
      every bite: Bite {
        if @takes_too_much(move, at, bite) { bite.before - bite.after <= depth }
      }
    }
}

// The move has this fault, if it comes after this job.
pub spec fn Job.next_has_fault(self, move: Move, kind: Kind) -> Bool {
  match kind {
    :clamp_strike(at) => @setup.clamps.get(at) is some(clamp)
      and move.strokes.any(stroke => collisions.hits(stroke, clamp))
    :into_bed(depth) => collisions.cuts_bed(move, @setup.max_overcut, depth)
    :fast_travel(depth) => move.is_rapid and @is_worst_bite(move, depth)
    :excessive_bite(depth) => not move.is_rapid and @is_worst_bite(move, depth)
    :loose_too_early(_, _) | :loose_at_end(_) | :loose_speck => false
  }
}

pub spec fn Job.has_fault(self, line: Int, kind: Kind) -> Bool {
  any at in 0..@moves.size {
    @moves[at].line == line and @before(at).next_has_fault(@moves[at], kind)
  }
}

pub spec fn is_listed(found: [Finding], line: Int, kind: Kind) -> Bool {
  any finding in found { finding.line == line and finding.kind == kind }
}

// The job as it stood when this line had ended.
pub spec fn Job.up_to(self, line: Int) -> Job {
  Job { ..self, moves: @moves.filter(move => move.line <= line) }
}

pub spec fn Job.has_wood(self, cell: Int) -> Bool {
  0 <= cell < @setup.grid.cell_count() and @height(cell) > 0
}

// These cells all have wood, and lead from a held area, side by side, to `cell`.
pub spec fn Job.is_route(self, cells: [Int], cell: Int) -> Bool {
  cells.size > 0
    and (every step in cells { @has_wood(step) })
    and @setup.holds(cells[0])
    and (every at in 1..cells.size {
      holding.are_neighbors(cells[at - 1], cells[at], @setup.grid.columns)
    })
    and cells[cells.size - 1] == cell
}

pub spec fn Job.is_held(self, cell: Int) -> Bool {
  opaque
  any route: Route { @is_route(route.cells, cell) }
}

// The cell was held before this line, and is loose wood after it.
pub spec fn Job.frees(self, cell: Int, line: Int) -> Bool {
  @up_to(line - 1).is_held(cell) and @up_to(line).has_wood(cell) and not @up_to(line).is_held(cell)
}

// No line leaves a cell higher than the line before it did.
pub proof fn wood_never_grows(job: Job, cell: Int, line: Size) {
  claim job.up_to(line).height(cell) <= job.up_to(line - 1).height(cell)
  decreases job.moves.size

  if job.moves.last() is some(last) {
    earlier = job.before(job.moves.size - 1)
    wood_never_grows(earlier, cell, line)
    height_up_to(job, cell, line)
    height_up_to(job, cell, line - 1)
    carving_keeps_order(
      earlier.up_to(line).height(cell),
      earlier.up_to(line - 1).height(cell),
      last.strokes,
      job.setup.grid,
      cell,
    )
  }
}

// Wood is only ever loose because some line freed it, so to list what's freed is to list it all.
pub proof fn loose_wood_was_freed(job: Job, cell: Int, line: Size) {
  require job.setup.holds_a_cell()
  claim if job.up_to(line).has_wood(cell) and not job.up_to(line).is_held(cell) {
    any earlier in 0..=line { job.frees(cell, earlier) }
  }

  decreases line

  wood_never_grows(job, cell, line)
  if line > 0 {
    loose_wood_was_freed(job, cell, line - 1)
  } else {
    uncut_board_is_held(job.up_to(-1), cell)
  }
}

// The cell is the front left of four that have wood, so it's more than a speck.
pub spec fn Job.has_square(self, cell: Int) -> Bool {
  columns = @setup.grid.columns
  (cell + 1) % columns != 0
    and @has_wood(cell)
    and @has_wood(cell + 1)
    and @has_wood(cell + columns)
    and @has_wood(cell + columns + 1)
}

// The box around these two cells is over 25 mm long, along X or along Y.
pub spec fn Job.are_far_apart(self, cell: Int, other: Int) -> Bool {
  @setup.grid.span(cell, other) > 25_000
}

// These cells all have wood, and lead from `cell`, side by side, to one that's far from it.
pub spec fn Job.is_strip(self, cells: [Int], cell: Int) -> Bool {
  cells.size > 0
    and (every step in cells { @has_wood(step) })
    and cells[0] == cell
    and (every at in 1..cells.size {
      holding.are_neighbors(cells[at - 1], cells[at], @setup.grid.columns)
    })
    and @are_far_apart(cell, cells[cells.size - 1])
}

// The wood that's joined to this cell is too long to be a speck, however thin it is.
pub spec fn Job.has_strip(self, cell: Int) -> Bool {
  opaque
  any route: Route { @is_strip(route.cells, cell) }
}

// The cutter is within the board's outline and below its top, other than to lift.
pub spec fn Job.is_work(self, strokes: [Stroke]) -> Bool {
  any stroke in strokes { collisions.hits(stroke, @setup.board) }
}

pub spec fn Job.last_working_line(self) -> Int? {
  decreases @moves.size

  last = try @moves.last()
  if @is_work(last.strokes) { last.line } else { @before(@moves.size - 1).last_working_line() }
}

pub spec fn Job.rises_clear(self, strokes: [Stroke]) -> Bool {
  any stroke in strokes { stroke.to.z >= @setup.board.top }
}

pub spec fn Job.leaves_after(self, line: Int) -> Bool {
  any move in @moves {
    line < move.line and (move.is_after_change or @rises_clear(move.strokes))
  }
}

// Since this line, and before the job's next move, the cutter has been above the board or changed.
pub spec fn Job.has_left_before(self, move: Move, line: Int) -> Bool {
  @leaves_after(line) or (line < move.line and move.is_after_change)
}

// After that, a move works in the board again.
pub spec fn Job.returns_after(self, line: Int) -> Bool {
  any at in 0..@moves.size {
    @before(at).has_left_before(@moves[at], line) and @is_work(@moves[at].strokes)
  }
}

// Travel is the length of the cutter's path, seen from above. This adds a share of a stroke to it.
pub spec fn further(travel: F64, stroke: Stroke, share: F64) -> F64 {
  travel + share * F64(stroke.to.x - stroke.from.x).hypot(F64(stroke.to.y - stroke.from.y))
}

pub spec fn travel_after(travel: F64, strokes: [Stroke]) -> F64 {
  last = strokes.last() else return travel
  further(travel_after(travel, strokes[..strokes.size - 1]), last, 1.0)
}

pub spec fn Job.travel(self) -> F64 {
  decreases @moves.size

  last = @moves.last() else return 0.0
  travel_after(@before(@moves.size - 1).travel(), last.strokes)
}

// A place on the cutter's path, and the tool that's loaded there.
pub spec data Place { line: Int, tool: Tool, tip: Point, travel: F64 }

// The place is on this stroke, which begins at this travel.
pub spec fn Place.is_on(self, line: Int, tool: Tool, stroke: Stroke, start: F64) -> Bool {
  opaque
  @line == line and @tool == tool and any share: F64 {
    stroke.is_at(share, @tip) and identical(@travel, further(start, stroke, share))
  }
}

pub spec fn Job.passes(self, place: Place) -> Bool {
  any at in 0..@moves.size { @before(at).next_passes(@moves[at], place) }
}

pub spec fn Job.next_passes(self, move: Move, place: Place) -> Bool {
  any at in 0..move.strokes.size {
    place.is_on(move.line, move.tool, move.strokes[at], travel_after(@travel(), move.strokes[..at]))
  }
}

// How far along the stroke the cutter goes into this wood, unless it only takes a sliver of it.
pub spec fn meeting(stroke: Stroke, shaving: Shaving, grid: Grid) -> F64? {
  if not shaving.is_on(grid) { return none }
  spot = grid.center(shaving.column, shaving.row)
  z = try shapes.cuts_to(core_of(stroke), spot, grid.cell_size)
  if stroke.shape != :flat and z >= shaving.before { return none }
  shapes.first_cuts_to(core_of(stroke), spot, grid.cell_size, shaving.before)
}

// At this travel, the cutter goes into more than a sliver of the wood that's left.
pub spec fn Job.meets_wood(self, travel: F64) -> Bool {
  any at in 0..@moves.size { @before(at).next_meets_wood(@moves[at], travel) }
}

pub spec fn Job.next_meets_wood(self, move: Move, travel: F64) -> Bool {
  any at in 0..move.strokes.size {
    any shaving: Shaving {
      @takes(move, at, shaving)
        and meeting(move.strokes[at], shaving, @setup.grid) is some(share)
        and identical(
          travel,
          further(travel_after(@travel(), move.strokes[..at]), move.strokes[at], share),
        )
    }
  }
}

// The cutter goes into wood more than two of its widths after it passes the finding's place.
pub spec fn Job.cuts_on_after(self, finding: Finding) -> Bool {
  any freed: F64 {
    any met: F64 {
      @passes(Place { line: finding.line, tool: finding.tool, tip: finding.tip, travel: freed })
        and @meets_wood(met)
        and met - freed > F64(2 * 2 * finding.tool.radius)
    }
  }
}

// A line's faults are listed, and no others.
pub spec fn Job.faults_are(self, found: [Finding]) -> Bool {
  (every line: Int {
    every kind: Kind {
      if @has_fault(line, kind) { is_listed(found, line, kind) }
    }
  })
    and every finding in found {
      finding.is_loose_wood() or @has_fault(finding.line, finding.kind)
    }
}

// Each line that frees wood has a finding, with bounds around that wood unless it's a speck.
pub spec fn Job.misses_no_piece(self, found: [Finding]) -> Bool {
  every cell in 0..@setup.grid.cell_count() {
    every line: Int {
      if @frees(cell, line) {
        any finding in found {
          finding.line == line
            and finding.is_loose_wood()
            and if @up_to(line).has_square(cell) or @up_to(line).has_strip(cell) {
              pieces.encloses(finding.bounds(), @setup.grid, cell)
            }
        }
      }
    }
  }
}

// The line frees two cells within these bounds that are too far apart for a speck.
pub spec fn Job.frees_long_wood(self, bounds: Area?, line: Int) -> Bool {
  any cell in 0..@setup.grid.cell_count() {
    any other in 0..@setup.grid.cell_count() {
      @frees(cell, line)
        and @frees(other, line)
        and pieces.encloses(bounds, @setup.grid, cell)
        and pieces.encloses(bounds, @setup.grid, other)
        and @are_far_apart(cell, other)
    }
  }
}

// A piece's line frees more than a speck within its bounds. It's only too early if a later line
// works or its own cuts on, and it's never let off as the last cut's if the cutter comes back.
pub spec fn Job.bears_out(self, finding: Finding) -> Bool {
  (finding.bounds() is none
      or @frees_long_wood(finding.bounds(), finding.line)
      or any cell in 0..@setup.grid.cell_count() {
        @frees(cell, finding.line)
          and @up_to(finding.line).has_square(cell)
          and pieces.encloses(finding.bounds(), @setup.grid, cell)
      })
    and match finding.kind {
      :loose_too_early(_, last_line) => @last_working_line() == last_line
        and (finding.line < last_line or (finding.line == last_line and @cuts_on_after(finding)))
      :loose_at_end(_) => not @returns_after(finding.line)
      else => true
    }
}

// What's claimed of every report.
pub spec fn Job.has_findings(self, found: [Finding]) -> Bool {
  @faults_are(found) and @misses_no_piece(found) and every finding in found { @bears_out(finding) }
}
