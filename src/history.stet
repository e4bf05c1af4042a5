// Remembers when each cell is cut through, and how long work goes on, to tell at the end which
// pieces came loose too early.
import ./bites
import ./board { Shaving }
import ./collisions
import ./findings { Finding, Kind }
import ./gcode { Move }
import ./grid { Grid }
import ./holding { Tick, Wood, forever }
import ./path { Area, Block, Stroke }
import ./pieces { Piece }
import ./rules { Place }
import ./setup { Setup }
import ./shapes
import ./tools { Tool }
import ./units { Unit }
import ./words { Unreadable }

part proofs/history

// How far the job has got. `travel` is the length of the path so far, seen from above, and `visit`
// goes up whenever the cutter is above the board, or is changed.
data Progress { line: Size, visit: Int, travel: F64 }

// A stroke that cut through some cells. Its ticks are spread evenly along it, about a cell apart.
data ThroughCut {
  stroke: Stroke,
  unit: Unit,
  tool: Tool,
  start: Progress,
  first_tick: Tick,
  last_tick: Tick,
}

pub type History {
  pub readonly grid: Grid,
  pub readonly board: Block,
  pub readonly wood: Wood,
  cuts: List<ThroughCut> = [],
  now: Progress = Progress { line: 0, visit: 0, travel: 0.0 },
  last_work: Progress? = none,
  pub readonly last_wood_at: F64? = none,  // The travel when a line that cut through last met wood
}
  claim @wood.columns == @grid.columns and @wood.gone_at.size == @grid.cell_count()
  claim are_in_order(@cuts) and every cut in @cuts { cut.start.line <= @now.line }
  claim every cut in @cuts { cut.start.visit <= @now.visit }
  claim if @last_work is some(work) { work.visit <= @now.visit }
  claim every tick in @wood.gone_at { tick == forever or 1 <= tick <= tick_after(@cuts, @now.line) }

// The last line that has been added.
pub spec fn History.line(self) -> Int { @now.line }

// The last line on which the cutter was in the board, other than to lift.
pub spec fn History.last_working_line(self) -> Int? { @last_work?.line }

// The cutter has been above the board, or changed, since it last cut through on this line or
// before.
pub spec fn History.has_left_since(self, line: Int) -> Bool {
  every cut in @cuts { cut.start.line > line or cut.start.visit < @now.visit }
}

// The cutter has left in that way, and has come back to work on a later line.
pub spec fn History.has_returned_since(self, line: Int) -> Bool {
  @last_work is some(work)
    and work.line > line
    and every cut in @cuts { cut.start.line > line or cut.start.visit < work.visit }
}

// The length of the path so far, seen from above.
pub spec fn History.travel(self) -> F64 { @now.travel }

// The place is on one of the strokes that cut through.
pub spec fn History.passes(self, place: Place) -> Bool {
  any cut in @cuts {
    place.is_on(cut.start.line, cut.tool, cut.stroke, cut.start.travel)
  }
}

// The job's tick once this line has ended.
pub spec fn History.tick_after(self, line: Int) -> Int { tick_after(@cuts, line) }

pub spec fn History.has_wood(self, cell: Int, line: Int) -> Bool {
  0 <= cell < @wood.gone_at.size and @tick_after(line) < @wood.gone_at[cell]
}

pub spec fn History.is_held(self, cell: Int, line: Int) -> Bool {
  holding.is_connected(@wood, cell, @tick_after(line))
}

pub spec fn History.frees(self, cell: Int, line: Int) -> Bool {
  @is_held(cell, line - 1) and not @is_held(cell, line) and @has_wood(cell, line)
}

pub spec fn History.has_square(self, cell: Int, line: Int) -> Bool {
  pieces.is_square(@wood, cell, @tick_after(line))
}

pub spec fn History.has_strip(self, cell: Int, line: Int) -> Bool {
  pieces.has_strip(@wood, @grid, cell, @tick_after(line))
}

pub fn History.new(setup: Setup) -> History {
  claim result.grid == setup.grid and result.board == setup.board
  claim result.line() == 0 and result.last_working_line() is none
  claim identical(result.travel(), 0.0) and result.last_wood_at is none
  claim every place: Place { not result.passes(place) }
  claim every cell, is_held in result.wood.is_held { is_held == setup.holds(cell) }
  claim every cell in 0..setup.grid.cell_count() {
    every line: Int { result.has_wood(cell, line) }
  }

  grid = setup.grid
  is_held = held_cells(setup)
  gone_at = List.filled(is_held.size, forever)
  History { grid, board: setup.board, wood: Wood { columns: grid.columns, gone_at, is_held } }
}

fn held_cells(setup: Setup) -> List<Bool> {
  claim result.size == setup.grid.cell_count()
  claim every cell, is_held in result { is_held == setup.holds(cell) }

  var is_held = List.filled(setup.grid.columns * setup.grid.rows, false)
  for area in setup.held_areas { mark(edit is_held, setup.grid, area) }

  is_held
}

fn mark(edit marks: [Bool], grid: Grid, area: Area) {
  proved require marks.size == grid.cell_count()
  claim every cell in 0..marks.size { marks[cell] == ((old marks)[cell] or grid.is_in(cell, area)) }

  (columns, rows) =
    (grid.columns_between(area.left, area.right), grid.rows_between(area.front, area.back))
  for row in rows.0..rows.1 {
    invariant every cell in 0..marks.size {
      marks[cell]
        == ((old marks)[cell]
          or (rows.0 <= grid.row_of(cell) < row and columns.0 <= grid.column_of(cell) < columns.1))
    }

    marks[grid.number_of(columns.0, row)..grid.number_of(columns.1, row)].fill(true)
  }
}

pub spec fn cuts_through(shavings: [Shaving], grid: Grid, cell: Int) -> Bool {
  any shaving in shavings {
    shaving.after == 0
      and shaving.column == grid.column_of(cell)
      and shaving.row == grid.row_of(cell)
  }
}

// The cells that were cut through are gone from this line on, and no other wood has changed.
pub spec fn History.follows(self, before: History, shavings: [Shaving]) -> Bool {
  every cell in 0..@grid.cell_count() {
    every line: Int {
      if not cuts_through(shavings, @grid, cell) {
        @has_wood(cell, line) == before.has_wood(cell, line)
      } else if before.has_wood(cell, @line()) {
        @has_wood(cell, line) == (line < @line() and before.has_wood(cell, line))
      }
    }
  }
}

// If this stroke leaves the board, or comes back to it, that's known for every earlier line.
pub spec fn History.counts_visits(self, before: History, stroke: Stroke) -> Bool {
  every line: Int {
    if line < @line() {
      (if before.has_left_since(line) or stroke.to.z >= @board.top { @has_left_since(line) })
        and if before.has_returned_since(line)
            or (before.has_left_since(line) and collisions.hits(stroke, @board)) {
              @has_returned_since(line)
            }
    }
  }
}

// The path is longer by this stroke, and any new place or meeting with wood is on it.
pub spec fn History.measures(
  self,
  before: History,
  tool: Tool,
  stroke: Stroke,
  shavings: [Shaving],
) -> Bool {
  identical(@travel(), rules.further(before.travel(), stroke, 1.0))
    and (every place: Place {
      if @passes(place) {
        before.passes(place) or place.is_on(@line(), tool, stroke, before.travel())
      }
    })
    and if @last_wood_at is some(met) {
      identical(@last_wood_at, before.last_wood_at) or any shaving in shavings {
        rules.meeting(stroke, shaving, @grid) is some(share)
          and identical(met, rules.further(before.travel(), stroke, share))
      }
    }
}

// Whatever a new tool does is more work, as if the cutter had left the board and come back.
pub fn History.change_tool(edit self) { @now.visit += 1 }

// Adds one of a move's strokes, with the wood that it took.
pub fn History.add(edit self, move: Move, stroke: Stroke, shavings: [Shaving]) {
  require move.line >= @now.line
  claim @grid == old @grid and @board == old @board and @wood.is_held == old @wood.is_held
  claim @line() == move.line
  claim if succeeds {
    @follows(old self, shavings)
      and @counts_visits(old self, stroke)
      and @measures(old self, move.tool, stroke, shavings)
  }

  // Every stroke in the board but a lift is work, at any speed, and even if it takes no wood.
  claim if succeeds {
    @last_working_line()
      == if collisions.hits(stroke, @board) { move.line } else { (old self).last_working_line() }
  }

  @now.line = move.line
  if shavings.any(shaving => shaving.after == 0) { @add_through_cut(move, stroke, shavings) }
  if @cuts.last()?.start.line == move.line
      and last_meeting(stroke, shavings, @grid) is some(share) {
    @last_wood_at = @now.along(stroke, share).travel
  }

  proof path.overlaps_either_way(stroke, @board)
  if not stroke.is_lift() and stroke.reversed().first_overlap(@board) is some(steps_from_end) {
    @last_work = @now.along(stroke, 1.0 - F64(steps_from_end) / F64(stroke.steps()))
  }

  @now = @now.along(stroke, 1.0)
  if stroke.to.z >= @board.top { @now.visit += 1 }
}

// How far along the stroke, from 0 to 1, the cutter last goes into more than a sliver of wood.
fn last_meeting(stroke: Stroke, shavings: [Shaving], grid: Grid) -> F64? {
  // Any wood counts, however little of its height is taken.
  claim every shaving in shavings {
    if rules.meeting(stroke, shaving, grid) is some(share) {
      result is some(last) and share <= last
    }
  }

  claim if result is some(last) {
    any shaving in shavings {
      rules.meeting(stroke, shaving, grid) is some(share) and identical(share, last)
    }
  }

  core = bites.core_of(stroke)
  var last: F64? = none
  for shaving in shavings {
    invariant (last else 0.0) >= 0.0  // So it's never a NaN.

    spot = grid.center(shaving.column, shaving.row)
    z = shapes.cuts_to(core, spot, grid.cell_size) else continue

    // A sloping side can pass over the wood without touching it.
    if stroke.shape != :flat and z >= shaving.before { continue }
    met = shapes.first_cuts_to(core, spot, grid.cell_size, shaving.before)
    last = max(last else met, met)
  }

  last
}

fn History.add_through_cut(edit self, move: Move, stroke: Stroke, shavings: [Shaving]) {
  claim @grid == old @grid and @board == old @board and @wood.is_held == old @wood.is_held
  claim every cut in @cuts {
    (identical(cut.start, @now) and cut.stroke == stroke and cut.tool == move.tool)
      or any earlier in old @cuts { identical(earlier, cut) }
  }

  claim identical(@now, old @now) and identical(@last_work, old @last_work)
  claim identical(@last_wood_at, old @last_wood_at)
  claim if succeeds { @follows(old self, shavings) }

  first_tick = (@cuts.last()?.last_tick else 0) + 1
  ticks = stroke.steps().ceil_div(@grid.cell_size)
  if first_tick + ticks >= forever {
    fail Unreadable { reason: "the program is too long for such small cells: give a larger --cell" }
  }

  cut = ThroughCut {
    stroke,
    unit: move.unit,
    tool: move.tool,
    start: @now,
    first_tick,
    last_tick: Tick(first_tick + ticks),
  }

  cut.stamp(edit @wood.gone_at, @grid, shavings)
  @cuts.push(cut)
}

// Gives each cell that's cut through the first tick by which that has happened.
fn ThroughCut.stamp(self, edit gone_at: [Tick], grid: Grid, shavings: [Shaving]) {
  proved require gone_at.size == grid.cell_count()
  claim every cell in 0..gone_at.size {
    if cuts_through(shavings, grid, cell) {
      @first_tick <= gone_at[cell] <= @last_tick
    } else {
      gone_at[cell] == (old gone_at)[cell]
    }
  }

  ticks = Int(@last_tick - @first_tick)
  for shaving in shavings {
    if shaving.after > 0 { continue }
    spot = grid.center(shaving.column, shaving.row)
    share = shapes.first_cuts_to(@stroke, spot, grid.cell_size, 0)
    offset = (share * F64(ticks)).ceil().to_int(0, ticks) else panic("a share is from 0 to 1")
    gone_at[grid.number_of(shaving.column, shaving.row)] = Tick(@first_tick + offset)
  }
}

fn Progress.along(self, stroke: Stroke, share: F64) -> Progress {
  claim result.line == @line and result.visit == @visit
  claim identical(result.travel, rules.further(@travel, stroke, share))

  length = F64(stroke.to.x - stroke.from.x).hypot(F64(stroke.to.y - stroke.from.y))
  Progress { ..self, travel: @travel + share * length }
}

// This finding is on the line that frees the cell, and has bounds around it unless it's a speck.
pub spec fn History.reports(self, finding: Finding, cell: Int, line: Int) -> Bool {
  finding.line == line
    and if @has_square(cell, line) or @has_strip(cell, line) {
      pieces.encloses(finding.bounds(), @grid, cell)
    }
}

// One finding for each piece that came loose, in the order that they did.
pub fn History.loose_pieces(self) -> List<Finding> {
  claim every cell in 0..@grid.cell_count() {
    every line: Int {
      if @frees(cell, line) {
        any finding in result { @reports(finding, cell, line) }
      }
    }
  }

  claim every finding in result { @bears_out(finding) }

  // The search is the costly part of a shallow job, and an uncut board is all one piece.
  if @cuts.is_empty() { return [] }
  until = holding.held_until(@wood)
  loose = pieces.loose_pieces(@wood, until, @grid, tick => @end_of_line(tick))
  found = loose.map(piece => @judge(piece))
  prove every at in 0..loose.size {
    @describes(found[at], loose[at]) and @is_timed_right(found[at])
  }

  prove every at in 0..loose.size {
    if pieces.has_far_cells(loose[at], @wood, until, @grid) {
      @frees_long_wood(found[at].bounds(), found[at].line)
    }
  } by {
    prove every cell in 0..@grid.cell_count() {
      if pieces.has_cell(loose[at], @wood, until, @grid, cell) { @frees(cell, found[at].line) }
    }
  }

  found
}

// This is loose wood, and if it has bounds, its line frees more than a speck within them.
pub spec fn History.bears_out(self, finding: Finding) -> Bool {
  finding.is_loose_wood()
    and (finding.bounds() is none
      or @frees_long_wood(finding.bounds(), finding.line)
      or any cell in 0..@grid.cell_count() {
        @frees(cell, finding.line)
          and @has_square(cell, finding.line)
          and pieces.encloses(finding.bounds(), @grid, cell)
      })
    and @is_timed_right(finding)
}

pub spec fn History.frees_long_wood(self, bounds: Area?, line: Int) -> Bool {
  any cell in 0..@grid.cell_count() {
    any other in 0..@grid.cell_count() {
      @frees(cell, line)
        and @frees(other, line)
        and pieces.encloses(bounds, @grid, cell)
        and pieces.encloses(bounds, @grid, other)
        and @grid.span(cell, other) > pieces.max_speck_length
    }
  }
}

pub spec fn History.is_timed_right(self, finding: Finding) -> Bool {
  match finding.kind {
    :loose_too_early(_, last_line) => @last_working_line() == last_line
      and (finding.line < last_line or (finding.line == last_line and @cuts_on_after(finding)))
    :loose_at_end(_) => not @has_returned_since(finding.line)
    else => true
  }
}

pub spec fn History.cuts_on_after(self, finding: Finding) -> Bool {
  @last_wood_at is some(met) and any freed: F64 {
    @passes(Place { line: finding.line, tool: finding.tool, tip: finding.tip, travel: freed })
      and met - freed > F64(4 * finding.tool.radius)
  }
}

fn History.cut_at(self, tick: Tick) -> ThroughCut {
  claim any cut in @cuts { identical(cut, result) }
  claim tick <= @tick_after(result.start.line)
  claim tick == 0 or @tick_after(result.start.line - 1) < tick

  @cuts[@cuts.partition_point(cut => cut.last_tick < tick)]
}

fn History.end_of_line(self, tick: Tick) -> Tick {
  claim never panics
  claim terminates
  claim every line: Int {
    if @tick_after(line - 1) < tick <= @tick_after(line) { result == @tick_after(line) }
  }

  // Nothing changes after the last cut.
  current = @cuts.get(@cuts.partition_point(cut => cut.last_tick < tick)) else return tick
  line = current.start.line
  @cuts[@cuts.partition_point(cut => cut.start.line <= line) - 1].last_tick
}

fn History.judge(self, piece: Piece) -> Finding {
  claim @tick_after(result.line - 1) < piece.loose_at <= @tick_after(result.line)
  claim result.is_loose_wood() and result.bounds() == piece.bounds
  claim @is_timed_right(result)

  cut = @cut_at(piece.loose_at)
  share = F64(piece.loose_at - cut.first_tick) / F64(cut.last_tick - cut.first_tick)
  freed = cut.start.along(cut.stroke, share)
  kind: Kind = match piece.bounds {
    none => :loose_speck
    some(bounds) if @last_work is some(last) and @is_more_work(freed, last, cut.tool) =>
      :loose_too_early(bounds, last.line)
    some(bounds) => :loose_at_end(bounds)
  }

  tip = cut.stroke.at_share(share)
  spec place = Place { line: freed.line, tool: cut.tool, tip, travel: freed.travel }
  prove place.is_on(cut.start.line, cut.tool, cut.stroke, cut.start.travel)
  Finding { line: freed.line, unit: cut.unit, tool: cut.tool, tip, kind }
}

// An outline frees its piece when the cutter meets the start of its own groove, about one width
// before it ends. Running on for two widths is still the same cut, and so is finishing that line
// where there's no wood left to take.
fn History.is_more_work(self, freed: Progress, work: Progress, tool: Tool) -> Bool {
  run_on = F64(4 * tool.radius)
  if work.line == freed.line {
    return @last_wood_at is some(met) and met - freed.travel > run_on
  }

  work.line > freed.line and (work.visit > freed.visit or work.travel - freed.travel > run_on)
}
