// Remembers when each cell is cut through, and how long work goes on, to tell at the end which
// pieces came loose too early.
import ./board { Shaving }
import ./findings { Finding, Kind }
import ./gcode { Move }
import ./grid { Grid }
import ./holding { Tick, Wood, forever }
import ./path { Area, Block, Stroke }
import ./pieces { Piece }
import ./setup { Setup }
import ./sweep
import ./units { Unit }
import ./words { Unreadable }

// How far the job has got. `travel` is the length of the path so far, seen from above, and `visit`
// goes up whenever the cutter is above the board.
data Progress { line: Int, visit: Int, travel: F64 }

// A stroke that cut through some cells. Its ticks are spread evenly along it, about a cell apart.
data ThroughCut { stroke: Stroke, unit: Unit, start: Progress, first_tick: Tick, last_tick: Tick }

pub type History {
  grid: Grid,
  board: Block,
  wood: Wood,
  cuts: List<ThroughCut> = [],
  now: Progress = Progress { line: 0, visit: 0, travel: 0.0 },
  last_work: Progress? = none,
}

pub fn History.new(setup: Setup) -> History {
  grid = setup.grid
  is_held = held_cells(setup)
  gone_at = List.filled(is_held.size, forever)
  History { grid, board: setup.board, wood: Wood { columns: grid.columns, gone_at, is_held } }
}

fn held_cells(setup: Setup) -> List<Bool> {
  claim result.size == setup.grid.cell_count()
  claim every cell, is_held in result { is_held == setup.holds(cell) }

  var is_held = List.filled(setup.grid.columns * setup.grid.rows, false)
  for at, area in setup.held_areas {
    invariant every cell in 0..is_held.size {
      is_held[cell] == any earlier in 0..at { setup.grid.is_in(cell, setup.held_areas[earlier]) }
    }

    mark(edit is_held, setup.grid, area)
  }

  is_held
}

fn mark(edit marks: [Bool], grid: Grid, area: Area) {
  proved require marks.size == grid.cell_count()
  claim every cell in 0..marks.size { marks[cell] == ((old marks)[cell] or grid.is_in(cell, area)) }

  (columns, rows) =
    (grid.columns_between(area.left, area.right), grid.rows_between(area.front, area.back))
  for row in rows.0..rows.1 {
    invariant every cell in 0..marks.size {
      marks[cell]
        == ((old marks)[cell]
          or (rows.0 <= grid.row_of(cell) < row and columns.0 <= grid.column_of(cell) < columns.1))
    }

    prove every cell in 0..marks.size {
      (row * grid.columns + columns.0 <= cell < row * grid.columns + columns.1)
        == (grid.row_of(cell) == row and columns.0 <= grid.column_of(cell) < columns.1)
    }

    marks[grid.number_of(columns.0, row)..grid.number_of(columns.1, row)].fill(true)
  }
}

// Adds one of a move's strokes, with the wood that it took.
pub fn History.add(edit self, move: Move, stroke: Stroke, shavings: [Shaving]) {
  @now.line = move.line
  if shavings.any(shaving => shaving.after == 0) { @add_through_cut(stroke, move.unit, shavings) }
  if not stroke.is_lift() and stroke.reversed().first_overlap(@board) is some(steps_from_end) {
    @last_work = @now.along(stroke, 1.0 - F64(steps_from_end) / F64(stroke.steps()))
  }

  @now = @now.along(stroke, 1.0)
  if stroke.to.z >= @board.top { @now.visit += 1 }
}

fn History.add_through_cut(edit self, stroke: Stroke, unit: Unit, shavings: [Shaving]) {
  first_tick = (@cuts.last()?.last_tick else 0) + 1
  ticks = stroke.steps().ceil_div(@grid.cell_size)
  if first_tick + ticks >= forever {
    fail Unreadable { reason: "the program is too long for such small cells: give a larger --cell" }
  }

  @cuts.push(ThroughCut {
    stroke,
    unit,
    start: @now,
    first_tick,
    last_tick: Tick(first_tick + ticks),
  })

  for shaving in shavings {
    if shaving.after > 0 { continue }
    share = sweep.first_reaches(stroke, @grid.center(shaving.column, shaving.row), 0)
    offset = (share * F64(ticks)).ceil().to_int(0, ticks) else panic("a share is from 0 to 1")
    @wood.gone_at[@grid.number_of(shaving.column, shaving.row)] = Tick(first_tick + offset)
  }
}

fn Progress.along(self, stroke: Stroke, share: F64) -> Progress {
  length = F64(stroke.to.x - stroke.from.x).hypot(F64(stroke.to.y - stroke.from.y))
  Progress { ..self, travel: @travel + share * length }
}

// One finding for each piece that came loose, in the order that they did.
pub fn History.loose_pieces(self, cutter_radius: Int) -> List<Finding> {
  // The search is the costly part of a shallow job, and an uncut board is all one piece.
  if @cuts.is_empty() { return [] }
  pieces
    .loose_pieces(@wood, holding.held_until(@wood), @grid, tick => @end_of_line(tick))
    .map(piece => @judge(piece, cutter_radius))
}

fn History.cut_at(self, tick: Tick) -> ThroughCut {
  @cuts[@cuts.partition_point(cut => cut.last_tick < tick)]
}

fn History.end_of_line(self, tick: Tick) -> Tick {
  line = @cut_at(tick).start.line
  @cuts[@cuts.partition_point(cut => cut.start.line <= line) - 1].last_tick
}

fn History.judge(self, piece: Piece, cutter_radius: Int) -> Finding {
  cut = @cut_at(piece.loose_at)
  share = F64(piece.loose_at - cut.first_tick) / F64(cut.last_tick - cut.first_tick)
  freed = cut.start.along(cut.stroke, share)
  kind: Kind = match piece.bounds {
    none => :loose_speck
    some(bounds) if @last_work is some(last) and is_more_work(freed, last, cutter_radius) =>
      :loose_too_early(bounds, last.line)
    some(bounds) => :loose_at_end(bounds)
  }

  Finding { line: freed.line, unit: cut.unit, tip: cut.stroke.at_share(share), kind }
}

// An outline frees its piece when the cutter meets the start of its own groove, about one width
// before it ends. Finishing that line, and running on for two widths, is still the same cut.
fn is_more_work(freed: Progress, work: Progress, cutter_radius: Int) -> Bool {
  work.line > freed.line
    and (work.visit > freed.visit or work.travel - freed.travel > F64(4 * cutter_radius))
}
