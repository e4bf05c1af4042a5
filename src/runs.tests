import ./findings { Kind }
import ./path { Area, Point }
import ./tools { Tool }

fn on_line(line: Int, kind: Kind, tool: ToolNumber? = none) -> Finding {
  Finding {
    line,
    unit: :millimeter,
    tool: Tool { number: tool, radius: 3000, max_bite: 3000 },
    tip: Point { x: 0, y: 0, z: 0 },
    kind,
  }
}

fn area(length: Int, width: Int) -> Area { Area { left: 0, right: length, front: 0, back: width } }

fn counts(found: [Finding]) -> List<Int> { gather(found).map(run => run.count) }

test "a run goes on while each problem is at most 10 lines after the one before" {
  found = [(2, 4000), (12, 5500), (22, 3500), (33, 9000)].map(((line, depth)) => {
    on_line(line, :excessive_bite(depth))
  })

  expect gather(found) == [
    Run { first: 0, last_line: 22, count: 3, depth: 5500 },
    Run { first: 3, last_line: 33, count: 1, depth: 9000 },
  ]
}

test "another kind or tool neither ends a run nor keeps it going" {
  bite = Kind.excessive_bite(4000)
  between = each(on_line(6, :fast_travel(4000), 1), on_line(6, bite, 2))
  expect counts([on_line(1, bite, 1), between, on_line(11, bite, 1)]) == [2, 1]
  expect counts([on_line(1, bite, 1), between, on_line(12, bite, 1)]) == [1, 1, 1]
}

test "each clamp has runs of its own" {
  expect counts([0, 1, 0, 1, 0].map(clamp => on_line(1, :clamp_strike(clamp)))) == [3, 2]
}

test "notes and long pieces aren't gathered, and small pieces are" {
  alone = each(
    Kind.loose_speck,
    Kind.loose_at_end(area(1000, 1000)),
    Kind.loose_too_early(area(25_001, 1000), 9),
    Kind.loose_too_early(area(1000, 25_001), 9),
  )

  small = Kind.loose_too_early(area(25_000, 25_000), 9)
  expect counts([small, alone, alone, small].map(kind => on_line(1, kind))) == [2, 1, 1]
}

// Few values are drawn, so that findings are often alike, and often just within a run or past it.
type Gap = Int where 0 <= it <= 11
type Which = Int where 1 <= it <= 2
type Depth = Int where 1 <= it <= 30
type Sort = strike | bed | travel | bite | piece | last_piece | speck
data Drawn { gap: Gap, sort: Sort, which: Which, depth: Depth, tool: Which }

fn findings_of(drawn: [Drawn]) -> List<Finding> {
  var found = List<Finding>(), line = 1
  for it in drawn {
    line += it.gap
    kind: Kind = match it.sort {
      :strike => :clamp_strike(it.which)
      :bed => :into_bed(it.depth)
      :travel => :fast_travel(it.depth)
      :bite => :excessive_bite(it.depth)
      :piece => :loose_too_early(area(20_000 * it.which, it.depth), 999)
      :last_piece => :loose_at_end(area(20_000 * it.which, it.depth))
      :speck => :loose_speck
    }

    found.push(on_line(line, kind, it.tool))
  }

  found
}

fn is_repeat(earlier: Drawn, later: Drawn) -> Bool {
  earlier.sort == later.sort and earlier.tool == later.tool and match earlier.sort {
    :bed | :travel | :bite => true
    :strike => earlier.which == later.which
    :piece => earlier.which == 1 and later.which == 1
    :last_piece | :speck => false
  }
}

// A slow model, which starts a run at each finding that isn't yet in one, and follows it to its
// end.
fn modeled(drawn: [Drawn]) -> List<Run> {
  lines = findings_of(drawn).map(finding => finding.line)
  var runs = List<Run>(), taken = Set<Int>()
  for first in 0..drawn.size {
    if taken.has(first) { continue }
    var members: List<Int> = [first], last_line = lines[first]
    for next in first + 1..drawn.size {
      if is_repeat(drawn[first], drawn[next]) and lines[next] <= last_line + 10 {
        members.push(next)
        last_line = lines[next]
      }
    }

    taken.extend(members)
    has_depth = drawn[first].sort is :bed | :travel | :bite
    depth: Int? = if has_depth { members.map(at => Int(drawn[at].depth)).max() } else { none }
    runs.push(Run { first, last_line, count: members.size, depth })
  }

  runs
}

test "the runs agree with a slow model" (kinds: [Drawn; 3], picks: List<(u8, Gap, Depth)>) {
  // Each finding is like one of three, so that runs are long and overlap.
  drawn = picks.map(((pick, gap, depth)) => Drawn { ..kinds[pick % 3], gap, depth })
  expect gather(findings_of(drawn)) == modeled(drawn)
}
