// Gathers a report's repeated problems into runs, for --brief.
import ./findings { Finding }
import ./pieces
import ./tools { ToolNumber }
import ./units { Unit }

// Findings that share one line of the report. `first` is the position of the first among all the
// findings, and `depth` is the greatest that they give.
pub data Run { first: Size, last_line: Int, count: Int, depth: Int? }

// How many lines a problem may come after the one before it in its run.
const max_gap = 10

type Fault = clamp_strike(clamp: Size) | into_bed | fast_travel | excessive_bite | small_piece

// What the problems of one run have in common.
type Topic = (Fault, ToolNumber?)

// A run only names its first clamp or piece, and every clamp that's hit and every long piece has to
// be reported. So clamps are told apart, and a long piece is never gathered, any more than a note.
fn topic_of(finding: Finding) -> Topic? {
  fault: Fault = match finding.kind {
    :clamp_strike(clamp) => :clamp_strike(clamp)
    :into_bed(_) => :into_bed
    :fast_travel(_) => :fast_travel
    :excessive_bite(_) => :excessive_bite
    :loose_too_early(bounds, _) if not pieces.is_long(bounds) => :small_piece
    :loose_too_early(_, _) | :loose_at_end(_) | :loose_speck => return none
  }

  (fault, finding.tool.number)
}

fn Run.new(at: Size, finding: Finding) -> Run {
  Run { first: at, last_line: finding.line, count: 1, depth: finding.depth() }
}

// `unit` is that of the run's first line.
fn Run.add(edit self, finding: Finding, unit: Unit) {
  @last_line = finding.line
  @count += 1
  given = finding.depth() else return

  // To the nearest, 3 mm would be written as 0.1181 in, which is less.
  depth = if finding.unit == unit { given } else { unit.round_up(given) }
  @depth = max(depth, @depth else depth)
}

// These are problems of one kind, made with one tool, and the words for one hide no clamp or long
// piece that the other names.
pub spec fn are_alike(first: Finding, other: Finding) -> Bool {
  first.tool.number == other.tool.number and match first.kind {
    :clamp_strike(_) => other.kind == first.kind
    :into_bed(_) => other.kind is :into_bed(_)
    :fast_travel(_) => other.kind is :fast_travel(_)
    :excessive_bite(_) => other.kind is :excessive_bite(_)
    :loose_too_early(_, _) => is_small_piece(first) and is_small_piece(other)
    :loose_at_end(_) | :loose_speck => false
  }
}

spec fn is_small_piece(finding: Finding) -> Bool {
  finding.kind is :loose_too_early(bounds, _)
    and bounds.right - bounds.left <= 25_000
    and bounds.back - bounds.front <= 25_000
}

// The finding is like the run's first, and is on one of the run's lines.
pub spec fn Run.covers(self, first: Finding, finding: Finding) -> Bool {
  are_alike(first, finding) and first.line <= finding.line <= @last_line
}

pub spec fn Run.is_as_deep_as(self, finding: Finding) -> Bool {
  if finding.kind is :into_bed(depth) | :fast_travel(depth) | :excessive_bite(depth) {
    @depth is some(shown) and shown >= depth
  } else {
    true
  }
}

// A run for each finding, as the full report has.
pub fn one_each(found: [Finding]) -> List<Run> {
  List.filled_by(found.size, at => Run(at, found[at]))
}

// The runs come in order of their first findings.
pub fn gather(found: [Finding]) -> List<Run> {
  proved require findings.are_in_order(found)
  claim every run in result { run.first < found.size }

  // No finding is lost, or counted twice.
  claim result.sum(run => run.count) == found.size
  claim every at, finding in found {
    any run in result {
      (run.first == at or run.covers(found[run.first], finding)) and run.is_as_deep_as(finding)
    }
  }

  // A run is never shallower than a problem of its kind that's on its lines.
  claim every run in result {
    every finding in found {
      if run.covers(found[run.first], finding) { run.is_as_deep_as(finding) }
    }
  }

  var runs = List<Run>(), latest = Map<Topic, Size>()
  for at, finding in found {
    invariant every run in runs { run.first < at and found[run.first].line <= run.last_line }
    invariant runs.sum(run => run.count) == at
    invariant every topic, open in latest {
      open < runs.size and topic_of(found[runs[open].first]) == topic
    }

    // Only a topic's latest run can reach the findings that are still to come.
    invariant every index, run in runs {
      every later in at..found.size {
        run.last_line <= found[later].line
          and if topic_of(found[run.first]) is some(topic) and latest.get(topic) != index {
            run.last_line < found[later].line
          }
      }
    }

    invariant every done in 0..at {
      any run in runs {
        (run.first == done or run.covers(found[run.first], found[done]))
          and run.is_as_deep_as(found[done])
      }
    }

    // A run that grows takes in no earlier finding.
    invariant every done in 0..at {
      if topic_of(found[done]) is some(topic) {
        latest.get(topic) is some(open) and found[done].line <= runs[open].last_line
      }
    }

    invariant every run in runs {
      every done in 0..at {
        if run.covers(found[run.first], found[done]) { run.is_as_deep_as(found[done]) }
      }
    }

    if topic_of(finding) is some(topic) {
      if latest.get(topic) is some(open) and finding.line - runs[open].last_line <= max_gap {
        runs[open].add(finding, found[runs[open].first].unit)
        continue
      }

      latest[topic] = runs.size
    }

    runs.push(Run(at, finding))
  }

  runs
}
