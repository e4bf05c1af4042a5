// Gathers a report's repeated problems into runs, for --brief.
import ./findings { Finding }
import ./pieces
import ./tools { ToolNumber }
import ./units { Unit }

// Findings that share one line of the report. `first` is the position of the first among all the
// findings, and `depth` is the greatest that they give.
pub data Run { first: Size, last_line: Int, count: Int, depth: Int? }

// How many lines a problem may come after the one before it in its run.
const max_gap = 10

type Fault = clamp_strike(clamp: Size) | into_bed | fast_travel | excessive_bite | small_piece

// What the problems of one run have in common.
type Topic = (Fault, ToolNumber?)

// A run only names its first clamp or piece, and every clamp that's hit and every long piece has to
// be reported. So clamps are told apart, and a long piece is never gathered, any more than a note.
fn topic_of(finding: Finding) -> Topic? {
  fault: Fault = match finding.kind {
    :clamp_strike(clamp) => :clamp_strike(clamp)
    :into_bed(_) => :into_bed
    :fast_travel(_) => :fast_travel
    :excessive_bite(_) => :excessive_bite
    :loose_too_early(bounds, _) if not pieces.is_long(bounds) => :small_piece
    :loose_too_early(_, _) | :loose_at_end(_) | :loose_speck => return none
  }

  (fault, finding.tool.number)
}

fn Run.new(at: Size, finding: Finding) -> Run {
  Run { first: at, last_line: finding.line, count: 1, depth: finding.depth() }
}

// `unit` is that of the run's first line.
fn Run.add(edit self, finding: Finding, unit: Unit) {
  @last_line = finding.line
  @count += 1
  given = finding.depth() else return

  // To the nearest, 3 mm would be written as 0.1181 in, which is less.
  depth = if finding.unit == unit { given } else { unit.round_up(given) }
  @depth = max(depth, @depth else depth)
}

// A run for each finding, as the full report has.
pub fn one_each(found: [Finding]) -> List<Run> {
  List.filled_by(found.size, at => Run(at, found[at]))
}

// The findings are in order of their lines, and the runs come in order of their first findings.
pub fn gather(found: [Finding]) -> List<Run> {
  var runs = List<Run>(), latest = Map<Topic, Size>()
  for at, finding in found {
    if topic_of(finding) is some(topic) {
      if latest.get(topic) is some(open) and finding.line - runs[open].last_line <= max_gap {
        runs[open].add(finding, found[runs[open].first].unit)
        continue
      }

      latest[topic] = runs.size
    }

    runs.push(Run(at, finding))
  }

  runs
}
