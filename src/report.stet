// How a dry run's findings are worded.
import ./findings { Finding }
import ./path { Area }
import ./rules { Job }
import ./runs { Run }
import ./setup { Setup }

// `job` is what the findings are proved to be true of.
pub data Report { findings: List<Finding>, moves: Int, job: ProofOnly<Job> }

pub fn Report.problem_count(self) -> Int { @findings.count(finding => finding.is_problem()) }

pub fn Report.write<E>(self, setup: Setup, is_brief: Bool, add: fn([u8]) fails E) {
  proved require findings.are_in_order(@findings)

  // In the full report, each finding gets a line, apart from specks.
  claim if succeeds and not is_brief {
    every finding in @findings {
      finding.kind == :loose_speck or any write_line(written, run, _, _, _) returned _ {
        written == finding and run.count == 1
      }
    }
  }

  // In a brief one, it may be covered by a run that's as deep.
  claim if succeeds and is_brief {
    every finding in @findings {
      finding.kind == :loose_speck or any write_line(first, run, _, _, _) returned _ {
        (first == finding or run.covers(first, finding)) and run.is_as_deep_as(finding)
      }
    }
  }

  claim before write_line(first, run, _, _, _) {
    every finding in @findings {
      if is_brief and run.covers(first, finding) { run.is_as_deep_as(finding) }
    }
  }

  // Either way, the last line counts every problem.
  claim if succeeds { write_total(@problem_count(), @moves, _) returned _ }

  // A job can shed hundreds of specks, so they share one note.
  specks = @findings.count(finding => finding.kind == :loose_speck)
  var has_noted_specks = false
  shown = if is_brief { runs.gather(@findings) } else { runs.one_each(@findings) }
  for at, run in shown {
    invariant every done in shown[..at] {
      @findings[done.first].kind == :loose_speck
        or any write_line(first, written, _, _, _) returned _ {
          first == @findings[done.first] and written == done
        }
    }

    finding = @findings[run.first]
    if finding.kind == :loose_speck and replace(edit has_noted_specks, true) { continue }
    write_line(finding, run, setup, specks, add)
  }

  write_total(@problem_count(), @moves, add)
}

fn write_total<E>(count: Int, moves: Int, add: fn([u8]) fails E) {
  problems = if count == 0 { "No problems" } else { count.with_noun("problem", "problems") }
  add("{problems} in {moves.with_noun("move", "moves")}.\n")
}

fn write_line<E>(first: Finding, run: Run, setup: Setup, specks: Int, add: fn([u8]) fails E) {
  tool = if first.tool.number is some(number) { ", tool {number}" } else { "" }
  if run.count == 1 {
    add("line {first.line}{tool}: {describe(first, setup, specks)}\n")
    return
  }

  deepest = if run.depth is some(depth) { first.with_depth(depth) } else { first }
  times = "({run.count.with_commas()} times)"
  add("lines {first.line} to {run.last_line}{tool}: {describe(deepest, setup, specks)} {times}\n")
}

fn describe(finding: Finding, setup: Setup, specks: Int) -> Text {
  unit = finding.unit
  height = unit.number(finding.tip.z - setup.machine.origin.z)
  at = "at {place(finding, setup, finding.tip.x, finding.tip.y)} Z{height}"
  match finding.kind {
    :clamp_strike(clamp) => "clamp strike {at}: the cutter hits clamp {clamp + 1}"
    :into_bed(depth) => "cut into the bed {at}: {unit.length(depth)} below the board, "
      + "and the limit is {unit.length(setup.max_overcut)}"
    :fast_travel(depth) => "fast travel through wood {at}: up to {unit.length(depth)} deep"
    :excessive_bite(depth) => "excessive bite {at}: up to {unit.length(depth)} deep, "
      + "and the limit is {unit.length(finding.tool.max_bite)}"
    :loose_too_early(bounds, last_line) => "piece cut loose {at}: {extent(finding, setup, bounds)} "
      + "is free while work goes on until line {last_line}"
    :loose_at_end(bounds) => "note {at}: the last cut frees {extent(finding, setup, bounds)}"
    :loose_speck => "note {at}: from here on, the job sheds {specks.with_noun("speck", "specks")} "
      + "too thin for the grid to judge"
  }
}

fn extent(finding: Finding, setup: Setup, bounds: Area) -> Text {
  first = place(finding, setup, bounds.left, bounds.front)
  "the wood from {first} to {place(finding, setup, bounds.right, bounds.back)}"
}

// A place on the board, as the finding's line would write it.
fn place(finding: Finding, setup: Setup, x: Int, y: Int) -> Text {
  origin = setup.machine.origin
  "X{finding.unit.number(x - origin.x)} Y{finding.unit.number(y - origin.y)}"
}
