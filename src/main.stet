// dryrun [PROGRAM] --board LxWxT --cutter DIAMETER --clamp X,Y,LxWxH ...
// dryrun [PROGRAM] --board LxWxT --tool N,SHAPE,DIAMETER[,BITE] ... --clamp X,Y,LxWxH ...
//
// Exits with 0 if the job has no problems, 1 if it has some, 2 if it couldn't be checked, and 3 if
// the report couldn't be written.
import cli
import io
import system
import ./dry_run { DryRun }
import ./findings
import ./gcode
import ./options { Options }
import ./report { Report }
import ./setup { Setup }
import ./words { Unreadable }

type NotChecked { reason: Text }

fn check(take input: io.Reader, setup: Setup) -> Report {
  proved require setup.holds_a_cell()
  claim if succeeds {
    result.job.setup == setup
      and result.job.moves.size > 0
      and result.job.has_findings(result.findings)
      and findings.are_in_order(result.findings)
  }

  // No line was refused, and no failure left input unread.
  claim if succeeds {
    gcode.Reader.read never failed and io.Reader.each_line returned _
  }

  var reader = gcode.Reader(setup.machine), run = DryRun(setup)
  spec var lines = 0
  input.each_line(line => {
    // No line is passed over, and no move.
    invariant reader.line == lines and run.job.moves == reader.moves
    invariant run.is_faithful() and run.job.is_before(reader.line + 1)
    invariant run.job.setup == setup

    spec lines += 1
    if reader.read(line) is some(move) { run.follow(move) }
  }) catch Unreadable(e) {
    fail NotChecked { reason: "line {reader.line}: {e.reason}" }
  }

  outcome = run.finish()

  // The job that's reported is the moves that were read, each once and in order.
  prove outcome.job.moves == reader.moves

  // An empty file, or the wrong one, mustn't pass as a safe job.
  if outcome.moves == 0 { fail NotChecked { reason: "the program has no moves" } }
  outcome
}

fn stop(exit_code: u8, message: Str) -> u8 {
  io.report(exit_code, "dryrun: {system.unquoted_line(message)}")
}

spec fn has_only_notes(report: Report) -> Bool {
  every finding in report.findings { finding.kind is :loose_at_end(_) | :loose_speck }
}

fn main() -> u8 {
  claim before check(_, job) { last setup.from_options returned given and given == job }
  claim before Report.write(written, _, _, _) { last check returned report and written == report }

  // There's no verdict, apart from --help's 0, unless the job was checked and its report written.
  claim if result <= 1 and cli.read<Options> never failed {
    check returned _ and Report.write returned _
  }

  claim every check(_, _) returned report {
    result == 3 or result == if has_only_notes(report) { 0 } else { 1 }
  }

  claim if result == 3 and cli.read<Options> never failed { io.with_stdout failed _ }

  options = cli.read<Options>("dryrun", reject_repeats: true) catch e {
    if e.reason == :repeated and "{e.name}" == "--cutter" {
      return stop(2, "--cutter was given twice: list several cutters with --tool")
    }

    return cli.report(e)
  }

  job = setup.from_options(options) catch e { return stop(2, e.reason) }
  outcome = check(io.reader_or_stdin(options.program?.path()), job) catch e {
    return match e {
      NotChecked(refusal) => stop(2, refusal.reason)
      io.Error(error) => stop(2, "{error}")
    }
  }

  io.with_stdout(add => outcome.write(job, options.brief, add)) catch e {
    return stop(3, "the report is incomplete: {e}")
  }

  if outcome.problem_count() == 0 { 0 } else { 1 }
}
