// dryrun [PROGRAM] --board LxWxT --cutter DIAMETER --clamp X,Y,LxWxH ...
//
// Exits with 0 if the job has no problems, 1 if it has some, 2 if it couldn't be checked, and 3 if
// the report couldn't be written.
import cli
import io
import system
import ./dry_run { DryRun }
import ./report { Report }
import ./gcode
import ./setup { Options, Setup }
import ./words { Unreadable }

type NotChecked { reason: Text }

fn check(take input: io.Reader, job: Setup) -> Report {
  proved require job.holds_a_cell()

  var reader = gcode.Reader(job.machine), run = DryRun(job)
  input.each_line(line => {
    invariant run.is_faithful() and run.job.is_before(reader.line + 1)

    if reader.read(line) is some(move) { run.follow(move) }
  }) catch Unreadable(e) {
    fail NotChecked { reason: "line {reader.line}: {e.reason}" }
  }

  // An empty file, or the wrong one, mustn't pass as a safe job.
  outcome = run.finish()
  if outcome.moves == 0 { fail NotChecked { reason: "the program has no moves" } }
  outcome
}

fn stop(exit_code: u8, message: Str) -> u8 {
  io.report(exit_code, "dryrun: {system.unquoted_line(message)}")
}

fn main() -> u8 {
  options = cli.read<Options>("dryrun") catch e { return cli.report(e) }
  job = setup.from_options(options) catch e { return stop(2, e.reason) }
  outcome = check(io.reader_or_stdin(options.program?.path()), job) catch e {
    return match e {
      NotChecked(refusal) => stop(2, refusal.reason)
      io.Error(error) => stop(2, "{error}")
    }
  }

  io.with_stdout(add => outcome.write(job, add)) catch e {
    return stop(3, "the report is incomplete: {e}")
  }

  if outcome.problem_count() == 0 { 0 } else { 1 }
}
