// These tests run the real main on a simulated computer, and try its command line. Those in jobs/
// use the same helpers, with a file for each subject.
import server/scenarios { CommandResult, run_command, start_command }

// A clamp covers the board's left edge, from Y20 to Y40, as far as X10.
pub const fine_shop = "--board 100x60x10 --cutter 6 --clamp -10,20,20x20x12"
pub const shop = "{fine_shop} --cell 0.5"

// A clamp covers this board's left edge, from Y40 to Y60, as far as X15.
pub const large_board = "--board 200x120x18 --clamp -10,40,25x20x15"
pub const large_shop = "{large_board} --cutter 6"

// Plays the scene on a computer that has dryrun, and a safe program in job.nc.
pub fn with_dryrun(scene: fn()) {
  scenarios.run(
    main,
    autostart: false,
    files: [("job.nc", "G0 X50 Y30\r\nG1 Z-2\r\nX80\r\n")],
    scene,
  )
}

// Expects exactly these lines of report, and the exit code that goes with the last of them.
pub fn expect_report(program: Str, lines: [Str], options: Str = shop) {
  exit_code = if lines[lines.size - 1].starts_with("No problems") { 0 } else { 1 }
  with_dryrun(() => {
    expect run_command(options, input: program)
      == CommandResult { exit_code, stdout: lines.join("\n") + "\n" }
  })
}

pub fn expect_refusal(program: Str, reason: Str, options: Str = shop) {
  with_dryrun(() => {
    expect run_command(options, input: program)
      == CommandResult { exit_code: 2, stderr: "dryrun: {reason}\n" }
  })
}

test "a safe job passes" with scenarios {
  with_dryrun(() => {
    expect run_command("job.nc {shop}") == CommandResult { stdout: "No problems in 3 moves.\n" }
    expect run_command("--help").stdout.contains("--clamp X,Y,LxWxH")
    expect run_command("--help").stdout.contains("--brief")
  })
}

test "a job that can't be checked gets no verdict" with scenarios {
  expect_refusal("", `"x.nc": no such file or folder`, "x.nc {shop}")
  expect_refusal("G0 X1\nG41 X2\n", "line 2: G41 isn't supported")
  expect_refusal("(nothing)\n", "the program has no moves")
  expect_refusal(
    "",
    "nothing holds the board: give a --clamp or a --hold that's over it",
    "job.nc --board 9x9x9 --cutter 6",
  )
}

test "a second --cutter is refused, and doesn't replace the first" with scenarios {
  // Only the wider one hits the clamp.
  expect_refusal(
    "G0 X20 Y50\nG1 Z-2\n",
    "--cutter was given twice: list several cutters with --tool",
    "{large_board} --cutter 12 --cutter 3",
  )
}

test "every option that takes one value is refused by name if it's given twice" with scenarios {
  with_dryrun(() => {
    // These come from the help, so an option that's added later is tried too.
    names = run_command("--help").stdout
      .lines()
      .filter_map(line => line.words().first())
      .filter(
        name => name.starts_with("--") and name is not "--tool" | "--clamp" | "--hold" | "--brief"
      )

    expect names.size >= 8
    for name in names {
      // Only --z-zero looks at its value before the whole command line has been read.
      for again in ["{name} top", "{name} bed", "{name}=top"] {
        run = run_command("{name} top job.nc {again}")
        expect run.exit_code == 2 and run.stdout == ""
        expect run.stderr.starts_with("dryrun: {name} was given twice")
        expect run.stderr.contains("--tool") == (name == "--cutter")
      }
    }
  })
}

test "--clamp, --hold and --brief may be repeated" with scenarios {
  expect_report(
    "G0 X50 Y50\nG1 Z-7\nX60",
    [
      "lines 2 to 3: excessive bite at X50 Y50 Z-6: up to 7 mm deep, and the limit is 6 mm (2 times)",
      "2 problems in 3 moves.",
    ],
    shop + " --clamp 0,0,5x5x5 --hold 0,0,9x9 --brief".repeat(2),
  )
}

test "a reader that goes away ends the tool with 141" with scenarios {
  with_dryrun(() => {
    process = start_command("job.nc {shop}")
    process.close_output()
    expect process.wait_for_exit(1m) == 141
  })
}

test "--brief takes no value, and a refused job is still refused" with scenarios {
  with_dryrun(() => {
    expect run_command("--brief job.nc {shop}").stdout == "No problems in 3 moves.\n"
    expect run_command("{shop} --brief=yes job.nc").exit_code == 2
  })

  expect_refusal("G41 X2\n", "line 1: G41 isn't supported", "{shop} --brief")
}
