// These tests run the real main on a simulated machine.
import server/scenarios { CommandResult, run_command, start_command }

// A clamp covers the board's left edge, from Y20 to Y40, as far as X10.
const shop = "--board 100x60x10 --cutter 6 --cell 0.5 --clamp -10,20,20x20x12"

fn with_tool(scene: fn()) {
  scenarios.run(
    main,
    autostart: false,
    files: [("job.nc", "G0 X50 Y30\r\nG1 Z-2\r\nX80\r\n")],
    scene,
  )
}

// Expects exactly these lines of report, and the exit code that goes with the last of them.
fn expect_report(program: Str, lines: [Str], options: Str = shop) {
  exit_code = if lines[lines.size - 1].starts_with("No problems") { 0 } else { 1 }
  with_tool(() => {
    expect run_command(options, input: program)
      == CommandResult { exit_code, stdout: lines.join("\n") + "\n" }
  })
}

fn refused(reason: Str) -> CommandResult {
  CommandResult { exit_code: 2, stderr: "dryrun: {reason}\n" }
}

test "a safe job passes" with scenarios {
  with_tool(() => {
    expect run_command("job.nc {shop}") == CommandResult { stdout: "No problems in 3 moves.\n" }
    expect run_command("--help").stdout.contains("--clamp X,Y,LxWxH")
  })
}

test "a job that can't be checked gets no verdict" with scenarios {
  with_tool(() => {
    expect run_command("x.nc {shop}") == refused(`"x.nc": no such file or folder`)
    expect run_command(shop, input: "G0 X1\nG41 X2\n") == refused("line 2: G41 isn't supported")
    expect run_command(shop, input: "(nothing)\n") == refused("the program has no moves")
    expect run_command("job.nc --board 9x9x9 --cutter 6")
      == refused("nothing holds the board: give a --clamp or a --hold that's over it")
  })
}

test "a reader that goes away ends the tool with 141" with scenarios {
  with_tool(() => {
    process = start_command("job.nc {shop}")
    process.close_output()
    expect process.wait_for_exit(1m) == 141
  })
}

test "the cutter's side hits a clamp in the middle of a move" with scenarios {
  expect_report("G0 X12 Z5\nY60\nX13\nY0\nZ12\nX0\nY60", [
    "line 2: clamp strike at X12 Y17.764 Z5: the cutter hits clamp 1",
    "1 problem in 7 moves.",
  ])
}

test "an arc hits a clamp that its ends and its chord both miss" with scenarios {
  expect_report("G0 X30 Y10 Z5\nG3 Y50 J20\nG0 Y10\nG2 Y50 J20", [
    "line 4: clamp strike at X12.964 Y19.524 Z5: the cutter hits clamp 1",
    "1 problem in 4 moves.",
  ])
}

test "each clamp is named, and a lift off one isn't a second strike" with scenarios {
  expect_report(
    "G0 X50 Y30 Z5\nX0\nZ30",
    [
      "line 2: clamp strike at X12.999 Y30 Z5: the cutter hits clamp 1",
      "line 2: clamp strike at X37.999 Y30 Z5: the cutter hits clamp 2",
      "2 problems in 3 moves.",
    ],
    "{shop} --clamp 30,28,5x5x6",
  )
}

test "the cutter may only go a little below the board" with scenarios {
  expect_report("G0 X50 Y30\nG1 Z-6\nZ-11\nZ-12.5\nZ5", [
    "line 4: cut into the bed at X50 Y30 Z-11.001: 2.5 mm below the board, and the limit is 1 mm",
    "1 problem in 5 moves.",
  ])
}

test "positions are given in the program's own units, from its own zero" with scenarios {
  expect_report(
    "G20 G0 Z0.5\nX-2",
    ["line 2: clamp strike at X-1.4567 Y0 Z0.5: the cutter hits clamp 1", "1 problem in 2 moves."],
    "{shop} --origin 50,30 --z-zero bed",
  )
}
