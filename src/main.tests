// These tests run the real main on a simulated computer, and try its command line. Those in jobs/
// use the same helpers, with a file for each subject.
import server/scenarios { CommandResult, run_command, start_command }
import ./jobs/approaches { v_plaque }

// A clamp covers the board's left edge, from Y20 to Y40, as far as X10.
pub const shop = "--board 100x60x10 --cutter 6 --cell 0.5 --clamp -10,20,20x20x12"

// A clamp covers this board's left edge, from Y40 to Y60, as far as X15.
pub const large_board = "--board 200x120x18 --clamp -10,40,25x20x15"
pub const large_shop = "{large_board} --cutter 6"

// Plays the scene on a computer that has dryrun, and a safe program in job.nc.
pub fn with_dryrun(scene: fn()) {
  scenarios.run(
    main,
    autostart: false,
    files: [("job.nc", "G0 X50 Y30\r\nG1 Z-2\r\nX80\r\n")],
    scene,
  )
}

// Expects exactly these lines of report, and the exit code that goes with the last of them.
pub fn expect_report(program: Str, lines: [Str], options: Str = shop) {
  exit_code = if lines[lines.size - 1].starts_with("No problems") { 0 } else { 1 }
  with_dryrun(() => {
    expect run_command(options, input: program)
      == CommandResult { exit_code, stdout: lines.join("\n") + "\n" }
  })
}

pub fn expect_refusal(program: Str, reason: Str, options: Str = shop) {
  with_dryrun(() => {
    expect run_command(options, input: program)
      == CommandResult { exit_code: 2, stderr: "dryrun: {reason}\n" }
  })
}

test "a safe job passes" with scenarios {
  with_dryrun(() => {
    expect run_command("job.nc {shop}") == CommandResult { stdout: "No problems in 3 moves.\n" }
    expect run_command("--help").stdout.contains("--clamp X,Y,LxWxH")
    expect run_command("--help").stdout.contains("--brief")
  })
}

test "a job that can't be checked gets no verdict" with scenarios {
  expect_refusal("", `"x.nc": no such file or folder`, "x.nc {shop}")
  expect_refusal("G0 X1\nG41 X2\n", "line 2: G41 isn't supported")
  expect_refusal("(nothing)\n", "the program has no moves")
  expect_refusal(
    "",
    "nothing holds the board: give a --clamp or a --hold that's over it",
    "job.nc --board 9x9x9 --cutter 6",
  )
}

test "a second --cutter is refused, and doesn't replace the first" with scenarios {
  // Only the wider one hits the clamp.
  expect_refusal(
    "G0 X20 Y50\nG1 Z-2\n",
    "--cutter was given twice: list several cutters with --tool",
    "{large_board} --cutter 12 --cutter 3",
  )
}

test "every option that takes one value is refused by name if it's given twice" with scenarios {
  with_dryrun(() => {
    // These come from the help, so an option that's added later is tried too.
    names = run_command("--help").stdout
      .lines()
      .filter_map(line => line.words().first())
      .filter(
        name => name.starts_with("--") and name is not "--tool" | "--clamp" | "--hold" | "--brief"
      )

    expect names.size >= 8
    for name in names {
      // Only --z-zero looks at its value before the whole command line has been read.
      for again in ["{name} top", "{name} bed", "{name}=top"] {
        run = run_command("{name} top job.nc {again}")
        expect run.exit_code == 2 and run.stdout == ""
        expect run.stderr.starts_with("dryrun: {name} was given twice")
        expect run.stderr.contains("--tool") == (name == "--cutter")
      }
    }
  })
}

test "--clamp, --hold and --brief may be repeated" with scenarios {
  expect_report(
    "G0 X50 Y50\nG1 Z-7\nX60",
    [
      "lines 2 to 3: excessive bite at X50 Y50 Z-6: up to 7 mm deep, and the limit is 6 mm (2 times)",
      "2 problems in 3 moves.",
    ],
    shop + " --clamp 0,0,5x5x5 --hold 0,0,9x9 --brief".repeat(2),
  )
}

test "a reader that goes away ends the tool with 141" with scenarios {
  with_dryrun(() => {
    process = start_command("job.nc {shop}")
    process.close_output()
    expect process.wait_for_exit(1m) == 141
  })
}

// These tests cut right through in one pass.
const bold = "{shop} --max-bite 10"

// Lines 1 to 6 cut around a piece, from X43 Y13 to X77 Y47.
const outline = "G0 X40 Y10\nG1 Z-10\nX80\nY50\nX40\nY10\n"
const pocket = "G0 Z5\nX90 Y30\nG1 Z-2\nG0 Z5\n"

test "a piece that's freed before other work is a problem" with scenarios {
  expect_report(
    outline + pocket,
    [
      "line 6: piece cut loose at X40 Y16 Z-10: the wood from X43 Y13 to X77 Y47 is free while work goes on until line 9",
      "1 problem in 10 moves.",
    ],
    bold,
  )
}

test "a piece that's freed by the last cut only gets a note" with scenarios {
  expect_report(
    pocket + outline.replace("G0 X40", "X40") + "G1 Z5\nG0 X90",
    [
      "line 10: note at X40 Y16 Z-10: the last cut frees the wood from X43 Y13 to X77 Y47",
      "No problems in 12 moves.",
    ],
    bold,
  )
}

test "the last cut may run on for two widths, and no further" with scenarios {
  // The piece is freed at Y16, so it's two widths from there to X46.
  with_dryrun(() => {
    expect run_command(bold, input: outline + "X46").exit_code == 0
    expect run_command(bold, input: outline + "X46.001").exit_code == 1
    expect run_command(bold, input: outline + "X47").exit_code == 1
    expect run_command(bold, input: outline + "Z1\nZ-1").exit_code == 1
    expect run_command(bold, input: outline + "Z0\nZ-1").exit_code == 1
    expect run_command(bold, input: outline + "Z-0.001\nZ-1").exit_code == 0
  })
}

test "a line that frees a piece and cuts on is more work, as it would be in two lines"
    with scenarios {
  // Two rips leave strips that are joined at the left, and one crosscut frees them in turn.
  rips = "G0 X40 Y20\nG1 Z-10\nX105\nG0 Z5\nX40 Y40\nG1 Z-10\nX105\nG0 Z5\n"
  expect_report(
    rips + "X40 Y-5\nG1 Z-10\nY65",
    [
      "line 11: piece cut loose at X40 Y14 Z-10: the wood from X43 Y0 to X100 Y17 is free while work goes on until line 11",
      "line 11: piece cut loose at X40 Y34 Z-10: the wood from X43 Y23 to X100 Y37 is free while work goes on until line 11",
      "line 11: note at X40 Y57 Z-10: the last cut frees the wood from X43 Y43 to X100 Y60",
      "2 problems in 11 moves.",
    ],
    bold,
  )
}

test "the freeing line is more work if it cuts on, however shallow it has become" with scenarios {
  // The last cut rises from 1 mm below the board, and stops cutting through at X31.
  expect_report(
    "G0 X30 Y-5\nG1 Z-18\nY10\nG0 Z30\nX-5\nG1 Z-19\nX175 Z-14\nG0 Z30\n",
    [
      "line 7: piece cut loose at X24 Y10 Z-18.195: the wood from X0 Y0 to X27 Y7 is free while work goes on until line 7",
      "1 problem in 8 moves.",
    ],
    "{large_shop} --max-bite 20",
  )
}

test "a circle that frees a board's corners in turn frees them too early" with scenarios {
  with_dryrun(() => {
    report = run_command(
      "--board 60x60x6 --cutter 6 --hold 25,25,9x9",
      input: "G0 X30 Y-1\nG1 Z-6\nG2 J31",
    ).stdout

    // Even after the fourth, it trims the front edge for more than two widths.
    expect report.count("piece cut loose") == 4 and report.ends_with("4 problems in 3 moves.\n")
  })
}

test "the freeing line may finish along an old groove, if it only takes a sliver" with scenarios {
  // The last side meets the first at Y40. The cells beyond that side's wall are at X43.25.
  three_sides = "G0 X40.24 Y40\nG1 Z-10\nY10\nX80\nY55\n"
  with_dryrun(() => {
    expect run_command(bold, input: three_sides + "X40.275\nY10").exit_code == 0
    expect run_command(bold, input: three_sides + "X40.276\nY10").exit_code == 1
  })
}

test "a fast move along an old groove is more work" with scenarios {
  expect_report(
    outline + "G0 X80",
    [
      "line 6: piece cut loose at X40 Y16 Z-10: the wood from X43 Y13 to X77 Y47 is free while work goes on until line 7",
      "1 problem in 7 moves.",
    ],
    bold,
  )
}

test "each raised clamp holds the wood under it" with scenarios {
  (left, middle, right) = ("--clamp 0,0,9x9x5", "--clamp 60,30,5x5x5", "--clamp 95,0,5x5x5")
  clamps = each("{middle} {left} {right}", "{left} {middle} {right}", "{left} {right} {middle}")
  expect_report(
    "G0 X40\n" + outline + pocket,
    ["No problems in 11 moves."],
    "--board 100x60x10 --cutter 6 --cell 0.5 --max-bite 10 {clamps}",
  )
}

test "a tab, a thin skin, tape or a clamp keeps a piece" with scenarios {
  tabbed = outline.replace("X80\n", "X55\nZ-8\nX65\nZ-10\nX80\n")
  expect_report(tabbed + pocket, ["No problems in 14 moves."], bold)
  expect_report(outline.replace("Z-10", "Z-9.999") + pocket, ["No problems in 10 moves."], bold)
  expect_report(outline + pocket, ["No problems in 10 moves."], "{bold} --hold 50,20,5x5")
  expect_report(outline + pocket, ["No problems in 10 moves."], "{bold} --clamp 50,20,5x5x0")
}

test "a cut exactly through a 3/16 in board frees a strip, and a shallower one doesn't"
    with scenarios {
  options = "--board 8x5x0.1875in --hold 0,4,1x1in --cutter 0.25in --max-overcut 0"
  program = "G20 G0 X-0.5 Y1\nG1 Z-0.1875\nX8.5\nG0 Z1\nX4 Y3\nG1 Z-0.05\nG0 Z1\n"
  expect_report(
    program,
    [
      "line 3: piece cut loose at X7.8803 Y1 Z-0.1875: the wood from X0 Y0 to X8.002 Y0.876 is free while work goes on until line 6",
      "1 problem in 7 moves.",
    ],
    options,
  )
  expect_report(program.replace("0.1875", "0.1874"), ["No problems in 7 moves."], options)
}

test "a tab that's narrower than the cutter is cut away from its two sides" with scenarios {
  with_dryrun(() => {
    program = outline.replace("X80\n", "X55\nZ-8\nX58\nZ-10\nX80\n") + pocket
    expect run_command(bold, input: program).stdout.contains("line 10: piece cut loose")
  })
}

test "an offcut is loose, and so is the board when it's cut from its clamp" with scenarios {
  expect_report(
    "G0 X20 Y-5\nG1 Z-10\nY65\n" + pocket,
    [
      "line 3: piece cut loose at X20 Y57 Z-10: the wood from X23 Y0 to X100 Y60 is free while work goes on until line 6",
      "1 problem in 7 moves.",
    ],
    bold,
  )
}

test "tape holds nothing once the wood on it is cut away" with scenarios {
  expect_report(
    "G0 X50 Y30 Z0\nG1 Z-10\n" + pocket,
    [
      "line 2: piece cut loose at X50 Y30 Z-10: the wood from X0 Y0 to X100 Y60 is free while work goes on until line 5",
      "1 problem in 6 moves.",
    ],
    "--board 100x60x10 --cutter 6 --max-bite 10 --hold 49,29,2x2",
  )
}

test "specks share a note, and aren't a problem" with scenarios {
  trim_two_edges = "G0 X21.5 Y30\nG1 Z-10\nY-5\nX30\nY3.5\nX-5\n"
  expect_report(
    trim_two_edges + "G0 Z5\nX12 Y12\nG1 Z-1",
    [
      "line 3: note at X21.5 Y3 Z-10: from here on, the job sheds 2 specks too thin for the grid to judge",
      "No problems in 9 moves.",
    ],
    "--board 25x25x10 --cutter 6 --cell 0.5 --max-bite 10 --hold 0,20,5x5",
  )
}

test "the same trims, off a larger board, are pieces" with scenarios {
  trim_two_edges = "G0 X96.5 Y65\nG1 Z-10\nY-5\nX105\nY3.5\nX-5\n"
  expect_report(
    trim_two_edges + "G0 Z5\nX50 Y30\nG1 Z-1",
    [
      "line 3: piece cut loose at X96.5 Y3 Z-10: the wood from X99.5 Y0 to X100 Y60 is free while work goes on until line 9",
      "line 6: piece cut loose at X3 Y3.5 Z-10: the wood from X0 Y0 to X93.5 Y0.5 is free while work goes on until line 9",
      "2 problems in 9 moves.",
    ],
    bold,
  )
}

test "a long strip is a piece, though it's only one cell wide" with scenarios {
  expect_report(
    "G0 X-5 Y7\nG1 Z-18\nX215\nG0 Z30\nX100 Y80\nG1 Z-3\nG0 Z30\n",
    [
      "line 3: piece cut loose at X206.081 Y7 Z-18: the wood from X0 Y0 to X210 Y3 is free while work goes on until line 6",
      "1 problem in 7 moves.",
    ],
    "--board 210x120x18 --cutter 6 --clamp -10,40,25x20x15 --max-bite 20 --cell 3",
  )
}

test "a strip of 25 mm is a speck, and a longer one may be the last cut's piece" with scenarios {
  expect_report(
    "G0 X-5 Y3.3\nG1 Z-6\nX30\nG0 Z30\nX12 Y30\nG1 Z-3\nG0 Z30\n",
    [
      "line 3: note at X22 Y3.3 Z-6: from here on, the job sheds 1 speck too thin for the grid to judge",
      "No problems in 7 moves.",
    ],
    "--board 25x60x6 --cutter 6 --hold 0,40,20x20",
  )
  expect_report(
    "G0 X3.3 Y-5\nG1 Z-6\nY30\nG0 Z30\n",
    [
      "line 3: note at X3.3 Y22.25 Z-6: the last cut frees the wood from X0 Y0 to X0.25 Y25.25",
      "No problems in 4 moves.",
    ],
    "--board 60x25.25x6 --cutter 6 --hold 40,0,20x20",
  )
}

// In tenths of a millimeter.
type CellTenths = Int where 2 <= it <= 300
type ExtraCells = Int where -3 <= it <= 9

test "a thin strip is a piece exactly when it's over 25 mm long, whatever the cell size" (
  tenths: CellTenths,
  extra: ExtraCells,
  is_along_x: Bool,
  goes_on: Bool,
) with scenarios {
  // The board is five cells wide. A cutter that's two wide leaves one loose, and two that are held.
  count = max(250 / tenths + extra, 1)
  cell_size = F64(tenths) / 10.0
  (cutter, held, width, length) =
    (2.0 * cell_size, 3.0 * cell_size, 5.0 * cell_size, F64(count) * cell_size)
  (along, across, size, hold) = if is_along_x {
    ("X", "Y", "{length}x{width}", "0,{held}")
  } else {
    ("Y", "X", "{width}x{length}", "{held},0")
  }

  rip = "G0 {along}-99 {across}{cutter}\nG1 Z-1\n{along}{length}\nG0 Z5\n"
  with_dryrun(() => {
    run = run_command(
      "--board {size}x1 --cutter {cutter} --cell {cell_size} --hold {hold},999x999 --max-bite 1",
      input: if goes_on { rip + "G1 Z-1" } else { rip },
    )

    is_piece = count * tenths > 250
    expect run.stdout.contains("sheds 1 speck") == not is_piece
    expect run.stdout.contains("the wood from X0 Y0") == is_piece
    expect run.exit_code == if is_piece and goes_on { 1 } else { 0 }
  })
}

test "a ramp only cuts through where it reaches the bed" with scenarios {
  ramp = "G0 X50 Y-5\nG1 Z-9\nY65 Z-11\n"
  expect_report(ramp + pocket, ["No problems in 7 moves."], bold)
  with_dryrun(() => {
    report = run_command(bold, input: ramp + "Z-10\nY-5\n" + pocket).stdout
    expect report.starts_with(
      "line 5: piece cut loose at X50 Y3 Z-10: the wood from X53 Y0 to X100 Y60"
    )
  })
}

// Tape holds this board's back. Lines 1 to 3 rip a strip off its front, and end clear of it.
const rip_shop = "--board 100x60x6 --hold 0,40,20x20 --cell 1 --tool 1,flat,2,6 --tool 2,flat,12"
const ripping = "G0 X-10 Y10.5\nG1 Z-6\nX106\n"

test "the run-on is two widths of the tool that freed the piece" with scenarios {
  with_dryrun(() => {
    // Tool 1 frees the strip at X99, and tool 2 at X94.
    expect run_command(
      rip_shop,
      input: ripping.replace("106", "100") + "X97\nZ5\nT2 M6 X0",
    ).exit_code == 0
    expect run_command(
      rip_shop,
      input: ripping.replace("106", "100") + "X96.999\nZ5\nT2 M6 X0",
    ).exit_code == 1
    expect run_command(rip_shop, input: "T2 M6 {ripping}X94\nZ5\nT1 M6 X0").exit_code == 0
    expect run_command(rip_shop, input: "T2 M6 {ripping}X93.999\nZ5\nT1 M6 X0").exit_code == 1
  })
}

test "any work after a change is more work, even if the cutter never rises" with scenarios {
  piece = "at X94 Y10.5 Z-6: the wood from X0 Y0 to X100 Y5 is free while work goes on until line 6"
  expect_report(
    "T2 M6 {ripping}T1 M6\n{each("", "T2 M6")}\nX100",
    ["line 3, tool 2: piece cut loose {piece}", "1 problem in 4 moves."],
    rip_shop,
  )
  expect_report(
    "T2 M6 {ripping}{each("T2 M6 X100", "T1 M6 X101")}",
    [
      "line 3, tool 2: note at X94 Y10.5 Z-6: the last cut frees the wood from X0 Y0 to X100 Y5",
      "No problems in 4 moves.",
    ],
    rip_shop,
  )
}

test "a ball or a V may finish its freeing line along an old groove too" with scenarios {
  // The last side meets the first at Y50.
  three_sides = "G0 X40 Y50\nG1 Z-10\nY10\nX80\nY55\n"
  options = "--board 100x60x10 --hold 0,0,9x9 --cell 0.5 --tool 1,{each("ball", "v60")},6,10"
  with_dryrun(() => {
    expect run_command(options, input: three_sides + "X40.025\nY10").exit_code == 0
    expect run_command(options, input: three_sides + "X40.03\nY10").exit_code == 1
  })
}

test "--brief gathers repeats, and shows the deepest" with scenarios {
  program = "G0 X50 Y50\nG1 Z-4\nX60\nX70 Z-5.5\nZ-3.5\nX80\nG0 Z30\n"
  expect_report(
    program,
    [
      "lines 2 to 6: excessive bite at X50 Y50 Z-3: up to 5.5 mm deep, and the limit is 3 mm (4 times)",
      "4 problems in 7 moves.",
    ],
    "{large_shop} --max-bite 3 --brief",
  )
  expect_report(
    program,
    [
      "line 2: excessive bite at X50 Y50 Z-3: up to 4 mm deep, and the limit is 3 mm",
      "line 3: excessive bite at X50.005 Y50 Z-4: up to 4 mm deep, and the limit is 3 mm",
      "line 4: excessive bite at X60.005 Y50 Z-4.001: up to 5.5 mm deep, and the limit is 3 mm",
      "line 6: excessive bite at X70.005 Y50 Z-3.5: up to 3.5 mm deep, and the limit is 3 mm",
      "4 problems in 7 moves.",
    ],
    "{large_shop} --max-bite 3",
  )
}

test "a run ends after 10 lines, and blank lines and comments count" with scenarios {
  (rest, blank) = ("(rest)\n", "\n")
  expect_report(
    "G0 X50 Y50\nG1 Z-4\n{rest.repeat(4)}{blank.repeat(5)}X60\n{blank.repeat(9)}X70\n"
      + "{rest.repeat(10)}X80\nG0 Z30\n",
    [
      "lines 2 to 22: excessive bite at X50 Y50 Z-3: up to 4 mm deep, and the limit is 3 mm (3 times)",
      "line 33: excessive bite at X70.005 Y50 Z-4: up to 4 mm deep, and the limit is 3 mm",
      "4 problems in 6 moves.",
    ],
    "{large_shop} --max-bite 3 --brief",
  )
}

test "runs of different kinds overlap, and each is printed where it begins" with scenarios {
  expect_report(
    "G0 X50 Y50\nG1 Z-19.5\nX60\nG0 X70\nG1 Z-20\nX80\nG0 Z30\n",
    [
      "lines 2 to 6: excessive bite at X50 Y50 Z-10: up to 18 mm deep, and the limit is 10 mm (3 times)",
      "lines 2 to 6: cut into the bed at X50 Y50 Z-19.001: 2 mm below the board, and the limit is 1 mm (5 times)",
      "line 4: fast travel through wood at X60.005 Y50 Z-19.5: up to 18 mm deep",
      "9 problems in 7 moves.",
    ],
    "{large_shop} --max-bite 10 --brief",
  )
}

test "each tool has runs of its own" with scenarios {
  expect_report(
    "G0 X-12 Y20.5\nZ-5\nG1 X-2.5\nX-0.5\nX1.5\nG0 Z30\nT2 M6\nG0 X50.5\nG1 Z-4\nX60.5\nG0 Z30\n",
    [
      "lines 4 to 5, tool 1: excessive bite at X-1.5 Y20.5 Z-5: up to 5 mm deep, and the limit is 3 mm (2 times)",
      "lines 9 to 10, tool 2: excessive bite at X50.5 Y20.5 Z-3: up to 4 mm deep, and the limit is 3 mm (2 times)",
      "4 problems in 10 moves.",
    ],
    "{v_plaque} --tool 2,flat,6,3 --brief",
  )
}

test "a run's depth is in the units of its first line" with scenarios {
  expect_report(
    "G20 G0 X2 Y2\nZ-0.1\nG21 Z30\nX100\nZ-5.08\nZ30\n",
    [
      "lines 2 to 5: fast travel through wood at X2 Y2 Z0: up to 0.2 in deep (2 times)",
      "2 problems in 6 moves.",
    ],
    "{large_shop} --brief",
  )
}

test "a depth that's changed to inches is rounded up, and one that was in inches isn't"
    with scenarios {
  // Each second plunge is 3 mm deep, which is 0.11811 in.
  (plunge, depth) = each(("G21 Z-3", "0.1182"), ("Z-0.11811", "0.1181"))
  expect_report(
    "G20 G0 X2 Y2\nZ-0.1\nZ1\nX4\n{plunge}\n",
    [
      "lines 2 to 5: fast travel through wood at X2 Y2 Z0: up to {depth} in deep (2 times)",
      "2 problems in 5 moves.",
    ],
    "{large_shop} --brief",
  )
}

test "strikes on one clamp are gathered, and don't hide another clamp" with scenarios {
  program = "G0 X40 Y50\nZ5\nX10\nY45\nX40\nZ30\n"
  first = "lines 3 to 5: clamp strike at X17.999 Y50 Z5: the cutter hits clamp 1 (3 times)"
  expect_report(program, [first, "3 problems in 6 moves."], "{large_shop} --brief")
  expect_report(
    program,
    [
      first,
      "line 5: clamp strike at X27.001 Y45 Z5: the cutter hits clamp 2",
      "4 problems in 6 moves.",
    ],
    "{large_shop} --clamp 30,40,5x5x15 --brief",
  )
}

const thin_shop = "--board 100x60x6 --hold 0,40,20x20 --cutter 6"

test "a brief report prints notes, and each long piece, as the full one does" with scenarios {
  expect_report(
    "G0 X-10 Y10\nG1 Z-6\nX110\nG0 Z30\n",
    [
      "line 3: note at X97 Y10 Z-6: the last cut frees the wood from X0 Y0 to X100 Y7",
      "No problems in 4 moves.",
    ],
    "{thin_shop} --brief",
  )

  // This frees two long strips and a speck, and its last cut frees a third strip.
  program = "G0 X110 Y10\nG1 Z-6\nX-10\nY20\nX110\nX103 Y52.4\nX92.4 Y63\nX110\nY30\nX-10\n"
  with_dryrun(() => {
    full = run_command(thin_shop, input: program)
    expect full.stdout.count("piece cut loose") == 2 and full.stdout.count("note") == 2
    expect run_command("{thin_shop} --brief", input: program) == full
  })
}

test "small pieces are gathered, even on one line" with scenarios {
  // Three notches leave two teeth along the front edge, and line 15 cuts both of them off.
  notches = [30, 45, 60].map(x => "G0 X{x} Y-5\nG1 Z-6\nY10\nG0 Z5\n").join("")
  expect_report(
    notches + "X30\nG1 Z-6\nX60\nY30\n",
    [
      "lines 15 to 15: piece cut loose at X39 Y10 Z-6: the wood from X33 Y0 to X42 Y7 is free while work goes on until line 16 (2 times)",
      "2 problems in 16 moves.",
    ],
    "{thin_shop} --brief",
  )
}

test "a long run's count has commas" with scenarios {
  expect_report(
    "G0 X10 Y10\nG1 Z-4\nG91\n" + "X0.1\n".repeat(1864),
    [
      "lines 2 to 1867: excessive bite at X10 Y10 Z-3: up to 4 mm deep, and the limit is 3 mm (1,865 times)",
      "1,865 problems in 1,866 moves.",
    ],
    "--board 200x20x18 --hold 0,0,9x9 --cutter 6 --cell 0.1 --max-bite 3 --brief",
  )
}

test "--brief takes no value, and a refused job is still refused" with scenarios {
  with_dryrun(() => {
    expect run_command("--brief job.nc {shop}").stdout == "No problems in 3 moves.\n"
    expect run_command("{shop} --brief=yes job.nc").exit_code == 2
  })

  expect_refusal("G41 X2\n", "line 1: G41 isn't supported", "{shop} --brief")
}

// Microns along the board, or up from its top.
type Along = Int where -5000 <= it <= 45_000
type Rise = Int where -8000 <= it <= 3000
type Blanks = Int where 0 <= it <= 11
data Drawn { x: Along, y: Along, z: Rise, is_rapid: Bool, is_in_inches: Bool, blanks: Blanks }
type Drawing = List<Drawn> where 1 <= it.size <= 12

fn Drawn.gcode(self) -> Text {
  scale = if @is_in_inches { 25_400.0 } else { 1000.0 }
  [x, y, z] = [@x, @y, @z].map(it => (F64(it) / scale).to_fixed(5)) else panic("three axes")
  "\n".repeat(@blanks) + "G{21 - Int(@is_in_inches)} G{Int(not @is_rapid)} X{x} Y{y} Z{z}\n"
}

// A line of a report, as it's read back. `depth` is in hundredths of a micron, or 0 if it has none.
data Printed { first: Int, last: Int, kind: Text, depth: Int, is_in_inches: Bool, count: Int }

fn printed_in(report: Str) -> List<Printed> {
  report.lines().filter_map(line => {
    (head, some(rest)) = line.cut_text(": ") else return none
    numbers = head.words().filter_map(word => word.to_int())
    details = rest.cut_text(": ").1 else panic("every finding has details")
    words = details.trim_prefix("up to ").words().list()
    is_in_inches = words[1] == "in"
    depth = (words[0].to_float() else 0.0) * if is_in_inches { 2_540_000.0 } else { 100_000.0 }
    times = details.cut('(').1 else "1 times)"
    Printed {
      first: numbers[0],
      last: numbers[numbers.size - 1],
      kind: rest.cut_text(" at ").0,
      depth: depth.round().to_int() else panic("a finite depth"),
      is_in_inches,
      count: times.trim_suffix(" times)").to_int() else panic("a count"),
    }
  })
}

test "a brief report has the full one's verdict, and hides no problem or depth" (drawing: Drawing)
    with scenarios {
  program = drawing.map(it => it.gcode()).join("")
  options = "--board 40x40x6 --cutter 6 --max-bite 2 --cell 1 --clamp -5,15,10x10x2"
  with_dryrun(() => {
    full = run_command(options, input: program)
    brief = run_command("{options} --brief", input: program)
    expect full.exit_code <= 1 and brief.exit_code == full.exit_code
    expect brief.stdout.lines().last() == full.stdout.lines().last()

    (problems, runs) = (printed_in(full.stdout), printed_in(brief.stdout))
    expect runs.sum(run => run.count) == problems.size
    for run in runs.filter(run => run.depth > 0) {
      members = problems.filter(it => it.kind == run.kind and run.first <= it.first <= run.last)
      expect members.size == run.count
      for problem in members {
        // Millimeters give the exact depth, which a line in inches rounds by up to 0.00005 in.
        rounding = if problem.is_in_inches and not run.is_in_inches { 127 } else { 0 }
        expect run.depth >= problem.depth - rounding
      }
    }
  })
}
