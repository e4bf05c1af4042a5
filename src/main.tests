// These tests run the real main on a simulated computer, and try its command line. Those in jobs/
// use the same helpers, with a file for each subject.
import server/scenarios { CommandResult, run_command, start_command }
import ./path { Angle }
import ./setup { ball_or_v }

// A clamp covers the board's left edge, from Y20 to Y40, as far as X10.
pub const shop = "--board 100x60x10 --cutter 6 --cell 0.5 --clamp -10,20,20x20x12"

// A clamp covers this board's left edge, from Y40 to Y60, as far as X15.
pub const large_board = "--board 200x120x18 --clamp -10,40,25x20x15"
pub const large_shop = "{large_board} --cutter 6"

// Plays the scene on a computer that has dryrun, and a safe program in job.nc.
pub fn with_dryrun(scene: fn()) {
  scenarios.run(
    main,
    autostart: false,
    files: [("job.nc", "G0 X50 Y30\r\nG1 Z-2\r\nX80\r\n")],
    scene,
  )
}

// Expects exactly these lines of report, and the exit code that goes with the last of them.
pub fn expect_report(program: Str, lines: [Str], options: Str = shop) {
  exit_code = if lines[lines.size - 1].starts_with("No problems") { 0 } else { 1 }
  with_dryrun(() => {
    expect run_command(options, input: program)
      == CommandResult { exit_code, stdout: lines.join("\n") + "\n" }
  })
}

pub fn expect_refusal(program: Str, reason: Str, options: Str = shop) {
  with_dryrun(() => {
    expect run_command(options, input: program)
      == CommandResult { exit_code: 2, stderr: "dryrun: {reason}\n" }
  })
}

test "a safe job passes" with scenarios {
  with_dryrun(() => {
    expect run_command("job.nc {shop}") == CommandResult { stdout: "No problems in 3 moves.\n" }
    expect run_command("--help").stdout.contains("--clamp X,Y,LxWxH")
    expect run_command("--help").stdout.contains("--brief")
  })
}

test "a job that can't be checked gets no verdict" with scenarios {
  expect_refusal("", `"x.nc": no such file or folder`, "x.nc {shop}")
  expect_refusal("G0 X1\nG41 X2\n", "line 2: G41 isn't supported")
  expect_refusal("(nothing)\n", "the program has no moves")
  expect_refusal(
    "",
    "nothing holds the board: give a --clamp or a --hold that's over it",
    "job.nc --board 9x9x9 --cutter 6",
  )
}

test "a second --cutter is refused, and doesn't replace the first" with scenarios {
  // Only the wider one hits the clamp.
  expect_refusal(
    "G0 X20 Y50\nG1 Z-2\n",
    "--cutter was given twice: list several cutters with --tool",
    "{large_board} --cutter 12 --cutter 3",
  )
}

test "every option that takes one value is refused by name if it's given twice" with scenarios {
  with_dryrun(() => {
    // These come from the help, so an option that's added later is tried too.
    names = run_command("--help").stdout
      .lines()
      .filter_map(line => line.words().first())
      .filter(
        name => name.starts_with("--") and name is not "--tool" | "--clamp" | "--hold" | "--brief"
      )

    expect names.size >= 8
    for name in names {
      // Only --z-zero looks at its value before the whole command line has been read.
      for again in ["{name} top", "{name} bed", "{name}=top"] {
        run = run_command("{name} top job.nc {again}")
        expect run.exit_code == 2 and run.stdout == ""
        expect run.stderr.starts_with("dryrun: {name} was given twice")
        expect run.stderr.contains("--tool") == (name == "--cutter")
      }
    }
  })
}

test "--clamp, --hold and --brief may be repeated" with scenarios {
  expect_report(
    "G0 X50 Y50\nG1 Z-7\nX60",
    [
      "lines 2 to 3: excessive bite at X50 Y50 Z-6: up to 7 mm deep, and the limit is 6 mm (2 times)",
      "2 problems in 3 moves.",
    ],
    shop + " --clamp 0,0,5x5x5 --hold 0,0,9x9 --brief".repeat(2),
  )
}

test "a reader that goes away ends the tool with 141" with scenarios {
  with_dryrun(() => {
    process = start_command("job.nc {shop}")
    process.close_output()
    expect process.wait_for_exit(1m) == 141
  })
}

test "a bite is judged against the wood that's left" with scenarios {
  expect_report(
    "G0 X30 Y30\nG1 Z-3\nX60\nZ-6\nX30\nZ-9\nX70",
    [
      "line 7: excessive bite at X60.023 Y30 Z-9: up to 9 mm deep, and the limit is 3 mm",
      "1 problem in 7 moves.",
    ],
    "{shop} --max-bite 3",
  )
}

test "a ramp is reported where it gets too deep, and so is a plunge" with scenarios {
  expect_report(
    "G0 X30 Y30 Z0\nG1 X80 Z-5\nG0 Z5\nY50\nG1 Z-3.01",
    [
      "line 2: excessive bite at X60 Y30 Z-3: up to 5 mm deep, and the limit is 3 mm",
      "line 5: excessive bite at X80 Y50 Z-3: up to 3.01 mm deep, and the limit is 3 mm",
      "2 problems in 5 moves.",
    ],
    "{shop} --max-bite 3",
  )
}

test "a plunge is judged a line at a time, even with no lift between them" with scenarios {
  expect_report("G0 X50 Y30\nG1 Z-3\nZ-6\nZ-9", ["No problems in 4 moves."], "{shop} --max-bite 3")
}

test "an arc is reported where it first takes too much, with its deepest bite" with scenarios {
  // Half a turn of a helix sinks from 2 mm to 8 mm, so its later chords are the deeper ones.
  expect_report(
    "G0 X30 Y30\nG1 Z-2\nG2 X70 Z-8 I20",
    [
      "line 3: excessive bite at X32.682 Y40.003 Z-3.001: up to 8 mm deep, and the limit is 3 mm",
      "1 problem in 3 moves.",
    ],
    "{shop} --max-bite 3",
  )
}

test "a bite may be 0.005 mm over the limit, and no more" with scenarios {
  expect_report("G0 X50 Y30\nG1 Z-6.005", ["No problems in 2 moves."])
  expect_report("G0 X50 Y30\nG1 Z-6.006", [
    "line 2: excessive bite at X50 Y30 Z-6: up to 6.006 mm deep, and the limit is 6 mm",
    "1 problem in 2 moves.",
  ])
}

test "a sliver of up to 0.025 mm isn't a bite, unless it's taken at speed" with scenarios {
  // The first row of cells has its centers at Y0.25.
  expect_report("G0 X-10 Y-2.725\nZ-9\nG1 X110", ["No problems in 3 moves."])
  with_dryrun(() => {
    expect run_command(shop, input: "G0 X-10 Y-2.724\nZ-9\nG1 X110").stdout
      .starts_with("line 3: excessive bite")
    expect run_command(shop, input: "G0 X-10 Y-2.749\nZ-9\nX110").stdout
      .starts_with("line 3: fast travel")
  })
}

test "a sliver off the end of a groove isn't a bite either" with scenarios {
  // A cell's center is 3.01 mm past the end of the first two passes.
  passes = "G0 X30 Y30.25\nG1 Z-3\nX60.24\nZ-6\nX30\nZ-9\n"
  expect_report(passes + "X60.275", ["No problems in 7 moves."], "{shop} --max-bite 3")
  with_dryrun(() => {
    expect run_command("{shop} --max-bite 3", input: passes + "X60.276").stdout
      .starts_with("line 7: excessive bite")
  })
}

test "a helix that's written as straight lines is safe, wherever its corners fall" with scenarios {
  // It sinks 2 mm a turn. Each line is within 0.01 mm of the curve, as CAM programs write them.
  var program = "G0 X52.1 Y30 Z0\nG1\n"
  for corner in 1..=130 {
    turns = F64(corner) / 32.7
    angle = (360.0 * turns).to_radians()
    (x, y) = (50.1 + 2.0 * angle.cos(), 30.0 + 2.0 * angle.sin())
    program += "X{x.to_fixed(3)} Y{y.to_fixed(3)} Z-{(2.0 * turns).to_fixed(3)}\n"
  }

  expect_report(
    program,
    ["No problems in 131 moves."],
    "--board 100x60x10 --cutter 6 --hold 0,0,9x9 --max-bite 3",
  )
}

test "a fine cutter's sliver is a twentieth of its width" with scenarios {
  // The first row of cells has its centers at Y0.0125, which is rounded down.
  fine = "--board 2x2x10 --cutter 0.2 --hold 0,1,1x1"
  with_dryrun(() => {
    expect run_command(fine, input: "G0 X-1 Y-0.078\nZ-9\nG1 X3").exit_code == 0
    expect run_command(fine, input: "G0 X-1 Y-0.077\nZ-9\nG1 X3").exit_code == 1
  })
}

test "the bed isn't wood, so it adds nothing to a bite" with scenarios {
  expect_report("G0 X50 Y30\nG1 Z-4\nZ-11", ["No problems in 3 moves."])
}

test "tiny moves can't creep through deep wood" with scenarios {
  with_dryrun(() => {
    program = "G0 X104 Y30\nZ-9\nG91 G1\n" + "X-0.01\n".repeat(200)
    expect run_command(shop, input: program).stdout.contains("excessive bite")
  })
}

test "passes at the limit around one circle are safe, however each is split up" with scenarios {
  var program = "G0 X80 Y30\n"
  for pass in 1..=3 {
    program += "G1 Z-{3 * pass}\n"
    arcs = [1, 7, 11][pass - 1]
    var (x, y) = (80.0, 30.0)
    for arc in 1..=arcs {
      angle = (360.0 * F64(arc) / F64(arcs)).to_radians()
      (i, j) = (55.0 - x, 30.0 - y)
      (x, y) = ((55.0 + 25.0 * angle.cos()).round_to(3), (30.0 + 25.0 * angle.sin()).round_to(3))
      program += "G3 X{x} Y{y} I{i.to_fixed(3)} J{j.to_fixed(3)}\n"
    }
  }

  expect_report(
    program,
    ["No problems in 23 moves."],
    "--board 100x60x10 --cutter 6 --hold 0,0,9x9 --max-bite 3",
  )
}

test "a helix is judged against the floor that its last turn left" with scenarios {
  helix = "G0 X56 Y30 Z0\nG3 I-6 Z-3\nI-6 Z-6\nI-6 Z-9\nI-6"
  expect_report(helix, ["No problems in 5 moves."], "{shop} --max-bite 3")
  with_dryrun(() => {
    expect run_command("{shop} --max-bite 2.9", input: helix).stdout
      .starts_with("line 3: excessive bite")
  })
}

// These tests cut right through in one pass.
const bold = "{shop} --max-bite 10"

// Lines 1 to 6 cut around a piece, from X43 Y13 to X77 Y47.
const outline = "G0 X40 Y10\nG1 Z-10\nX80\nY50\nX40\nY10\n"
const pocket = "G0 Z5\nX90 Y30\nG1 Z-2\nG0 Z5\n"

test "a piece that's freed before other work is a problem" with scenarios {
  expect_report(
    outline + pocket,
    [
      "line 6: piece cut loose at X40 Y16 Z-10: the wood from X43 Y13 to X77 Y47 is free while work goes on until line 9",
      "1 problem in 10 moves.",
    ],
    bold,
  )
}

test "a piece that's freed by the last cut only gets a note" with scenarios {
  expect_report(
    pocket + outline.replace("G0 X40", "X40") + "G1 Z5\nG0 X90",
    [
      "line 10: note at X40 Y16 Z-10: the last cut frees the wood from X43 Y13 to X77 Y47",
      "No problems in 12 moves.",
    ],
    bold,
  )
}

test "the last cut may run on for two widths, and no further" with scenarios {
  // The piece is freed at Y16, so it's two widths from there to X46.
  with_dryrun(() => {
    expect run_command(bold, input: outline + "X46").exit_code == 0
    expect run_command(bold, input: outline + "X46.001").exit_code == 1
    expect run_command(bold, input: outline + "X47").exit_code == 1
    expect run_command(bold, input: outline + "Z1\nZ-1").exit_code == 1
    expect run_command(bold, input: outline + "Z0\nZ-1").exit_code == 1
    expect run_command(bold, input: outline + "Z-0.001\nZ-1").exit_code == 0
  })
}

test "a line that frees a piece and cuts on is more work, as it would be in two lines"
    with scenarios {
  // Two rips leave strips that are joined at the left, and one crosscut frees them in turn.
  rips = "G0 X40 Y20\nG1 Z-10\nX105\nG0 Z5\nX40 Y40\nG1 Z-10\nX105\nG0 Z5\n"
  expect_report(
    rips + "X40 Y-5\nG1 Z-10\nY65",
    [
      "line 11: piece cut loose at X40 Y14 Z-10: the wood from X43 Y0 to X100 Y17 is free while work goes on until line 11",
      "line 11: piece cut loose at X40 Y34 Z-10: the wood from X43 Y23 to X100 Y37 is free while work goes on until line 11",
      "line 11: note at X40 Y57 Z-10: the last cut frees the wood from X43 Y43 to X100 Y60",
      "2 problems in 11 moves.",
    ],
    bold,
  )
}

test "the freeing line is more work if it cuts on, however shallow it has become" with scenarios {
  // The last cut rises from 1 mm below the board, and stops cutting through at X31.
  expect_report(
    "G0 X30 Y-5\nG1 Z-18\nY10\nG0 Z30\nX-5\nG1 Z-19\nX175 Z-14\nG0 Z30\n",
    [
      "line 7: piece cut loose at X24 Y10 Z-18.195: the wood from X0 Y0 to X27 Y7 is free while work goes on until line 7",
      "1 problem in 8 moves.",
    ],
    "{large_shop} --max-bite 20",
  )
}

test "a circle that frees a board's corners in turn frees them too early" with scenarios {
  with_dryrun(() => {
    report = run_command(
      "--board 60x60x6 --cutter 6 --hold 25,25,9x9",
      input: "G0 X30 Y-1\nG1 Z-6\nG2 J31",
    ).stdout

    // Even after the fourth, it trims the front edge for more than two widths.
    expect report.count("piece cut loose") == 4 and report.ends_with("4 problems in 3 moves.\n")
  })
}

test "the freeing line may finish along an old groove, if it only takes a sliver" with scenarios {
  // The last side meets the first at Y40. The cells beyond that side's wall are at X43.25.
  three_sides = "G0 X40.24 Y40\nG1 Z-10\nY10\nX80\nY55\n"
  with_dryrun(() => {
    expect run_command(bold, input: three_sides + "X40.275\nY10").exit_code == 0
    expect run_command(bold, input: three_sides + "X40.276\nY10").exit_code == 1
  })
}

test "a fast move along an old groove is more work" with scenarios {
  expect_report(
    outline + "G0 X80",
    [
      "line 6: piece cut loose at X40 Y16 Z-10: the wood from X43 Y13 to X77 Y47 is free while work goes on until line 7",
      "1 problem in 7 moves.",
    ],
    bold,
  )
}

test "each raised clamp holds the wood under it" with scenarios {
  (left, middle, right) = ("--clamp 0,0,9x9x5", "--clamp 60,30,5x5x5", "--clamp 95,0,5x5x5")
  clamps = each("{middle} {left} {right}", "{left} {middle} {right}", "{left} {right} {middle}")
  expect_report(
    "G0 X40\n" + outline + pocket,
    ["No problems in 11 moves."],
    "--board 100x60x10 --cutter 6 --cell 0.5 --max-bite 10 {clamps}",
  )
}

test "a tab, a thin skin, tape or a clamp keeps a piece" with scenarios {
  tabbed = outline.replace("X80\n", "X55\nZ-8\nX65\nZ-10\nX80\n")
  expect_report(tabbed + pocket, ["No problems in 14 moves."], bold)
  expect_report(outline.replace("Z-10", "Z-9.999") + pocket, ["No problems in 10 moves."], bold)
  expect_report(outline + pocket, ["No problems in 10 moves."], "{bold} --hold 50,20,5x5")
  expect_report(outline + pocket, ["No problems in 10 moves."], "{bold} --clamp 50,20,5x5x0")
}

test "a cut exactly through a 3/16 in board frees a strip, and a shallower one doesn't"
    with scenarios {
  options = "--board 8x5x0.1875in --hold 0,4,1x1in --cutter 0.25in --max-overcut 0"
  program = "G20 G0 X-0.5 Y1\nG1 Z-0.1875\nX8.5\nG0 Z1\nX4 Y3\nG1 Z-0.05\nG0 Z1\n"
  expect_report(
    program,
    [
      "line 3: piece cut loose at X7.8803 Y1 Z-0.1875: the wood from X0 Y0 to X8.002 Y0.876 is free while work goes on until line 6",
      "1 problem in 7 moves.",
    ],
    options,
  )
  expect_report(program.replace("0.1875", "0.1874"), ["No problems in 7 moves."], options)
}

test "a tab that's narrower than the cutter is cut away from its two sides" with scenarios {
  with_dryrun(() => {
    program = outline.replace("X80\n", "X55\nZ-8\nX58\nZ-10\nX80\n") + pocket
    expect run_command(bold, input: program).stdout.contains("line 10: piece cut loose")
  })
}

test "an offcut is loose, and so is the board when it's cut from its clamp" with scenarios {
  expect_report(
    "G0 X20 Y-5\nG1 Z-10\nY65\n" + pocket,
    [
      "line 3: piece cut loose at X20 Y57 Z-10: the wood from X23 Y0 to X100 Y60 is free while work goes on until line 6",
      "1 problem in 7 moves.",
    ],
    bold,
  )
}

test "tape holds nothing once the wood on it is cut away" with scenarios {
  expect_report(
    "G0 X50 Y30 Z0\nG1 Z-10\n" + pocket,
    [
      "line 2: piece cut loose at X50 Y30 Z-10: the wood from X0 Y0 to X100 Y60 is free while work goes on until line 5",
      "1 problem in 6 moves.",
    ],
    "--board 100x60x10 --cutter 6 --max-bite 10 --hold 49,29,2x2",
  )
}

test "specks share a note, and aren't a problem" with scenarios {
  trim_two_edges = "G0 X21.5 Y30\nG1 Z-10\nY-5\nX30\nY3.5\nX-5\n"
  expect_report(
    trim_two_edges + "G0 Z5\nX12 Y12\nG1 Z-1",
    [
      "line 3: note at X21.5 Y3 Z-10: from here on, the job sheds 2 specks too thin for the grid to judge",
      "No problems in 9 moves.",
    ],
    "--board 25x25x10 --cutter 6 --cell 0.5 --max-bite 10 --hold 0,20,5x5",
  )
}

test "the same trims, off a larger board, are pieces" with scenarios {
  trim_two_edges = "G0 X96.5 Y65\nG1 Z-10\nY-5\nX105\nY3.5\nX-5\n"
  expect_report(
    trim_two_edges + "G0 Z5\nX50 Y30\nG1 Z-1",
    [
      "line 3: piece cut loose at X96.5 Y3 Z-10: the wood from X99.5 Y0 to X100 Y60 is free while work goes on until line 9",
      "line 6: piece cut loose at X3 Y3.5 Z-10: the wood from X0 Y0 to X93.5 Y0.5 is free while work goes on until line 9",
      "2 problems in 9 moves.",
    ],
    bold,
  )
}

test "a long strip is a piece, though it's only one cell wide" with scenarios {
  expect_report(
    "G0 X-5 Y7\nG1 Z-18\nX215\nG0 Z30\nX100 Y80\nG1 Z-3\nG0 Z30\n",
    [
      "line 3: piece cut loose at X206.081 Y7 Z-18: the wood from X0 Y0 to X210 Y3 is free while work goes on until line 6",
      "1 problem in 7 moves.",
    ],
    "--board 210x120x18 --cutter 6 --clamp -10,40,25x20x15 --max-bite 20 --cell 3",
  )
}

test "a strip of 25 mm is a speck, and a longer one may be the last cut's piece" with scenarios {
  expect_report(
    "G0 X-5 Y3.3\nG1 Z-6\nX30\nG0 Z30\nX12 Y30\nG1 Z-3\nG0 Z30\n",
    [
      "line 3: note at X22 Y3.3 Z-6: from here on, the job sheds 1 speck too thin for the grid to judge",
      "No problems in 7 moves.",
    ],
    "--board 25x60x6 --cutter 6 --hold 0,40,20x20",
  )
  expect_report(
    "G0 X3.3 Y-5\nG1 Z-6\nY30\nG0 Z30\n",
    [
      "line 3: note at X3.3 Y22.25 Z-6: the last cut frees the wood from X0 Y0 to X0.25 Y25.25",
      "No problems in 4 moves.",
    ],
    "--board 60x25.25x6 --cutter 6 --hold 40,0,20x20",
  )
}

// In tenths of a millimeter.
type CellTenths = Int where 2 <= it <= 300
type ExtraCells = Int where -3 <= it <= 9

test "a thin strip is a piece exactly when it's over 25 mm long, whatever the cell size" (
  tenths: CellTenths,
  extra: ExtraCells,
  is_along_x: Bool,
  goes_on: Bool,
) with scenarios {
  // The board is five cells wide. A cutter that's two wide leaves one loose, and two that are held.
  count = max(250 / tenths + extra, 1)
  cell_size = F64(tenths) / 10.0
  (cutter, held, width, length) =
    (2.0 * cell_size, 3.0 * cell_size, 5.0 * cell_size, F64(count) * cell_size)
  (along, across, size, hold) = if is_along_x {
    ("X", "Y", "{length}x{width}", "0,{held}")
  } else {
    ("Y", "X", "{width}x{length}", "{held},0")
  }

  rip = "G0 {along}-99 {across}{cutter}\nG1 Z-1\n{along}{length}\nG0 Z5\n"
  with_dryrun(() => {
    run = run_command(
      "--board {size}x1 --cutter {cutter} --cell {cell_size} --hold {hold},999x999 --max-bite 1",
      input: if goes_on { rip + "G1 Z-1" } else { rip },
    )

    is_piece = count * tenths > 250
    expect run.stdout.contains("sheds 1 speck") == not is_piece
    expect run.stdout.contains("the wood from X0 Y0") == is_piece
    expect run.exit_code == if is_piece and goes_on { 1 } else { 0 }
  })
}

test "a ramp only cuts through where it reaches the bed" with scenarios {
  ramp = "G0 X50 Y-5\nG1 Z-9\nY65 Z-11\n"
  expect_report(ramp + pocket, ["No problems in 7 moves."], bold)
  with_dryrun(() => {
    report = run_command(bold, input: ramp + "Z-10\nY-5\n" + pocket).stdout
    expect report.starts_with(
      "line 5: piece cut loose at X50 Y3 Z-10: the wood from X53 Y0 to X100 Y60"
    )
  })
}

test "a sliver that one tool took doesn't count against the next" with scenarios {
  // The first row of cells has its centers at Y0.125. Tool 1 shaves it, and tool 2 is wider.
  shave = "G0 X50.125 Y-2.87\nG1 Z-9\nG0 Z1\n"
  options = "{large_board} --tool 1,flat,6,3 --tool 2,flat,6.1,3"
  expect_report(shave + "T2 M6 G1 Z-3\nZ-6\nZ-9", ["No problems in 6 moves."], options)
  with_dryrun(() => {
    expect run_command(options, input: shave + "T1 M6 Y-2.82\nG1 Z-3\nZ-6").stdout
      .starts_with("line 6, tool 1: excessive bite")
  })
}

// Tape holds this board's back. Lines 1 to 3 rip a strip off its front, and end clear of it.
const rip_shop = "--board 100x60x6 --hold 0,40,20x20 --cell 1 --tool 1,flat,2,6 --tool 2,flat,12"
const ripping = "G0 X-10 Y10.5\nG1 Z-6\nX106\n"

test "the run-on is two widths of the tool that freed the piece" with scenarios {
  with_dryrun(() => {
    // Tool 1 frees the strip at X99, and tool 2 at X94.
    expect run_command(
      rip_shop,
      input: ripping.replace("106", "100") + "X97\nZ5\nT2 M6 X0",
    ).exit_code == 0
    expect run_command(
      rip_shop,
      input: ripping.replace("106", "100") + "X96.999\nZ5\nT2 M6 X0",
    ).exit_code == 1
    expect run_command(rip_shop, input: "T2 M6 {ripping}X94\nZ5\nT1 M6 X0").exit_code == 0
    expect run_command(rip_shop, input: "T2 M6 {ripping}X93.999\nZ5\nT1 M6 X0").exit_code == 1
  })
}

test "any work after a change is more work, even if the cutter never rises" with scenarios {
  piece = "at X94 Y10.5 Z-6: the wood from X0 Y0 to X100 Y5 is free while work goes on until line 6"
  expect_report(
    "T2 M6 {ripping}T1 M6\n{each("", "T2 M6")}\nX100",
    ["line 3, tool 2: piece cut loose {piece}", "1 problem in 4 moves."],
    rip_shop,
  )
  expect_report(
    "T2 M6 {ripping}{each("T2 M6 X100", "T1 M6 X101")}",
    [
      "line 3, tool 2: note at X94 Y10.5 Z-6: the last cut frees the wood from X0 Y0 to X100 Y5",
      "No problems in 4 moves.",
    ],
    rip_shop,
  )
}

test "a V's bite goes by its point, and its clamp strike by its full width" with scenarios {
  expect_report(
    "G0 X50.125 Y50.125\nG1 Z-5\nG0 Z30\nT2\nM6 G0 X80.125\nG1 Z-3\nG0 Z14\nX20\nZ30\n",
    [
      "line 2, tool 7: excessive bite at X50.125 Y50.125 Z-4: up to 5 mm deep, and the limit is 4 mm",
      "line 6, tool 2: excessive bite at X80.125 Y50.125 Z-2.54: up to 3 mm deep, and the limit is 2.54 mm",
      "line 8, tool 2: clamp strike at X27.699 Y50.125 Z14: the cutter hits clamp 1",
      "3 problems in 8 moves.",
    ],
    "{large_board} --max-bite 4 --tool 7,flat,6 --tool 2,v90,1,0.1in",
  )
}

test "a flat cutter meets the sloping walls that a ball and a V left" with scenarios {
  expect_report(
    "G0 X50.5 Y30.5\nG1 Z-5\nY70.5\nG0 Z30\nT2 M6\nG0 X100.5\nG1 Z-4\nY30.5\nG0 Z30\n"
      + "T3 M6\nG0 Y50.5\nZ-3.5\nZ30\nX50.5\nZ-3.5\nZ30\n",
    [
      "line 12, tool 3: fast travel through wood at X100.5 Y50.5 Z-3: up to 0.5 mm deep",
      "line 15, tool 3: fast travel through wood at X50.5 Y50.5 Z-2: up to 1.5 mm deep",
      "2 problems in 14 moves.",
    ],
    "{large_board} --cell 1 --tool 1,v90,12 --tool 2,ball,10 --tool 3,flat,6.2",
  )
}

test "a ball or a V may go back along its own ramp at speed, and hits the bed with its tip"
    with scenarios {
  expect_report(
    "G0 X50 Y50 Z0\nG1 X90 Y70 Z-4\nG0 X60 Y55 Z-1\nZ5\nX-20 Y0\nZ-19.5",
    [
      "line 6, tool 1: cut into the bed at X-20 Y0 Z-19.001: 1.5 mm below the board, and the limit is 1 mm",
      "1 problem in 6 moves.",
    ],
    "{large_board} --tool 1,{each("ball", "v30", "v90", "v170")},8",
  )
}

test "a point that's through the board takes the cells beside its path" with scenarios {
  options = "--board 100x60x6 --hold 0,40,20x20 --cell 1 --tool 1,v90,12 --tool 2,flat,6"
  program = "G0 X-10 Y10\nG1 Z-6\nX110\nG0 Z30\nT2 M6\nG0 X50 Y40\nG1 Z-2\nG0 Z30\n"
  goes_on = "is free while work goes on until line 7"
  for (y, back) in [("10", 9), ("10.5", 10), ("10.499", 9)] {
    expect_report(
      program.replace("Y10", "Y{y}"),
      [
        "line 3, tool 1: piece cut loose at X99 Y{y} Z-6: the wood from X0 Y0 to X100 Y{back} {goes_on}",
        "1 problem in 7 moves.",
      ],
      options,
    )
  }

  expect_report(program.replace("Z-6", "Z-5.999"), ["No problems in 7 moves."], options)
}

// In microns.
type Edge = Int where 3000 <= it <= 7000
type Below = Int where 0 <= it <= 20

type FineTenths = Int where 2 <= it <= 10

test "a cut right across the board parts it, however fine the point" (
  ends: [(Edge, Below); 2],
  angle: Angle?,
  is_curved: Bool,
  tenths: FineTenths,
) with scenarios {
  [start, end] = ends.map(((y, below)) => "Y{F64(y) / 1000.0} Z-{F64(3000 + below) / 1000.0}")
    else panic("a cut has two ends")
  shape = ball_or_v(angle)
  cell_size = F64(tenths) / 10.0
  with_dryrun(() => {
    run = run_command(
      "--board 27x12x3 --hold 0,11,27x1 --cell {cell_size} --tool 1,{shape},2,3",
      input: "G0 X-1\n{start}\n{if is_curved { "G2 R90" } else { "G1" }} X28 {end}\nG0 Z5\nG1 Y11 Z-1 X9",
    )

    expect run.stdout.starts_with("line 3, tool 1: piece cut loose")
      and run.stdout.contains("the wood from X0 Y0")
  })
}

test "a ball or a V may finish its freeing line along an old groove too" with scenarios {
  // The last side meets the first at Y50.
  three_sides = "G0 X40 Y50\nG1 Z-10\nY10\nX80\nY55\n"
  options = "--board 100x60x10 --hold 0,0,9x9 --cell 0.5 --tool 1,{each("ball", "v60")},6,10"
  with_dryrun(() => {
    expect run_command(options, input: three_sides + "X40.025\nY10").exit_code == 0
    expect run_command(options, input: three_sides + "X40.03\nY10").exit_code == 1
  })
}

// This board's cells have their centers at X0.5 Y0.5, and then 1 mm apart. It has no cutter yet.
const plaque = "--board 100x60x18 --hold 0,40,20x20 --cell 1"
const v_plaque = "{plaque} --tool 1,v90,20,3"

test "a V that's too deep on a curve takes an excessive bite" with scenarios {
  expect_report(
    "G0 X-15 Y20.5\nG0 Z-9\nG2 X45.5 Y20.5 R80\nG0 Z30\n",
    [
      "line 3, tool 1: excessive bite at X-5.497 Y23.701 Z-9: up to 9 mm deep, and the limit is 3 mm",
      "1 problem in 4 moves.",
    ],
    "{plaque} --tool 1,v90,25,3",
  )
}

test "a V's short lines add up, even across a line that goes nowhere" with scenarios {
  expect_report(
    "G0 X-12 Y20.5\nZ-5\nG1 X-4.5\nX-2.5\nX-2.5 F500\nX-0.5\nX1.5\nG0 Z30\n",
    [
      "line 6, tool 1: excessive bite at X-1.5 Y20.5 Z-5: up to 4 mm deep, and the limit is 3 mm",
      "line 7, tool 1: excessive bite at X-0.5 Y20.5 Z-5: up to 5 mm deep, and the limit is 3 mm",
      "2 problems in 8 moves.",
    ],
    v_plaque,
  )
}

test "a ball's short lines add up" with scenarios {
  expect_report(
    "G0 X-12 Y20.5\nZ-4\nG1 X-7.5\nX-5.5\nX-3.5\nG0 Z30\n",
    [
      "line 5, tool 1: excessive bite at X-3.859 Y20.5 Z-4: up to 3.165 mm deep, and the limit is 3 mm",
      "1 problem in 6 moves.",
    ],
    "{plaque} --tool 1,ball,20,3",
  )
}

test "an approach carries on around a corner" with scenarios {
  expect_report(
    "G0 X-12 Y-2.5\nZ-6\nG1 X-1.5\nY0.5\nG0 Z30\n",
    [
      "line 4, tool 1: excessive bite at X-1.5 Y-1.736 Z-6: up to 4 mm deep, and the limit is 3 mm",
      "1 problem in 5 moves.",
    ],
    v_plaque,
  )
}

test "an approach starts from the wood that an earlier tool left" with scenarios {
  expect_report(
    "G0 X-20 Y20.5\nZ-3\nG1 X60\nG0 Z30\nT2 M6\nG0 X-12\nZ-7\nG1 X-3.5\nX-1.5\nX0.5\nG0 Z30\n",
    [
      "line 10, tool 2: excessive bite at X-0.5 Y20.5 Z-7: up to 4 mm deep, and the limit is 3 mm",
      "1 problem in 10 moves.",
    ],
    "{plaque} --tool 1,flat,30,5 --tool 2,v90,20,3",
  )
}

test "passes at growing depths don't add up, whether level, ramped or in a helix" with scenarios {
  start = "G0 X30.5 Y20.5\nZ0\n"
  expect_report(
    start + "G1 Z-3\nX32.5\nX34.5\nZ-6\nX32.5\nX30.5\nZ-9\nX32.5\nX34.5\nG0 Z30\n",
    ["No problems in 12 moves."],
    v_plaque,
  )
  expect_report(
    start + "G1 X34.5 Z-1.4\nX30.5 Z-2.8\nX34.5 Z-4.2\nX30.5 Z-5.6\nG0 Z30\n",
    ["No problems in 7 moves."],
    v_plaque,
  )
  expect_report(
    start + "G2 I2 Z-2\nI2 Z-4\nI2 Z-6\nI2 Z-8\nG0 Z30\n",
    ["No problems in 7 moves."],
    "{plaque} --tool 1,ball,6,3",
  )
}

test "a sliver that one pass took off a V's wall doesn't count against the next" with scenarios {
  // The second pass is 0.02 mm to one side, so it takes 3.02 mm off that wall.
  expect_report(
    "G0 X-12 Y20.5\nZ-3\nG1 X30.5\nG0 Z30\nX-12 Y20.52\nZ-6\nG1 X30.5\nZ-9\nX-12\n",
    ["No problems in 9 moves."],
    v_plaque,
  )
}

test "what ends an approach, and what doesn't" with scenarios {
  // The V's side takes 2 mm off the first cell, and then 2 mm more.
  (first, second) = ("G0 X-15 Y20.5\nZ-12\nG1 X-9.5\n", "\nG1 X-7.5")
  options = "{plaque} --tool 1,v90,25,3"
  with_dryrun(() => {
    for between in ["G1 X-9.5", "G0 X-9.5", "T1 M6", "X-9.4 Z-12.1", "G2 X-9 R1"] {
      expect run_command(options, input: first + between + second).exit_code == 1
    }

    for between in ["Z-12.001", "Z-11.999", "X-9.501", "G0 X-9.4 Z-11"] {
      expect run_command(options, input: first + between + second).stdout
        == "No problems in 5 moves.\n"
    }
  })
}

test "a new tool doesn't carry on with the old one's approach" with scenarios {
  // The wide V takes 2 mm off the board's edge, and the narrow one takes 2 mm more.
  expect_report(
    "G0 X-15 Y20.5\nZ-4\nG1 X-1.5\nT2 M6 X0.5",
    ["No problems in 4 moves."],
    "{v_plaque} --tool 2,v10,2,3",
  )
}

test "a cutter that stops abreast of a cell was nearing it, and one that starts there isn't"
    with scenarios {
  // The board's only cell is at X0.5 Y0.5.
  options = "--board 1x1x18 --hold 0,0,1x1 --cell 1 --tool 1,v90,20,3"
  with_dryrun(() => {
    expect run_command(options, input: "G0 X-12 Y-1.5\nZ-4\nG1 X0.5\nY0.5").exit_code == 1
    expect run_command(options, input: "G0 X-12 Y-1.5\nZ-4\nG1 X0.501\nY0.5").exit_code == 0
    expect run_command(options, input: "G0 X-12 Y0.5\nZ-3\nG1 X-0.5\nY0.6 Z-5").exit_code == 0
    expect run_command(options, input: "G0 X-12 Y0.5\nZ-3\nG1 X-0.5\nX-0.499 Y0.6 Z-5").exit_code
      == 1
  })
}

test "a bite that's already too deep is reported again where more wood is taken" with scenarios {
  // The cutter keeps getting nearer to the only cell, but line 4 takes it 1 mm clear of the wood.
  expect_report(
    "G0 X-12 Y0.5\nZ-7\nG1 X-2.5\nX-1.5 Z-5\nX0.5",
    [
      "line 3, tool 1: excessive bite at X-3.5 Y0.5 Z-7: up to 4 mm deep, and the limit is 3 mm",
      "line 5, tool 1: excessive bite at X-0.5 Y0.5 Z-5: up to 5 mm deep, and the limit is 3 mm",
      "2 problems in 5 moves.",
    ],
    "--board 1x1x18 --hold 0,0,1x1 --cell 1 --tool 1,v90,20,3",
  )
}

test "--brief gathers repeats, and shows the deepest" with scenarios {
  program = "G0 X50 Y50\nG1 Z-4\nX60\nX70 Z-5.5\nZ-3.5\nX80\nG0 Z30\n"
  expect_report(
    program,
    [
      "lines 2 to 6: excessive bite at X50 Y50 Z-3: up to 5.5 mm deep, and the limit is 3 mm (4 times)",
      "4 problems in 7 moves.",
    ],
    "{large_shop} --max-bite 3 --brief",
  )
  expect_report(
    program,
    [
      "line 2: excessive bite at X50 Y50 Z-3: up to 4 mm deep, and the limit is 3 mm",
      "line 3: excessive bite at X50.005 Y50 Z-4: up to 4 mm deep, and the limit is 3 mm",
      "line 4: excessive bite at X60.005 Y50 Z-4.001: up to 5.5 mm deep, and the limit is 3 mm",
      "line 6: excessive bite at X70.005 Y50 Z-3.5: up to 3.5 mm deep, and the limit is 3 mm",
      "4 problems in 7 moves.",
    ],
    "{large_shop} --max-bite 3",
  )
}

test "a run ends after 10 lines, and blank lines and comments count" with scenarios {
  (rest, blank) = ("(rest)\n", "\n")
  expect_report(
    "G0 X50 Y50\nG1 Z-4\n{rest.repeat(4)}{blank.repeat(5)}X60\n{blank.repeat(9)}X70\n"
      + "{rest.repeat(10)}X80\nG0 Z30\n",
    [
      "lines 2 to 22: excessive bite at X50 Y50 Z-3: up to 4 mm deep, and the limit is 3 mm (3 times)",
      "line 33: excessive bite at X70.005 Y50 Z-4: up to 4 mm deep, and the limit is 3 mm",
      "4 problems in 6 moves.",
    ],
    "{large_shop} --max-bite 3 --brief",
  )
}

test "runs of different kinds overlap, and each is printed where it begins" with scenarios {
  expect_report(
    "G0 X50 Y50\nG1 Z-19.5\nX60\nG0 X70\nG1 Z-20\nX80\nG0 Z30\n",
    [
      "lines 2 to 6: excessive bite at X50 Y50 Z-10: up to 18 mm deep, and the limit is 10 mm (3 times)",
      "lines 2 to 6: cut into the bed at X50 Y50 Z-19.001: 2 mm below the board, and the limit is 1 mm (5 times)",
      "line 4: fast travel through wood at X60.005 Y50 Z-19.5: up to 18 mm deep",
      "9 problems in 7 moves.",
    ],
    "{large_shop} --max-bite 10 --brief",
  )
}

test "each tool has runs of its own" with scenarios {
  expect_report(
    "G0 X-12 Y20.5\nZ-5\nG1 X-2.5\nX-0.5\nX1.5\nG0 Z30\nT2 M6\nG0 X50.5\nG1 Z-4\nX60.5\nG0 Z30\n",
    [
      "lines 4 to 5, tool 1: excessive bite at X-1.5 Y20.5 Z-5: up to 5 mm deep, and the limit is 3 mm (2 times)",
      "lines 9 to 10, tool 2: excessive bite at X50.5 Y20.5 Z-3: up to 4 mm deep, and the limit is 3 mm (2 times)",
      "4 problems in 10 moves.",
    ],
    "{v_plaque} --tool 2,flat,6,3 --brief",
  )
}

test "a run's depth is in the units of its first line" with scenarios {
  expect_report(
    "G20 G0 X2 Y2\nZ-0.1\nG21 Z30\nX100\nZ-5.08\nZ30\n",
    [
      "lines 2 to 5: fast travel through wood at X2 Y2 Z0: up to 0.2 in deep (2 times)",
      "2 problems in 6 moves.",
    ],
    "{large_shop} --brief",
  )
}

test "a depth that's changed to inches is rounded up, and one that was in inches isn't"
    with scenarios {
  // Each second plunge is 3 mm deep, which is 0.11811 in.
  (plunge, depth) = each(("G21 Z-3", "0.1182"), ("Z-0.11811", "0.1181"))
  expect_report(
    "G20 G0 X2 Y2\nZ-0.1\nZ1\nX4\n{plunge}\n",
    [
      "lines 2 to 5: fast travel through wood at X2 Y2 Z0: up to {depth} in deep (2 times)",
      "2 problems in 5 moves.",
    ],
    "{large_shop} --brief",
  )
}

test "strikes on one clamp are gathered, and don't hide another clamp" with scenarios {
  program = "G0 X40 Y50\nZ5\nX10\nY45\nX40\nZ30\n"
  first = "lines 3 to 5: clamp strike at X17.999 Y50 Z5: the cutter hits clamp 1 (3 times)"
  expect_report(program, [first, "3 problems in 6 moves."], "{large_shop} --brief")
  expect_report(
    program,
    [
      first,
      "line 5: clamp strike at X27.001 Y45 Z5: the cutter hits clamp 2",
      "4 problems in 6 moves.",
    ],
    "{large_shop} --clamp 30,40,5x5x15 --brief",
  )
}

const thin_shop = "--board 100x60x6 --hold 0,40,20x20 --cutter 6"

test "a brief report prints notes, and each long piece, as the full one does" with scenarios {
  expect_report(
    "G0 X-10 Y10\nG1 Z-6\nX110\nG0 Z30\n",
    [
      "line 3: note at X97 Y10 Z-6: the last cut frees the wood from X0 Y0 to X100 Y7",
      "No problems in 4 moves.",
    ],
    "{thin_shop} --brief",
  )

  // This frees two long strips and a speck, and its last cut frees a third strip.
  program = "G0 X110 Y10\nG1 Z-6\nX-10\nY20\nX110\nX103 Y52.4\nX92.4 Y63\nX110\nY30\nX-10\n"
  with_dryrun(() => {
    full = run_command(thin_shop, input: program)
    expect full.stdout.count("piece cut loose") == 2 and full.stdout.count("note") == 2
    expect run_command("{thin_shop} --brief", input: program) == full
  })
}

test "small pieces are gathered, even on one line" with scenarios {
  // Three notches leave two teeth along the front edge, and line 15 cuts both of them off.
  notches = [30, 45, 60].map(x => "G0 X{x} Y-5\nG1 Z-6\nY10\nG0 Z5\n").join("")
  expect_report(
    notches + "X30\nG1 Z-6\nX60\nY30\n",
    [
      "lines 15 to 15: piece cut loose at X39 Y10 Z-6: the wood from X33 Y0 to X42 Y7 is free while work goes on until line 16 (2 times)",
      "2 problems in 16 moves.",
    ],
    "{thin_shop} --brief",
  )
}

test "a long run's count has commas" with scenarios {
  expect_report(
    "G0 X10 Y10\nG1 Z-4\nG91\n" + "X0.1\n".repeat(1864),
    [
      "lines 2 to 1867: excessive bite at X10 Y10 Z-3: up to 4 mm deep, and the limit is 3 mm (1,865 times)",
      "1,865 problems in 1,866 moves.",
    ],
    "--board 200x20x18 --hold 0,0,9x9 --cutter 6 --cell 0.1 --max-bite 3 --brief",
  )
}

test "--brief takes no value, and a refused job is still refused" with scenarios {
  with_dryrun(() => {
    expect run_command("--brief job.nc {shop}").stdout == "No problems in 3 moves.\n"
    expect run_command("{shop} --brief=yes job.nc").exit_code == 2
  })

  expect_refusal("G41 X2\n", "line 1: G41 isn't supported", "{shop} --brief")
}

// Microns along the board, or up from its top.
type Along = Int where -5000 <= it <= 45_000
type Rise = Int where -8000 <= it <= 3000
type Blanks = Int where 0 <= it <= 11
data Drawn { x: Along, y: Along, z: Rise, is_rapid: Bool, is_in_inches: Bool, blanks: Blanks }
type Drawing = List<Drawn> where 1 <= it.size <= 12

fn Drawn.gcode(self) -> Text {
  scale = if @is_in_inches { 25_400.0 } else { 1000.0 }
  [x, y, z] = [@x, @y, @z].map(it => (F64(it) / scale).to_fixed(5)) else panic("three axes")
  "\n".repeat(@blanks) + "G{21 - Int(@is_in_inches)} G{Int(not @is_rapid)} X{x} Y{y} Z{z}\n"
}

// A line of a report, as it's read back. `depth` is in hundredths of a micron, or 0 if it has none.
data Printed { first: Int, last: Int, kind: Text, depth: Int, is_in_inches: Bool, count: Int }

fn printed_in(report: Str) -> List<Printed> {
  report.lines().filter_map(line => {
    (head, some(rest)) = line.cut_text(": ") else return none
    numbers = head.words().filter_map(word => word.to_int())
    details = rest.cut_text(": ").1 else panic("every finding has details")
    words = details.trim_prefix("up to ").words().list()
    is_in_inches = words[1] == "in"
    depth = (words[0].to_float() else 0.0) * if is_in_inches { 2_540_000.0 } else { 100_000.0 }
    times = details.cut('(').1 else "1 times)"
    Printed {
      first: numbers[0],
      last: numbers[numbers.size - 1],
      kind: rest.cut_text(" at ").0,
      depth: depth.round().to_int() else panic("a finite depth"),
      is_in_inches,
      count: times.trim_suffix(" times)").to_int() else panic("a count"),
    }
  })
}

test "a brief report has the full one's verdict, and hides no problem or depth" (drawing: Drawing)
    with scenarios {
  program = drawing.map(it => it.gcode()).join("")
  options = "--board 40x40x6 --cutter 6 --max-bite 2 --cell 1 --clamp -5,15,10x10x2"
  with_dryrun(() => {
    full = run_command(options, input: program)
    brief = run_command("{options} --brief", input: program)
    expect full.exit_code <= 1 and brief.exit_code == full.exit_code
    expect brief.stdout.lines().last() == full.stdout.lines().last()

    (problems, runs) = (printed_in(full.stdout), printed_in(brief.stdout))
    expect runs.sum(run => run.count) == problems.size
    for run in runs.filter(run => run.depth > 0) {
      members = problems.filter(it => it.kind == run.kind and run.first <= it.first <= run.last)
      expect members.size == run.count
      for problem in members {
        // Millimeters give the exact depth, which a line in inches rounds by up to 0.00005 in.
        rounding = if problem.is_in_inches and not run.is_in_inches { 127 } else { 0 }
        expect run.depth >= problem.depth - rounding
      }
    }
  })
}
