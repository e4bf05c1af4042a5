// What holds wood, and whether loose wood is a piece or a speck.
import server/scenarios { run_command }
import ../main { expect_report, fine_shop, shop, with_dryrun }

// These tests cut right through in one pass.
pub const bold = "{shop} --max-bite 10"

// Lines 1 to 6 cut around a piece, from X43 Y13 to X77 Y47.
pub const outline = "G0 X40 Y10\nG1 Z-10\nX80\nY50\nX40\nY10\n"
pub const pocket = "G0 Z5\nX90 Y30\nG1 Z-2\nG0 Z5\n"

test "each raised clamp holds the wood under it" with scenarios {
  (left, middle, right) = ("--clamp 0,0,9x9x5", "--clamp 60,30,5x5x5", "--clamp 95,0,5x5x5")
  clamps = each("{middle} {left} {right}", "{left} {middle} {right}", "{left} {right} {middle}")
  expect_report(
    "G0 X40\n" + outline + pocket,
    ["No problems in 11 moves."],
    "--board 100x60x10 --cutter 6 --cell 0.5 --max-bite 10 {clamps}",
  )
}

test "a tab, a thin skin, tape or a clamp keeps a piece" with scenarios {
  tabbed = outline.replace("X80\n", "X55\nZ-8\nX65\nZ-10\nX80\n")
  expect_report(tabbed + pocket, ["No problems in 14 moves."], bold)
  expect_report(outline.replace("Z-10", "Z-9.999") + pocket, ["No problems in 10 moves."], bold)
  expect_report(outline + pocket, ["No problems in 10 moves."], "{bold} --hold 50,20,5x5")
  expect_report(outline + pocket, ["No problems in 10 moves."], "{bold} --clamp 50,20,5x5x0")
}

test "a tab keeps a piece at the default cell size too" with scenarios {
  expect_report(
    "G0 X40 Y10\nG1 Z-10\nX55\nZ-8\nX65\nZ-10\nX80\nY50\nX40\nY10\nG0 Z5\nX90 Y30\nG1 Z-2\nG0 Z30\n",
    ["No problems in 14 moves."],
    "{fine_shop} --max-bite 10",
  )
}

test "a tab that's narrower than the cutter is cut away from its two sides" with scenarios {
  with_dryrun(() => {
    program = outline.replace("X80\n", "X55\nZ-8\nX58\nZ-10\nX80\n") + pocket
    expect run_command(bold, input: program).stdout.contains("line 10: piece cut loose")
  })
}

test "an offcut is loose, and so is the board when it's cut from its clamp" with scenarios {
  expect_report(
    "G0 X20 Y-5\nG1 Z-10\nY65\n" + pocket,
    [
      "line 3: piece cut loose at X20 Y57 Z-10: the wood from X23 Y0 to X100 Y60 is free while work goes on until line 6",
      "1 problem in 7 moves.",
    ],
    bold,
  )
}

test "tape holds nothing once the wood on it is cut away" with scenarios {
  expect_report(
    "G0 X50 Y30 Z0\nG1 Z-10\n" + pocket,
    [
      "line 2: piece cut loose at X50 Y30 Z-10: the wood from X0 Y0 to X100 Y60 is free while work goes on until line 5",
      "1 problem in 6 moves.",
    ],
    "--board 100x60x10 --cutter 6 --max-bite 10 --hold 49,29,2x2",
  )
}

test "a ramp only cuts through where it reaches the bed" with scenarios {
  ramp = "G0 X50 Y-5\nG1 Z-9\nY65 Z-11\n"
  expect_report(ramp + pocket, ["No problems in 7 moves."], bold)
  with_dryrun(() => {
    report = run_command(bold, input: ramp + "Z-10\nY-5\n" + pocket).stdout
    expect report.starts_with(
      "line 5: piece cut loose at X50 Y3 Z-10: the wood from X53 Y0 to X100 Y60"
    )
  })
}

test "a cut exactly through a 3/16 in board frees a strip, and a shallower one doesn't"
    with scenarios {
  options = "--board 8x5x0.1875in --hold 0,4,1x1in --cutter 0.25in --max-overcut 0"
  program = "G20 G0 X-0.5 Y1\nG1 Z-0.1875\nX8.5\nG0 Z1\nX4 Y3\nG1 Z-0.05\nG0 Z1\n"
  expect_report(
    program,
    [
      "line 3: piece cut loose at X7.8803 Y1 Z-0.1875: the wood from X0 Y0 to X8.002 Y0.876 is free while work goes on until line 6",
      "1 problem in 7 moves.",
    ],
    options,
  )
  expect_report(program.replace("0.1875", "0.1874"), ["No problems in 7 moves."], options)
}

test "specks share a note, and aren't a problem" with scenarios {
  trim_two_edges = "G0 X21.5 Y30\nG1 Z-10\nY-5\nX30\nY3.5\nX-5\n"
  expect_report(
    trim_two_edges + "G0 Z5\nX12 Y12\nG1 Z-1",
    [
      "line 3: note at X21.5 Y3 Z-10: from here on, the job sheds 2 specks too thin for the grid to judge",
      "No problems in 9 moves.",
    ],
    "--board 25x25x10 --cutter 6 --cell 0.5 --max-bite 10 --hold 0,20,5x5",
  )
}

test "the same trims, off a larger board, are pieces" with scenarios {
  trim_two_edges = "G0 X96.5 Y65\nG1 Z-10\nY-5\nX105\nY3.5\nX-5\n"
  expect_report(
    trim_two_edges + "G0 Z5\nX50 Y30\nG1 Z-1",
    [
      "line 3: piece cut loose at X96.5 Y3 Z-10: the wood from X99.5 Y0 to X100 Y60 is free while work goes on until line 9",
      "line 6: piece cut loose at X3 Y3.5 Z-10: the wood from X0 Y0 to X93.5 Y0.5 is free while work goes on until line 9",
      "2 problems in 9 moves.",
    ],
    bold,
  )
}

test "a long strip is a piece, though it's only one cell wide" with scenarios {
  expect_report(
    "G0 X-5 Y7\nG1 Z-18\nX215\nG0 Z30\nX100 Y80\nG1 Z-3\nG0 Z30\n",
    [
      "line 3: piece cut loose at X206.081 Y7 Z-18: the wood from X0 Y0 to X210 Y3 is free while work goes on until line 6",
      "1 problem in 7 moves.",
    ],
    "--board 210x120x18 --cutter 6 --clamp -10,40,25x20x15 --max-bite 20 --cell 3",
  )
}

test "a strip of 25 mm is a speck, and a longer one may be the last cut's piece" with scenarios {
  expect_report(
    "G0 X-5 Y3.3\nG1 Z-6\nX30\nG0 Z30\nX12 Y30\nG1 Z-3\nG0 Z30\n",
    [
      "line 3: note at X22 Y3.3 Z-6: from here on, the job sheds 1 speck too thin for the grid to judge",
      "No problems in 7 moves.",
    ],
    "--board 25x60x6 --cutter 6 --hold 0,40,20x20",
  )
  expect_report(
    "G0 X3.3 Y-5\nG1 Z-6\nY30\nG0 Z30\n",
    [
      "line 3: note at X3.3 Y22.25 Z-6: the last cut frees the wood from X0 Y0 to X0.25 Y25.25",
      "No problems in 4 moves.",
    ],
    "--board 60x25.25x6 --cutter 6 --hold 40,0,20x20",
  )
}

// In tenths of a millimeter.
type CellTenths = Int where 2 <= it <= 300
type ExtraCells = Int where -3 <= it <= 9

test "a thin strip is a piece exactly when it's over 25 mm long, whatever the cell size" (
  tenths: CellTenths,
  extra: ExtraCells,
  is_along_x: Bool,
  goes_on: Bool,
) with scenarios {
  // The board is five cells wide. A cutter that's two wide leaves one loose, and two that are held.
  count = max(250 / tenths + extra, 1)
  cell_size = F64(tenths) / 10.0
  (cutter, held, width, length) =
    (2.0 * cell_size, 3.0 * cell_size, 5.0 * cell_size, F64(count) * cell_size)
  (along, across, size, hold) = if is_along_x {
    ("X", "Y", "{length}x{width}", "0,{held}")
  } else {
    ("Y", "X", "{width}x{length}", "{held},0")
  }

  rip = "G0 {along}-99 {across}{cutter}\nG1 Z-1\n{along}{length}\nG0 Z5\n"
  with_dryrun(() => {
    run = run_command(
      "--board {size}x1 --cutter {cutter} --cell {cell_size} --hold {hold},999x999 --max-bite 1",
      input: if goes_on { rip + "G1 Z-1" } else { rip },
    )

    is_piece = count * tenths > 250
    expect run.stdout.contains("sheds 1 speck") == not is_piece
    expect run.stdout.contains("the wood from X0 Y0") == is_piece
    expect run.exit_code == if is_piece and goes_on { 1 } else { 0 }
  })
}
