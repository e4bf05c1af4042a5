// A ball's or a V's bites, which add up over an approach.
import server/scenarios { run_command }
import ../main { expect_report, with_dryrun }

// This board's cells have their centers at X0.5 Y0.5, and then 1 mm apart. It has no cutter yet.
const plaque = "--board 100x60x18 --hold 0,40,20x20 --cell 1"
pub const v_plaque = "{plaque} --tool 1,v90,20,3"

test "a V that's too deep on a curve takes an excessive bite" with scenarios {
  expect_report(
    "G0 X-15 Y20.5\nG0 Z-9\nG2 X45.5 Y20.5 R80\nG0 Z30\n",
    [
      "line 3, tool 1: excessive bite at X-5.497 Y23.701 Z-9: up to 9 mm deep, and the limit is 3 mm",
      "1 problem in 4 moves.",
    ],
    "{plaque} --tool 1,v90,25,3",
  )
}

test "a V's short lines add up, even across a line that goes nowhere" with scenarios {
  expect_report(
    "G0 X-12 Y20.5\nZ-5\nG1 X-4.5\nX-2.5\nX-2.5 F500\nX-0.5\nX1.5\nG0 Z30\n",
    [
      "line 6, tool 1: excessive bite at X-1.5 Y20.5 Z-5: up to 4 mm deep, and the limit is 3 mm",
      "line 7, tool 1: excessive bite at X-0.5 Y20.5 Z-5: up to 5 mm deep, and the limit is 3 mm",
      "2 problems in 8 moves.",
    ],
    v_plaque,
  )
}

test "a ball's short lines add up" with scenarios {
  expect_report(
    "G0 X-12 Y20.5\nZ-4\nG1 X-7.5\nX-5.5\nX-3.5\nG0 Z30\n",
    [
      "line 5, tool 1: excessive bite at X-3.859 Y20.5 Z-4: up to 3.165 mm deep, and the limit is 3 mm",
      "1 problem in 6 moves.",
    ],
    "{plaque} --tool 1,ball,20,3",
  )
}

test "an approach carries on around a corner" with scenarios {
  expect_report(
    "G0 X-12 Y-2.5\nZ-6\nG1 X-1.5\nY0.5\nG0 Z30\n",
    [
      "line 4, tool 1: excessive bite at X-1.5 Y-1.736 Z-6: up to 4 mm deep, and the limit is 3 mm",
      "1 problem in 5 moves.",
    ],
    v_plaque,
  )
}

test "an approach starts from the wood that an earlier tool left" with scenarios {
  expect_report(
    "G0 X-20 Y20.5\nZ-3\nG1 X60\nG0 Z30\nT2 M6\nG0 X-12\nZ-7\nG1 X-3.5\nX-1.5\nX0.5\nG0 Z30\n",
    [
      "line 10, tool 2: excessive bite at X-0.5 Y20.5 Z-7: up to 4 mm deep, and the limit is 3 mm",
      "1 problem in 10 moves.",
    ],
    "{plaque} --tool 1,flat,30,5 --tool 2,v90,20,3",
  )
}

test "passes at growing depths don't add up, whether level, ramped or in a helix" with scenarios {
  start = "G0 X30.5 Y20.5\nZ0\n"
  expect_report(
    start + "G1 Z-3\nX32.5\nX34.5\nZ-6\nX32.5\nX30.5\nZ-9\nX32.5\nX34.5\nG0 Z30\n",
    ["No problems in 12 moves."],
    v_plaque,
  )
  expect_report(
    start + "G1 X34.5 Z-1.4\nX30.5 Z-2.8\nX34.5 Z-4.2\nX30.5 Z-5.6\nG0 Z30\n",
    ["No problems in 7 moves."],
    v_plaque,
  )
  expect_report(
    start + "G2 I2 Z-2\nI2 Z-4\nI2 Z-6\nI2 Z-8\nG0 Z30\n",
    ["No problems in 7 moves."],
    "{plaque} --tool 1,ball,6,3",
  )
}

test "a sliver that one pass took off a V's wall doesn't count against the next" with scenarios {
  // The second pass is 0.02 mm to one side, so it takes 3.02 mm off that wall.
  expect_report(
    "G0 X-12 Y20.5\nZ-3\nG1 X30.5\nG0 Z30\nX-12 Y20.52\nZ-6\nG1 X30.5\nZ-9\nX-12\n",
    ["No problems in 9 moves."],
    v_plaque,
  )
}

test "what ends an approach, and what doesn't" with scenarios {
  // The V's side takes 2 mm off the first cell, and then 2 mm more.
  (first, second) = ("G0 X-15 Y20.5\nZ-12\nG1 X-9.5\n", "\nG1 X-7.5")
  options = "{plaque} --tool 1,v90,25,3"
  with_dryrun(() => {
    for between in ["G1 X-9.5", "G0 X-9.5", "T1 M6", "X-9.4 Z-12.1", "G2 X-9 R1"] {
      expect run_command(options, input: first + between + second).exit_code == 1
    }

    for between in ["Z-12.001", "Z-11.999", "X-9.501", "G0 X-9.4 Z-11"] {
      expect run_command(options, input: first + between + second).stdout
        == "No problems in 5 moves.\n"
    }
  })
}

test "a new tool doesn't carry on with the old one's approach" with scenarios {
  // The wide V takes 2 mm off the board's edge, and the narrow one takes 2 mm more.
  expect_report(
    "G0 X-15 Y20.5\nZ-4\nG1 X-1.5\nT2 M6 X0.5",
    ["No problems in 4 moves."],
    "{v_plaque} --tool 2,v10,2,3",
  )
}

test "a cutter that stops abreast of a cell was nearing it, and one that starts there isn't"
    with scenarios {
  // The board's only cell is at X0.5 Y0.5.
  options = "--board 1x1x18 --hold 0,0,1x1 --cell 1 --tool 1,v90,20,3"
  with_dryrun(() => {
    expect run_command(options, input: "G0 X-12 Y-1.5\nZ-4\nG1 X0.5\nY0.5").exit_code == 1
    expect run_command(options, input: "G0 X-12 Y-1.5\nZ-4\nG1 X0.501\nY0.5").exit_code == 0
    expect run_command(options, input: "G0 X-12 Y0.5\nZ-3\nG1 X-0.5\nY0.6 Z-5").exit_code == 0
    expect run_command(options, input: "G0 X-12 Y0.5\nZ-3\nG1 X-0.5\nX-0.499 Y0.6 Z-5").exit_code
      == 1
  })
}

test "a bite that's already too deep is reported again where more wood is taken" with scenarios {
  // The cutter keeps getting nearer to the only cell, but line 4 takes it 1 mm clear of the wood.
  expect_report(
    "G0 X-12 Y0.5\nZ-7\nG1 X-2.5\nX-1.5 Z-5\nX0.5",
    [
      "line 3, tool 1: excessive bite at X-3.5 Y0.5 Z-7: up to 4 mm deep, and the limit is 3 mm",
      "line 5, tool 1: excessive bite at X-0.5 Y0.5 Z-5: up to 5 mm deep, and the limit is 3 mm",
      "2 problems in 5 moves.",
    ],
    "--board 1x1x18 --hold 0,0,1x1 --cell 1 --tool 1,v90,20,3",
  )
}
