// Which programs are followed, and which are refused.
import server/scenarios
import ../gcode { from_a_guess }
import ../main { expect_refusal, expect_report, fine_shop, large_board, large_shop }

test "the lines that CAM programs put around each operation are followed" with scenarios {
  program = """
    %
    O1001 (SLOT)
    N10 G90 G94 G17 G49 G40 G80
    G21
    G28 G91 Z0.
    G90
    T1 M06
    S12000 M03
    G54
    G00 X50. Y30.
    G43 Z15. H01
    G01 Z-2. F300.
    X80.
    G00 Z15.
    G28 G91 Z0.
    G90 G49
    T1 M06
    G43 Z15. H01
    G01 Z-4.
    X50.
    G00 Z15.
    G28 G91 Z0.
    G90 G49
    G28 G91 X0. Y0.
    M30
    %
    """

  expect_report(program, ["No problems in 13 moves."])
}

test "a move after the program's end is refused" with scenarios {
  expect_refusal(
    "G0 X50 Y50\nG1 Z-3\nX80\nG0 Z30\nM30\nG0 X10 Y50 Z-5\n",
    "line 6: the move comes after the program's end (M2 or M30)",
    large_shop,
  )
}

test "a move beside the end is followed, and lines that move nothing may come after it"
    with scenarios {
  expect_report(
    "G0 X50 Y50\nG1 Z-3\nX80\nG0 Z30 M2\nM5\n(end)\n\nG90 G21\nM30\n%\n",
    ["No problems in 4 moves."],
    large_shop,
  )
}

test "an arc that a machine may round into a full circle is refused" with scenarios {
  // The circle would cut through this clamp.
  options = "--board 200x120x18 --cutter 6 --clamp 185,40,25x20x15"
  expect_report(
    "G0 X50 Y50\nG1 Z-3\nG3 X50 Y49.999 I70 J0\nG0 Z30\n",
    ["No problems in 4 moves."],
    options,
  )
  expect_refusal(
    "G0 X50 Y50\nG1 Z-3\nG3 X50 Y49.9996 I70 J0\nG0 Z30\n",
    "line 3: the arc's ends are so close that it may be cut as a full circle",
    options,
  )
}

test "a relative plunge is refused while the tip's height is only a guess" with scenarios {
  expect_refusal(
    "G91 G0 X50 Y10\nG1 Z-20\nX50\n",
    "line 2: {from_a_guess}, or give --start",
    large_shop,
  )
  expect_refusal(
    "G91 G1 Z-2\nX50\nG28 Z0\nG1 Z-12\n",
    "line 4: {from_a_guess}",
    "{large_shop} --start 0,0,0",
  )
  expect_refusal(
    "T1 M6\nG0 G43 H1 Z30\nG0 X50 Y50\nG1 Z-1\nG0 Z30\nT2 M6\nG91 G1 Z-32\n",
    "line 7: {from_a_guess}",
    "{large_board} --tool 1,flat,6 --tool 2,flat,6",
  )
}

test "so is a G28 that goes down on its way home" with scenarios {
  expect_refusal("G0 X50 Y30\nG91 G28 Z-20\n", "line 2: {from_a_guess}, or give --start", fine_shop)
}

test "a relative plunge is followed once a height has been named" with scenarios {
  expect_report(
    "G91 G28 Z0\nG0 X50 Y10 Z5\nG90 Z5\nG91 G1 Z-7\nX20\nG0 Z30\nG28 Z0\n",
    ["No problems in 7 moves."],
    large_shop,
  )
}

test "a job with more moments than can be counted is refused" with scenarios {
  // Each pass takes the next row of one-micron cells, on a journey of 198 m.
  passes = List.filled_by(
    30,
    row => "Y0.{row.zero_pad(3)}\nX{if row % 2 == 0 { 99000 } else { -99000 }}\n",
  )
  expect_refusal(
    "G0 X-99000\nG1 Z-1\n" + passes.join(""),
    "line 46: the program is too long for such small cells: give a larger --cell",
    "--board 0.1x0.1x1 --cutter 0.002 --hold 0,0,1x1",
  )
}
