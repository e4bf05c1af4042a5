// The wood that a ball or a V cuts.
import server/scenarios { run_command }
import ../main { expect_report, large_board, with_dryrun }
import ../path { Angle }
import ../setup { ball_or_v }

test "a V's bite goes by its point, and its clamp strike by its full width" with scenarios {
  expect_report(
    "G0 X50.125 Y50.125\nG1 Z-5\nG0 Z30\nT2\nM6 G0 X80.125\nG1 Z-3\nG0 Z14\nX20\nZ30\n",
    [
      "line 2, tool 7: excessive bite at X50.125 Y50.125 Z-4: up to 5 mm deep, and the limit is 4 mm",
      "line 6, tool 2: excessive bite at X80.125 Y50.125 Z-2.54: up to 3 mm deep, and the limit is 2.54 mm",
      "line 8, tool 2: clamp strike at X27.699 Y50.125 Z14: the cutter hits clamp 1",
      "3 problems in 8 moves.",
    ],
    "{large_board} --max-bite 4 --tool 7,flat,6 --tool 2,v90,1,0.1in",
  )
}

test "a flat cutter meets the sloping walls that a ball and a V left" with scenarios {
  expect_report(
    "G0 X50.5 Y30.5\nG1 Z-5\nY70.5\nG0 Z30\nT2 M6\nG0 X100.5\nG1 Z-4\nY30.5\nG0 Z30\n"
      + "T3 M6\nG0 Y50.5\nZ-3.5\nZ30\nX50.5\nZ-3.5\nZ30\n",
    [
      "line 12, tool 3: fast travel through wood at X100.5 Y50.5 Z-3: up to 0.5 mm deep",
      "line 15, tool 3: fast travel through wood at X50.5 Y50.5 Z-2: up to 1.5 mm deep",
      "2 problems in 14 moves.",
    ],
    "{large_board} --cell 1 --tool 1,v90,12 --tool 2,ball,10 --tool 3,flat,6.2",
  )
}

test "a ball or a V may go back along its own ramp at speed, and hits the bed with its tip"
    with scenarios {
  expect_report(
    "G0 X50 Y50 Z0\nG1 X90 Y70 Z-4\nG0 X60 Y55 Z-1\nZ5\nX-20 Y0\nZ-19.5",
    [
      "line 6, tool 1: cut into the bed at X-20 Y0 Z-19.001: 1.5 mm below the board, and the limit is 1 mm",
      "1 problem in 6 moves.",
    ],
    "{large_board} --tool 1,{each("ball", "v30", "v90", "v170")},8",
  )
}

test "a point that's through the board takes the cells beside its path" with scenarios {
  options = "--board 100x60x6 --hold 0,40,20x20 --cell 1 --tool 1,v90,12 --tool 2,flat,6"
  program = "G0 X-10 Y10\nG1 Z-6\nX110\nG0 Z30\nT2 M6\nG0 X50 Y40\nG1 Z-2\nG0 Z30\n"
  goes_on = "is free while work goes on until line 7"
  for (y, back) in [("10", 9), ("10.5", 10), ("10.499", 9)] {
    expect_report(
      program.replace("Y10", "Y{y}"),
      [
        "line 3, tool 1: piece cut loose at X99 Y{y} Z-6: the wood from X0 Y0 to X100 Y{back} {goes_on}",
        "1 problem in 7 moves.",
      ],
      options,
    )
  }

  expect_report(program.replace("Z-6", "Z-5.999"), ["No problems in 7 moves."], options)
}

// In microns.
type Edge = Int where 3000 <= it <= 7000
type Below = Int where 0 <= it <= 20

// In tenths of a millimeter.
type FineTenths = Int where 2 <= it <= 10

test "a cut right across the board parts it, however fine the point" (
  ends: [(Edge, Below); 2],
  angle: Angle?,
  is_curved: Bool,
  tenths: FineTenths,
) with scenarios {
  [start, end] = ends.map(((y, below)) => "Y{F64(y) / 1000.0} Z-{F64(3000 + below) / 1000.0}")
    else panic("a cut has two ends")
  shape = ball_or_v(angle)
  cell_size = F64(tenths) / 10.0
  with_dryrun(() => {
    run = run_command(
      "--board 27x12x3 --hold 0,11,27x1 --cell {cell_size} --tool 1,{shape},2,3",
      input: "G0 X-1\n{start}\n{if is_curved { "G2 R90" } else { "G1" }} X28 {end}\nG0 Z5\nG1 Y11 Z-1 X9",
    )

    expect run.stdout.starts_with("line 3, tool 1: piece cut loose")
      and run.stdout.contains("the wood from X0 Y0")
  })
}
