// The units and the zero that a finding is given in.
import server/scenarios
import ../main { expect_report, fine_shop, shop }

test "positions are given in the program's own units, from its own zero" with scenarios {
  expect_report(
    "G20 G0 Z0.5\nX-2",
    ["line 2: clamp strike at X-1.4567 Y0 Z0.5: the cutter hits clamp 1", "1 problem in 2 moves."],
    "{shop} --origin 50,30 --z-zero bed",
  )
}

test "every kind of finding is given in its own line's units" with scenarios {
  expect_report(
    "G20 G0 Z-0.1\nG1 Z-0.5\nZ-0.2\nY-2\nY3\nZ-0.4\nY-2\nG21 G0 Z5\nX-10 Y0\nZ-2",
    [
      "line 1: fast travel through wood at X0 Y0 Z0: up to 0.1 in deep",
      "line 2: excessive bite at X0 Y0 Z-0.35: up to 0.3 in deep, and the limit is 0.25 in",
      "line 2: cut into the bed at X0 Y0 Z-0.45: 0.1 in below the board, and the limit is 0.05 in",
      "line 7: piece cut loose at X0 Y-0.878 Z-0.4: the wood from X0.122 Y-1 to X2.9961 Y2.002 is free while work goes on until line 10",
      "line 10: fast travel through wood at X-10 Y0 Z0: up to 2 mm deep",
      "5 problems in 10 moves.",
    ],
    "--board 4x3x0.4in --cutter 0.25in --hold 0,0,9x9 --origin 1,1in --max-bite 0.25in --max-overcut 0.05in",
  )
}

test "a clamp's height is measured from the board's top, wherever Z0 is" with scenarios {
  expect_report(
    "G0 Z15\nX-45\nZ30\n",
    ["line 2: clamp strike at X-37.001 Y0 Z15: the cutter hits clamp 1", "1 problem in 3 moves."],
    "{fine_shop} --origin 50,30 --z-zero bed",
  )
}
