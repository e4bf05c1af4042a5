// Clamp strikes, cuts into the bed, and fast travel through wood.
import server/scenarios
import ../main { expect_report, fine_shop, shop }

test "the cutter's side hits a clamp in the middle of a move" with scenarios {
  expect_report("G0 X12 Z5\nY60\nX13\nY0\nZ12\nX0\nY60", [
    "line 2: clamp strike at X12 Y17.764 Z5: the cutter hits clamp 1",
    "1 problem in 7 moves.",
  ])
}

test "an arc hits a clamp that its ends and its chord both miss" with scenarios {
  expect_report("G0 X30 Y10 Z5\nG3 Y50 J20\nG0 Y10\nG2 Y50 J20", [
    "line 4: clamp strike at X12.964 Y19.524 Z5: the cutter hits clamp 1",
    "1 problem in 4 moves.",
  ])
}

test "each clamp is named, and a lift off one isn't a second strike" with scenarios {
  expect_report(
    "G0 X50 Y30 Z5\nX0\nZ30",
    [
      "line 2: clamp strike at X12.999 Y30 Z5: the cutter hits clamp 1",
      "line 2: clamp strike at X37.999 Y30 Z5: the cutter hits clamp 2",
      "2 problems in 3 moves.",
    ],
    "{shop} --clamp 30,28,5x5x6",
  )
}

test "going home can hit a clamp" with scenarios {
  expect_report(
    "G0 X50 Y30\nZ5\nG91 G28 X0\n",
    ["line 3: clamp strike at X12.999 Y30 Z5: the cutter hits clamp 1", "1 problem in 3 moves."],
    fine_shop,
  )
}

test "the cutter may only go a little below the board" with scenarios {
  expect_report("G0 X50 Y30\nG1 Z-6\nZ-11\nZ-12.5\nZ5", [
    "line 4: cut into the bed at X50 Y30 Z-11.001: 2.5 mm below the board, and the limit is 1 mm",
    "1 problem in 5 moves.",
  ])
}

test "fast travel is fine in a groove, and not through wood" with scenarios {
  expect_report("G0 X30 Y30\nZ0\nG1 Z-4\nX60\nG0 X30\nX80\nZ5", [
    "line 6: fast travel through wood at X60.023 Y30 Z-4: up to 4 mm deep",
    "1 problem in 7 moves.",
  ])
}

test "fast travel counts the cutter's side, a plunge, and a slanting retreat" with scenarios {
  expect_report("G0 X-10 Y-2.7\nZ-1\nX110\nZ5\nX50 Y30\nZ-0.001\nG1 Z-3\nG0 X70 Z5", [
    "line 3: fast travel through wood at X-0.295 Y-2.7 Z-1: up to 1 mm deep",
    "line 6: fast travel through wood at X50 Y30 Z0: up to 0.001 mm deep",
    "line 8: fast travel through wood at X50.023 Y30 Z-2.991: up to 2.991 mm deep",
    "3 problems in 8 moves.",
  ])
}

test "fast travel is fine in the dip that an upright arc cut" with scenarios {
  expect_report(
    "G0 X30 Y30\nZ0\nG18 G2 X42 I6\nG0 Z5\nX36\nZ-5.9\nZ30\n",
    ["No problems in 7 moves."],
    fine_shop,
  )
}
