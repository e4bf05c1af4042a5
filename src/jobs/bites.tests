// A flat cutter's bites, and the slivers that don't count.
import server/scenarios { run_command }
import ../main { expect_report, large_board, shop, with_dryrun }

test "a bite is judged against the wood that's left" with scenarios {
  expect_report(
    "G0 X30 Y30\nG1 Z-3\nX60\nZ-6\nX30\nZ-9\nX70",
    [
      "line 7: excessive bite at X60.023 Y30 Z-9: up to 9 mm deep, and the limit is 3 mm",
      "1 problem in 7 moves.",
    ],
    "{shop} --max-bite 3",
  )
}

test "a ramp is reported where it gets too deep, and so is a plunge" with scenarios {
  expect_report(
    "G0 X30 Y30 Z0\nG1 X80 Z-5\nG0 Z5\nY50\nG1 Z-3.01",
    [
      "line 2: excessive bite at X60 Y30 Z-3: up to 5 mm deep, and the limit is 3 mm",
      "line 5: excessive bite at X80 Y50 Z-3: up to 3.01 mm deep, and the limit is 3 mm",
      "2 problems in 5 moves.",
    ],
    "{shop} --max-bite 3",
  )
}

test "a plunge is judged a line at a time, even with no lift between them" with scenarios {
  expect_report("G0 X50 Y30\nG1 Z-3\nZ-6\nZ-9", ["No problems in 4 moves."], "{shop} --max-bite 3")
}

test "an arc is reported where it first takes too much, with its deepest bite" with scenarios {
  // Half a turn of a helix sinks from 2 mm to 8 mm, so its later chords are the deeper ones.
  expect_report(
    "G0 X30 Y30\nG1 Z-2\nG2 X70 Z-8 I20",
    [
      "line 3: excessive bite at X32.682 Y40.003 Z-3.001: up to 8 mm deep, and the limit is 3 mm",
      "1 problem in 3 moves.",
    ],
    "{shop} --max-bite 3",
  )
}

test "a bite may be 0.005 mm over the limit, and no more" with scenarios {
  expect_report("G0 X50 Y30\nG1 Z-6.005", ["No problems in 2 moves."])
  expect_report("G0 X50 Y30\nG1 Z-6.006", [
    "line 2: excessive bite at X50 Y30 Z-6: up to 6.006 mm deep, and the limit is 6 mm",
    "1 problem in 2 moves.",
  ])
}

test "the bed isn't wood, so it adds nothing to a bite" with scenarios {
  expect_report("G0 X50 Y30\nG1 Z-4\nZ-11", ["No problems in 3 moves."])
}

test "passes at the limit around one circle are safe, however each is split up" with scenarios {
  var program = "G0 X80 Y30\n"
  for pass in 1..=3 {
    program += "G1 Z-{3 * pass}\n"
    arcs = [1, 7, 11][pass - 1]
    var (x, y) = (80.0, 30.0)
    for arc in 1..=arcs {
      angle = (360.0 * F64(arc) / F64(arcs)).to_radians()
      (i, j) = (55.0 - x, 30.0 - y)
      (x, y) = ((55.0 + 25.0 * angle.cos()).round_to(3), (30.0 + 25.0 * angle.sin()).round_to(3))
      program += "G3 X{x} Y{y} I{i.to_fixed(3)} J{j.to_fixed(3)}\n"
    }
  }

  expect_report(
    program,
    ["No problems in 23 moves."],
    "--board 100x60x10 --cutter 6 --hold 0,0,9x9 --max-bite 3",
  )
}

test "a helix is judged against the floor that its last turn left" with scenarios {
  helix = "G0 X56 Y30 Z0\nG3 I-6 Z-3\nI-6 Z-6\nI-6 Z-9\nI-6"
  expect_report(helix, ["No problems in 5 moves."], "{shop} --max-bite 3")
  with_dryrun(() => {
    expect run_command("{shop} --max-bite 2.9", input: helix).stdout
      .starts_with("line 3: excessive bite")
  })
}

test "a helix that's written as straight lines is safe, wherever its corners fall" with scenarios {
  // It sinks 2 mm a turn. Each line is within 0.01 mm of the curve, as CAM programs write them.
  var program = "G0 X52.1 Y30 Z0\nG1\n"
  for corner in 1..=130 {
    turns = F64(corner) / 32.7
    angle = (360.0 * turns).to_radians()
    (x, y) = (50.1 + 2.0 * angle.cos(), 30.0 + 2.0 * angle.sin())
    program += "X{x.to_fixed(3)} Y{y.to_fixed(3)} Z-{(2.0 * turns).to_fixed(3)}\n"
  }

  expect_report(
    program,
    ["No problems in 131 moves."],
    "--board 100x60x10 --cutter 6 --hold 0,0,9x9 --max-bite 3",
  )
}

test "a sliver of up to 0.025 mm isn't a bite, unless it's taken at speed" with scenarios {
  // The first row of cells has its centers at Y0.25.
  expect_report("G0 X-10 Y-2.725\nZ-9\nG1 X110", ["No problems in 3 moves."])
  with_dryrun(() => {
    expect run_command(shop, input: "G0 X-10 Y-2.724\nZ-9\nG1 X110").stdout
      .starts_with("line 3: excessive bite")
    expect run_command(shop, input: "G0 X-10 Y-2.749\nZ-9\nX110").stdout
      .starts_with("line 3: fast travel")
  })
}

test "a sliver off the end of a groove isn't a bite either" with scenarios {
  // A cell's center is 3.01 mm past the end of the first two passes.
  passes = "G0 X30 Y30.25\nG1 Z-3\nX60.24\nZ-6\nX30\nZ-9\n"
  expect_report(passes + "X60.275", ["No problems in 7 moves."], "{shop} --max-bite 3")
  with_dryrun(() => {
    expect run_command("{shop} --max-bite 3", input: passes + "X60.276").stdout
      .starts_with("line 7: excessive bite")
  })
}

test "a fine cutter's sliver is a twentieth of its width" with scenarios {
  // The first row of cells has its centers at Y0.0125, which is rounded down.
  fine = "--board 2x2x10 --cutter 0.2 --hold 0,1,1x1"
  with_dryrun(() => {
    expect run_command(fine, input: "G0 X-1 Y-0.078\nZ-9\nG1 X3").exit_code == 0
    expect run_command(fine, input: "G0 X-1 Y-0.077\nZ-9\nG1 X3").exit_code == 1
  })
}

test "tiny moves can't creep through deep wood" with scenarios {
  with_dryrun(() => {
    program = "G0 X104 Y30\nZ-9\nG91 G1\n" + "X-0.01\n".repeat(200)
    expect run_command(shop, input: program).stdout.contains("excessive bite")
  })
}

test "a sliver that one tool took doesn't count against the next" with scenarios {
  // The first row of cells has its centers at Y0.125. Tool 1 shaves it, and tool 2 is wider.
  shave = "G0 X50.125 Y-2.87\nG1 Z-9\nG0 Z1\n"
  options = "{large_board} --tool 1,flat,6,3 --tool 2,flat,6.1,3"
  expect_report(shave + "T2 M6 G1 Z-3\nZ-6\nZ-9", ["No problems in 6 moves."], options)
  with_dryrun(() => {
    expect run_command(options, input: shave + "T1 M6 Y-2.82\nG1 Z-3\nZ-6").stdout
      .starts_with("line 6, tool 1: excessive bite")
  })
}
