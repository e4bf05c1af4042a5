// How --brief gathers a problem's repeats.
import server/scenarios { run_command }
import ../main { expect_report, large_shop, with_dryrun }
import ./approaches { v_plaque }

test "--brief gathers repeats, and shows the deepest" with scenarios {
  program = "G0 X50 Y50\nG1 Z-4\nX60\nX70 Z-5.5\nZ-3.5\nX80\nG0 Z30\n"
  expect_report(
    program,
    [
      "lines 2 to 6: excessive bite at X50 Y50 Z-3: up to 5.5 mm deep, and the limit is 3 mm (4 times)",
      "4 problems in 7 moves.",
    ],
    "{large_shop} --max-bite 3 --brief",
  )
  expect_report(
    program,
    [
      "line 2: excessive bite at X50 Y50 Z-3: up to 4 mm deep, and the limit is 3 mm",
      "line 3: excessive bite at X50.005 Y50 Z-4: up to 4 mm deep, and the limit is 3 mm",
      "line 4: excessive bite at X60.005 Y50 Z-4.001: up to 5.5 mm deep, and the limit is 3 mm",
      "line 6: excessive bite at X70.005 Y50 Z-3.5: up to 3.5 mm deep, and the limit is 3 mm",
      "4 problems in 7 moves.",
    ],
    "{large_shop} --max-bite 3",
  )
}

test "a run ends after 10 lines, and blank lines and comments count" with scenarios {
  (rest, blank) = ("(rest)\n", "\n")
  expect_report(
    "G0 X50 Y50\nG1 Z-4\n{rest.repeat(4)}{blank.repeat(5)}X60\n{blank.repeat(9)}X70\n"
      + "{rest.repeat(10)}X80\nG0 Z30\n",
    [
      "lines 2 to 22: excessive bite at X50 Y50 Z-3: up to 4 mm deep, and the limit is 3 mm (3 times)",
      "line 33: excessive bite at X70.005 Y50 Z-4: up to 4 mm deep, and the limit is 3 mm",
      "4 problems in 6 moves.",
    ],
    "{large_shop} --max-bite 3 --brief",
  )
}

test "runs of different kinds overlap, and each is printed where it begins" with scenarios {
  expect_report(
    "G0 X50 Y50\nG1 Z-19.5\nX60\nG0 X70\nG1 Z-20\nX80\nG0 Z30\n",
    [
      "lines 2 to 6: excessive bite at X50 Y50 Z-10: up to 18 mm deep, and the limit is 10 mm (3 times)",
      "lines 2 to 6: cut into the bed at X50 Y50 Z-19.001: 2 mm below the board, and the limit is 1 mm (5 times)",
      "line 4: fast travel through wood at X60.005 Y50 Z-19.5: up to 18 mm deep",
      "9 problems in 7 moves.",
    ],
    "{large_shop} --max-bite 10 --brief",
  )
}

test "each tool has runs of its own" with scenarios {
  expect_report(
    "G0 X-12 Y20.5\nZ-5\nG1 X-2.5\nX-0.5\nX1.5\nG0 Z30\nT2 M6\nG0 X50.5\nG1 Z-4\nX60.5\nG0 Z30\n",
    [
      "lines 4 to 5, tool 1: excessive bite at X-1.5 Y20.5 Z-5: up to 5 mm deep, and the limit is 3 mm (2 times)",
      "lines 9 to 10, tool 2: excessive bite at X50.5 Y20.5 Z-3: up to 4 mm deep, and the limit is 3 mm (2 times)",
      "4 problems in 10 moves.",
    ],
    "{v_plaque} --tool 2,flat,6,3 --brief",
  )
}

test "a run's depth is in the units of its first line" with scenarios {
  expect_report(
    "G20 G0 X2 Y2\nZ-0.1\nG21 Z30\nX100\nZ-5.08\nZ30\n",
    [
      "lines 2 to 5: fast travel through wood at X2 Y2 Z0: up to 0.2 in deep (2 times)",
      "2 problems in 6 moves.",
    ],
    "{large_shop} --brief",
  )
}

test "a depth that's changed to inches is rounded up, and one that was in inches isn't"
    with scenarios {
  // Each second plunge is 3 mm deep, which is 0.11811 in.
  (plunge, depth) = each(("G21 Z-3", "0.1182"), ("Z-0.11811", "0.1181"))
  expect_report(
    "G20 G0 X2 Y2\nZ-0.1\nZ1\nX4\n{plunge}\n",
    [
      "lines 2 to 5: fast travel through wood at X2 Y2 Z0: up to {depth} in deep (2 times)",
      "2 problems in 5 moves.",
    ],
    "{large_shop} --brief",
  )
}

test "strikes on one clamp are gathered, and don't hide another clamp" with scenarios {
  program = "G0 X40 Y50\nZ5\nX10\nY45\nX40\nZ30\n"
  first = "lines 3 to 5: clamp strike at X17.999 Y50 Z5: the cutter hits clamp 1 (3 times)"
  expect_report(program, [first, "3 problems in 6 moves."], "{large_shop} --brief")
  expect_report(
    program,
    [
      first,
      "line 5: clamp strike at X27.001 Y45 Z5: the cutter hits clamp 2",
      "4 problems in 6 moves.",
    ],
    "{large_shop} --clamp 30,40,5x5x15 --brief",
  )
}

test "a line that carries on one clamp's run can begin another's" with scenarios {
  expect_report(
    "G0 X100 Y50\nZ5\nX10\nX190\nZ30\n",
    [
      "lines 3 to 4: clamp strike at X17.999 Y50 Z5: the cutter hits clamp 1 (2 times)",
      "line 4: clamp strike at X182.001 Y50 Z5: the cutter hits clamp 2",
      "3 problems in 5 moves.",
    ],
    "{large_shop} --clamp 185,40,25x20x15 --brief",
  )
}

const thin_shop = "--board 100x60x6 --hold 0,40,20x20 --cutter 6"

test "a brief report prints notes, and each long piece, as the full one does" with scenarios {
  expect_report(
    "G0 X-10 Y10\nG1 Z-6\nX110\nG0 Z30\n",
    [
      "line 3: note at X97 Y10 Z-6: the last cut frees the wood from X0 Y0 to X100 Y7",
      "No problems in 4 moves.",
    ],
    "{thin_shop} --brief",
  )

  // This frees two long strips and a speck, and its last cut frees a third strip.
  program = "G0 X110 Y10\nG1 Z-6\nX-10\nY20\nX110\nX103 Y52.4\nX92.4 Y63\nX110\nY30\nX-10\n"
  with_dryrun(() => {
    full = run_command(thin_shop, input: program)
    expect full.stdout.count("piece cut loose") == 2 and full.stdout.count("note") == 2
    expect run_command("{thin_shop} --brief", input: program) == full
  })
}

test "small pieces are gathered, even on one line" with scenarios {
  // Three notches leave two teeth along the front edge, and line 15 cuts both of them off.
  notches = [30, 45, 60].map(x => "G0 X{x} Y-5\nG1 Z-6\nY10\nG0 Z5\n").join("")
  expect_report(
    notches + "X30\nG1 Z-6\nX60\nY30\n",
    [
      "lines 15 to 15: piece cut loose at X39 Y10 Z-6: the wood from X33 Y0 to X42 Y7 is free while work goes on until line 16 (2 times)",
      "2 problems in 16 moves.",
    ],
    "{thin_shop} --brief",
  )
}

test "a long run's count has commas" with scenarios {
  expect_report(
    "G0 X10 Y10\nG1 Z-4\nG91\n" + "X0.1\n".repeat(1864),
    [
      "lines 2 to 1867: excessive bite at X10 Y10 Z-3: up to 4 mm deep, and the limit is 3 mm (1,865 times)",
      "1,865 problems in 1,866 moves.",
    ],
    "--board 200x20x18 --hold 0,0,9x9 --cutter 6 --cell 0.1 --max-bite 3 --brief",
  )
}

// Microns along the board, or up from its top.
type Along = Int where -5000 <= it <= 45_000
type Rise = Int where -8000 <= it <= 3000
type Blanks = Int where 0 <= it <= 11
data Drawn { x: Along, y: Along, z: Rise, is_rapid: Bool, is_in_inches: Bool, blanks: Blanks }
type Drawing = List<Drawn> where 1 <= it.size <= 12

fn Drawn.gcode(self) -> Text {
  scale = if @is_in_inches { 25_400.0 } else { 1000.0 }
  [x, y, z] = [@x, @y, @z].map(it => (F64(it) / scale).to_fixed(5)) else panic("three axes")
  "\n".repeat(@blanks) + "G{21 - Int(@is_in_inches)} G{Int(not @is_rapid)} X{x} Y{y} Z{z}\n"
}

// A line of a report, as it's read back. `depth` is in hundredths of a micron, or 0 if it has none.
data Printed { first: Int, last: Int, kind: Text, depth: Int, is_in_inches: Bool, count: Int }

fn printed_in(report: Str) -> List<Printed> {
  report.lines().filter_map(line => {
    (head, some(rest)) = line.cut_text(": ") else return none
    numbers = head.words().filter_map(word => word.to_int())
    details = rest.cut_text(": ").1 else panic("every finding has details")
    words = details.trim_prefix("up to ").words().list()
    is_in_inches = words[1] == "in"
    depth = (words[0].to_float() else 0.0) * if is_in_inches { 2_540_000.0 } else { 100_000.0 }
    times = details.cut('(').1 else "1 times)"
    Printed {
      first: numbers[0],
      last: numbers[numbers.size - 1],
      kind: rest.cut_text(" at ").0,
      depth: depth.round().to_int() else panic("a finite depth"),
      is_in_inches,
      count: times.trim_suffix(" times)").to_int() else panic("a count"),
    }
  })
}

test "a brief report has the full one's verdict, and hides no problem or depth" (drawing: Drawing)
    with scenarios {
  program = drawing.map(it => it.gcode()).join("")
  options = "--board 40x40x6 --cutter 6 --max-bite 2 --cell 1 --clamp -5,15,10x10x2"
  with_dryrun(() => {
    full = run_command(options, input: program)
    brief = run_command("{options} --brief", input: program)
    expect full.exit_code <= 1 and brief.exit_code == full.exit_code
    expect brief.stdout.lines().last() == full.stdout.lines().last()

    (problems, runs) = (printed_in(full.stdout), printed_in(brief.stdout))
    expect runs.sum(run => run.count) == problems.size
    for run in runs.filter(run => run.depth > 0) {
      members = problems.filter(it => it.kind == run.kind and run.first <= it.first <= run.last)
      expect members.size == run.count
      for problem in members {
        // Millimeters give the exact depth, which a line in inches rounds by up to 0.00005 in.
        rounding = if problem.is_in_inches and not run.is_in_inches { 127 } else { 0 }
        expect run.depth >= problem.depth - rounding
      }
    }
  })
}
