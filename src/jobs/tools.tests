// Tool changes and length offsets.
import server/scenarios
import ../gcode { offset_changed }
import ../main { expect_refusal, expect_report, fine_shop, large_board, large_shop }

const two_flats = "{large_board} --tool 1,flat,6 --tool 2,flat,25"
const flat_and_ball = "{large_board} --tool 1,flat,6 --tool 2,ball,3"

test "with --tool, a finding names its tool, and a bite gives that tool's limit" with scenarios {
  expect_report(
    "G0 X50 Y50\nG1 Z-3",
    [
      "line 2, tool 7: excessive bite at X50 Y50 Z-2: up to 3 mm deep, and the limit is 2 mm",
      "1 problem in 2 moves.",
    ],
    "{large_board} --tool 7,flat,6,2 --tool 1,flat,3",
  )
  expect_refusal(
    "G0 X1",
    "give --cutter or --tool, but not both",
    each(large_board, "{large_shop} --tool 1,flat,6"),
  )
}

test "a later tool is judged against the wood that an earlier one left" with scenarios {
  expect_report(
    "G0 X50 Y50\nG1 Z-6\nX80\nG0 Z30\nT2 M6 X60\nZ-6\nG1 Z-8\nX90\nG0 Z30\nT1 M6\nX85\nZ-7",
    [
      "line 8, tool 2: excessive bite at X81.63 Y50 Z-8: up to 8 mm deep, and the limit is 3 mm",
      "line 12, tool 1: fast travel through wood at X85 Y50 Z0: up to 7 mm deep",
      "2 problems in 11 moves.",
    ],
    "{large_board} --tool 1,flat,6 --tool 2,flat,3",
  )
}

test "a program is refused if it's unclear which tool is cutting" with scenarios {
  cut = "G0 X50 Y50\nG1 Z-3\nG0 Z30\n"
  expect_refusal(
    "T1 M6\n{cut}T3 M6\nG1 Z-4\n",
    "line 5: T3 isn't listed with --tool",
    flat_and_ball,
  )
  expect_refusal("{cut}M6\nT2\n", "line 4: M6 needs a T on or before its line", two_flats)
  expect_refusal(
    "T1 M6\n{cut}T2\nG0 X70\nG1 Z-2\nG0 Z30\n",
    "line 7: T has chosen another tool, so a feed move needs M6 first",
    flat_and_ball,
  )
}

test "a new tool has to stand clear of the clamps and the uncut board" with scenarios {
  overlap = "line 4: the new tool would overlap a clamp or the uncut board"
  expect_refusal("G0 X20 Y50\nG1 Z-3\nG0 Z5\nT2 M6\nG0 Z30\n", overlap, two_flats)
  for place in ["X27.499 Z14.999", "X50 Z-0.001", "X212.499 Z-5"] {
    expect_refusal("G0 Y50\nG1 {place}\nT2\nM6 G0 Z30", overlap, two_flats)
  }

  for place in ["X27.5 Z14.999", "X20 Z15", "X50 Z0", "X212.5 Z-5"] {
    expect_report(
      "G0 Y50\n{place.replace(" ", "\n")}\nT2 M6",
      ["No problems in 3 moves."],
      two_flats,
    )
  }

  // Loading the loaded tool changes nothing, and a narrower one is refused even in a wider hole.
  expect_report("G0 X50 Y50\nG1 Z-3\nT1 M6\nX60", ["No problems in 3 moves."], two_flats)
  expect_refusal("T2 M6\nG0 X50 Y50\nG1 Z-3\nT1 M6", overlap, two_flats)
}

test "after a change, a height needs the new tool's own length offset" with scenarios {
  expect_report(
    "G21 G90\nT1 M6\nG0 X50 Y50\nG43 H1 Z5\nG1 Z-6 F600\nX80\nG0 Z30\n"
      + "T2 M6\nG0 X55 Y50\nG43 H2 Z-5.5\nG1 Z-8\nX75\nG0 Z30\nM30\n",
    ["No problems in 10 moves."],
    "{large_board} --tool 1,flat,6 --tool 2,flat,3",
  )
  expect_refusal(
    "T1 M6\nG0 X50 Y50\nG43 H1 Z5\nG1 Z-3\nG0 Z30\nT2 M6\nG0 X70\nG43 H1 Z5\nG1 Z-2\nG0 Z30\n",
    "line 8: a height needs the loaded tool's own G43, given since it was loaded",
    flat_and_ball,
  )
}

test "a first feed under another tool's length offset is refused, even if it names no height"
    with scenarios {
  options = "--board 200x120x12 --hold 0,0,10x10 --tool 1,flat,6 --tool 2,flat,6"
  program = "T1 M6\nG43 H2\nG0 X-10 Y50\nZ-3\nG1 X210\nG91 G28 Z0\n"
  own_offset = "needs the loaded tool's own G43, given since it was loaded"
  expect_refusal(program, "line 5: the first feed move {own_offset}", options)
  expect_refusal(program.replace("Z-3", "G1 Z-3"), "line 4: a height {own_offset}", options)
  expect_report(program.replace("H2", "H1"), ["No problems in 4 moves."], options)
}

test "a depth that's set under another length offset before the first feed is followed"
    with scenarios {
  expect_report(
    "G0 X-10 Y90\nG43 H2\nG0 Z-3\nG43 H1\nG1 X210\n",
    ["No problems in 3 moves."],
    each(large_shop, two_flats),
  )
}

test "with --cutter, a second tool is refused, and so is a height under a second offset"
    with scenarios {
  expect_refusal(
    "T1 M6\nG0 X50 Y30\nG1 Z-2\nG0 Z30\nT2 M6\nG1 Z-3\n",
    "line 5: a second tool isn't supported: check each tool's program by itself",
    fine_shop,
  )
  expect_refusal("G43 H1\nG0 X50 Y30\nG1 Z-2\nG49\nG0 Z30\n", "line 5: {offset_changed}", fine_shop)
}
