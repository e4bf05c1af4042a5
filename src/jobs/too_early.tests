// Whether a piece is freed too early, or by the job's last cut.
import server/scenarios { run_command }
import ../main { expect_report, large_shop, with_dryrun }
import ./loose_wood { bold, outline, pocket }

test "a piece that's freed before other work is a problem" with scenarios {
  expect_report(
    outline + pocket,
    [
      "line 6: piece cut loose at X40 Y16 Z-10: the wood from X43 Y13 to X77 Y47 is free while work goes on until line 9",
      "1 problem in 10 moves.",
    ],
    bold,
  )
}

test "a piece that's freed by the last cut only gets a note" with scenarios {
  expect_report(
    pocket + outline.replace("G0 X40", "X40") + "G1 Z5\nG0 X90",
    [
      "line 10: note at X40 Y16 Z-10: the last cut frees the wood from X43 Y13 to X77 Y47",
      "No problems in 12 moves.",
    ],
    bold,
  )
}

test "the last cut may run on for two widths, and no further" with scenarios {
  // The piece is freed at Y16, so it's two widths from there to X46.
  with_dryrun(() => {
    expect run_command(bold, input: outline + "X46").exit_code == 0
    expect run_command(bold, input: outline + "X46.001").exit_code == 1
    expect run_command(bold, input: outline + "X47").exit_code == 1
    expect run_command(bold, input: outline + "Z1\nZ-1").exit_code == 1
    expect run_command(bold, input: outline + "Z0\nZ-1").exit_code == 1
    expect run_command(bold, input: outline + "Z-0.001\nZ-1").exit_code == 0
  })
}

test "a fast move along an old groove is more work" with scenarios {
  expect_report(
    outline + "G0 X80",
    [
      "line 6: piece cut loose at X40 Y16 Z-10: the wood from X43 Y13 to X77 Y47 is free while work goes on until line 7",
      "1 problem in 7 moves.",
    ],
    bold,
  )
}

test "a line that frees a piece and cuts on is more work, as it would be in two lines"
    with scenarios {
  // Two rips leave strips that are joined at the left, and one crosscut frees them in turn.
  rips = "G0 X40 Y20\nG1 Z-10\nX105\nG0 Z5\nX40 Y40\nG1 Z-10\nX105\nG0 Z5\n"
  expect_report(
    rips + "X40 Y-5\nG1 Z-10\nY65",
    [
      "line 11: piece cut loose at X40 Y14 Z-10: the wood from X43 Y0 to X100 Y17 is free while work goes on until line 11",
      "line 11: piece cut loose at X40 Y34 Z-10: the wood from X43 Y23 to X100 Y37 is free while work goes on until line 11",
      "line 11: note at X40 Y57 Z-10: the last cut frees the wood from X43 Y43 to X100 Y60",
      "2 problems in 11 moves.",
    ],
    bold,
  )
}

test "the freeing line is more work if it cuts on, however shallow it has become" with scenarios {
  // The last cut rises from 1 mm below the board, and stops cutting through at X31.
  expect_report(
    "G0 X30 Y-5\nG1 Z-18\nY10\nG0 Z30\nX-5\nG1 Z-19\nX175 Z-14\nG0 Z30\n",
    [
      "line 7: piece cut loose at X24 Y10 Z-18.195: the wood from X0 Y0 to X27 Y7 is free while work goes on until line 7",
      "1 problem in 8 moves.",
    ],
    "{large_shop} --max-bite 20",
  )
}

test "a circle that frees a board's corners in turn frees them too early" with scenarios {
  with_dryrun(() => {
    report = run_command(
      "--board 60x60x6 --cutter 6 --hold 25,25,9x9",
      input: "G0 X30 Y-1\nG1 Z-6\nG2 J31",
    ).stdout

    // Even after the fourth, it trims the front edge for more than two widths.
    expect report.count("piece cut loose") == 4 and report.ends_with("4 problems in 3 moves.\n")
  })
}

test "the freeing line may finish along an old groove, if it only takes a sliver" with scenarios {
  // The last side meets the first at Y40. The cells beyond that side's wall are at X43.25.
  three_sides = "G0 X40.24 Y40\nG1 Z-10\nY10\nX80\nY55\n"
  with_dryrun(() => {
    expect run_command(bold, input: three_sides + "X40.275\nY10").exit_code == 0
    expect run_command(bold, input: three_sides + "X40.276\nY10").exit_code == 1
  })
}

test "a ball or a V may finish its freeing line along an old groove too" with scenarios {
  // The last side meets the first at Y50.
  three_sides = "G0 X40 Y50\nG1 Z-10\nY10\nX80\nY55\n"
  options = "--board 100x60x10 --hold 0,0,9x9 --cell 0.5 --tool 1,{each("ball", "v60")},6,10"
  with_dryrun(() => {
    expect run_command(options, input: three_sides + "X40.025\nY10").exit_code == 0
    expect run_command(options, input: three_sides + "X40.03\nY10").exit_code == 1
  })
}

// Tape holds this board's back. Lines 1 to 3 rip a strip off its front, and end clear of it.
const rip_shop = "--board 100x60x6 --hold 0,40,20x20 --cell 1 --tool 1,flat,2,6 --tool 2,flat,12"
const ripping = "G0 X-10 Y10.5\nG1 Z-6\nX106\n"

test "the run-on is two widths of the tool that freed the piece" with scenarios {
  with_dryrun(() => {
    // Tool 1 frees the strip at X99, and tool 2 at X94.
    expect run_command(
      rip_shop,
      input: ripping.replace("106", "100") + "X97\nZ5\nT2 M6 X0",
    ).exit_code == 0
    expect run_command(
      rip_shop,
      input: ripping.replace("106", "100") + "X96.999\nZ5\nT2 M6 X0",
    ).exit_code == 1
    expect run_command(rip_shop, input: "T2 M6 {ripping}X94\nZ5\nT1 M6 X0").exit_code == 0
    expect run_command(rip_shop, input: "T2 M6 {ripping}X93.999\nZ5\nT1 M6 X0").exit_code == 1
  })
}

test "any work after a change is more work, even if the cutter never rises" with scenarios {
  piece = "at X94 Y10.5 Z-6: the wood from X0 Y0 to X100 Y5 is free while work goes on until line 6"
  expect_report(
    "T2 M6 {ripping}T1 M6\n{each("", "T2 M6")}\nX100",
    ["line 3, tool 2: piece cut loose {piece}", "1 problem in 4 moves."],
    rip_shop,
  )
  expect_report(
    "T2 M6 {ripping}{each("T2 M6 X100", "T1 M6 X101")}",
    [
      "line 3, tool 2: note at X94 Y10.5 Z-6: the last cut frees the wood from X0 Y0 to X100 Y5",
      "No problems in 4 moves.",
    ],
    rip_shop,
  )
}
