# Reviews

## 2027-01-09, at 949f5d7
One bug, in speed. No panic, and no answer that the spec, README.md or NOTES.md rules out.

What I tried on the built tool:
- Odd numbers, comments, line ends and options, a 50 MB line, arcs and moves at their limits, a grid of
  nearly 250 million cells, a link, a full disk, and its own report as input.
- 2,800 random jobs with three tools, both units and arcs in every plane, with `--brief` and without. The
  verdicts matched. So did the runs that I worked out separately, for the jobs with no early piece.
- 1,200 heights that a flat cutter, a ball or a V left on ramps, against brute force, and 600 straight
  cuts that were each split in three ways. All agreed.

### Bug: a carving takes minutes if the job has a wide tool and a fine one
This sign has 199,000 lines. A 1.25 in V carves it at most 3 mm deep, and a 1/32 in cutter adds one line.

    awk 'BEGIN { for (n = 0; n < 448; n++) { x = 40 + n % 28 * 19; y = 30 + int(n / 28) * 19
      printf "G0 Z5\nX%d Y%d\nG1\n", x + 7, y
      for (k = 0; k <= 440; k++) { a = k / 70
        printf "X%.3f Y%.3f Z%.3f\n", x + 7 * cos(a), y + 7 * sin(a), -0.5 - 2.5 * sin(a) ^ 2 } }
      print "G0 Z5\nT2 M6\nX20 Y10\nG1 Z-0.5\nX580" }' > tmp/sign.nc
    tmp/main tmp/sign.nc --board 600x400x18 --hold 0,0,600x400 --tool 1,v90,1.25in --tool 2,flat,0.03125in

- **Right:** `No problems in 198,468 moves.`, in seconds. Only 6 mm of the V's width is ever in the wood,
  and with `--tool 1,v90,7` the same wood is carved, on the same grid, in 20 s.
- **Seen:** that answer, after 158 s, with nothing printed until then.

A relief does it too. The million lines of hills in test/relief.sh take 12 s with `--tool 1,ball,6`, and
163 s once `--tool 2,ball,0.5` is listed, even if it's never loaded. Two tickets asked that such a relief
"take only seconds", and README.md gives about 7, with no warning. `--cell 0.25` brings the sign down to
25 s, but nothing tells a member to try it.

### For the owner to decide
These follow README.md or NOTES.md, so they aren't bugs, but each could hurt a member. A slash separates
lines. The options are `--board 200x120x12 --hold 0,0,10x10 --cutter 6`, apart from those given.

Called safe, with exit 0:
1. **A narrow V slips between the cells.** With `--tool 1,v20,6`, `G0 X20 Y50/G1 Z-0.7/G0 X180` goes
   160 mm through wood at speed. At Y50.125 it's reported. With a BITE of 1, a cut 1.8 mm deep along Y50
   passes too. Round coordinates are the worst case, and README.md only gives the size of this for bites.
2. **A skin of 0.001 mm holds a piece.** 12 mm in inches is 0.4724, so with `--max-bite 13`,
   `G20 G0 X2 Y2/G1 Z-0.4724/G2 I0.5/G0 Z1/X6/G1 Z-0.1` passes. At Z-0.4725 the disc is loose too early.
3. **An inch program with no G20 is read as millimeters.** `G0 X2 Y2/G1 Z-0.75/X6` passes, and with G20 it
   goes 7 mm into the bed. A program that never touches the board, as with a wrong `--origin`, passes with
   no note either.
4. **The wrong length offset, if the depth is set before the first feed.** With tools 1 and 2 listed,
   `T1 M6/G43 H2/G0 X-10 Y50/Z-3/G1 X210/G91 G28 Z0` passes. The ticket asked for that, but README.md's list
   of refusals reads as if it were refused. A new tool with no G43 also passes if it only moves under G91.
5. **A tool that's changed by hand.** A second bare `M6` after `T1 M6`, or an `M0`, is taken to leave the
   same tool in, so the rest is checked at the wrong width.
6. **Deep cuts in short lines.** With `--max-bite 3`, `G0 X50 Y50/G1 Z-3/Z-6/Z-9/Z-12` passes. So does a cut
   9 mm deep with `--tool 1,v90,25,3` that goes 0.2 mm forward and 0.1 mm back in turn.
7. **A slanting strip is only specks.** With `--cell 3`, one that's 2 mm wide and over 200 mm long comes
   loose while work goes on, and only gets a note. At the default cell, one that's 0.2 mm wide does.

False or puzzling alarms:

8. **Passes exactly a cutter's width apart can leave a wall of no thickness.** With `--cutter 6.35`,
   `G0 X30 Y12.7/G1 Z-3/X100/Y19.05/X30/G0 Z1/X60 Y16/Z-2.5` is fast travel, 2.5 mm deep, in a cleared pocket.
9. **Fast travel has no allowance.** On a 19 mm board with `--z-zero bed`, `G20 G0 X2 Y2/Z0.748` is a
   problem that reads `up to 0 in deep`.
10. **A waiting sliver is blamed on a later line,** as the owner has settled. With `--max-bite 3`, the last
    line of `G0 X50.115 Y50.125/G1 Z-3/Z-6/Z-9/X50.135/G0 Z1/X50.4/G1 Z-3/Z-6` takes 3 mm, and is reported
    as 9 mm deep.

With `--brief`, the question in NOTES.md on different clamps and long pieces is still open. Also, a run in
millimeters can read about 0.001 mm under a line that the full report rounds to inches: 3.002 mm against
0.1182 in. The run's figure is the exact one.

## 2027-01-09, second review, at 97e8294
Two bugs, and the first calls an unsafe job safe. No panic. The code hasn't changed since the review above,
so its slow case is still open. A slash separates lines.

What I tried on the built tool, where that review didn't look:
- 1,901 thicknesses in inches, each cut to exactly its own depth, and exact touches of clamps and the bed.
- 4,000 random jobs with three tools. Each was also mirrored, turned X for Y, and moved to another origin with
  `--z-zero bed`, half of those under G91. The findings agreed, but two jobs had a report on a lift.
- 9,500 findings' positions, by stopping the move just before or just after them. None was wrong.
- A program cut short at every byte, given twice, split across slow writes, in UTF-16 or with a byte order
  mark, and with G-code in its comments. Repeated options, and closed input and output.
- Eight large jobs, such as a pegboard, a looping slot, 100,000 scattered dots, and a million-line relief
  with 200 screws or through the board. Four at a time, they took 9 to 39 s each.

### Bug 1: a cut exactly through a 3/16 in board doesn't go through, so a loose piece is called safe
This cuts out a disc, and then drills elsewhere.

    printf 'G20 G0 X2 Y2\nG1 Z-0.1875\nG2 I0.5\nG0 Z1\nX6\nG1 Z-0.05\n' |
      tmp/main --board 8x5x0.1875in --hold 0,0,10x10 --cutter 0.25in

- **Right:** exit 1, with `line 3: piece cut loose ... while work goes on until line 6`. The depth and the
  thickness are the same number in the same unit, so the tip is at the underside, and no wood holds the disc
  (SPEC.md, and rules 5 and 10 in NOTES.md). That's the answer with 0.125 or 0.25 in both places, and for the
  same cut on this board with `--z-zero bed`.
- **Seen:** `No problems in 6 moves.`, and exit 0.

It happens at every odd sixteenth from 1/16 to 15/16 in, and at 178 of the 190 thicknesses from 0.05 to 1 in
whose four decimals end in 25 or 75, such as 0.4725. It happens with a V too, and with 4.7625 in millimeters.
This isn't item 2 above, where the program really does stop short of the underside.

### Bug 2, minor: a lift is reported as an excessive bite
    printf 'G0 X50.49 Y50.5\nG1 Z-3\nZ-6\nZ-9\nX50.51\nG0 X50.55\nG1 Z5\n' |
      tmp/main --board 200x120x12 --hold 0,0,10x10 --cutter 6 --max-bite 3 --cell 1

- **Right:** no report on line 7, which goes straight up and takes no wood. NOTES.md says "A lift gets none",
  and README.md only blames a later feed that "gets further in". With `G0 Z5` as line 7, the job passes.
- **Seen:** `line 7: excessive bite at X50.55 Y50.5 Z-9: up to 9 mm deep, and the limit is 3 mm`, and exit 1.

It happens at the default cell too, but it's rare: each case had a tiny fast move in the wood just before it.

### For the owner to decide
The documents allow these, but each could hurt a member. The options are
`--board 200x120x12 --clamp -10,40,25x20x15 --cutter 6`, apart from those given.

Called safe, with exit 0:

11. **A second `--cutter` silently replaces the first.** With `--cutter 12 --cutter 3`, `G0 X20 Y50/G1 Z-2`
    passes, though the 12 mm cutter hits the clamp. A member may well list two cutters that way, since
    `--tool` and `--clamp` can be repeated. A second `--board` is taken too.
12. **A program that's all relative is checked from high above the clamps.** `G91 G0 X50 Y10/G1 Z-20/X50`
    passes with no note. From `--start 0,0,0`, where a member has just set zero, it goes 8 mm into the bed.
13. **A file that's cut short gets no warning.** The first 14 lines of examples/sign.nc pass, with the
    options in README.md, though they end with the V in the wood and no M30. So do they after an opening `%`
    that's never closed. The whole file has two problems.
14. **A fast move between T and M6 is only checked with the old tool.** With `--tool 1,flat,3 --tool 2,flat,25`,
    `G0 X20 Y50/T2/G0 Z5/Z30` passes. A machine that changes on T alone drives tool 2 into the clamp.

False alarms:

15. **A job's only outline can be "too early" for how it's written.**
    `G0 X130 Y60/G1 Z0/G2 I-30 Z-3.1/I-30 Z-6.2/I-30 Z-9.3/I-30 Z-12.4/I-30` spirals a disc out, and passes.
    With its last lap as `X121.213 Y81.213 I-30/X130 Y60 I-21.213 J-21.213`, the same path is a problem. So is
    a triangle that starts at its sharp corner, `G0 X30 Y60/G1 Z-12/X150 Y80/Y40/X30 Y60` with
    `--max-bite 12`, though it passes from X150 Y80.
16. **Only touching a clamp can be a strike, in inches.** With `--board 8x5x0.5in --clamp 2,1.5,1x1x0.5in
    --cutter 0.125in`, `G20 G0 X1.9375 Y2/G1 Z-0.1` is a strike. On the clamp's other side, at X3.0625, it isn't.
