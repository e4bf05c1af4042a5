# Reviews

## 2027-01-09, at 949f5d7
One bug, in speed. No panic, and no answer that the spec, README.md or NOTES.md rules out.

What I tried on the built tool:
- Odd numbers, comments, line ends and options, a 50 MB line, arcs and moves at their limits, a grid of
  nearly 250 million cells, a link, a full disk, and its own report as input.
- 2,800 random jobs with three tools, both units and arcs in every plane, with `--brief` and without. The
  verdicts matched. So did the runs that I worked out separately, for the jobs with no early piece.
- 1,200 heights that a flat cutter, a ball or a V left on ramps, against brute force, and 600 straight
  cuts that were each split in three ways. All agreed.

### Bug: a carving takes minutes if the job has a wide tool and a fine one
This sign has 199,000 lines. A 1.25 in V carves it at most 3 mm deep, and a 1/32 in cutter adds one line.

    awk 'BEGIN { for (n = 0; n < 448; n++) { x = 40 + n % 28 * 19; y = 30 + int(n / 28) * 19
      printf "G0 Z5\nX%d Y%d\nG1\n", x + 7, y
      for (k = 0; k <= 440; k++) { a = k / 70
        printf "X%.3f Y%.3f Z%.3f\n", x + 7 * cos(a), y + 7 * sin(a), -0.5 - 2.5 * sin(a) ^ 2 } }
      print "G0 Z5\nT2 M6\nX20 Y10\nG1 Z-0.5\nX580" }' > tmp/sign.nc
    tmp/main tmp/sign.nc --board 600x400x18 --hold 0,0,600x400 --tool 1,v90,1.25in --tool 2,flat,0.03125in

- **Right:** `No problems in 198,468 moves.`, in seconds. Only 6 mm of the V's width is ever in the wood,
  and with `--tool 1,v90,7` the same wood is carved, on the same grid, in 20 s.
- **Seen:** that answer, after 158 s, with nothing printed until then.

A relief does it too. The million lines of hills in test/relief.sh take 12 s with `--tool 1,ball,6`, and
163 s once `--tool 2,ball,0.5` is listed, even if it's never loaded. Two tickets asked that such a relief
"take only seconds", and README.md gives about 7, with no warning. `--cell 0.25` brings the sign down to
25 s, but nothing tells a member to try it.

### For the owner to decide
These follow README.md or NOTES.md, so they aren't bugs, but each could hurt a member. A slash separates
lines. The options are `--board 200x120x12 --hold 0,0,10x10 --cutter 6`, apart from those given.

Called safe, with exit 0:
1. **A narrow V slips between the cells.** With `--tool 1,v20,6`, `G0 X20 Y50/G1 Z-0.7/G0 X180` goes
   160 mm through wood at speed. At Y50.125 it's reported. With a BITE of 1, a cut 1.8 mm deep along Y50
   passes too. Round coordinates are the worst case, and README.md only gives the size of this for bites.
2. **A skin of 0.001 mm holds a piece.** 12 mm in inches is 0.4724, so with `--max-bite 13`,
   `G20 G0 X2 Y2/G1 Z-0.4724/G2 I0.5/G0 Z1/X6/G1 Z-0.1` passes. At Z-0.4725 the disc is loose too early.
3. **An inch program with no G20 is read as millimeters.** `G0 X2 Y2/G1 Z-0.75/X6` passes, and with G20 it
   goes 7 mm into the bed. A program that never touches the board, as with a wrong `--origin`, passes with
   no note either.
4. **The wrong length offset, if the depth is set before the first feed.** With tools 1 and 2 listed,
   `T1 M6/G43 H2/G0 X-10 Y50/Z-3/G1 X210/G91 G28 Z0` passes. The ticket asked for that, but README.md's list
   of refusals reads as if it were refused. A new tool with no G43 also passes if it only moves under G91.
5. **A tool that's changed by hand.** A second bare `M6` after `T1 M6`, or an `M0`, is taken to leave the
   same tool in, so the rest is checked at the wrong width.
6. **Deep cuts in short lines.** With `--max-bite 3`, `G0 X50 Y50/G1 Z-3/Z-6/Z-9/Z-12` passes. So does a cut
   9 mm deep with `--tool 1,v90,25,3` that goes 0.2 mm forward and 0.1 mm back in turn.
7. **A slanting strip is only specks.** With `--cell 3`, one that's 2 mm wide and over 200 mm long comes
   loose while work goes on, and only gets a note. At the default cell, one that's 0.2 mm wide does.

False or puzzling alarms:

8. **Passes exactly a cutter's width apart can leave a wall of no thickness.** With `--cutter 6.35`,
   `G0 X30 Y12.7/G1 Z-3/X100/Y19.05/X30/G0 Z1/X60 Y16/Z-2.5` is fast travel, 2.5 mm deep, in a cleared pocket.
9. **Fast travel has no allowance.** On a 19 mm board with `--z-zero bed`, `G20 G0 X2 Y2/Z0.748` is a
   problem that reads `up to 0 in deep`.
10. **A waiting sliver is blamed on a later line,** as the owner has settled. With `--max-bite 3`, the last
    line of `G0 X50.115 Y50.125/G1 Z-3/Z-6/Z-9/X50.135/G0 Z1/X50.4/G1 Z-3/Z-6` takes 3 mm, and is reported
    as 9 mm deep.

With `--brief`, the question in NOTES.md on different clamps and long pieces is still open. Also, a run in
millimeters can read about 0.001 mm under a line that the full report rounds to inches: 3.002 mm against
0.1182 in. The run's figure is the exact one.
