# Notes

## Open questions about the spec
1. Should `G91 G28 Z-20` be followed while the tip's height is only a guess? G28 is meant to be followed
   then, but this one first goes down by a relative move, and rule 17 forbids calling that safe. So for now
   it's refused. Any other G28 is followed, including `G91 G28 Z0` and `G90 G28 Z5`.
2. Should a depth be refused if it's set under one length offset, and the first feed move is under another?
   `G43 H2`, `G0 Z-3`, `G43 H1`, `G1 X210` is followed with tool 1 as if it were 3 mm deep, since a change
   of offset isn't one of the things that make the tip's height a guess.

## Rules that must always hold
1. Wood never grows back: no cell's height ever rises.
2. A move cuts all the wood that the cutter's shape passes through, over its full width and along its
   whole length. It cuts no other wood, apart from what rule 10 needs.
3. If any part of the cutter would hit a clamp anywhere along a move, I'm told.
4. My bites and fast moves are judged against the wood that's left at that moment.
5. A piece is loose exactly when no remaining wood connects it to a held area.
6. A program that the checker can't follow is never called safe.
7. A program is never called safe while it has a move that wasn't checked.
8. Loose wood that's over 25 mm long on the grid is always reported as a piece.
9. Every move is carved and judged with the tool that's loaded at that moment, against the wood that all
   earlier tools left.
10. A cut whose tip goes right through the board always parts the wood along its path, however fine the
    point.
11. A program is never called safe if the checker can't tell which tool is cutting.
12. A straight, level cut with a ball or a V has the same deepest bite, however it's split into lines.
13. A bite never counts wood that an earlier pass or tool took.
14. `--brief` never changes the exit code, or the count in the last line.
15. A run never shows a smaller depth than any of its problems.
16. A cut that's exactly as deep as the board is thick goes through it, whatever the thickness.
17. A program that goes down by a relative move from a guessed height is never called safe.
18. No value that I give in an option is silently replaced by another.

## Other rules
- Lengths are rounded to 0.001 mm. Only touching a clamp, or the wood, isn't a collision.
- A tip that's within 0.0005 mm of the board's true underside is exactly on it, and not below it, however
  the thickness and `--start` were rounded. One that stops 0.001 mm or more short leaves a skin.
- Along an arc the cutter counts as 0.002 mm wider on each side, to make up for the chords. A ball is
  then a larger ball, and a V keeps its angle.
- An arc's ends may miss its circle by 0.05 mm. One that ends exactly where it starts is a full circle.
- An arc or helix that's given by its center is refused if it turns less than half a circle, and its
  ends differ by less than 0.001 mm along both axes of its plane, since a machine may cut the whole
  circle. Ends are compared to the nearest 0.000001 mm. One whose end is straight in or out from its
  start is a full circle.
- An arc with a P on its line is refused, even beside G4 or G64, since P can ask for extra turns.
- A flat cutter's bite is the height of wood that one straight move, or one chord of an arc, takes off a
  cell. A ball's or a V's is all that a cell loses in one approach, as README.md says. With any shape, a
  plunge is judged a line at a time, even with no lift between the lines, and a helix whose radius is a
  few hundredths of a millimeter can pass at any pitch. A full-depth finishing pass is a bite.
- A cutter that stops exactly abreast of a cell's center was still getting nearer to it. One that starts
  there isn't. A G0 that goes nowhere doesn't end an approach, and nor does loading the loaded tool.
- Fast travel is judged a straight move at a time, with any shape.
- A bite may be 0.005 mm over the limit, and a sliver of up to 0.025 mm off a groove's wall or end (a
  twentieth of a finer cutter) isn't a bite. Tiny moves add up, unless the cutter backs off the wood
  between them. Fast travel gets neither allowance.
- A sliver off a sloping wall is measured sideways. Wood that a point passes right over is never one.
  It doesn't count against a later approach, and a sliver that one tool took doesn't count against the
  next.
- A sliver that a ball's or a V's *straight side* took keeps waiting across approaches, as a flat cutter's
  does. The owner has settled this. So a later pass that gets more than a sliver into that wall is
  reported, with the depth of the earlier approach's bite. Nothing is added to that depth, but it's the
  one case where rule 13 only holds of the bite, and not of the line that's named.
- A tip at or below the board's underside cuts through every cell whose center is less than one cell's
  width from it, seen from above. That wood counts as a bite.
- The bed goes by the tip. For clamps, and for whether a move works in the board, every shape is a
  cylinder of its full width, down to its tip.
- Fast moves are straight lines, and G64 rounds no corners.
- There's no collet, so the cutter may pass as close as it likes to a clamp of any height.
- The bed isn't wood, so it adds nothing to a bite.
- A faulty move still takes its wood, and a loose piece stays where it is. Cutting a loose piece in
  two isn't reported again.
- A line gets one report for each kind of fault, each clamp and each piece. A lift gets none.
- In a run that begins in inches, a depth from a line in millimeters is rounded up to the next 0.0001 in,
  to keep rule 15. A depth from a line in inches is rounded to the nearest, as in the full report.
- With `--brief`, each clamp has runs of its own, a piece that's over 25 mm long always has its own line,
  and smaller pieces are gathered. The owner has settled this.
- A run goes on when its tool is changed and changed back within the 10 lines. A run whose problems are
  all on one line begins like any other, as in `lines 4 to 4:`.
- Clamps are numbered from 1, in the order given. One that's beside the board holds nothing, so add a
  `--hold` for the edge that it grips. A clamp's height may be 0 or less, as for a sunk screw.
- Any wood holds a piece, even a skin of 0.001 mm.
- An outline frees its piece a little before it ends, so the cutter that freed it may run on for two of
  its widths past that moment. The freeing line may finish too, if all that it takes after that is a
  sliver off a wall. A cut counts however shallow it is. Any other move within the board's outline and
  below its top, apart from a lift, is more work, even if it only follows an old groove. So is coming
  back down into the board, and any work after a later tool change, even one that's changed back. A
  piece that's freed at the very end gets a note, and isn't a problem.
- The moment that a piece comes loose is rounded up, by at most a cell's length along each axis.
- Loose wood is measured once the line that frees it has ended. Its bounds go around all that's left
  of it, even if that line has cut it in two. Specks are counted in one note.
- Cells that only meet at a corner aren't connected.
- A program is in millimeters, absolute, and in the XY plane until it says otherwise. A finding is
  given in the units of its line, from the program's zero.
- Unless `--start` says otherwise, the cutter starts over X0 Y0, 10 mm above the board and the tallest
  clamp.
- From a guessed height, a straight move or a chord that drops by even 0.000001 mm goes down. So does an arc
  that rises and then falls. An arc's K doesn't name the tip's height, even after G90.1. With `--cutter`,
  M6 never changes to another tool, so it leaves a known height known.
- G28's home is over the start, at least 10 mm above the board and the tallest clamp.
- With `--cutter`, a program may name one tool. After its first feed move, M6 may only load that tool
  again.
- With `--tool`, a line's T comes first, then its M6, then its G43 or G49, and then its move. A change
  isn't a move: the new tip stands where the old one stood. Loading the loaded tool changes nothing. A
  fast move between T and M6 is checked with the tool that's still loaded.
- Z0 is taken to be right with the tool length offset (G43, G49) of the first feed move. Under any other
  offset, a later line that names a height is refused. A relative move, as in `G91 G28 Z0`, isn't
  refused for its offset.
- With `--tool`, Z0 is taken to be right for every tool. If the program's first feed move is under G43,
  then that move and every later height need the loaded tool's own offset instead: a G43 that's still in
  force, given since that tool was loaded, with its number as H or with no H.
- A move on the same line as the first M2 or M30 is followed. A later move, G28 included, is refused
  for coming after the end. Any other later line is accepted or refused as it would be before the end.
- A program with no moves is refused. So is a refused line's whole program: no findings are printed.
- A length in an option is at most 20 m, a move stays within 100 m of the board's corner, and the grid
  has at most 250 million cells, each at most half as wide as the narrowest cutter.
