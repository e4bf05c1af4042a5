# Notes

## Rules that must always hold
1. Wood never grows back: no cell's height ever rises.
2. A move cuts all the wood that the cutter's shape passes through, over its full width and along its
   whole length. It cuts no other wood, apart from what rule 3 needs.
3. A cut whose tip goes right through the board always parts the wood along its path, however fine the
   point. One that's exactly as deep as the board is thick goes through, whatever the thickness.
4. If any part of the cutter would hit a clamp anywhere along a move, I'm told.
5. Every move is carved and judged with the tool that's loaded at that moment, against the wood that's
   left at that moment. So a bite never counts wood that an earlier pass or tool took.
6. A straight, level cut with a ball or a V has the same deepest bite, however it's split into lines.
7. A piece is loose exactly when no remaining wood connects it to a held area. Loose wood that's over
   25 mm long on the grid is always reported as a piece.
8. A program that the checker can't follow is never called safe. That includes one with a move that wasn't
   checked, one where it can't tell which tool is cutting, and one that goes down by a relative move from
   a guessed height.
9. `--brief` never changes the exit code or the count in the last line, and a run never shows a smaller
   depth than any of its problems.
10. No value that I give in an option is silently replaced by another.

## Other rules

### Lengths
- Lengths are rounded to the nearest 0.001 mm, and a cutter's radius is rounded up. Only touching a clamp,
  or the wood, isn't a collision. But that goes by the rounded lengths, so an exact touch of a clamp in
  inches can be a strike.
- A tip that's within 0.0005 mm of the board's true underside is exactly on it, and not below it, however
  the thickness and `--start` were rounded. One that stops 0.001 mm or more short leaves a skin.
- A length in an option is at most 20 m, a move stays within 100 m of the board's corner, and the grid
  has at most 250 million cells.

### Programs
- A program is in millimeters, absolute, and in the XY plane until it says otherwise. G64 rounds no corners.
- The cutter starts 10 mm above the board and the tallest clamp, unless `--start` is given. G28's home is
  at least that high.
- From a guessed height, a straight move or a chord that drops by even 0.000001 mm goes down. So does an arc
  that rises and then falls. An arc's K doesn't name the tip's height, even after G90.1.
- A move on the same line as the first M2 or M30 is followed. On a later line, G28 counts as a move.
- A program with no moves is refused. So is a refused line's whole program: no findings are printed.

### Arcs
- Along an arc the cutter counts as 0.002 mm wider on each side, to make up for the chords. A ball is
  then a larger ball, and a V keeps its angle.
- An arc's ends may miss its circle by 0.05 mm. One that ends exactly where it starts, or straight in or
  out from there, is a full circle.
- The short arc or helix that's refused is one that turns less than half a circle, and whose ends differ by
  less than 0.001 mm along both axes of its plane. Ends are compared to the nearest 0.000001 mm.
- An arc with a P on its line is refused, even beside G4 or G64, since P can ask for extra turns.

### Tools
- With `--cutter`, a program may name one tool. After its first feed move, M6 may only load that tool
  again. M6 never changes to another tool, so it leaves a known height known.
- With `--tool`, a line's T comes first, then its M6, then its G43 or G49, and then its move. A change
  isn't a move, and loading the loaded tool changes nothing.
- Z0 is taken to be right with the tool length offset (G43, G49) of the first feed move, and a later height
  under any other offset is refused. But with `--tool`, if that move is under G43, then it and every later
  height need the loaded tool's own offset: a G43 that's still in force, given since that tool was loaded,
  with its number as H or with no H. A *height* here is a Z under G90, or an arc's K under G90.1, so a
  relative move, as in `G91 G28 Z0`, has none.

### Bites and fast travel
- A full-depth finishing pass is a bite. The bed isn't wood, so it adds nothing to one.
- A helix whose radius is a few hundredths of a millimeter can pass at any pitch, with any shape.
- A cutter that stops exactly abreast of a cell's center was still getting nearer to it. One that starts
  there isn't. A G0 that goes nowhere doesn't end an approach.
- Fast travel's depth is the most that one straight move takes off a cell. It gets neither of a bite's
  allowances.
- A bite that's too deep is a sliver if the cutter gets no more than 0.025 mm into that wood, at a groove's
  wall or its end, or a twentieth of its width if that's less. A sliver off a sloping wall is measured
  sideways, and wood that a point passes right over is never one.
- A sliver *waits*, so that tiny moves add up. If the cutter gets further into that wood, the first feed
  to find it there is reported, with the depth of the earlier bite and nothing added. So the line that's
  named may not be the one that took that depth.
- A sliver stops waiting once the cutter has moved off it, or been changed. One under a ball's or a V's
  sloping side also stops when its approach ends, but one that the straight side took doesn't.

### Clamps and loose wood
- Clamps are numbered from 1, in the order given. One that's beside the board holds nothing, so add a
  `--hold` for the edge that it grips. A clamp's height may be 0 or less, as for a sunk screw.
- Cells that only meet at a corner aren't connected.
- An outline frees its piece a little before it ends, so the cutter that freed it may run on for two of
  its widths past that moment. The freeing line may finish too, if all that it takes after that is a
  sliver off a wall. A cut counts however shallow it is. Any other move within the board's outline and
  below its top, apart from a lift, is more work, even if it only follows an old groove. So is coming
  back down into the board, and any work after a later tool change, even one that's changed back. A
  piece that's freed at the very end gets a note, and isn't a problem.
- The moment that a piece comes loose is rounded up, by at most a cell's length along each axis.
- Loose wood is measured once the line that frees it has ended. Its bounds go around all that's left
  of it, even if that line has cut it in two.
- A faulty move still takes its wood, and a loose piece stays where it is. Cutting a loose piece in
  two isn't reported again.

### Reports
- A line gets one report for each kind of fault, each clamp and each piece, with the worst depth along it.
  Specks are counted in one note.
- A *lift*, which goes straight up, gets no report, with one exception. If a tiny fast move has carried the
  cutter further into a waiting sliver, a G1 lift can be the first feed to find it there, and is then
  reported for that bite.
- A cut into the bed goes by the tip. A piece that's freed too early names the last line that works in the
  board.
- A finding is given in the units of its line, from the program's zero.
- In a run that begins in inches, a depth from a line in millimeters is rounded up to the next 0.0001 in,
  to keep rule 9. A depth from a line in inches is rounded to the nearest, as in the full report.
- A run goes on when its tool is changed and changed back within the 10 lines. A run whose problems are
  all on one line begins like any other, as in `lines 4 to 4:`.
