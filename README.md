# dryrun

dryrun checks a CNC router's program before it touches a real board. It's for the members of a shared
woodshop, whose programs come from many sources. It carves the G-code through an imaginary board, and
reports fast travel through wood, excessive bites, clamp strikes, cuts into the bed, and pieces that come
loose while work goes on.

## Checking a job
Build the program once, from this folder. Then give it your G-code, and describe the board, the cutter and
the clamps. This coaster is cut from a 140 x 100 x 12 mm board, with a 6 mm cutter and one clamp on the
left edge. Its program has three mistakes.

    $ stet build -o tmp/dryrun
    $ tmp/dryrun examples/coaster.nc --board 140x100x12 --cutter 6 --clamp -10,40,25x20x15
    line 8: piece cut loose at X99.377 Y56.077 Z-12.2: the wood from X43 Y23 to X97 Y77 is free while work goes on until line 12
    line 10: fast travel through wood at X99.872 Y50 Z-1: up to 1 mm deep
    line 14: clamp strike at X17.999 Y50 Z5: the cutter hits clamp 1
    3 problems in 12 moves.

Each problem comes with its line in the program, and with where the cutter is when it begins. A report may
also have *notes*, which aren't problems. Before you rely on a clean report, read "Jobs that can pass" below.

dryrun exits with 0 if there are no problems, 1 if there are some, 2 if the job couldn't be checked, and
3 if the report couldn't be written, or 141 if that's because a pipe was closed. With no file, it
reads standard input.

## Describing the job
Lengths are in millimeters, or in inches if the value ends with `in`, as in `--board 24x12x0.75in`.
X and Y are measured from the board's front left corner. Give at least one clamp or hold, and either
`--cutter` or `--tool`, but not both. Apart from `--tool`, `--clamp` and `--hold`, an option with a value is
refused if it's given twice, even with the same value.

| Option | Meaning | Default |
|-|-|-|
| `--board LxWxT` | The length along X, the width along Y and the thickness | |
| `--cutter DIAMETER` | The job's only cutter, which is flat-ended | |
| `--tool N,SHAPE,DIAMETER[,BITE]` | One of the job's tools. Repeat it for each, as below | |
| `--clamp X,Y,LxWxH` | A clamp's front left corner, size, and height above the board. It's solid, and holds the wood under it. Repeat it for each clamp or screw | |
| `--hold X,Y,LxW` | An area that's held from below, by tape or a vacuum. It can be repeated | |
| `--max-bite DEPTH` | The most wood that one bite may take off one spot, for a tool with no BITE | The cutter's diameter |
| `--max-overcut DEPTH` | How far the cutter may go below the board | 1 |
| `--origin X,Y` | Where the program's X0 Y0 is | 0,0 |
| `--z-zero top\|bed` | Where the program's Z0 is | top |
| `--start X,Y,Z` | Where the cutter starts, in the program's coordinates. It has to be clear of the board, the bed and the clamps | Over X0 Y0, above the clamps |
| `--cell SIZE` | The size of the grid's cells, at most half the narrowest cutter | 0.25, or an eighth of the narrowest cutter if that's under 2 mm |
| `--brief` | A flag that gathers a problem's repeats into one line, as below | |

## Which programs it follows
dryrun follows straight moves (G0, G1), arcs and helixes by center or by radius (G2, G3, G17 to G19,
G90.1, G91.1), both units (G20, G21), absolute and relative positions (G90, G91) and going home
(G28). It accepts the usual words that don't move the cutter. It refuses anything else, such as
cutter compensation, drilling cycles, other offsets or a second tool with `--cutter`, and names the
line. A sender may run past M2 or M30, so the lines after those are read too, and a move among them is
refused. So is a short arc by center whose ends are under 0.001 mm apart, which a machine may cut as a
full circle.

**A program can't go down from a height that's only a guess.** The tip's height is a guess:
- at the start, unless `--start` is given;
- after a G28 that sends Z home;
- after a change to another tool.

It stays one until a line other than G28 names a Z under G90. Until then, a move that goes down anywhere
along its length is refused, fast or not. That includes an upright arc, and `G91 G28 Z-20`. Level moves,
rises, any other G28 and the line that names the height are followed from the guess. So give a program
that's all G91 a `--start`, and name a height under G90 after each G28 or change.

## Jobs with several tools
This sign is pocketed with a flat cutter, lettered with a V bit, and then cut out. Each tool works on
the wood that the others left.

    $ tmp/dryrun examples/sign.nc --board 200x120x12 --clamp -10,40,25x20x15 \
        --tool 1,flat,6 --tool 2,v60,0.5,0.125in
    line 15, tool 2: excessive bite at X96.644 Y76.712 Z-3.329: up to 3.888 mm deep, and the limit is 3.175 mm
    line 16, tool 2: excessive bite at X100 Y70 Z-4: up to 3.638 mm deep, and the limit is 3.175 mm
    line 30, tool 1: note at X30 Y26 Z-12.2: the last cut frees the wood from X33 Y23 to X167 Y97
    2 problems in 26 moves.

- N is the number that T calls it, a whole number from 1 to 9999. No two tools may share one.
- SHAPE is `flat`, `ball`, or `v` with the point's whole angle, in whole degrees from 10 to 170. Z is
  the height of the tip.
- DIAMETER is from 0.002 mm to 20 m. BITE is the tool's own `--max-bite`. A final `in` covers both.

The first tool listed is loaded at the start. T chooses a tool, and M6 loads it, before any move on its
line. The new tip stands where the old one stood. A program is refused for:
- a T that isn't listed, or an M6 with no T on or before its line;
- a feed move while T has chosen another tool than the loaded one, since some machines change on T alone;
- a change where the new tool, at its full width, would overlap a clamp or the uncut board;
- a first feed move under any G43 but the loaded tool's own, given since it was loaded;
- a later height without the loaded tool's own G43, if the program's first feed move was under G43. If it
  wasn't, a height under any G43 is refused from then on.

Any work in the board after a change is too late for a piece that's already loose.

## A brief report
One mistake can be a problem on thousands of lines. `--brief` gathers the repeats:

    $ tmp/dryrun examples/sign.nc --board 200x120x12 --clamp -10,40,25x20x15 \
        --tool 1,flat,6 --tool 2,v60,0.5,0.125in --brief
    lines 15 to 16, tool 2: excessive bite at X96.644 Y76.712 Z-3.329: up to 3.888 mm deep, and the limit is 3.175 mm (2 times)
    line 30, tool 1: note at X30 Y26 Z-12.2: the last cut frees the wood from X33 Y23 to X167 Y97
    2 problems in 26 moves.

- Problems of the same kind, made with the same tool, form a *run* for as long as each is at most 10
  lines after the one before. Blank lines and comments count. Other reports in between don't end a run.
- A run is printed once, in its first problem's place, and with that one's wording and position. Its
  depth is the greatest in the run, in the units of its first line. One that's changed from millimeters
  to inches is rounded up.
- Each clamp has runs of its own, and a piece that's over 25 mm long always has its own line. A run of
  smaller pieces only says where the first one is.
- A run of one is printed as usual, and so are notes. The last line and the exit code don't change.

## Bites
A flat cutter's bite is the wood that one straight move, or one chord of an arc, takes off one cell. A
ball or a V lowers a cell a little with each of those, so its bite is all the wood that one cell loses in
one *approach*:
- An approach carries on from one feed move or chord into the next if, seen from above, the cutter is
  getting nearer to that cell's center both just before and just after they join. Otherwise a new one
  begins. Each move or chord counts whole.
- So a plunge is judged alone, and passes at growing depths don't add up. A fast move or a tool change
  also ends an approach. A line that leaves the cutter where it is doesn't.
- A line is reported if it takes wood from a cell and leaves that cell's bite over the limit. Its depth
  is the greatest such bite so far, and its position is where it first does that.

A bite may be 0.005 mm over the limit, and a sliver of up to 0.025 mm off a wall doesn't count. Both
allowances apply to the whole bite.

## What it can't see
- Wood is only known at each cell's center, so a graze or a tab that's thinner than a cell can be
  missed. Clamps don't depend on the grid.
- Any wood at all holds a piece, even a skin of 0.001 mm. Its strength isn't judged.
- There's no collet or dust shoe. For clamps, and for whether a move works in the board, every shape is
  a cylinder of its full width, down to its tip. Fast moves are taken to be straight.
- It doesn't know the tools' lengths or where they're changed. Z0 is taken to be right for each.
- It doesn't know where the machine's home is. G28 is taken to go back over the start.

### Jobs that can pass
These can be called safe though they aren't.
- An inch program with no G20 is read as millimeters.
- A job that never touches the board, as with a wrong `--origin`, gets no warning.
- A file that's cut short is checked as far as it goes, with no warning.
- A tool that's changed by hand, at M0 or a bare M6, is taken to be the same tool.
- A fast move between T and M6 is only checked with the old tool.
- A depth that's set under another length offset before the first feed move is followed as it's written.
  So `G43 H2`, `G0 Z-3`, `G43 H1`, `G1 X210` is taken to cut 3 mm deep.
- A plunge is judged a line at a time. So a deep plunge passes if it's written as several short lines,
  even with no lift between them.
- A cut that's too deep for a ball or a V passes if its approaches keep ending before a cell has lost too
  much. That happens if short moves take turns with straight rises or plunges, with fast moves, or with
  steps back or sideways, as in a fine zigzag or in small loops. Lines of a few thousandths of a millimeter
  can zigzag just by being rounded.
- A V's point seldom goes right over a cell's center, so its bite can read too shallow, by as much as its
  side rises in about a cell. A narrow V's fast travel can slip between the centers altogether.
- Loose wood is a *speck*, and only gets a note, if it's nowhere two cells by two and at most 25 mm
  along both X and Y. The grid can miss a thin strip, or break a slanting one into specks, however long
  it is. So keep `--cell` small.

### False alarms
These can be reported though they're safe.
- Passes that are exactly a cutter's width apart can leave a wall of no thickness, which counts as wood.
- Fast travel is reported even if it's only 0.001 mm deep, as when a height in inches is rounded.
- A job's only outline can be called too early, if it starts at a sharp corner or its last lap is split
  into several lines.
- An exact touch of a clamp, in inches, can be rounded into a strike.
- A G1 lift can be blamed for a sliver, just after a tiny fast move in the wood.
- A tip that's through the board takes every cell whose center is less than a cell's width away, so that
  bite can read too deep, by as much as the cutter's side rises in about a cell. So leave a ball's or a V's
  last pass through the board a little under the limit.

## How long it takes
A full 2440 x 1220 mm sheet with 72 parts takes about 2 seconds and 600 MB. A million-line relief takes
about 7 seconds with a 6 mm ball, and 15 with a 12 mm one. A ball or a V only costs time for the part of
its width that's below the board's top.

**Listing a fine tool makes the whole job slower,** even if it's never loaded, since the default cell goes
by the narrowest tool, and half the size means four times the cells. A larger `--cell` trades detail for
time. A 199,000-line V-carved sign takes about 9 seconds with a 1/32 in cutter listed, and 2 with
`--cell 0.25`.

## What's proved
`stet prove` shows that these hold for every job. The proofs start from the lengths and moves that were
read, with arcs as chords, and end before the report is worded. They only speak of the wood at each cell's
center, they take as given how low a ball, a V or a ramp cuts a cell, and they don't rule out a crash,
which exits with 101. src/rules.stet has the exact rules for wood and findings.

- A line that asks for a move is either followed or refused. Every move is carved once, in order, with the
  loaded tool. With `--tool`, only T chooses a tool and only M6 loads it.
- No move goes down from a guessed height, unless its line names a Z under G90.
- Wood never grows back, and a move leaves alone the cells that it doesn't pass over. A level cut with a
  flat cutter takes all the others down to its tip.
- If a straight move stays at or below the board's underside, and its tip passes between two neighboring
  cells' centers, then one of them is cut through, however fine the point.
- A clamp strike is found exactly when the cutter overlaps a clamp, at any 0.001 mm step of a move. A cut
  into the bed is found exactly when the tip goes lower than allowed. Going straight up counts as neither.
- Fast travel is found exactly when a fast move takes wood. An excessive bite is found exactly when a bite
  is over the limit and its allowance, and is more than a sliver.
- Every line that cuts wood off from all the clamps and holds is found. That wood is called a piece if any
  of it is two cells by two, or is joined over more than 25 mm along X or Y.
- A piece is called too early if a later line takes the cutter above the board and another brings it back
  in, or if there's work in the board after a later tool change. It's only called that if a later line
  works in the board, or the cutter cuts on for more than two of its widths.
- A job only gets exit code 0 or 1 if no line was refused and the report was written. Then it's 0 exactly
  when nothing but notes was found.
- `--brief` changes neither the exit code nor the last line's count. Every problem is within a run of its
  kind and tool, and no run's depth is worked out as less than one of its problems'.

## What's only tested
`stet test --scripts` tries the rest on examples and generated jobs, and compares whole dry runs on a small
board with a slow model, in src/model.tests.

- The tests check how G-code and options are read, and that good ones are accepted. That includes G90 and
  G91, length offsets, moves after the program's end, repeated options, and noting each tool change.
- They compare an arc's chords with the true curve.
- They check how low a ball, a V or a ramp cuts, and how a sliver off a sloping wall is measured. They check
  that an exact through cut ends at the underside, and that splitting a level cut keeps its deepest bite.
- They check how loose wood is split into pieces, the pieces' bounds, the moment that each comes loose, and
  the other cases of being too early or not.
- They check each report's position, units, tool, order and wording, and the count of problems. With
  `--brief`, they check where each run ends, its count, and that its depth is no greater than it should be.
