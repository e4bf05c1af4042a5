# dryrun

Carves a CNC router's G-code through an imaginary board before it touches a real one. It reports
fast travel through wood, excessive bites, clamp strikes, cuts into the bed, and pieces that come
loose while work goes on. Each comes with its line, and with where the cutter is when it begins.

    $ stet build -o tmp/dryrun
    $ tmp/dryrun examples/coaster.nc --board 140x100x12 --cutter 6 --clamp -10,40,25x20x15
    line 8: piece cut loose at X99.377 Y56.077 Z-12.2: the wood from X43 Y23 to X97 Y77 is free while work goes on until line 12
    line 10: fast travel through wood at X99.872 Y50 Z-1: up to 1 mm deep
    line 14: clamp strike at X17.999 Y50 Z5: the cutter hits clamp 1
    3 problems in 12 moves.

It exits with 0 if there are no problems, 1 if there are some, 2 if the job couldn't be checked, and
3 if the report couldn't be written, or 141 if that's because a pipe was closed. With no file, it
reads standard input.

## Describing the job
Lengths are in millimeters, or in inches if the value ends with `in`, as in `--board 24x12x0.75in`.
X and Y are measured from the board's front left corner. Give at least one clamp or hold, and either
`--cutter` or `--tool`, but not both. Apart from `--tool`, `--clamp` and `--hold`, an option with a value is
refused if it's given twice, even with the same value.

| Option | Meaning | Default |
|-|-|-|
| `--board LxWxT` | The length along X, the width along Y and the thickness | |
| `--cutter DIAMETER` | The job's only cutter, which is flat-ended | |
| `--tool N,SHAPE,DIAMETER[,BITE]` | One of the job's tools. Repeat it for each, as below | |
| `--clamp X,Y,LxWxH` | A clamp's front left corner, size, and height above the board. It's solid, and holds the wood under it. Repeat it for each clamp or screw | |
| `--hold X,Y,LxW` | An area that's held from below, by tape or a vacuum. It can be repeated | |
| `--max-bite DEPTH` | The most wood that one bite may take off one spot, for a tool with no BITE | The cutter's diameter |
| `--max-overcut DEPTH` | How far the cutter may go below the board | 1 |
| `--origin X,Y` | Where the program's X0 Y0 is | 0,0 |
| `--z-zero top\|bed` | Where the program's Z0 is | top |
| `--start X,Y,Z` | Where the cutter starts, in the program's coordinates | Over X0 Y0, above the clamps |
| `--cell SIZE` | The size of the grid's cells, at most half the narrowest cutter | 0.25, or an eighth of the narrowest cutter if that's under 2 mm |
| `--brief` | Gathers a problem's repeats into one line, as below. It takes no value | |

It follows straight moves (G0, G1), arcs and helixes by center or by radius (G2, G3, G17 to G19,
G90.1, G91.1), both units (G20, G21), absolute and relative positions (G90, G91) and going home
(G28). It accepts the usual words that don't move the cutter. It refuses anything else, such as
cutter compensation, drilling cycles, other offsets or a second tool with `--cutter`, and names the
line. A sender may run past M2 or M30, so the lines after those are read too, and a move among them is
refused. So is a short arc by center whose ends are under 0.001 mm apart, which a machine may cut as a
full circle.

**A program can't go down from a height that's only a guess.** The tip's height is a guess:
- at the start, unless `--start` is given;
- after a G28 that sends Z home;
- after a change to another tool.

It stays one until a line other than G28 names a Z under G90. Until then, a move that goes down anywhere
along its length is refused, fast or not. That includes an upright arc, and `G91 G28 Z-5`. Level moves,
rises, any other G28 and the line that names the height are followed from the guess. So give a program
that's all G91 a `--start`, and name a height under G90 after each G28 or change.

## Jobs with several tools
This sign is pocketed with a flat cutter, lettered with a V bit, and then cut out. Each tool works on
the wood that the others left.

    $ tmp/dryrun examples/sign.nc --board 200x120x12 --clamp -10,40,25x20x15 \
        --tool 1,flat,6 --tool 2,v60,0.5,0.125in
    line 15, tool 2: excessive bite at X96.644 Y76.712 Z-3.329: up to 3.888 mm deep, and the limit is 3.175 mm
    line 16, tool 2: excessive bite at X100 Y70 Z-4: up to 3.638 mm deep, and the limit is 3.175 mm
    line 30, tool 1: note at X30 Y26 Z-12.2: the last cut frees the wood from X33 Y23 to X167 Y97
    2 problems in 26 moves.

- N is the number that T calls it, a whole number from 1 to 9999. No two tools may share one.
- SHAPE is `flat`, `ball`, or `v` with the point's whole angle, in whole degrees from 10 to 170. Z is
  the height of the tip.
- DIAMETER is from 0.002 mm to 20 m. BITE is the tool's own `--max-bite`. A final `in` covers both.

The first tool listed is loaded at the start. T chooses a tool, and M6 loads it, before any move on its
line. The new tip stands where the old one stood. A program is refused for:
- a T that isn't listed, or an M6 with no T on or before its line;
- a feed move while T has chosen another tool than the loaded one, since some machines change on T alone;
- a change where the new tool, at its full width, would overlap a clamp or the uncut board;
- a first feed move under any G43 but the loaded tool's own, given since it was loaded;
- a later height without the loaded tool's own G43, if the program's first feed move was under G43. If it
  wasn't, a height under any G43 is refused from then on.

Any work in the board after a change is too late for a piece that's already loose.

## A brief report
One mistake can be a problem on thousands of lines. `--brief` gathers the repeats:

    $ tmp/dryrun examples/sign.nc --board 200x120x12 --clamp -10,40,25x20x15 \
        --tool 1,flat,6 --tool 2,v60,0.5,0.125in --brief
    lines 15 to 16, tool 2: excessive bite at X96.644 Y76.712 Z-3.329: up to 3.888 mm deep, and the limit is 3.175 mm (2 times)
    line 30, tool 1: note at X30 Y26 Z-12.2: the last cut frees the wood from X33 Y23 to X167 Y97
    2 problems in 26 moves.

- Problems of the same kind, made with the same tool, form a *run* for as long as each is at most 10
  lines after the one before. Blank lines and comments count. Other reports in between don't end a run.
- A run is printed once, in its first problem's place, and with that one's wording and position. Its
  depth is the greatest in the run, in the units of its first line. One that's changed from millimeters
  to inches is rounded up.
- Each clamp has runs of its own, and a piece that's over 25 mm long always has its own line. A run of
  smaller pieces only says where the first one is.
- A run of one is printed as usual, and so are notes. The last line and the exit code don't change.

## Bites
A flat cutter's bite is the wood that one straight move, or one chord of an arc, takes off one cell. A
ball or a V lowers a cell a little with each of those, so its bite is all the wood that one cell loses in
one *approach*:
- An approach carries on from one feed move or chord into the next if, seen from above, the cutter is
  getting nearer to that cell's center both just before and just after they join. Otherwise a new one
  begins. Each move or chord counts whole.
- So a plunge is judged alone, and passes at growing depths don't add up. A fast move or a tool change
  also ends an approach. A line that leaves the cutter where it is doesn't.
- A line is reported if it takes wood from a cell and leaves that cell's bite over the limit. Its depth
  is the greatest such bite so far, and its position is where it first does that.

A bite may be 0.005 mm over the limit, and a sliver of up to 0.025 mm off a wall doesn't count. Both
allowances apply to the whole bite.

## What it can't see
- Wood is only known at each cell's center, so a graze or a tab that's thinner than a cell can be
  missed. Clamps don't depend on the grid.
- Loose wood is a *speck*, and only gets a note, if it's nowhere two cells by two and at most 25 mm
  along both X and Y. The grid can still miss a thin strip, or break a slanting one into specks,
  however long it is. So keep `--cell` small.
- A plunge is judged a line at a time. So a deep plunge passes if it's written as several short lines,
  even with no lift between them.
- **A cut that's too deep for a ball or a V can still pass if its approaches keep ending** before a cell
  has lost too much. That happens if short moves take turns with straight rises or plunges, with fast
  moves, or with steps back or sideways, as in a fine zigzag or in small loops. Lines of a few thousandths
  of a millimeter can zigzag just by being rounded.
- A V's point seldom goes right over a cell's center, so its bite can read too shallow, by as much as
  its side rises in about a cell. A tip that's through the board takes every cell whose center is less
  than a cell's width away, so that bite can read too deep by the same amount. So leave a ball's or a V's
  last pass through the board a little under the limit.
- There's no collet or dust shoe. For clamps, and for whether a move works in the board, every shape is
  a cylinder of its full width, down to its tip. Fast moves are taken to be straight.
- It doesn't know the tools' lengths or where they're changed. Z0 is taken to be right for each.
- It doesn't know where the machine's home is. G28 is taken to go back over the start.
- Any wood at all holds a piece, however thin. Its strength isn't judged.

**Listing a fine tool makes the whole job slower,** even if it's never loaded, since the default cell goes
by the narrowest tool, and half the size means four times the cells. A larger `--cell` trades detail for
time. A 199,000-line V-carved sign takes about 12 seconds with a 1/32 in cutter listed, and 2 with
`--cell 0.25`. A ball or a V only costs time for the part of its width that's below the board's top.

A full 2440 x 1220 mm sheet with 72 parts takes about 3 seconds and 600 MB. A million-line relief
takes about 7 seconds with a 6 mm ball, and 17 with a 12 mm one. With a million problems, `--brief`
saves about a quarter of a second if they form one run, and takes about the same time if none repeats.

## What's proved, and what's tested
The proofs start from the lengths and the moves that were read, and end at the findings and the exit
code. src/rules.stet has the rules that they're about. A *finding* is a problem or a note. A *stroke* is a
straight move, or one chord of an arc, and a *lift* is a stroke that goes straight up.

The rules on wood share two gaps. They only speak of the wood at each cell's center. And they take two
heights as given, which are only tested: how low a ball or a V cuts a cell, and how low a flat cutter
does on a ramp, where it's only proved to be between the ramp's ends.

These hold for every job:
- **No move is skipped.** Every line is read, even after M2 or M30. One that names a position, an arc or
  home either becomes a move or is refused. Recognizing those words is only tested, and so is refusing a
  move after the end.
- **The tool.** With `--tool`, only T chooses a tool, and only a listed one. Only M6 loads one, and it
  loads the chosen one. No feed move is followed while another tool is chosen. Each move has the loaded
  tool's shape, width and bite limit. The rules on length offsets are only tested. So is that the rules
  below are told of each tool change.
- **Guessed heights.** The tip's height counts as a guess exactly when "Describing the job" says so. No
  stroke goes down from one, unless its line names a Z under G90. That the other moves are still followed
  is only tested, and so are the refusal's wording and keeping track of G90 and G91.
- **The wood.** Every move is carved once, in order, on the one board that all tools share. A stroke
  never raises a cell, never cuts below its lowest tip, and leaves alone the cells that it doesn't pass
  over. A flat cutter cuts every cell that it does pass over down to its tip.
- **Through cuts.** If a tip that's at or below the board's underside passes between two neighboring
  cells' centers, one of them is cut through, however fine the point. For a flat cutter on a ramp that
  starts or ends above the underside, that's only tested. A tip that's at the board's true underside is
  rounded to exactly that, and one that's 0.001 mm or more higher stays above it. Working out the true
  underside from the options, and the tip's height from the program, is only tested.
- **Clamps and the bed.** A clamp strike is found exactly when the cutter overlaps a clamp, looking at
  every 0.001 mm step of the move. A cut into the bed is found exactly when the tip goes further below
  the board than allowed. A lift counts as neither. The cutter starts clear of everything, and a new tool
  starts clear of the clamps and the uncut board.
- **Bites and fast travel.** Fast travel is found exactly when a fast move takes any wood. An excessive
  bite is found exactly when a feed's bite, as under "Bites", is over the limit by more than 0.005 mm and
  isn't a sliver. A line's depth is the worst of its strokes'.
- **Slivers.** A bite that's too deep is a sliver if the cutter gets no more than 0.025 mm into that wood
  while it's too deep, or less for a cutter under 0.5 mm. If a later feed gets further in, that line is
  reported, with the earlier bite's depth. But the sliver is forgotten once the cutter has moved off it or
  been changed, and one under a sloping side is forgotten when its approach ends. Measuring a sliver off a
  sloping wall is only tested.
- **Approaches.** A bite has all the wood that its own stroke takes. Apart from a sliver that's reported
  late, it has none that was gone by the last tool change, fast move, plunge or lift, or when the cutter
  last went by that cell. Splitting a ball's or a V's straight cut into lines that are exactly in line
  doesn't start a new bite on a cell that's still ahead. That a level cut's deepest bite then comes out
  the same is only tested.
- **Loose wood.** Every clamp and hold holds the cells that it covers, and the whole board starts out
  held. A line that cuts wood off from them all gets a finding. That's a piece, and not just specks, if
  any of the wood is two cells by two, or is joined over more than 25 mm along X or Y. A piece is only
  found where the line frees such a square, or cells that span over 25 mm. How the wood is split into
  pieces, their exact bounds and the count of specks are only tested.
- **Too early.** A piece is always called too early if a later line takes the cutter above the board and
  another brings it back in, or if there's work in the board after a later tool change. Catching other
  work, such as cutting on for more than two widths, is only tested. The finding names the last line that
  works in the board.
- **Not too early.** A piece is only called too early if a later line works in the board, or if the cutter
  takes more than a sliver over two of its widths past the finding's position. That the piece comes loose
  just there is only tested, and so is letting later lines run on for two widths.
- **The verdict.** Apart from `--help`, it only exits with 0 or 1 if no line was refused and the report
  was written without a failure. Then it's 0 exactly when every finding is a note. In the full report,
  every finding but a speck gets a line. `--brief` changes neither the exit code nor the last line's
  count. That the count is the right one is only tested.
- **A brief report.** Every finding but a speck either begins a run, or is within the lines of a run of
  its own kind and tool. No note, long piece or clamp is hidden in a run that names another. The runs'
  counts add up to the number of findings. The depth that's worked out for a run is never less than that
  of a problem of its kind and tool on its lines. That it's no greater is only tested, and so are where
  each run ends, its own count, and the runs' order.

`stet prove` lists no assumptions, but the claims only cover runs that end without a panic. Indexes,
sums and ranges that aren't proved are checked at run time, and one that fails exits with 101.

The rest is only tested:
- Reading G-code and options: that good ones are accepted and mean what they say, and that the others
  are refused, including an option that's given twice. Every letter, and every G and M code under 200, is tried.
- Turning arcs into chords. They're compared with the true curve in every plane, unit and spelling,
  and those whose ends nearly meet have to be followed all the way around, or refused.
- Each finding's position, unit and tool, their order within a line, and that none is given twice.
- The text of each line of a report, with its numbers and units. The proofs stop at what it's given to
  print.

A slow model, in src/model.tests, works out every finding of generated jobs that have level cuts,
plunges, ramps, arcs, helixes and clamps, and they have to match exactly. It works on one small board,
with one cutter or with changes among a flat one, a ball and two Vs. It takes an arc's chords from the
checker once they're seen to follow the curve. That board is too small for a long strip, so strips have
a generated test of their own. Runs have their own slow model, in src/runs.tests, and the brief reports
of generated jobs are read back and compared with the full ones.
