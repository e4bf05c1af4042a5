# dryrun

Carves a CNC router's G-code through an imaginary board before it touches a real one. It reports
fast travel through wood, excessive bites, clamp strikes, cuts into the bed, and pieces that come
loose while work goes on. Each comes with its line, and with where the cutter is when it begins.

    $ stet build -o tmp/dryrun
    $ tmp/dryrun examples/coaster.nc --board 140x100x12 --cutter 6 --clamp -10,40,25x20x15
    line 8: piece cut loose at X99.377 Y56.077 Z-12.2: the wood from X43 Y23 to X97 Y77 is free while work goes on until line 12
    line 10: fast travel through wood at X99.872 Y50 Z-1: up to 1 mm deep
    line 14: clamp strike at X17.999 Y50 Z5: the cutter hits clamp 1
    3 problems in 12 moves.

It exits with 0 if there are no problems, 1 if there are some, 2 if the job couldn't be checked, and
3 if the report couldn't be written, or 141 if that's because a pipe was closed. With no file, it
reads standard input.

## Describing the job
Lengths are in millimeters, or in inches if the value ends with `in`, as in `--board 24x12x0.75in`.
X and Y are measured from the board's front left corner. Give at least one clamp or hold.

| Option | Meaning | Default |
|-|-|-|
| `--board LxWxT` | The length along X, the width along Y and the thickness | |
| `--cutter DIAMETER` | A flat-ended cutter | |
| `--clamp X,Y,LxWxH` | A clamp's front left corner, size, and height above the board. It's solid, and holds the wood under it. Repeat it for each clamp or screw | |
| `--hold X,Y,LxW` | An area that's held from below, by tape or a vacuum. It can be repeated | |
| `--max-bite DEPTH` | The most wood that a straight move, or one chord of an arc, may take off one spot | The cutter's diameter |
| `--max-overcut DEPTH` | How far the cutter may go below the board | 1 |
| `--origin X,Y` | Where the program's X0 Y0 is | 0,0 |
| `--z-zero top\|bed` | Where the program's Z0 is | top |
| `--start X,Y,Z` | Where the cutter starts, in the program's coordinates | Over X0 Y0, above the clamps |
| `--cell SIZE` | The size of the grid's cells | 0.25, or an eighth of a cutter under 2 mm |

It follows straight moves (G0, G1), arcs and helixes by center or by radius (G2, G3, G17 to G19,
G90.1, G91.1), both units (G20, G21), absolute and relative positions (G90, G91) and going home
(G28). It accepts the usual words that don't move the cutter. It refuses anything else, such as
cutter compensation, drilling cycles, other offsets or a second tool, and names the line. A sender may
run past M2 or M30, so the lines after those are read too, and a move among them is refused. So is a
short arc by center whose ends are under 0.001 mm apart, which a machine may cut as a full circle.

## What it can't see
- Wood is only known at each cell's center, so a graze or a tab that's thinner than a cell can be
  missed. Clamps don't depend on the grid.
- Loose wood is a *speck*, and only gets a note, if it's nowhere two cells by two and at most 25 mm
  along both X and Y. The grid can still miss a thin strip, or break a slanting one into specks,
  however long it is. So keep `--cell` small.
- A plunge is judged a line at a time. So a deep plunge passes if it's written as several short lines,
  even with no lift between them.
- The cutter is a plain cylinder, with no collet or dust shoe. Fast moves are taken to be straight.
- It doesn't know where the machine's home is. G28 is taken to go back over the start.
- Any wood at all holds a piece, however thin. Its strength isn't judged.

A full 2440 x 1220 mm sheet with 72 parts takes about 3 seconds and 600 MB.

## What's proved, and what's tested
The proofs start from the lengths and the moves that were read, and end at the findings and the exit
code. src/rules.stet has the rules that they're about. A *stroke* is a straight move, or one chord of
an arc, and a *lift* is a stroke that goes straight up. These hold for every job:
- **No move is skipped.** Every line is read, even after M2 or M30. One whose words name a position,
  an arc or home either becomes a move or is refused. Sorting a line into those words is only tested,
  and so is that a move after the end is always refused.
- **The wood.** Every move that's read is carved once, in order. A stroke never raises a cell. It cuts
  each cell whose center is under the cutter at any moment of the stroke, down to the tip, and leaves
  every other cell alone. On a slope, the tip's height over a cell is only proved to lie between the
  stroke's ends, and its exact value is tested.
- **Clamps and the bed.** A line is found to strike a clamp exactly when the cutter overlaps it at one
  of the micron steps of its strokes. It's found to cut the bed exactly when it goes further below the
  board than allowed. Lifts are left out of both, and the cutter starts clear of everything.
- **Bites and fast travel.** A line is found to take too much exactly when one of its strokes does,
  judged by the heights just before that stroke, and its depth is the worst of those. A cut that's too
  deep is let off exactly when it's a sliver: while it's too deep, the cutter gets no more than
  0.025 mm into that wood, or less for a cutter under 0.5 mm. If it only gets further on a later
  stroke, the bite is that stroke's.
- **Loose wood.** Every clamp and hold holds the cells whose centers it covers, and the whole board
  starts out joined to one of those. A line that leaves wood newly cut off from them all gets a
  finding. It gets a piece, and not just specks, whenever some of that is two cells by two, or is
  joined side by side and over 25 mm long on the grid, along X or Y. It only gets a piece if it frees
  such a square, or cells that span over 25 mm, within the piece's bounds. How that wood is split into
  pieces, their exact bounds and the count of specks are only tested.
- **Too early.** A piece is only called too early if a later line works in the board, or if the cutter
  goes into more than a sliver of wood over two widths further along its path than the finding's
  position. That the piece comes loose just at that position is only tested. A piece is always called
  too early if a later line takes the cutter above the board and another brings it back in. Its finding
  names the last line that works in the board. It's only tested that the other ways for work to go on,
  such as cutting on for more than two widths, are always caught, and that later lines may run on for
  two widths.
- **The verdict.** Apart from `--help`, it only exits with 0 or 1 if no line was refused and the report
  was written without a failure. Then it's 0 exactly when every finding is a note. Every finding but a
  speck is passed on to be written, and the wording is only tested.

`stet prove` lists no assumptions, but the claims only cover runs that end without a panic. Indexes,
sums and ranges that aren't proved are checked at run time, and one that fails exits with 101.

The rest is only tested:
- Reading G-code and options: that good ones are accepted and mean what they say, and that the others
  are refused. Every letter, and every G and M code under 200, is tried.
- Turning arcs into chords. They're compared with the true curve in every plane, unit and spelling,
  and those whose ends nearly meet have to be followed all the way around, or refused.
- Each finding's position and unit, their order, and that none is given twice.

A slow model, in src/model.tests, works out every finding of generated jobs that have level cuts,
plunges, ramps, arcs, helixes and clamps, and they have to match exactly. It works on one small board
with one cutter, and takes an arc's chords from the checker once they're seen to follow the curve.
That board is too small for a long strip, so strips have a generated test of their own.
