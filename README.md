# dryrun

Carves a CNC router's G-code through an imaginary board before it touches a real one. It reports
fast travel through wood, excessive bites, clamp strikes, cuts into the bed, and pieces that come
loose while work goes on. Each comes with its line, and with where the cutter is when it begins.

    $ stet build -o tmp/dryrun
    $ tmp/dryrun examples/coaster.nc --board 140x100x12 --cutter 6 --clamp -10,40,25x20x15
    line 8: piece cut loose at X99.377 Y56.077 Z-12.2: the wood from X43 Y23 to X97 Y77 is free while work goes on until line 12
    line 10: fast travel through wood at X99.872 Y50 Z-1: up to 1 mm deep
    line 14: clamp strike at X17.999 Y50 Z5: the cutter hits clamp 1
    3 problems in 12 moves.

It exits with 0 if there are no problems, 1 if there are some, 2 if the job couldn't be checked, and
3 if the report couldn't be written. With no file, it reads standard input.

## Describing the job
Lengths are in millimeters, or in inches if the value ends with `in`, as in `--board 24x12x0.75in`.
X and Y are measured from the board's front left corner. Give at least one clamp or hold.

| Option | Meaning | Default |
|-|-|-|
| `--board LxWxT` | The length along X, the width along Y and the thickness | |
| `--cutter DIAMETER` | A flat-ended cutter | |
| `--clamp X,Y,LxWxH` | A clamp's front left corner, size, and height above the board. It's solid, and holds the wood under it. Repeat it for each clamp or screw | |
| `--hold X,Y,LxW` | An area that's held from below, by tape or a vacuum. It can be repeated | |
| `--max-bite DEPTH` | The most wood that a move may take off one spot | The cutter's diameter |
| `--max-overcut DEPTH` | How far the cutter may go below the board | 1 |
| `--origin X,Y` | Where the program's X0 Y0 is | 0,0 |
| `--z-zero top\|bed` | Where the program's Z0 is | top |
| `--start X,Y,Z` | Where the cutter starts, in the program's coordinates | Over X0 Y0, above the clamps |
| `--cell SIZE` | The size of the grid's cells | 0.25, or an eighth of a cutter under 2 mm |

It follows straight moves (G0, G1), arcs and helixes by center or by radius (G2, G3, G17 to G19,
G90.1, G91.1), both units (G20, G21), absolute and relative positions (G90, G91) and going home
(G28). It accepts the usual words that don't move the cutter. It refuses anything else, such as
cutter compensation, drilling cycles, other offsets or a second tool, and names the line.

## What it can't see
- Wood is only known at each cell's center, so a graze or a tab that's thinner than a cell can be
  missed. Clamps don't depend on the grid.
- The cutter is a plain cylinder, with no collet or dust shoe. Fast moves are taken to be straight.
- Any wood at all holds a piece, however thin. Its strength isn't judged.

A full 2440 x 1220 mm sheet with 72 parts takes about 3 seconds and 600 MB.

## What's proved, and what's tested
These are proved for every input. A *stroke* is a straight move, or one chord of an arc.
- A stroke never raises a cell. It cuts each cell whose center is under the cutter at any moment of
  the stroke, down to the tip, and leaves every other cell alone. On a slope, the tip's height over
  a cell is only proved to lie between the stroke's ends, and its exact value is tested.
- A move is found to strike a clamp exactly when the cutter overlaps it at one of the micron steps
  of the move's strokes. Lifts, which go straight up, are left out.
- A stroke's bite is measured from the heights just before it, and is found exactly when it's over
  the allowance. Telling which cells are mere slivers of a groove's wall is only tested.
- Given when each cell is cut through, a cell counts as held at a moment exactly when a path of
  remaining wood leads to it from a held cell.

The rest is only tested: reading G-code and options, turning arcs into chords, timing the cuts,
grouping loose cells into pieces, deciding whether work goes on, and gathering and wording the
report, with its positions. The tests include a slow model of whole jobs of level cuts and plunges.
