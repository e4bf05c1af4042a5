import math { tau }
import ./heights { ExactHeights }
import ./sweep { Spot }

pub const machine = Machine {
  origin: Point { x: 0, y: 0, z: 0 },
  start: Point { x: 0, y: 0, z: 5000 },
  is_start_given: true,
  exact: ExactHeights { start: 5_000_000, underside: 0 },
  home_z: 30_000,
  tools: [Tool { number: none, radius: 3000, max_bite: 6000 }],
  solids: [],
}

// Tool 1 is loaded at the start. Tool 2 is wider.
pub const changer = Machine {
  ..machine,
  tools: [
    Tool { number: 1, radius: 3000, max_bite: 6000 },
    Tool { number: 2, shape: :ball, radius: 5000, max_bite: 1000 },
  ],
}

pub fn moves_of(program: Str) -> List<Move> {
  var reader = Reader(machine), moves = List<Move>()
  for line in program.lines() {
    if reader.read(line) is some(move) { moves.push(move) }
  }

  moves
}

// Where each stroke ends, in millimeters, or why the program is refused.
pub fn route(program: Str) -> Text {
  moves = moves_of(program) catch e { return e.reason }
  moves
    .flat_map(move => move.strokes.map(stroke => {
      place = [stroke.to.x, stroke.to.y, stroke.to.z].map(n => Unit.millimeter.number(n)).join(",")
      if move.is_rapid { "fast {place}" } else { place }
    }))
    .join("; ")
}

// Reads a line, and expects a refusal that ends with these words, or none. A refused line is left
// out of the program.
pub fn expect_read(edit reader: Reader, line: Str, refusal: Str?) {
  before = copy reader
  _ = reader.read(line) catch e {
    expect refusal is some(words) and e.reason.ends_with(words)
    reader = before
    return
  }

  expect refusal is none
}

// What a line does to the tip's height. One that drops goes down somewhere, and names no height.
pub type ZMotion = level | rises | drops | named

// The moves that the tests of length offsets and of guessed heights draw from.
pub table MoveLine | code: Str                   | z: ZMotion | is_feed: Bool | uses_z0: Bool {
  slide            | "G90 G0 X9"                 | :level     | false         | false
  level_cut        | "G90 G1 Y1"                 | :level     | true          | false
  level_circle     | "G17 G91.1 G2 I1"           | :level     | true          | false
  step_up          | "G91 G0 Z1"                 | :rises     | false         | false
  rising_cut       | "G91 G1 Z1"                 | :rises     | true          | false
  rising_arc       | "G91 G18 G91.1 G2 X1 Z1 K1" | :rises     | true          | false
  plunge           | "G91 G1 Z-1"                | :drops     | true          | false
  fast_plunge      | "G91 G0 Z-1"                | :drops     | false         | false
  tiny_ramp        | "G91 G1 X1 Z-0.0001"        | :drops     | true          | false
  helix            | "G91 G17 G91.1 G3 I1 Z-1"   | :drops     | true          | false
  dip              | "G91 G19 G91.1 G3 Y2 J1"    | :drops     | true          | false
  hump             | "G91 G19 G91.1 G2 Y2 J1"    | :drops     | true          | false
  upright_circle   | "G90 G18 G91.1 G2 I1"       | :drops     | true          | false
  circle_about_z0  | "G18 G90.1 G2 I-9 K0"       | :drops     | true          | true
  fast_height      | "G90 G0 Z5"                 | :named     | false         | true
  cut              | "G90 G1 Z-1"                | :named     | true          | true
  height           | "G90 G1 Z30"                | :named     | true          | true
  height_by_helix  | "G90 G17 G91.1 G2 I1 Z20"   | :named     | true          | true
  level_home       | "G91 G28 X0 Y0"             | :level     | false         | false
  home             | "G90 G28"                   | :rises     | false         | false
  z_home           | "G91 G28 Z0"                | :rises     | false         | false
  home_by_zero     | "G90 G28 Z0"                | :named     | false         | true
  home_by_height   | "G90 G28 Z15"               | :named     | false         | true
  home_by_plunge   | "G91 G28 Z-1"               | :drops     | false         | false
}

pub fn MoveLine.leaves_guess(self, was_guess: Bool) -> Bool {
  self is :home | :z_home | :home_by_zero | :home_by_height | :home_by_plunge
    or (was_guess and @z != :named)
}

// How the refusals of those moves end.
pub const from_a_guess =
  "the move goes down from a height that's only a guess: give a height under G90 first"

pub const offset_changed = "the tool's length offset has changed since it began to cut"

test route {
  "G0 X1\nY2\nG1 Z-3 F100\nX4"    => "fast 1,0,5; fast 1,2,5; 1,2,-3; 4,2,-3"
  "G1 X1\nG91 X1 Z-1\nX1\nG90 X1" => "1,0,5; 2,0,4; 3,0,4; 1,0,4"
  "X1 G1 G20\nG21 Y1"             => "25.4,0,5; 25.4,1,5"
  "%\nO1\nG54 G40 G49 G80 G94\nT1 M6\nG43 H1\nS9000 M3\nG4 P2\nG64 P0.01 Q0.01" => ""
  "G1 X1 M30\nM5\n%"              => "1,0,5"
  "G1 X9\nG28 G91 Z0\nG28 X0 Y0"  => "9,0,5; fast 9,0,5; fast 9,0,30; fast 9,0,30; fast 0,0,30"
  "G1 X9 Z40\nG28"                => "9,0,40; fast 9,0,40; fast 0,0,40"
  "G1 X9\nG28 Z0"                 => "9,0,5; fast 9,0,0; fast 9,0,30"
  "G0 X1\nT1 M6\nG1 X2"           => "fast 1,0,5; 2,0,5"
  "G2\nG28 Z9"                    => "fast 0,0,9; fast 0,0,30"
  "G1 X0.0005 Y0.0004"            => "0.001,0,5"
  "T1\nM6\nG1 X1\nT1\nM6"         => "1,0,5"
  "T1 M6\nG1 X1\nT1 M6"           => "1,0,5"
}

test "what can't be followed is refused" {
  expect route("X1") == "a move needs G0, G1, G2 or G3 before it"
  expect route("G0 G1 X1") == "G1 conflicts with an earlier code on its line"
  expect route("G1 X1 X2") == "X is given twice"
  expect route("G1 X1\nG4 X2") == "G4 can't share a line with X, Y or Z"
  expect route(each("G64 G3 X1 Y1 I1 P2", "G64 G3 X1 R1 P2", "G3 G4 I1 P2"))
    == "an arc can't share a line with P"
  expect route("G91 G0 X60000\nX60000") == "the move goes more than 100 m from the board"
  expect route(each("T1\nT2", "G1 X1\nM6", "G1 X1\nT1", "G2 I1\nT1")).starts_with("a second tool")
}

test "after the end, a move is refused for that, and any other line as it would be before" {
  expect route("G1 X1 M30\nM5\n" + each("X2", "G28", "G2 X2 R1", "T2 G0 X2", "G43 H2 Z5"))
    == "the move comes after the program's end (M2 or M30)"
  expect route("M2\nX1") == "the move comes after the program's end (M2 or M30)"
  expect route("G1 X1 M30\nnot read") == "N needs a number after it"
  expect route("T1 M6\nG1 X1\nM30\nT2 M6").starts_with("a second tool")
}

// A line of a pasted program. Each is accepted before the end, unless it's faulty.
table PastedLine | code: Str      | moves: Bool | ends: Bool | is_faulty: Bool {
  blank          | ""             | false       | false      | false
  comment        | "(G0 X1) ; X2" | false       | false      | false
  tape_mark      | "%"            | false       | false      | false
  settings       | "G1 G21 F9 M5" | false       | false      | false
  end            | "M2"           | false       | true       | false
  rewind         | "M30"          | false       | true       | false
  last_move      | "G0 Z9 M30"    | true        | true       | false
  cut            | "G1 X1"        | true        | false      | false
  stay           | "G0 Y0"        | true        | false      | false
  circle         | "G2 I1"        | true        | false      | false
  home           | "G28"          | true        | false      | false
  unknown_word   | "G41"          | false       | false      | true
  stray_center   | "G1 I1"        | false       | false      | true
  prose          | "the end"      | false       | false      | true
}

test "every line is read, and the first that's faulty or moves after the end is refused" (
  lines: List<PastedLine>,
) {
  var reader = Reader(machine), has_ended = false
  for line in lines {
    is_late = has_ended and line.moves
    move = reader.read(line.code) catch e {
      expect line.is_faulty or is_late
      expect e.reason.contains("after the program's end") == is_late
      return
    }

    expect not line.is_faulty and not is_late and (move is not none) == line.moves
    if line.ends { has_ended = true }
  }
}

test "an unknown word is never skipped" {
  word = each("G41", "G53", "G55", "G81", "G92", "G28.1", "G1.04", "M98", "A90", "P2")
  expect route("G1 X1 {word}") == "{word} isn't supported"
}

test "rounding doesn't build up over relative moves" {
  expect route("G20 G91 G1\n" + "X0.0001\n".repeat(1000)).ends_with("; 2.54,0,5")
}

test "positions are measured from the origin, and lines are counted from 1" {
  var reader = Reader(Machine { ..machine, origin: Point { x: 100, y: 200, z: 18_000 } })
  expect reader.read("(start)") is none
  expect reader.read("G1 X1 Y1 Z-1") is some(move)
    and move.line == 2
    and move.strokes
      == [Stroke { from: machine.start, to: Point { x: 1100, y: 1200, z: 17_000 }, radius: 3000 }]
}

test "home is over the start, and not over the origin" {
  var reader = Reader(Machine { ..machine, origin: Point { x: 100, y: 200, z: 18_000 } })
  expect reader.read("G28") is some(move) and move.strokes[1].to == Point { x: 0, y: 0, z: 30_000 }
}

// The box around the last move, as its least X, Y and Z and its greatest, to a tenth of a
// millimeter.
fn extent(program: Str) -> Text {
  moves = moves_of("G0 X10 Y0 Z0\n{program}") catch e { return e.reason }
  points = moves[moves.size - 1].strokes.flat_map(stroke => [stroke.from, stroke.to].map(it => [
    it.x,
    it.y,
    it.z,
  ]))
  sorted =
    [0, 1, 2].map(axis => points.map(point => (point[axis] + 50).floor_div(100) * 100).sorted())
  (sorted.map(it => it[0]) + sorted.map(it => it[it.size - 1]))
    .map(n => Unit.millimeter.number(n))
    .join(" ")
}

test extent {
  "G3 X0 Y10 I-10"                      => "0 0 0 10 10 0"
  "G2 X0 Y10 I-10 J0 K0"                => "-10 -10 0 10 10 0"
  "G2 I-10"                             => "-10 -10 0 10 10 0"
  "G3 X10 Y0 Z-2 I-10"                  => "-10 -10 -2 10 10 0"
  "G91 G3 X-20 I-10"                    => "-10 0 0 10 10 0"
  "G90.1 G2 X-10 I0 J0"                 => "-10 -10 0 10 0 0"
  "G3 X0 Y10 R10"                       => "0 0 0 10 10 0"
  "G2 X0 Y10 R10"                       => "0 0 0 10 10 0"
  "G2 X0 Y10 R-10"                      => "-10 -10 0 10 10 0"
  "G3 X0 Y10 R-10"                      => "0 0 0 20 20 0"
  "G3 X-10 R9.99"                       => "-10 0 0 10 10 0"
  "G20 G2 I-1"                          => "-40.8 -25.4 0 10 25.4 0"
  "G18 G90.1\nG17 G91.1 G3 X0 Y10 I-10" => "0 0 0 10 10 0"
  "G18 G2 X-10 I-10"                    => "-10 0 0 10 0 10"
  "G19 G2 Y20 J10"                      => "10 0 0 10 20 10"
  "G2 X0 Y10"                           => "an arc needs R, or a center in its plane"
  "G2 X0 Y10 I0 J0"                     => "the arc's center is at its start"
  "G2 X0 Y11 I-10"                      => "the arc's start and end aren't the same distance from its center"
  "G3 X0 Y10.05 I-10"                   => "0 0 0 10 10.1 0"
  "G3 X0 Y10.051 I-10"                  => "the arc's start and end aren't the same distance from its center"
  "G3 X0 Y9.949 I-10"                   => "the arc's start and end aren't the same distance from its center"
  "G3 X-10 R9.95"                       => "-10 0 0 10 10 0"
  "G3 X-10 R9.949"                      => "R is too small to reach the arc's end"
  "G3 Y0.001 I-10"                      => "10 0 0 10 0 0"
  "G2 Y0.001 I-10"                      => "-10 -10 0 10 10 0"
  "G3 Y0.000999 I-10"                   => "the arc's ends are so close that it may be cut as a full circle"
  "G3 X9.9991 Y0.0009 Z-2 I-10"         => "the arc's ends are so close that it may be cut as a full circle"
  "G3 X9.999 Y0.0004 I-10"              => "10 0 0 10 0 0"
  "G2 Y0.0004 I-10"                     => "-10 -10 0 10 10 0"
  "G3 X10.0004 I-10"                    => "-10 -10 0 10 10 0"
  "G3 Y0.0004 R10"                      => "10 0 0 10 0 0"
  "G2 I1 K-1"                           => "the arc's center is outside its plane"
  "G2 X-10 R9"                          => "R is too small to reach the arc's end"
  "G2 R9"                               => "a full circle needs I, J or K in place of R"
  "G2 X0 R9 I1"                         => "an arc can't have both R and a center"
  "G2 I1 K1"                            => "the arc's center is outside its plane"
  "G90.1 G2 I1"                         => "after G90.1, an arc needs both coordinates of its center"
  "G2\nG28 I1"                          => "I, J, K and R need G2 or G3"
  "G1 X0 I1"                            => "I, J, K and R need G2 or G3"
  "G2 I1000000000"                      => "the move goes more than 100 m from the board"
}

type ArcRadius = Int where 1 <= it <= 200_000
type Degrees = Int where 1 <= it <= 359

test "an arc's strokes pass over all that the true curve does, and little more" (
  radius: ArcRadius,
  degrees: Degrees,
  thousandths: u16,
) {
  (size, turn) = (F64(radius) / 1000.0, tau * F64(degrees) / 360.0)
  (x, y) = ((size * turn.cos()).to_fixed(6), (size * turn.sin()).to_fixed(6))
  program = "G0 X{size}\nG3 X{x} Y{y} I-{size}"
  gap = max(size - size * turn.cos(), size * turn.sin())
  if degrees < 180 and whole(gap * 1e6) < 1000 {
    expect route(program).ends_with("may be cut as a full circle")
    return
  }

  strokes = moves_of(program)[1].strokes
  angle = turn * F64(thousandths % 1001) / 1000.0
  for side in [-1.0, 1.0] {
    for reach in [2999.9, 3005.0] {
      distance = F64(radius) + side * reach
      spot = Spot { x: whole(distance * angle.cos()), y: whole(distance * angle.sin()) }
      is_covered = strokes.any(stroke => sweep.covers(stroke, spot))
      from_tip =
        (F64(spot.x) - F64(radius) * angle.cos()).hypot(F64(spot.y) - F64(radius) * angle.sin())
      if from_tip < 3000.0 { expect is_covered }
      if reach > 3000.0 and distance > 0.0 { expect not is_covered }
    }
  }
}

// An arc's plane, with the two axes that it turns in and the one that it climbs along.
table Turning | code: Str | axes: Str | centers: Str {
  flat        | "G17"     | "XYZ"     | "IJ"
  upright     | "G18"     | "ZXY"     | "KI"
  edgewise    | "G19"     | "YZX"     | "JK"
}

type Spelling = by_offset | by_center | by_radius
type Nearby = Int where -50_000 <= it <= 50_000
type Mismatch = Int where -49 <= it <= 49

// An arc or a helix, in microns and in its plane's axes, and the way that a program writes it.
data Curve {
  plane: Turning,
  center: [Nearby; 3],
  radius: ArcRadius,
  first: Degrees,
  degrees: Degrees,
  is_clockwise: Bool,
  climb: Nearby,
  mismatch: Mismatch,
  spelling: Spelling,
  unit: Unit,
  is_relative: Bool,
}

// The turn is never exactly half a circle, whose center R can only give roughly.
fn Curve.at(self, share: F64) -> [F64; 3] {
  turn = (F64(@degrees) + 0.5) * if @is_clockwise { -share } else { share }
  angle = (F64(@first) + turn).to_radians()
  radius = F64(@radius)
    + if @spelling == :by_radius { 0.0 } else { F64(max(@mismatch, 1 - @radius)) * share }
  [
    F64(@center[0]) + radius * angle.cos(),
    F64(@center[1]) + radius * angle.sin(),
    F64(@center[2]) + F64(@climb) * share,
  ]
}

fn Curve.words(self, letters: Str, microns: fn(Int) -> F64) -> Text {
  List
    .filled_by(
      letters.size,
      at => "{Char(letters[at])}{(microns(at) / F64(@unit.microns)).to_fixed(9)}",
    )
    .join(" ")
}

// Each setting is made on an earlier line than the arc, so it has to last.
fn Curve.program(self) -> Text {
  (from, to) = (@at(0.0), @at(1.0))
  center = match @spelling {
    :by_offset => @words(@plane.centers, at => F64(@center[at]) - from[at])
    :by_center => @words(@plane.centers, at => F64(@center[at]))
    :by_radius => @words("R", _ => F64(if @degrees < 180 { @radius } else { -@radius }))
  }

  end = @words(@plane.axes, at => if @is_relative { to[at] - from[at] } else { to[at] })
  """
    {if @unit == :inch { "G20" } else { "G21" }} {@plane.code} G0 {@words(@plane.axes, at => from[at])}
    {if @is_relative { "G91" } else { "G90" }} {if @spelling == :by_center { "G90.1" } else { "G91.1" }}
    {if @is_clockwise { "G2" } else { "G3" }}
    {end} {center}
    """
}

// How many nanometers apart its ends are as they're written, along the plane's axis that has more.
fn Curve.gap(self) -> Int {
  (from, to) = (@at(0.0), @at(1.0))
  gaps = [0, 1].map(at => if @is_relative {
    @written(to[at] - from[at])
  } else {
    @written(to[at]) - @written(from[at])
  })

  max(gaps[0].abs(), gaps[1].abs())
}

fn Curve.written(self, microns: F64) -> Int {
  whole((microns / F64(@unit.microns)).round_to(9) * F64(@unit.microns * 1000))
}

// How far it is from the curve at this share to the point halfway between `a` and `b`.
fn Curve.distance(self, share: F64, a: Point, b: Point) -> F64 {
  sum = [a.x + b.x, a.y + b.y, a.z + b.z]
  [0, 1, 2].sum(at => (F64(sum[@plane.axes[at] - 'X']) / 2.0 - @at(share)[at]).powi(2)).sqrt()
}

test "however an arc is written, its chords stay within two microns of it" (curve: Curve) {
  if curve.spelling != :by_radius and curve.degrees < 180 and curve.gap() < 1000 {
    expect route(curve.program()).ends_with("may be cut as a full circle")
    return
  }

  chords = moves_of(curve.program())[1].strokes
  for at, chord in chords {
    (start, length) = (F64(at) / F64(chords.size), 1.0 / F64(chords.size))
    expect curve.distance(start, chord.from, chord.from) < 2.0
    expect curve.distance(start + length / 2.0, chord.from, chord.to) < 2.0
    expect curve.distance(start + length, chord.to, chord.to) < 2.0
  }
}

type Digit = Int where -11 <= it <= 11
type Offset = Int where -3 <= it <= 3

// An arc from 1, 1, 0 in its plane's axes. `center` is from there in whole units, and `gap` is from
// there to its end, in the last of four decimal places of a millimeter, or five of an inch.
data Loop {
  plane: Turning,
  center: (Offset, Offset),
  gap: (Digit, Digit),
  climb: Offset,
  is_clockwise: Bool,
  unit: Unit,
  is_relative: Bool,
  is_center_relative: Bool,
} where center != (0, 0)

fn Loop.program(self) -> Text {
  [u, v, w] = @plane.axes.char_list() else panic("a plane has three axes")
  [i, j] = @plane.centers.char_list() else panic("a center has two")
  (unit, digit) = if @unit == :inch { ("G20", 0.00001) } else { ("G21", 0.0001) }
  (end_mode, end) = if @is_relative { ("G91", 0.0) } else { ("G90", 1.0) }
  (center_mode, center) = if @is_center_relative { ("G91.1", 0) } else { ("G90.1", 1) }
  """
    {unit} {@plane.code} G0 {u}1 {v}1 {w}0
    {end_mode} {center_mode} {if @is_clockwise { "G2" } else { "G3" }}
    {u}{(end + F64(@gap.0) * digit).to_fixed(5)} {v}{(end + F64(@gap.1) * digit).to_fixed(5)}
    """
    + " {w}{@climb} {i}{center + @center.0} {j}{center + @center.1}"
}

// From the start, in the arc's plane and its unit.
fn Loop.distance_to(self, point: Point) -> F64 {
  tip = [point.x, point.y, point.z].map(microns => F64(microns) / F64(@unit.microns))
  (tip[@plane.axes[0] - 'X'] - 1.0).hypot(tip[@plane.axes[1] - 'X'] - 1.0)
}

test "an arc whose ends a machine may round together is checked all the way around, or refused" (
  arc: Loop,
) {
  nanometers = max(arc.gap.0.abs(), arc.gap.1.abs()) * if arc.unit == :inch { 254 } else { 100 }
  to_left = arc.gap.0 * arc.center.1 - arc.gap.1 * arc.center.0
  is_short_way = if arc.is_clockwise { to_left < 0 } else { to_left > 0 }
  moves = moves_of(arc.program()) catch e {
    expect nanometers < 1000 and is_short_way and e.reason.contains("may be cut as a full circle")
    return
  }

  // The far side of the circle is two radii from the start.
  radius = F64(arc.center.0).hypot(F64(arc.center.1))
  goes_around = moves[1].strokes.any(stroke => arc.distance_to(stroke.to) > 1.99 * radius)

  expect goes_around or nanometers >= 1000
  expect goes_around == not is_short_way
}
