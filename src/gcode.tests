const machine = Machine {
  origin: Point { x: 0, y: 0, z: 0 },
  start: Point { x: 0, y: 0, z: 5000 },
  home_z: 30_000,
  radius: 3000,
}

fn moves_of(program: Str) -> List<Move> {
  var reader = Reader(machine), moves = List<Move>()
  for line in program.lines() {
    if reader.read(line) is some(move) { moves.push(move) }
  }

  moves
}

// Where each stroke ends, in millimeters, or why the program is refused.
fn route(program: Str) -> Text {
  moves = moves_of(program) catch e { return e.reason }
  moves
    .flat_map(move => move.strokes.map(stroke => {
      place = [stroke.to.x, stroke.to.y, stroke.to.z].map(n => Unit.millimeter.number(n)).join(",")
      if move.is_rapid { "fast {place}" } else { place }
    }))
    .join("; ")
}

test route {
  "G0 X1\nY2\nG1 Z-3 F100\nX4"    => "fast 1,0,5; fast 1,2,5; 1,2,-3; 4,2,-3"
  "G1 X1\nG91 X1 Z-1\nX1\nG90 X1" => "1,0,5; 2,0,4; 3,0,4; 1,0,4"
  "X1 G1 G20\nG21 Y1"             => "25.4,0,5; 25.4,1,5"
  "%\nO1\nG54 G40 G49 G80 G94\nT1 M6\nG43 H1\nS9000 M3\nG4 P2\nG64 P0.01" => ""
  "G1 X1 M30\nX2\nnot read"       => "1,0,5"
  "G1 X9\nG28 G91 Z0\nG28 X0 Y0"  => "9,0,5; fast 9,0,5; fast 9,0,30; fast 9,0,30; fast 0,0,30"
  "G1 X9 Z40\nG28"                => "9,0,40; fast 9,0,40; fast 0,0,40"
  "G1 X9\nG28 Z0"                 => "9,0,5; fast 9,0,0; fast 9,0,30"
  "T1 M6\nG1 X1\nT1 M6"           => "1,0,5"
}

test "what can't be followed is refused" {
  expect route("X1") == "a move needs G0, G1, G2 or G3 before it"
  expect route("G0 G1 X1") == "G1 conflicts with an earlier code on its line"
  expect route("G1 X1 X2") == "X is given twice"
  expect route("G1 X1\nG4 X2") == "G4 can't share a line with X, Y or Z"
  expect route("G91 G0 X60000\nX60000") == "the move goes more than 100 m from the board"
  expect route(each("T1\nT2", "G1 X1\nM6", "G1 X1\nT1")).starts_with("a second tool")
}

test "an unknown word is never skipped" {
  word = each("G41", "G53", "G55", "G81", "G92", "G28.1", "G1.04", "M98", "A90", "P2")
  expect route("G1 X1 {word}") == "{word} isn't supported"
}

test "rounding doesn't build up over relative moves" {
  expect route("G20 G91 G1\n" + "X0.0001\n".repeat(1000)).ends_with("; 2.54,0,5")
}

test "positions are measured from the origin, and lines are counted from 1" {
  var reader = Reader(Machine { ..machine, origin: Point { x: 100, y: 200, z: 18_000 } })
  expect reader.read("(start)") is none
  expect reader.read("G1 X1 Y1 Z-1") is some(move)
    and move.line == 2
    and move.strokes
      == [Stroke { from: machine.start, to: Point { x: 1100, y: 1200, z: 17_000 }, radius: 3000 }]
}
