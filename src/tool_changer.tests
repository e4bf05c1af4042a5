import ./gcode { OffsetLine, Reader, changer }

// A line's T comes before its M6, and that before its move, in whatever order they're written.
data ChangeLine { named: Named?, loads: Bool, travel: Travel? }

table Named | code: Str | tool: Size? {
  one       | "T1"      | 0
  two       | "T02"     | 1
  unlisted  | "T3"      | none
  fraction  | "T1.5"    | none
}

table Travel | code: Str | is_feed: Bool {
  fast       | "G0 X1"   | false
  home       | "G1 G28"  | false
  cut        | "G1 Y1"   | true
  circle     | "G2 I1"   | true
}

test "a move is followed with the loaded tool, unless machines would differ on which one cuts" (
  lines: List<ChangeLine>,
) {
  // One machine changes on M6, and another on T alone. A refused line is left out of the program.
  var reader = Reader(changer), on_m6 = 0, on_t: Size? = none
  for line in lines {
    next_on_t = line.named?.tool else on_t
    next_on_m6 = if line.loads { next_on_t else on_m6 } else { on_m6 }
    is_unclear = (line.named is some(named) and named.tool is none)
      or (line.loads and next_on_t is none)
      or (line.travel?.is_feed == true and next_on_m6 != (next_on_t else 0))

    before = copy reader
    code =
      "{line.travel?.code else ""} {if line.loads { "M6" } else { "" }} {line.named?.code else ""}"
    read = reader.read(code) catch _ {
      expect is_unclear
      reader = before
      continue
    }

    expect not is_unclear
    (on_t, on_m6) = (next_on_t, next_on_m6)
    move = read else continue
    expect move.tool == changer.tools[on_m6]
    margin = if line.travel == :circle { 2 } else { 0 }
    expect move.strokes.all(stroke => stroke.radius == move.tool.radius + margin)
    expect move.strokes.all(stroke => stroke.shape == move.tool.shape)
  }
}

// The line at which a program for two tools is refused.
fn refused_line(program: Str) -> Int? {
  var reader = Reader(changer)
  for line in program.lines() {
    _ = reader.read(line) catch _ { return reader.line }
  }

  none
}

test refused_line {
  "G43 H2\nG0 Z5\nG1 Z-1"                     => 3
  "G43 H2\nG1 X1\nG43 H1\nZ-1"                => 2
  "G43 H1 G1 Z-1\nT1 M6 Z-2"                  => none
  "G43 H1 G1 Z-1\nG43 H2 Z5 T2 M6"            => none
  "G43 H1 G1 Z-1\nT2 G43\nG0 Z5\nM6\nZ4"      => 5
  "G43 H1 G1 Z-1\nG43 H2\nT2 M6\nZ5"          => 4
  "G43 H1 G1 Z-1\nT2 M6\nT1 M6\nZ5"           => 4
  "G43 H1 G0 Z5\nT2 M6\nG1 Z-1"               => 3
  "G1 Z-1\nT2 M6\nZ5\nG43 H2\nG49 Z4\nG43 Z3" => 6
}

type ToolStep = offset(OffsetLine) | any_offset | load(is_second: Bool)

test "with two tools, each height is from the Z0 that the first cut set up" (
  steps: List<ToolStep>,
) {
  // The machine adds the length of the tool that G43 names, or of the one that's loaded just then.
  var reader = Reader(changer), loaded = 1, loaded_at = -1, is_guess = false
  var added: (Int, Int)? = none, uses_lengths: Bool? = none
  for at, step in steps {
    if step is :load(is_second) and loaded != 1 + Int(is_second) {
      (loaded, loaded_at, is_guess) = (1 + Int(is_second), at, true)
    }

    if step is :offset(line) { is_guess = line.leaves_guess(is_guess) }

    match step {
      :offset(:first_offset) => added = (1, at)
      :offset(:second_offset) => added = (2, at)
      :any_offset => added = (loaded, at)
      :offset(:no_offset) => added = none
      else => {}
    }

    is_first_feed = uses_lengths is none and step is :offset(line) and line.is_feed()
    if is_first_feed { uses_lengths = added is not none }

    is_right = match uses_lengths {
      none => true
      some(false) => added is none
      some(true) => added is some((tool, given_at)) and tool == loaded and given_at > loaded_at
    }

    refusal: Str? = if step is :offset(line)
        and (line.names_height or is_first_feed)
        and not is_right {
      if uses_lengths == true { "own G43" } else { "offset" }
    } else if is_guess and step is :offset(:upright_circle) {
      "only a guess"
    } else {
      none
    }

    _ = reader.read(match step {
      :offset(line) => line.code
      :any_offset => "G43"
      :load(is_second) => if is_second { "T2 M6" } else { "T1 M6" }
    }) catch e {
      expect refusal is some(words) and e.reason.contains(words)
      return
    }

    expect refusal is none
  }
}
