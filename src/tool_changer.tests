import ./gcode { MoveLine, Reader, changer, expect_read, from_a_guess, offset_changed }

// A line's T comes before its M6, and that before its move, in whatever order they're written.
data ChangeLine { named: Named?, loads: Bool, travel: Travel? }

table Named | code: Str | tool: Size? {
  one       | "T1"      | 0
  two       | "T02"     | 1
  unlisted  | "T3"      | none
  fraction  | "T1.5"    | none
}

table Travel | code: Str | is_feed: Bool {
  fast       | "G0 X1"   | false
  home       | "G1 G28"  | false
  cut        | "G1 Y1"   | true
  circle     | "G2 I1"   | true
}

test "a move is followed with the loaded tool, unless machines would differ on which one cuts" (
  lines: List<ChangeLine>,
) {
  // One machine changes on M6, and another on T alone. A refused line is left out of the program.
  var reader = Reader(changer), on_m6 = 0, on_t: Size? = none
  for line in lines {
    next_on_t = line.named?.tool else on_t
    next_on_m6 = if line.loads { next_on_t else on_m6 } else { on_m6 }
    is_unclear = (line.named is some(named) and named.tool is none)
      or (line.loads and next_on_t is none)
      or (line.travel?.is_feed == true and next_on_m6 != (next_on_t else 0))

    before = copy reader
    code =
      "{line.travel?.code else ""} {if line.loads { "M6" } else { "" }} {line.named?.code else ""}"
    read = reader.read(code) catch _ {
      expect is_unclear
      reader = before
      continue
    }

    expect not is_unclear
    (on_t, on_m6) = (next_on_t, next_on_m6)
    move = read else continue
    expect move.tool == changer.tools[on_m6]
    margin = if line.travel == :circle { 2 } else { 0 }
    expect move.strokes.all(stroke => stroke.radius == move.tool.radius + margin)
    expect move.strokes.all(stroke => stroke.shape == move.tool.shape)
  }
}

// The line at which a program for two tools is refused.
fn refused_line(program: Str) -> Int? {
  var reader = Reader(changer)
  for line in program.lines() {
    _ = reader.read(line) catch _ { return reader.line }
  }

  none
}

test refused_line {
  "G43 H2\nG0 Z5\nG1 Z-1"                     => 3
  "G43 H2\nG1 X1\nG43 H1\nZ-1"                => 2
  "G43 H1 G1 Z-1\nT1 M6 Z-2"                  => none
  "G43 H1 G1 Z-1\nG43 H2 Z5 T2 M6"            => none
  "G43 H1 G1 Z-1\nT2 G43\nG0 Z5\nM6\nZ4"      => 5
  "G43 H1 G1 Z-1\nG43 H2\nT2 M6\nZ5"          => 4
  "G43 H1 G1 Z-1\nT2 M6\nT1 M6\nZ5"           => 4
  "G43 H1 G0 Z5\nT2 M6\nG1 Z-1"               => 3
  "G1 Z-1\nT2 M6\nZ5\nG43 H2\nG49 Z4\nG43 Z3" => 6
}

type Which = Int where 1 <= it <= 2
type Step = move(MoveLine) | load(Which) | offset(Which?) | no_offset

test "with two tools, each height is from the Z0 that the first cut set up" (steps: List<Step>) {
  // The machine adds the length of the tool that G43 names, or of the one that's loaded just then.
  var reader = Reader(changer), loaded = 1, loaded_at = -1, is_guess = false
  var added: (Int, Int)? = none, uses_lengths: Bool? = none
  for at, step in steps {
    match step {
      :load(tool) => {
        expect_read(edit reader, "T{tool} M6", refusal: none)
        if tool != loaded { (loaded, loaded_at, is_guess) = (tool, at, true) }
      }
      :offset(tool) => {
        expect_read(
          edit reader,
          if tool is some(number) { "G43 H{number}" } else { "G43" },
          refusal: none,
        )
        added = (tool else loaded, at)
      }
      :no_offset => {
        expect_read(edit reader, "G49", refusal: none)
        added = none
      }
      :move(line) => {
        is_first_feed = uses_lengths is none and line.is_feed
        would_use_lengths: Bool? = if is_first_feed { added is not none } else { uses_lengths }
        has_own = added is some((tool, given_at)) and tool == loaded and given_at > loaded_at
        refusal: Str? = match would_use_lengths {
          some(true) if (line.uses_z0 or is_first_feed) and not has_own =>
            "own G43, given since it was loaded"
          some(false) if line.uses_z0 and added is not none => offset_changed
          else => if is_guess and line.z == :drops { from_a_guess } else { none }
        }

        expect_read(edit reader, line.code, refusal)
        if refusal is none {
          (uses_lengths, is_guess) = (would_use_lengths, line.leaves_guess(is_guess))
        }
      }
    }
  }
}
