import ./gcode { OffsetLine, Reader, machine, moves_of, route }

test "a tool that was chosen before the first cut, and is loaded after it, is a second tool" {
  expect route(each("T2\nG1 X1\nM6", "M6\nT2\nG1 X1\nM6", "T2\nG1 X1\nT2 M6"))
    .starts_with("a second tool")
}

table ToolLine | code: Str {
  choose_one   | "T1"
  choose_two   | "T2"
  load         | "M6"
  load_one     | "T1 M6"
  cut          | "G1 X1"
}

test "a program that's followed makes all its cuts with one tool" (lines: List<ToolLine>) {
  var reader = Reader(machine), chosen: Text? = none, in_spindle = "the one that was left in"
  var used = Set<Text>()
  for at, line in lines {
    _ = reader.read(line.code) catch _ { return }
    if line is :choose_one | :load_one { chosen = "T1" }
    if line is :choose_two { chosen = "T2" }
    if line is :load | :load_one { in_spindle = chosen else "the one that was fitted at {at}" }
    if line is :cut { used.add(in_spindle) }
    expect used.size <= 1
  }
}

test "a height isn't followed once the tool's length offset has changed" {
  program = each("G43 H1\nG1 Z-1\nG43 H2", "G43 H1\nG1 Z-1\nG49", "G1 Z-1\nG43 H1", "G1 Z-1\nG43")
  expect route("{program}\nG0 Z5") == "the tool's length offset has changed since it began to cut"
}

test "a program is followed exactly when each height is from the Z0 of its first cut" (
  lines: List<OffsetLine>,
) {
  var offset = OffsetLine.no_offset, first: OffsetLine? = none, has_one_zero = true
  var is_guess = false, dips_from_guess = false
  for line in lines {
    is_guess = line.leaves_guess(is_guess)
    if is_guess and line is :upright_circle { dips_from_guess = true }
    if line is :first_offset | :second_offset | :no_offset { offset = line }
    if line.is_feed() { first = first else offset }
    if line.names_height and (first else offset) != offset { has_one_zero = false }
  }

  is_followed = {
    _ = moves_of(lines.map(line => line.code).join("\n"))
    true
  } catch _ {
    false
  }

  expect is_followed == (has_one_zero and not dips_from_guess)
}
