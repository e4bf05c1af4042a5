import ./gcode { MoveLine, Reader, expect_read, from_a_guess, machine, offset_changed, route }

test "a tool that was chosen before the first cut, and is loaded after it, is a second tool" {
  expect route(each("T2\nG1 X1\nM6", "M6\nT2\nG1 X1\nM6", "T2\nG1 X1\nT2 M6"))
    .starts_with("a second tool")
}

table ToolLine | code: Str {
  choose_one   | "T1"
  choose_two   | "T2"
  load         | "M6"
  load_one     | "T1 M6"
  cut          | "G1 X1"
}

test "a program that's followed makes all its cuts with one tool" (lines: List<ToolLine>) {
  var reader = Reader(machine), chosen: Text? = none, in_spindle = "the one that was left in"
  var used = Set<Text>()
  for at, line in lines {
    _ = reader.read(line.code) catch _ { return }
    if line is :choose_one | :load_one { chosen = "T1" }
    if line is :choose_two { chosen = "T2" }
    if line is :load | :load_one { in_spindle = chosen else "the one that was fitted at {at}" }
    if line is :cut { used.add(in_spindle) }
    expect used.size <= 1
  }
}

test "a height isn't followed once the tool's length offset has changed" {
  program = each("G43 H1\nG1 Z-1\nG43 H2", "G43 H1\nG1 Z-1\nG49", "G1 Z-1\nG43 H1", "G1 Z-1\nG43")
  expect route("{program}\nG0 Z5") == offset_changed
}

type Step = move(MoveLine) | offset(of_second: Bool) | no_offset

test "a program is followed exactly when each height is from the Z0 of its first cut" (
  steps: List<Step>,
) {
  var reader = Reader(machine), offset: Text = "G49", first: Text? = none, is_guess = false
  for step in steps {
    :move(line) = step else {
      offset = if step is :offset(of_second) { "G43 H{1 + Int(of_second)}" } else { "G49" }
      expect_read(edit reader, offset, refusal: none)
      continue
    }

    if line.uses_z0 and first is some(earlier) and earlier != offset {
      expect_read(edit reader, line.code, refusal: offset_changed)
    } else if is_guess and line.z == :drops {
      expect_read(edit reader, line.code, refusal: from_a_guess)
    } else {
      expect_read(edit reader, line.code, refusal: none)
      is_guess = line.leaves_guess(is_guess)
      if line.is_feed and first is none { first = offset }
    }
  }
}
