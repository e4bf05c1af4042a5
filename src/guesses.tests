import ./gcode { MoveLine, Reader, changer, expect_read, from_a_guess, route }
import ./router { Machine }

test "loading a job's only cutter leaves a known height known" {
  expect route("G28\nG0 Z9\nT1 M6\nG91 G1 Z-1").ends_with("; fast 0,0,9; 0,0,8")
}

type Step = move(MoveLine) | load(is_second: Bool)

test "a move may only go down from a height that the program or --start has given" (
  steps: List<Step>,
  is_start_given: Bool,
) {
  var reader = Reader(Machine { ..changer, is_start_given }), has_second = false

  // `would_be_guess` is for the same program with --start.
  var is_guess = not is_start_given, would_be_guess = false
  for step in steps {
    match step {
      :load(is_second) => {
        expect_read(edit reader, "T{1 + Int(is_second)} M6", refusal: none)
        if replace(edit has_second, is_second) != is_second {
          (is_guess, would_be_guess) = (true, true)
        }
      }
      :move(line) if is_guess and line.z == :drops => {
        advice = if would_be_guess { "" } else { ", or give --start" }
        expect_read(edit reader, line.code, refusal: "{from_a_guess}{advice}")
      }
      :move(line) => {
        expect_read(edit reader, line.code, refusal: none)
        (is_guess, would_be_guess) =
          (line.leaves_guess(is_guess), line.leaves_guess(would_be_guess))
      }
    }
  }
}
