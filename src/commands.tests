// These tests try every code and letter, so that none can come to be skipped unnoticed.

fn reading(line: Str) -> Command? {
  parse(line) catch _ { none }
}

// The codes from 0 to 199.9 that are accepted and do nothing, and those that do something.
fn codes(letter: Str) -> (Text, Text) {
  accepted = List
    .filled_by(2000, tenths => "{letter}{F64(tenths) / 10.0}")
    .filter(code => reading(code) is not none)
  (
    accepted.filter(code => reading(code) == Command {}).join(" "),
    accepted.filter(code => reading(code) != Command {}).join(" "),
  )
}

test "only these codes are skipped, and only these are followed" {
  expect codes("G")
    == (
      "G4 G40 G54 G61 G64 G80 G93 G94",
      "G0 G1 G2 G3 G17 G18 G19 G20 G21 G28 G43 G49 G90 G90.1 G91 G91.1",
    )

  expect codes("M") == ("M0 M1 M3 M4 M5 M7 M8 M9", "M2 M6 M30")
  expect parse(each("M2", "M30")) == Command { ends_program: true }
}

// The letters that are skipped on a line with this code.
fn skipped_beside(code: Str) -> Text {
  "ABCDEFHIJKLNOPQRSTUVWXYZ".char_list()
    .filter(letter => reading("{code} {letter}1") == parse(code))
    .map(letter => "{letter}")
    .join("")
}

test skipped_beside {
  "G1"  => "FNOS"
  "G2"  => "FNOS"
  "G4"  => "FNOPS"
  "G43" => "FNOS"
  "G64" => "FNOPQS"
}

test "every other letter is followed or refused" {
  expect "ABCDEHIJKLPQRTUVWXYZ".char_list().filter(letter => reading("{letter}1") is not none)
    == "IJKRTXYZ".char_list()
}

test "two different codes for one setting are refused" {
  group = each("G0 G1 G2 G3", "G17 G18 G19", "G20 G21", "G43 G49", "G90 G91", "G90.1 G91.1")
  for first in group.words() {
    for second in group.words() {
      expect (reading("{first} {second}") is none) == (first != second)
    }
  }
}
