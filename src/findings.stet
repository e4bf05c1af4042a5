// What a dry run finds, and how that's worded.
import ./gcode { Move }
import ./path { Point }
import ./setup { Setup }
import ./units { Unit }

pub type Problem =
  | clamp_strike(clamp: Size)
  | into_bed(depth: Int)
  | fast_travel(depth: Int)
  | excessive_bite(depth: Int)

// `tip` is where the cutter is when the problem begins, and `unit` is the one that the line uses.
pub data Finding { line: Int, unit: Unit, tip: Point, problem: Problem }

pub data Report { findings: List<Finding>, moves: Int }

pub fn in_move(move: Move, tip: Point, problem: Problem) -> Finding {
  Finding { line: move.line, unit: move.unit, tip, problem }
}

pub fn Report.problem_count(self) -> Int { @findings.size }

pub fn Report.write<E>(self, setup: Setup, add: fn([u8]) fails E) {
  for finding in @findings { add("line {finding.line}: {finding.describe(setup)}\n") }
  count = @problem_count()
  problems = if count == 0 { "No problems" } else { count.with_noun("problem", "problems") }
  add("{problems} in {@moves.with_noun("move", "moves")}.\n")
}

fn Finding.describe(self, setup: Setup) -> Text {
  (unit, origin) = (@unit, setup.machine.origin)
  at = "at X{unit.number(@tip.x - origin.x)} Y{unit.number(@tip.y - origin.y)} Z{unit.number(@tip.z - origin.z)}"
  match @problem {
    :clamp_strike(clamp) => "clamp strike {at}: the cutter hits clamp {clamp + 1}"
    :fast_travel(depth) => "fast travel through wood {at}: up to {unit.length(depth)} deep"
    :excessive_bite(depth) => "excessive bite {at}: up to {unit.length(depth)} deep, and the limit is {unit.length(setup.max_bite)}"
    :into_bed(depth) => "cut into the bed {at}: {unit.length(depth)} below the board, and the limit is {unit.length(setup.max_overcut)}"
  }
}
