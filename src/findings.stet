// What a dry run finds.
import ./gcode { Move }
import ./path { Area, Point }
import ./units { Unit }

pub type Kind =
  | clamp_strike(clamp: Size)
  | into_bed(depth: Int)
  | fast_travel(depth: Int)
  | excessive_bite(depth: Int)
  | loose_too_early(bounds: Area, last_line: Int)
  | loose_at_end(bounds: Area)
  | loose_speck

// `tip` is where the cutter is when it begins, and `unit` is the one that the line uses.
pub data Finding { line: Int, unit: Unit, tip: Point, kind: Kind }

pub fn in_move(move: Move, tip: Point, kind: Kind) -> Finding {
  Finding { line: move.line, unit: move.unit, tip, kind }
}

// The others are only notes.
pub fn Finding.is_problem(self) -> Bool { @kind is not :loose_at_end(_) | :loose_speck }
