// What a dry run finds.
import ./gcode { Move }
import ./path { Area, Point }
import ./tools { Tool }
import ./units { Unit }

pub type Kind =
  | clamp_strike(clamp: Size)
  | into_bed(depth: Int)
  | fast_travel(depth: Int)
  | excessive_bite(depth: Int)
  | loose_too_early(bounds: Area, last_line: Int)
  | loose_at_end(bounds: Area)
  | loose_speck

// `tip` is where the cutter is when it begins, and `unit` and `tool` are those that the line uses.
pub data Finding { line: Int, unit: Unit, tool: Tool, tip: Point, kind: Kind }

pub fn in_move(move: Move, tip: Point, kind: Kind) -> Finding {
  Finding { line: move.line, unit: move.unit, tool: move.tool, tip, kind }
}

// The others are only notes.
pub fn Finding.is_problem(self) -> Bool { @kind is not :loose_at_end(_) | :loose_speck }

pub fn Finding.depth(self) -> Int? {
  match @kind {
    :into_bed(depth) | :fast_travel(depth) | :excessive_bite(depth) => depth
    :clamp_strike(_) | :loose_too_early(_, _) | :loose_at_end(_) | :loose_speck => none
  }
}

pub fn Finding.with_depth(self, depth: Int) -> Finding {
  kind: Kind = match @kind {
    :into_bed(_) => :into_bed(depth)
    :fast_travel(_) => :fast_travel(depth)
    :excessive_bite(_) => :excessive_bite(depth)
    :clamp_strike(_) | :loose_too_early(_, _) | :loose_at_end(_) | :loose_speck => @kind
  }

  Finding { ..self, kind }
}

pub spec fn Finding.is_loose_wood(self) -> Bool {
  @kind is :loose_too_early(_, _) | :loose_at_end(_) | :loose_speck
}

// Only a piece has bounds.
pub spec fn Finding.bounds(self) -> Area? {
  if @kind is :loose_too_early(bounds, _) | :loose_at_end(bounds) { bounds } else { none }
}

pub spec fn are_in_order(found: [Finding]) -> Bool {
  every later in 0..found.size {
    every earlier in 0..later { found[earlier].line <= found[later].line }
  }
}
