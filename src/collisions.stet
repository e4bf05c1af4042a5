// Finds where a move hits a clamp or goes too far into the bed. A lift is left out: whatever it
// overlaps, the move before it ran into.
import ./findings { Finding }
import ./gcode { Move }
import ./path { Area, Block, Point, Stroke, max_length }

const everywhere = Area {
  left: -max_length,
  right: max_length,
  front: -max_length,
  back: max_length,
}

pub spec fn hits(stroke: Stroke, block: Block) -> Bool {
  not stroke.is_lift() and path.ever_overlaps(stroke, block)
}

pub fn clamp_strikes(move: Move, clamps: [Block]) -> List<Finding> {
  // A clamp is reported exactly when the cutter overlaps it somewhere along the move.
  claim every at, clamp in clamps {
    result.any(finding => finding.kind == :clamp_strike(at))
      == move.strokes.any(stroke => hits(stroke, clamp))
  }

  claim every finding in result { finding.line == move.line }

  var strikes = List<Finding>()
  for at, clamp in clamps {
    if first_hit(move.strokes, clamp) is some(tip) {
      strikes.push(findings.in_move(move, tip, :clamp_strike(at)))
    }
  }

  strikes
}

pub fn bed_strike(move: Move, max_overcut: Int) -> Finding? {
  tip = try first_hit(move.strokes, Block { area: everywhere, top: -max_overcut })
  var lowest = tip.z
  for stroke in move.strokes { lowest = min(lowest, min(stroke.from.z, stroke.to.z)) }
  findings.in_move(move, tip, :into_bed(-lowest))
}

fn first_hit(strokes: [Stroke], block: Block) -> Point? {
  claim (result is not none) == strokes.any(stroke => hits(stroke, block))

  for stroke in strokes {
    if not stroke.is_lift() and stroke.first_overlap(block) is some(step) { return stroke.at(step) }
  }

  none
}
