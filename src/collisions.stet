// Finds where a move hits a clamp or goes too far into the bed. A lift is left out: whatever it
// overlaps, the move before it ran into.
import ./findings { Finding }
import ./gcode { Move }
import ./path { Area, Block, Point, Stroke, max_length }

const everywhere = Area {
  left: -max_length,
  right: max_length,
  front: -max_length,
  back: max_length,
}

pub spec fn hits(stroke: Stroke, block: Block) -> Bool {
  not stroke.is_lift() and path.ever_overlaps(stroke, block)
}

pub fn clamp_strikes(move: Move, clamps: [Block]) -> List<Finding> {
  // A clamp is reported exactly when the cutter overlaps it somewhere along the move.
  claim every at, clamp in clamps {
    result.any(finding => finding.kind == :clamp_strike(at))
      == move.strokes.any(stroke => hits(stroke, clamp))
  }

  claim every finding in result {
    finding.line == move.line and finding.kind is :clamp_strike(at) and at < clamps.size
  }

  var strikes = List<Finding>()
  for at, clamp in clamps {
    if first_hit(move.strokes, clamp) is some(tip) {
      strikes.push(findings.in_move(move, tip, :clamp_strike(at)))
    }
  }

  strikes
}

pub spec fn low_end(stroke: Stroke) -> Int { min(stroke.from.z, stroke.to.z) }

// The move goes further into the bed than it may, and `depth` is the furthest that it goes.
pub spec fn cuts_bed(move: Move, max_overcut: Int, depth: Int) -> Bool {
  (any stroke in move.strokes { not stroke.is_lift() and -low_end(stroke) > max_overcut })
    and (any stroke in move.strokes { -low_end(stroke) == depth })
    and every stroke in move.strokes { -low_end(stroke) <= depth }
}

pub fn bed_strike(move: Move, max_overcut: Int) -> Finding? {
  claim (result is not none)
    == any stroke in move.strokes { not stroke.is_lift() and -low_end(stroke) > max_overcut }
  claim if result is some(finding) {
    finding.line == move.line
      and finding.kind is :into_bed(depth)
      and cuts_bed(move, max_overcut, depth)
  }

  bed = Block { area: everywhere, top: -max_overcut }
  prove every stroke in move.strokes {
    path.ever_overlaps(stroke, bed) == (low_end(stroke) < bed.top)
  } by {
    hits_bed_at_low_end(stroke, bed)
  }

  tip = try first_hit(move.strokes, bed)
  var lowest = move.strokes[0].from.z
  for stroke in move.strokes {
    invariant any other in move.strokes { low_end(other) <= lowest }

    lowest = min(lowest, min(stroke.from.z, stroke.to.z))
  }

  findings.in_move(move, tip, :into_bed(-lowest))
}

fn first_hit(strokes: [Stroke], block: Block) -> Point? {
  claim (result is not none) == strokes.any(stroke => hits(stroke, block))

  for stroke in strokes {
    if not stroke.is_lift() and stroke.first_overlap(block) is some(step) { return stroke.at(step) }
  }

  none
}

proof fn hits_bed_at_low_end(stroke: Stroke, bed: Block) {
  require bed.area == everywhere
  claim path.ever_overlaps(stroke, bed) == (low_end(stroke) < bed.top)

  prove every step in 0..=stroke.steps() { low_end(stroke) <= stroke.at(step).z }
}
