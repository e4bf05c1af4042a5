// How ticks line up with a program's lines.
part of history

spec fn are_in_order(cuts: [ThroughCut]) -> Bool {
  (every cut in cuts { 1 <= cut.first_tick < cut.last_tick < forever })
    and every later in 0..cuts.size {
      every earlier in 0..later {
        cuts[earlier].last_tick < cuts[later].first_tick
          and cuts[earlier].start.line <= cuts[later].start.line
      }
    }
}

spec fn tick_after(cuts: [ThroughCut], line: Int) -> Int {
  claim result == 0 or any cut in cuts { cut.start.line <= line and cut.last_tick == result }
  claim if are_in_order(cuts) {
    every cut in cuts {
      if cut.start.line <= line { cut.last_tick <= result } else { result < cut.first_tick }
    }
  }

  last = cuts.last() else return 0
  if last.start.line <= line { last.last_tick } else { tick_after(cuts[..cuts.size - 1], line) }
}

spec fn History.describes(self, finding: Finding, piece: Piece) -> Bool {
  @tick_after(finding.line - 1) < piece.loose_at <= @tick_after(finding.line)
    and piece.measured_at == @tick_after(finding.line)
    and finding.is_loose_wood()
    and finding.bounds() == piece.bounds
}
