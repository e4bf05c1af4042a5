// How ticks line up with a program's lines.
part of history

spec fn are_in_order(cuts: [ThroughCut]) -> Bool {
  (every cut in cuts { 1 <= cut.first_tick < cut.last_tick < forever })
    and every later in 0..cuts.size {
      every earlier in 0..later {
        cuts[earlier].last_tick < cuts[later].first_tick
          and cuts[earlier].start.line <= cuts[later].start.line
      }
    }
}

spec fn tick_after(cuts: [ThroughCut], line: Int) -> Int {
  claim result == 0 or any cut in cuts { cut.start.line <= line and cut.last_tick == result }
  claim if are_in_order(cuts) {
    every cut in cuts {
      if cut.start.line <= line { cut.last_tick <= result } else { result < cut.first_tick }
    }
  }

  last = cuts.last() else return 0
  if last.start.line <= line { last.last_tick } else { tick_after(cuts[..cuts.size - 1], line) }
}

spec fn History.describes(self, finding: Finding, piece: Piece) -> Bool {
  @tick_after(finding.line - 1) < piece.loose_at <= @tick_after(finding.line)
    and piece.measured_at == @tick_after(finding.line)
    and finding.is_loose_wood()
    and finding.bounds() == piece.bounds
    and @is_timed_right(finding)
}

spec fn is_exact(wood: Wood, until: [Tick]) -> Bool {
  until.size == wood.gone_at.size and every cell in 0..until.size {
    every tick: Tick {
      (tick < until[cell]) == holding.is_connected(wood, cell, tick)
    }
  }
}

proof fn none_is_missed(history: History, until: [Tick], loose: [Piece], found: [Finding]) {
  require is_exact(history.wood, until) and loose.size == found.size
  require every at in 0..loose.size { history.describes(found[at], loose[at]) }
  require every cell in 0..until.size {
    if until[cell] < history.wood.gone_at[cell] {
      any piece in loose {
        pieces.accounts_for(piece, history.wood, until, history.grid, cell)
      }
    }
  }

  claim every cell in 0..until.size {
    every line: Int {
      if history.frees(cell, line) {
        any finding in found { history.reports(finding, cell, line) }
      }
    }
  }
}

proof fn none_is_made_up(history: History, until: [Tick], loose: [Piece], found: [Finding]) {
  require is_exact(history.wood, until) and loose.size == found.size
  require every at in 0..loose.size { history.describes(found[at], loose[at]) }
  require every piece in loose { pieces.is_real(piece, history.wood, until, history.grid) }
  claim every finding in found { history.bears_out(finding) }
}
