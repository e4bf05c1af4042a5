// Runs a program's moves in order, and gathers what goes wrong.
import ./collisions
import ./findings { Finding, Report }
import ./gcode { Move }
import ./setup { Setup }

pub type DryRun { setup: Setup, findings: List<Finding> = [], moves: Int = 0 }

pub fn DryRun.new(setup: Setup) -> DryRun { DryRun { setup } }

pub fn DryRun.follow(edit self, move: Move) {
  @moves += 1
  @findings.append(collisions.clamp_strikes(move, @setup.clamps))
  if collisions.bed_strike(move, @setup.max_overcut) is some(finding) { @findings.push(finding) }
}

pub fn DryRun.finish(take self) -> Report { Report { findings: @findings, moves: @moves } }
