// Follows a curved move as a chain of short chords, as a router's own controller does.
// Lengths here are in nanometers.
import math { pi, tau }
import ./words { Unreadable }

// A point in an arc's plane.
pub data Flat { u: F64, v: F64 }

pub data Arc { from: Flat, to: Flat, center: Flat, is_clockwise: Bool }

// No chord strays further than this from its arc.
const max_stray = 1000.0

// Programs round their numbers, so an arc's ends may miss its circle by up to 0.05 mm.
const max_mismatch = 50_000.0

// A machine may round two ends to one point if they're closer than 0.001 mm along both axes.
const machine_step = 1000.0

fn Flat.minus(self, other: Flat) -> Flat { Flat { u: @u - other.u, v: @v - other.v } }
fn Flat.length(self) -> F64 { @u.hypot(@v) }

// The center of an arc that's given by its radius. A negative radius takes the long way around.
pub fn center_for(from: Flat, to: Flat, radius: F64, is_clockwise: Bool) -> Flat {
  chord = to.minus(from)
  half = chord.length() / 2.0
  if half == 0.0 {
    fail Unreadable { reason: "a full circle needs I, J or K in place of R" }
  }

  if half > radius.abs() + max_mismatch {
    fail Unreadable { reason: "R is too small to reach the arc's end" }
  }

  offset = if half < radius.abs() { (radius * radius - half * half).sqrt() } else { 0.0 }
  to_left = (if is_clockwise == (radius < 0.0) { offset } else { -offset }) / chord.length()
  Flat {
    u: from.u + chord.u / 2.0 - chord.v * to_left,
    v: from.v + chord.v / 2.0 + chord.u * to_left,
  }
}

// The angle that the arc turns through. One that ends where it starts is a full circle.
fn Arc.turn(self) -> F64 {
  (start, end) = (@from.minus(@center), @to.minus(@center))
  turn = @direction() * (start.u * end.v - start.v * end.u).atan2(start.u * end.u + start.v * end.v)
  if turn <= 0.0 { turn + tau } else { turn }
}

fn Arc.direction(self) -> F64 {
  if @is_clockwise { -1.0 } else { 1.0 }
}

// Whether the arc is a tiny step as it's written, but a full circle if its ends are rounded
// together.
pub fn Arc.may_close(self) -> Bool {
  gap = @to.minus(@from)
  gap.u.abs() < machine_step and gap.v.abs() < machine_step and @turn() < pi
}

// Calls `visit` with each point where two chords meet, and its share of the arc, from 0 to 1.
pub fn Arc.each_corner<E>(self, visit: fn(Flat, F64) fails E) {
  (start, end) = (@from.minus(@center), @to.minus(@center))
  if start.length() == 0.0 {
    fail Unreadable { reason: "the arc's center is at its start" }
  }

  growth = end.length() - start.length()
  if growth.abs() > max_mismatch {
    fail Unreadable { reason: "the arc's start and end aren't the same distance from its center" }
  }

  (direction, turn) = (@direction(), @turn())

  // A chord across an angle a strays by less than a² / 8 times the curve's greatest bend.
  bend = max(start.length(), end.length()) * turn * turn + 2.0 * growth.abs() * turn
  chords = (bend / (8.0 * max_stray)).sqrt().ceil().to_int() else panic("a radius is limited")
  first_angle = start.v.atan2(start.u)
  for corner in 1..chords {
    share = F64(corner) / F64(chords)
    (angle, radius) = (first_angle + direction * turn * share, start.length() + growth * share)
    visit(Flat { u: @center.u + radius * angle.cos(), v: @center.v + radius * angle.sin() }, share)
  }
}
