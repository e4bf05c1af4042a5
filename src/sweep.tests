// A 6 mm cutter ramps down 10 mm, over 100 mm.
const ramp = Stroke {
  from: Point { x: 0, y: 0, z: 10_000 },
  to: Point { x: 100_000, y: 0, z: 0 },
  radius: 3000,
}

test lowest_tip_over {
  ramp, Spot { x: 50_000, y: 0 }            => 4700
  ramp, Spot { x: 50_000, y: 1800 }         => 4760
  ramp.reversed(), Spot { x: 50_000, y: 0 } => 4700
  ramp, Spot { x: 102_999, y: 0 }           => 0
  ramp, Spot { x: 103_000, y: 0 }           => none
  ramp, Spot { x: 50_000, y: 3000 }         => none
}

test "a spot is reached once the cutter is both over it and low enough" {
  spot = Spot { x: 50_000, y: 0 }
  expect tip_first_reaches(ramp, spot, 9000).is_near(0.47, 1e-9)
  expect tip_first_reaches(ramp, spot, 5000).is_near(0.5, 1e-9)
  expect tip_first_reaches(ramp.reversed(), spot, 5000).is_near(0.47, 1e-9)
}

type Nearby = Int where -2000 <= it <= 2000

test "the lowest point agrees with a walk along the stroke" (
  from: [Nearby; 3],
  to: [Nearby; 3],
  x: Nearby,
  y: Nearby,
) {
  stroke = Stroke {
    from: Point { x: from[0], y: from[1], z: from[2] },
    to: Point { x: to[0], y: to[1], z: to[2] },
    radius: 1000,
  }

  // The walk can step over a graze, so the answer is held between those of two radii.
  var narrow = F64.infinity(), wide = F64.infinity()
  for step in 0..=4000 {
    tip = [0, 1, 2].map(axis => F64(from[axis]) + F64((to[axis] - from[axis]) * step) / 4000.0)
    distance = (tip[0] - F64(x)).hypot(tip[1] - F64(y))
    if distance < 999.99 { narrow = min(narrow, tip[2]) }
    if distance < 1001.0 { wide = min(wide, tip[2]) }
  }

  lowest = lowest_tip_over(stroke, Spot { x, y }).map(z => F64(z)) else F64.infinity()
  expect wide - 1.0 <= lowest <= narrow + 1.0
}

type Small = Int where -12 <= it <= 12

test "a spot is covered at the bed exactly when the stroke's part down there covers it" (
  from: [Small; 3],
  to: [Small; 3],
  x: Small,
  y: Small,
) {
  // Once the stroke is scaled up by its rise, it meets the bed at a whole point.
  scale = max((to[2] - from[2]).abs(), 1)
  bed = [0, 1].map(axis => from[axis] * scale + (to[axis] - from[axis]) * from[2].abs())
  ends = [from, to].map(end => if end[2] <= 0 {
    Point { x: end[0] * scale, y: end[1] * scale, z: 0 }
  } else {
    Point { x: bed[0], y: bed[1], z: 0 }
  })

  stroke = Stroke {
    from: Point { x: from[0], y: from[1], z: from[2] },
    to: Point { x: to[0], y: to[1], z: to[2] },
    radius: 5,
  }

  low_part = Stroke { from: ends[0], to: ends[1], radius: 5 * scale }
  expect covers_at_bed(stroke, Spot { x, y })
    == (min(from[2], to[2]) <= 0 and covers(low_part, Spot { x: x * scale, y: y * scale }))
}
