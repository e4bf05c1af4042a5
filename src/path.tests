const clamp = Block {
  area: Area { left: 40_000, right: 60_000, front: 0, back: 20_000 },
  top: 30_000,
}

// The stroke of a 6 mm cutter.
fn stroke(from: (Int, Int, Int), to: (Int, Int, Int)) -> Stroke {
  Stroke {
    from: Point { x: from.0, y: from.1, z: from.2 },
    to: Point { x: to.0, y: to.1, z: to.2 },
    radius: 3000,
  }
}

test "a block is hit in the middle of a stroke whose ends are clear" {
  expect stroke((0, 10_000, 0), (100_000, 10_000, 0)).first_overlap(clamp) == 37_001
}

test "the cutter's side counts, to the last micron" {
  expect stroke((0, 23_000, 0), (100_000, 23_000, 0)).first_overlap(clamp) is none
  expect stroke((0, 22_999, 0), (100_000, 22_999, 0)).first_overlap(clamp) is not none
}

test "the cutter is round, so it can pass close to a corner" {
  expect stroke((54_243, 30_000, 0), (74_243, 10_000, 0)).first_overlap(clamp) is none
  expect stroke((54_242, 30_000, 0), (74_242, 10_000, 0)).first_overlap(clamp) is not none
}

test "a stroke can pass over a block, or come down on it" {
  expect stroke((0, 10_000, 30_000), (100_000, 10_000, 30_000)).first_overlap(clamp) is none
  expect stroke((0, 10_000, 0), (40_000, 10_000, 40_000)).first_overlap(clamp) is none
  expect stroke((50_000, 10_000, 40_000), (50_000, 10_000, 0)).first_overlap(clamp) == 10_001
}

type Small = Int where -12 <= it <= 12

test "the search agrees with trying every step" (
  from: (Small, Small, Small),
  to: (Small, Small, Small),
) {
  small = Stroke { ..stroke(from, to), radius: 4 }
  block = Block { area: Area { left: 2, right: 5, front: -3, back: 1 }, top: 2 }
  hits = List.filled_by(small.steps() + 1, step => {
    tip = small.at(step)
    (x, y) = (tip.x - tip.x.clamp(2, 5), tip.y - tip.y.clamp(-3, 1))
    tip.z < 2 and x * x + y * y < 16
  })

  expect small.first_overlap(block) == hits.find(true)
}
