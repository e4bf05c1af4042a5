import ./path { Angle, Point, Shape }

// A 10 mm cutter goes 100 mm along X, from a height of 10 mm to `z`.
fn run_to(z: Int, shape: Shape) -> Stroke {
  Stroke {
    from: Point { x: 0, y: 0, z: 10_000 },
    to: Point { x: 100_000, y: 0, z },
    radius: 5000,
    shape,
  }
}

fn lowest(shape: Shape, z: Int, x: Int, y: Int) -> Int? {
  lowest_surface_over(run_to(z, shape), Spot { x, y })
}

test lowest {
  :ball, 10_000, 50_000, 0      => 10_000
  :ball, 10_000, 50_000, 3000   => 11_000
  :ball, 10_000, 104_000, 0     => 12_000
  :ball, 10_000, 50_000, 5000   => none
  :ball, 85_000, 50_000, 0      => 46_250
  :v(90), 10_000, 50_000, -4999 => 14_999
  :v(60), 10_000, 50_000, 1000  => 11_732
  :v(170), 10_000, 50_000, 1000 => 10_087
  :v(90), 70_000, 50_000, 1000  => 40_800
  :v(90), 210_000, 50_000, 3000 => 107_000
}

type Nearby = Int where -2000 <= it <= 2000

fn stroke_of(from: [Nearby; 3], to: [Nearby; 3], shape: Shape) -> Stroke {
  Stroke {
    from: Point { x: from[0], y: from[1], z: from[2] },
    to: Point { x: to[0], y: to[1], z: to[2] },
    radius: 1500,
    shape,
  }
}

// The surface's height over the spot, if the cutter is `extra` wider on each side.
fn surface(stroke: Stroke, spot: Spot, share: F64, extra: F64) -> F64 {
  (from, to) = (stroke.from, stroke.to)
  x = F64(from.x - spot.x) + share * F64(to.x - from.x)
  y = F64(from.y - spot.y) + share * F64(to.y - from.y)
  distance = max(x.hypot(y) - extra, 0.0)
  if distance >= 1500.0 { return F64.infinity() }
  F64(from.z) + share * F64(to.z - from.z) + match stroke.shape {
    :flat => 0.0
    :ball => 1500.0 * (1.0 - (distance / 1500.0).asin().cos())
    :v(degrees) => distance / (F64(degrees) / 2.0).to_radians().tan()
  }
}

test "the lowest point, and when a height is reached, agree with a walk along the stroke" (
  from: [Nearby; 3],
  to: [Nearby; 3],
  shape: Shape,
  place: (Nearby, Nearby),
  above: u8,
) {
  (stroke, spot) = (stroke_of(from, to, shape), Spot { x: place.0, y: place.1 })

  // The walk can step over the lowest point, so the answer is held between those of two widths.
  narrow = List.filled_by(8001, step => surface(stroke, spot, F64(step) / 8000.0, -0.001))
  wide = List.filled_by(8001, step => surface(stroke, spot, F64(step) / 8000.0, 0.5))
  found = lowest_surface_over(stroke, spot)
  height = found.map(z => F64(z)) else F64.infinity()
  expect wide.any(z => z - 1.0 <= height) and narrow.all(z => height <= z + 0.501)
  expect lowest_surface_over(stroke.reversed(), spot) == found or shape == :flat

  z = (found else return) + 1 + 8 * Int(above)
  share = surface_first_reaches(stroke, spot, z)
  expect 0.0 <= share <= 1.0 and surface(stroke, spot, share, 0.001) <= F64(z) + 0.001
  expect narrow.find_where(it => it <= F64(z)).map(step => share <= F64(step) / 8000.0 + 1e-9)
    != false
}

type Stride = Int where -400 <= it <= 400
type Fifth = Int where 0 <= it <= 5

fn times(stride: [Stride; 3], n: Fifth) -> [Nearby; 3] {
  [stride[0] * n, stride[1] * n, stride[2] * n]
}

test "going back over any part of a stroke gets no lower" (
  stride: [Stride; 3],
  ends: (Fifth, Fifth),
  angle: Angle?,
  place: (Nearby, Nearby),
) {
  shape: Shape = if angle is some(degrees) { :v(degrees) } else { :ball }
  whole = stroke_of([0, 0, 0], times(stride, 5), shape)
  again = stroke_of(times(stride, ends.0), times(stride, ends.1), shape)
  spot = Spot { x: place.0, y: place.1 }
  if lowest_surface_over(again, spot) is some(z) {
    expect lowest_surface_over(whole, spot) is some(first) and first <= z
  }
}

type Digits = Int where 0 <= it <= 3

test "the floor for skipping a cell is never above the surface" (
  from: [Nearby; 3],
  stride: [Stride; 3],
  shortened: Digits,
  shape: Shape,
  place: (Stride, Stride),
) {
  // It's most exact for short strokes.
  to = [0, 1, 2].map(at => (from[at] + stride[at] / 10.pow(shortened)).clamp(-2000, 2000))
  stroke = stroke_of(from, [to[0], to[1], to[2]], shape)
  spot = Spot { x: from[0] + 4 * place.0, y: from[1] + 4 * place.1 }
  z = lowest_surface_over(stroke, spot) else return
  expect floor_for_skipping(stroke, spot) <= z
}

type Scale = Int where 1 <= it <= 6000
type Sliver = u8 where it <= 25

test "nor is the one for a stroke's reach, for a cutter of any size, or its core" (
  from: [Nearby; 3],
  to: [Nearby; 3],
  shape: Shape,
  place: (Nearby, Nearby),
  scale: Scale,
  sliver: Sliver,
) {
  [start, end] = [from, to].map(it => Point {
    x: it[0] * scale,
    y: it[1] * scale,
    z: it[2] * scale,
  }) else panic("a stroke has two ends")

  stroke = Stroke { from: start, to: end, radius: 1500 * scale, shape, sliver }
  spot = Spot { x: place.0 * scale, y: place.1 * scale }
  z = lowest_surface_over(stroke, spot) else return
  expect floor_for_reach(stroke, spot) <= z
}

test "no V's slope is clamped" {
  expect 1 < least_slope(each(10..171)) < max_slope * slope_scale
}
