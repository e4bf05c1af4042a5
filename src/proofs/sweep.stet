// The algebra behind `covers` and `span`. In the lemmas on plain numbers, a stroke runs from (0, 0)
// to (dx, dy), the spot is at (x, y), and the cutter is `part / whole` of the way along.
part of sweep

spec fn squared(x: Int, y: Int) -> Int { x * x + y * y }

spec fn is_near_at(x: Int, y: Int, dx: Int, dy: Int, radius: Int, part: Int, whole: Int) -> Bool {
  0 <= part <= whole
    and squared(x * whole - dx * part, y * whole - dy * part) < radius * radius * (whole * whole)
}

// The test that `covers` makes, at the point of the stroke that's nearest to the spot.
spec fn is_near(x: Int, y: Int, dx: Int, dy: Int, radius: Int) -> Bool {
  along = x * dx + y * dy
  across = x * dy - y * dx
  if along <= 0 { return squared(x, y) < radius * radius }
  if along >= squared(dx, dy) { return squared(x - dx, y - dy) < radius * radius }
  across * across < radius * radius * squared(dx, dy)
}

proof fn nearest_moment_decides(stroke: Stroke, spot: Spot) {
  claim is_ever_under(stroke, spot) == is_near(
    spot.x - stroke.from.x,
    spot.y - stroke.from.y,
    stroke.to.x - stroke.from.x,
    stroke.to.y - stroke.from.y,
    stroke.radius,
  )

  (dx, dy) = (stroke.to.x - stroke.from.x, stroke.to.y - stroke.from.y)
  (x, y) = (spot.x - stroke.from.x, spot.y - stroke.from.y)
  along = x * dx + y * dy
  if not is_near(x, y, dx, dy, stroke.radius) {
    prove every part: Int {
      every whole: Int { not is_under(stroke, spot, part, whole) }
    } by {
      no_moment_is_nearer(x, y, dx, dy, stroke.radius, part, whole)
    }
  } else if along <= 0 {
    is_witness(stroke, spot, 0, 1)
  } else if along >= squared(dx, dy) {
    is_witness(stroke, spot, 1, 1)
  } else {
    near_when_abreast(x, y, dx, dy, stroke.radius)
    is_witness(stroke, spot, along, squared(dx, dy))
  }
}

// A covered spot is closer than the radius to the line that the stroke lies on.
proof fn covered_has_room(stroke: Stroke, spot: Spot) {
  spec offset = offset_of(stroke, spot)
  claim if is_ever_under(stroke, spot) {
    offset.room(stroke.radius) > 0
      or (offset.length_squared == 0 and offset.room(stroke.radius) == 0)
  }

  (dx, dy) = (stroke.to.x - stroke.from.x, stroke.to.y - stroke.from.y)
  (x, y) = (spot.x - stroke.from.x, spot.y - stroke.from.y)
  if squared(dx, dy) > 0 {
    prove every part: Int {
      every whole: Int {
        if is_under(stroke, spot, part, whole) {
          (x * dy - y * dx) * (x * dy - y * dx) < stroke.radius * stroke.radius * squared(dx, dy)
        }
      }
    } by {
      line_is_nearest(x, y, dx, dy, stroke.radius, part, whole)
    }
  }
}

proof fn is_witness(stroke: Stroke, spot: Spot, part: Int, whole: Int) {
  require whole < 1 << 62
  require is_near_at(
    spot.x - stroke.from.x,
    spot.y - stroke.from.y,
    stroke.to.x - stroke.from.x,
    stroke.to.y - stroke.from.y,
    stroke.radius,
    part,
    whole,
  )
  claim is_ever_under(stroke, spot)

  prove is_under(stroke, spot, part, whole)
}

proof fn near_when_abreast(x: Int, y: Int, dx: Int, dy: Int, radius: Int) {
  require 0 < x * dx + y * dy < squared(dx, dy) and is_near(x, y, dx, dy, radius)
  claim is_near_at(x, y, dx, dy, radius, x * dx + y * dy, squared(dx, dy))

  (along, across, whole) = (x * dx + y * dy, x * dy - y * dx, squared(dx, dy))
  prove squared(x * whole - dx * along, y * whole - dy * along) == across * across * whole
}

proof fn no_moment_is_nearer(x: Int, y: Int, dx: Int, dy: Int, radius: Int, part: Int, whole: Int) {
  claim if is_near_at(x, y, dx, dy, radius, part, whole) { is_near(x, y, dx, dy, radius) }

  if is_near_at(x, y, dx, dy, radius, part, whole) {
    along = x * dx + y * dy
    if along <= 0 {
      start_is_nearest(x, y, dx, dy, radius, part, whole)
    } else if along >= squared(dx, dy) {
      start_is_nearest(x - dx, y - dy, -dx, -dy, radius, whole - part, whole)
    } else {
      line_is_nearest(x, y, dx, dy, radius, part, whole)
    }
  }
}

proof fn start_is_nearest(x: Int, y: Int, dx: Int, dy: Int, radius: Int, part: Int, whole: Int) {
  require is_near_at(x, y, dx, dy, radius, part, whole) and x * dx + y * dy <= 0
  claim squared(x, y) < radius * radius
}

proof fn line_is_nearest(x: Int, y: Int, dx: Int, dy: Int, radius: Int, part: Int, whole: Int) {
  require is_near_at(x, y, dx, dy, radius, part, whole) and squared(dx, dy) > 0
  claim (x * dy - y * dx) * (x * dy - y * dx) < radius * radius * squared(dx, dy)

  (across, length) = (x * dy - y * dx, squared(dx, dy))
  distance = squared(x * whole - dx * part, y * whole - dy * part)
  ahead = (x * dx + y * dy) * whole - length * part
  scales(distance, radius * radius * (whole * whole), length)
  square_is_positive(ahead)
}

// A covered spot is inside the stroke's bounding box, and inside a band around its line.
pub proof fn stays_near(stroke: Stroke, spot: Spot) {
  claim if is_ever_under(stroke, spot) { is_in_reach(stroke, spot, stroke.radius) }

  (dx, dy) = (stroke.to.x - stroke.from.x, stroke.to.y - stroke.from.y)
  (x, y) = (spot.x - stroke.from.x, spot.y - stroke.from.y)
  prove every part: Int {
    every whole: Int {
      if is_under(stroke, spot, part, whole) { is_in_band(x, y, dx, dy, stroke.radius) }
    }
  } by {
    near_is_in_band(x, y, dx, dy, stroke.radius, part, whole)
  }
}

pub proof fn reach_grows(stroke: Stroke, spot: Spot, short: Int, long: Int) {
  claim if short <= long and is_in_reach(stroke, spot, short) { is_in_reach(stroke, spot, long) }
}

pub spec fn is_in_band(x: Int, y: Int, dx: Int, dy: Int, radius: Int) -> Bool {
  min(0, dx) - radius <= x <= max(0, dx) + radius
    and min(0, dy) - radius <= y <= max(0, dy) + radius
    and (x * dy - y * dx).abs() <= radius * (dx.abs() + dy.abs())
}

proof fn near_is_in_band(x: Int, y: Int, dx: Int, dy: Int, radius: Int, part: Int, whole: Int) {
  require radius > 0 and is_near_at(x, y, dx, dy, radius, part, whole)
  claim is_in_band(x, y, dx, dy, radius)

  (u, v) = (x * whole - dx * part, y * whole - dy * part)
  side_is_shorter(u, v, radius * whole)
  side_is_shorter(v, u, radius * whole)
  within_ends(x, dx, radius, part, whole)
  within_ends(y, dy, radius, part, whole)
  product_is_bounded(u, radius * whole, dy)
  product_is_bounded(v, radius * whole, dx)
  scales(radius * (dx.abs() + dy.abs()), x * dy - y * dx, whole)
  scales(radius * (dx.abs() + dy.abs()), y * dx - x * dy, whole)
}

// A covered spot is less than a radius from the box around the tip's path.
proof fn ends_are_round(stroke: Stroke, spot: Spot) {
  spec gap_x = path.gap(stroke.from.x, stroke.to.x, spot.x, spot.x)
  spec gap_y = path.gap(stroke.from.y, stroke.to.y, spot.y, spot.y)
  claim if is_ever_under(stroke, spot) { squared(gap_x, gap_y) < stroke.radius * stroke.radius }

  (dx, dy) = (stroke.to.x - stroke.from.x, stroke.to.y - stroke.from.y)
  (x, y) = (spot.x - stroke.from.x, spot.y - stroke.from.y)
  prove every part: Int {
    every whole: Int {
      if is_under(stroke, spot, part, whole) {
        squared(gap_x, gap_y) < stroke.radius * stroke.radius
      }
    }
  } by {
    gap_is_shortest(x, dx, gap_x, part, whole)
    gap_is_shortest(y, dy, gap_y, part, whole)
    scales(stroke.radius * stroke.radius, squared(gap_x, gap_y), whole * whole)
  }
}

proof fn gap_is_shortest(x: Int, dx: Int, gap: Int, part: Int, whole: Int) {
  require 0 <= part <= whole and gap == max(0, max(x - max(0, dx), min(0, dx) - x))
  claim gap * gap * (whole * whole) <= (x * whole - dx * part) * (x * whole - dx * part)

  squares_keep_order(gap * whole, x * whole - dx * part)
}

proof fn squares_keep_order(a: Int, b: Int) {
  require 0 <= a <= b.abs()
  claim a * a <= b * b
}

proof fn band_bounds_x(x: Int, y: Int, dx: Int, dy: Int, reach: Int) {
  require dy != 0
  claim if (x * dy - y * dx).abs() <= reach {
    (y * dx * dy.sign() - reach).floor_div(dy.abs())
      <= x
      <= (y * dx * dy.sign() + reach).floor_div(dy.abs())
  }
}

proof fn within_ends(x: Int, dx: Int, radius: Int, part: Int, whole: Int) {
  require 0 <= part <= whole and whole > 0 and (x * whole - dx * part).abs() <= radius * whole
  claim min(0, dx) - radius <= x <= max(0, dx) + radius
}

proof fn side_is_shorter(u: Int, v: Int, length: Int) {
  require length >= 0 and squared(u, v) < length * length
  claim u.abs() <= length
}

proof fn product_is_bounded(a: Int, bound: Int, b: Int) {
  require a.abs() <= bound
  claim (a * b).abs() <= bound * b.abs()
}

proof fn square_is_positive(n: Int) { claim n * n >= 0 }

proof fn scales(a: Int, b: Int, factor: Int) {
  require factor >= 0
  claim if a <= b { a * factor <= b * factor }
  claim if factor > 0 { (a < b) == (a * factor < b * factor) }
  claim if a >= b { a * factor >= b * factor }
}

// If the spot is under the cutter at a moment when the tip is at the bed, `covers_at_bed` finds it.
proof fn bed_moment_decides(stroke: Stroke, spot: Spot, done: Int, total: Int) {
  spec offset = offset_of(stroke, spot)
  spec part = stroke.from.z.abs()
  spec whole = (stroke.to.z - stroke.from.z).abs()
  spec later = offset.along * whole - offset.length_squared * part
  claim if is_under(stroke, spot, done, total) and is_at_bed(stroke, done, total) {
    is_ever_under(stroke, spot)
      and min(stroke.from.z, stroke.to.z) <= 0
      and (max(stroke.from.z, stroke.to.z) <= 0
        or (if stroke.from.z > 0 { later >= 0 } else { later <= 0 })
        or is_under(stroke, spot, part, whole))
  }

  (dx, dy) = (stroke.to.x - stroke.from.x, stroke.to.y - stroke.from.y)
  (x, y) = (spot.x - stroke.from.x, spot.y - stroke.from.y)
  if is_under(stroke, spot, done, total) and is_at_bed(stroke, done, total) {
    prove total > 0
    prove min(stroke.from.z, stroke.to.z) <= 0
    if stroke.from.z > 0 and later < 0 {
      only_gets_further(x, y, dx, dy, stroke.radius, part, whole, done, total)
    } else if stroke.from.z <= 0 and stroke.to.z > 0 and later > 0 {
      only_gets_further(
        x - dx,
        y - dy,
        -dx,
        -dy,
        stroke.radius,
        whole - part,
        whole,
        total - done,
        total,
      )
    }
  }
}

// Once the cutter is past the spot, it's nearer at one moment than at any later one.
proof fn only_gets_further(
  x: Int,
  y: Int,
  dx: Int,
  dy: Int,
  radius: Int,
  part: Int,
  whole: Int,
  done: Int,
  total: Int,
) {
  require 0 <= part <= whole and whole > 0 and part * total <= done * whole
  require (x * dx + y * dy) * whole <= squared(dx, dy) * part
  require is_near_at(x, y, dx, dy, radius, done, total)
  claim is_near_at(x, y, dx, dy, radius, part, whole)

  // Scaled up by `whole`, the rest of the stroke starts at that moment.
  (u, v) = (x * whole - dx * part, y * whole - dy * part)
  rest = done * whole - part * total
  scales(
    squared(x * total - dx * done, y * total - dy * done),
    radius * radius * (total * total),
    whole * whole,
  )

  // The spot is behind that start, so going on only takes the cutter further from it.
  prove u * dx + v * dy <= 0
  moving_away(u, v, dx, dy, rest, total)
}

proof fn moving_away(x: Int, y: Int, dx: Int, dy: Int, part: Int, whole: Int) {
  require part >= 0 and whole > 0 and x * dx + y * dy <= 0
  claim squared(x, y) * (whole * whole) <= squared(x * whole - dx * part, y * whole - dy * part)
}

// A spot is under the cutter if it's within half a radius, even going along X and then along Y.
pub proof fn half_a_radius_is_under(stroke: Stroke, spot: Spot, part: Int, whole: Int) {
  spec x = (spot.x - stroke.from.x) * whole - (stroke.to.x - stroke.from.x) * part
  spec y = (spot.y - stroke.from.y) * whole - (stroke.to.y - stroke.from.y) * part

  require 0 <= part <= whole and whole > 0 and 2 * (x.abs() + y.abs()) <= stroke.radius * whole

  claim is_under(stroke, spot, part, whole) and is_ever_under(stroke, spot)

  corner_is_longer(x, y, stroke.radius * whole)
}

proof fn corner_is_longer(x: Int, y: Int, length: Int) {
  require x.abs() + y.abs() < length
  claim squared(x, y) < length * length
}
