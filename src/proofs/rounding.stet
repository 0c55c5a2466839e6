// Lemmas that bound what rounding does to the distance from a point to an edge. The point is at the
// origin, and the edge goes from (x, y) to (x + dx, y + dy), in millimetres.
part of geometry

spec fn squared(x: F64, y: F64) -> F64 { x * x + y * y }

// To within rounding, the distance doesn't fall in either direction that the edge goes from
// `along`.
spec fn is_at_bottom(x: F64, y: F64, dx: F64, dy: F64, along: F64) -> Bool {
  slope = (x + along * dx) * dx + (y + along * dy) * dy
  error = 0.01 * (dx.abs() + dy.abs())
  (along <= 0.0 or slope <= error) and (along >= 1.0 or slope >= -error)
}

proof fn bottom_is_nearest(x: F64, y: F64, dx: F64, dy: F64, along: F64, other: F64) {
  require is_on_globe(x, y) and is_on_globe(dx, dy)
  require 0.0 <= along <= 1.0 and 0.0 <= other <= 1.0
  require is_at_bottom(x, y, dx, dy, along) or squared(dx, dy) <= 0.0001
  claim hypotenuse(x + along * dx, y + along * dy)
    <= hypotenuse(x + other * dx, y + other * dy) + 1.0

  spec (near_x, near_y) = (x + along * dx, y + along * dy)
  spec (other_x, other_y) = (x + other * dx, y + other * dy)
  spec step = other - along
  legs_are_shorter(other_x, other_y)
  if is_at_bottom(x, y, dx, dy, along) {
    step_leads_away(near_x, near_y, dx, dy, step)
    leading_away_gets_no_nearer(near_x, near_y, step * dx, step * dy)
    nudge_changes_little(near_x + step * dx, near_y + step * dy, other_x, other_y)
  } else {
    prove dx.abs() <= 0.011 and dy.abs() <= 0.011
    nudge_changes_little(near_x, near_y, other_x, other_y)
  }
}

spec fn leads_away(x: F64, y: F64, dx: F64, dy: F64) -> Bool {
  x * dx + y * dy >= -0.02 * (dx.abs() + dy.abs()) - 0.0001
}

proof fn step_leads_away(x: F64, y: F64, dx: F64, dy: F64, step: F64) {
  spec (slope, size) = (x * dx + y * dy, dx.abs() + dy.abs())

  require x.abs() <= 1.1e11 and y.abs() <= 1.1e11 and is_on_globe(dx, dy) and step.abs() <= 1.0
  require if step < 0.0 { slope <= 0.01 * size }
  require if step > 0.0 { slope >= -0.01 * size }

  claim leads_away(x, y, step * dx, step * dy)

  spec moved = (step * dx).abs() + (step * dy).abs()
  prove step * slope >= -0.011 * (step.abs() * size) - 0.00001
  prove step.abs() * dx.abs() <= (step * dx).abs() * 1.001 + 0.000001
  prove step.abs() * dy.abs() <= (step * dy).abs() * 1.001 + 0.000001
  prove step.abs() * size <= moved * 1.01 + 0.00001
  prove x * (step * dx) + y * (step * dy) >= step * slope - 0.001 * moved - 0.00001
}

// The move's own square makes up for any slight turn toward the origin.
proof fn leading_away_gets_no_nearer(x: F64, y: F64, dx: F64, dy: F64) {
  require x.abs() <= 2e11 and y.abs() <= 2e11 and dx.abs() <= 2e11 and dy.abs() <= 2e11
  require leads_away(x, y, dx, dy)
  claim hypotenuse(x, y) <= hypotenuse(x + dx, y + dy) + 0.5
}

proof fn nudge_changes_little(x: F64, y: F64, other_x: F64, other_y: F64) {
  require x.abs() <= 2e11 and y.abs() <= 2e11 and other_x.abs() <= 2e11 and other_y.abs() <= 2e11
  require (x - other_x).abs() <= 0.02 and (y - other_y).abs() <= 0.02
  claim hypotenuse(x, y) <= hypotenuse(other_x, other_y) + 0.2

  square_bounds_root(x, y, other_x, other_y)
}

proof fn square_bounds_root(x: F64, y: F64, other_x: F64, other_y: F64) {
  require x.abs() <= 2e11 and y.abs() <= 2e11 and other_x.abs() <= 2e11 and other_y.abs() <= 2e11
  require squared(x, y)
    <= squared(other_x, other_y) + 0.05 * (other_x.abs() + other_y.abs()) + 0.002
  claim hypotenuse(x, y) <= hypotenuse(other_x, other_y) + 0.2

  spec far = hypotenuse(other_x, other_y)
  legs_are_shorter(other_x, other_y)
  prove squared(other_x, other_y) <= far * far + 0.001 * far + 0.0001
}

proof fn bounds_hide_nothing(bounds: Bounds, edge: Edge, circle: Circle, scale: Scale) {
  require bounds.is_in_range() and bounds.has(edge.from) and bounds.has(edge.to)
  claim if edge.enters(circle, scale, 1.0) { bounds.is_near(circle, scale) }

  prove every along: F64 {
    if 0.0 <= along <= 1.0 and edge.gap_at(along, circle.centre, scale) + 1.0 < F64(circle.radius) {
      bounds.is_near(circle, scale)
    }
  } by {
    spot_is_in_bounds(bounds, edge, along, circle.centre, scale)
  }
}

proof fn spot_is_in_bounds(bounds: Bounds, edge: Edge, along: F64, point: Point, scale: Scale) {
  require bounds.is_in_range()
    and bounds.has(edge.from)
    and bounds.has(edge.to)
    and 0.0 <= along <= 1.0

  spec gap = edge.gap_at(along, point, scale)
  claim F64(max(bounds.south - point.lat, point.lat - bounds.north)) * 11.119508 <= gap + 1.0
  claim F64(max(bounds.west - point.lon, point.lon - bounds.east)) * scale <= gap + 1.0

  spec x =
    F64(edge.from.lon - point.lon) * scale + along * (F64(edge.to.lon - edge.from.lon) * scale)
  spec y = F64(edge.from.lat - point.lat) * 11.119508
    + along * (F64(edge.to.lat - edge.from.lat) * 11.119508)
  spot_is_between(bounds.west, bounds.east, edge.from.lon, edge.to.lon, along, point.lon, scale)
  spot_is_between(
    bounds.south,
    bounds.north,
    edge.from.lat,
    edge.to.lat,
    along,
    point.lat,
    11.119508,
  )
  prove x.abs() <= 2e11 and y.abs() <= 2e11
  legs_are_shorter(x, y)
}

proof fn legs_are_shorter(x: F64, y: F64) {
  require x.abs() <= 2e11 and y.abs() <= 2e11
  claim x.abs() <= hypotenuse(x, y) + 0.001 and y.abs() <= hypotenuse(x, y) + 0.001
  claim hypotenuse(x, y) <= 1e12
}

// This is for one coordinate, of either kind.
proof fn spot_is_between(
  low: Longitude,
  high: Longitude,
  from: Longitude,
  to: Longitude,
  along: F64,
  origin: Longitude,
  scale: Scale,
) {
  require low <= from <= high and low <= to <= high and 0.0 <= along <= 1.0

  spec spot = F64(from - origin) * scale + along * (F64(to - from) * scale)
  claim F64(max(low - origin, origin - high)) * scale <= spot.abs() + 0.1

  spec (start, span) = (F64(from - origin) * scale, F64(to - from) * scale)
  prove (start + span - F64(to - origin) * scale).abs() <= 0.001
  prove min(0.0, span) - 0.001 <= along * span <= max(0.0, span) + 0.001
  prove F64(low - origin) * scale <= min(start, F64(to - origin) * scale) + 0.001
  prove F64(origin - high) * scale <= 0.001 - max(start, F64(to - origin) * scale)
}
