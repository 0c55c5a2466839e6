// Lemmas that tie "cuts" to "contains". Walk from a circle's centre due east or west, and then due
// north or south, to any point in it. If a ring's answer changes on the way, an edge met the path.
part of geometry

// In one coordinate, the spot that's part/whole of the way from `from` to `to` is between a and b.
spec fn is_between(from: Int, to: Int, part: Int, whole: Int, a: Int, b: Int) -> Bool {
  min(a, b) * whole <= from * whole + part * (to - from) <= max(a, b) * whole
}

// The spot that's part/whole of the way along the edge is in the box whose corners are a and b.
spec fn Edge.meets(self, part: Int, whole: Int, a: Point, b: Point) -> Bool {
  0 <= part <= whole
    and 0 < whole
    and (whole == (@to.lat - @from.lat).abs() or whole == (@to.lon - @from.lon).abs())
    and is_between(@from.lat, @to.lat, part, whole, a.lat, b.lat)
    and is_between(@from.lon, @to.lon, part, whole, a.lon, b.lon)
}

proof fn meets_level_path(edge: Edge, a: Point, b: Point) {
  require a.lat == b.lat and edge.is_east_of(a) != edge.is_east_of(b)
  claim edge.meets((a.lat - edge.from.lat).abs(), (edge.to.lat - edge.from.lat).abs(), a, b)

  crossing_by_offset(edge.from, edge.to, a)
  crossing_by_offset(edge.from, edge.to, b)
}

// The corner is east of an upright path, and between the rays from the path's two ends.
spec fn is_beside(corner: Point, a: Point, b: Point) -> Bool {
  corner.lon > a.lon and (corner.lat <= a.lat) != (corner.lat <= b.lat)
}

// An edge that goes into the strip between those rays, or out of it, crosses a ray or the path.
proof fn meets_upright_path(edge: Edge, a: Point, b: Point) {
  require a.lon == b.lon
  require (edge.is_east_of(a) != edge.is_east_of(b))
    != (is_beside(edge.from, a, b) != is_beside(edge.to, a, b))
  claim edge.meets((a.lon - edge.from.lon).abs(), (edge.to.lon - edge.from.lon).abs(), a, b)

  edge_is_between_its_ends(edge, a)
  edge_is_between_its_ends(edge, b)
  prove (edge.from.lon <= a.lon) != (edge.to.lon <= a.lon)
  direction_is_ignored(edge.from, edge.to, a)
  direction_is_ignored(edge.from, edge.to, b)
  spec (west, east) = if edge.from.lon <= a.lon {
    (edge.from, edge.to)
  } else {
    (edge.to, edge.from)
  }

  passes_north_or_south(west, east, a)
  passes_north_or_south(west, east, b)
  prove offset(west, east, a) <= 0 or offset(west, east, b) <= 0
  prove offset(west, east, a) >= 0 or offset(west, east, b) >= 0
}

proof fn passes_north_or_south(west: Point, east: Point, point: Point) {
  require west.lon <= point.lon < east.lon

  spec is_crossed = Edge { from: west, to: east }.is_east_of(point)
  claim if offset(west, east, point) < 0 { is_crossed == (east.lat > point.lat) }
  claim if offset(west, east, point) > 0 { is_crossed == (east.lat <= point.lat) }
}

proof fn meeting_enters(
  edge: Edge,
  part: Int,
  whole: Int,
  circle: Circle,
  point: Point,
  scale: Scale,
) {
  require edge.meets(part, whole, circle.centre, point) and is_well_inside(point, circle, scale)
  claim edge.enters(circle, scale, 1.0)

  spec centre = circle.centre
  spec along = F64(part) / F64(whole)
  prove 0.0 <= along <= 1.0
  spot_is_no_farther(
    edge.from.lon - centre.lon,
    edge.to.lon - edge.from.lon,
    part,
    whole,
    point.lon - centre.lon,
    scale,
  )
  spot_is_no_farther(
    edge.from.lat - centre.lat,
    edge.to.lat - edge.from.lat,
    part,
    whole,
    point.lat - centre.lat,
    11.119508,
  )
  shorter_legs(
    F64(edge.from.lon - centre.lon) * scale + along * (F64(edge.to.lon - edge.from.lon) * scale),
    F64(edge.from.lat - centre.lat) * 11.119508
      + along * (F64(edge.to.lat - edge.from.lat) * 11.119508),
    F64(point.lon - centre.lon) * scale,
    F64(point.lat - centre.lat) * 11.119508,
  )
  prove edge.gap_at(along, centre, scale) + 1.0 < F64(circle.radius)
}

type Shift = Int where -3_600_000_000 <= it <= 3_600_000_000

// Then a product of the two fits in an Int, or cancels out.
spec fn is_manageable(span: Int, whole: Int) -> Bool {
  span.abs() == whole or span.abs() <= 1_800_000_000 or whole <= 1_800_000_000
}

proof fn spot_is_no_farther(
  start: Shift,
  span: Shift,
  part: Span,
  whole: Span,
  goal: Shift,
  scale: Scale,
) {
  require part <= whole and 0 < whole and is_manageable(span, whole)
  require min(0, goal) * whole <= start * whole + part * span <= max(0, goal) * whole

  spec along = F64(part) / F64(whole)
  claim (F64(start) * scale + along * (F64(span) * scale)).abs() <= (F64(goal) * scale).abs() + 0.01

  fraction_is_at_most(span, part, whole, max(0, goal) - start)
  fraction_is_at_most(-span, part, whole, start - min(0, goal))
  prove 0.0 <= along <= 1.0
  prove (F64(start) + along * F64(span)).abs() <= F64(goal).abs() + 0.0002
  scaling_keeps_bound(F64(start), F64(span), along, F64(goal), scale)
}

proof fn scaling_keeps_bound(start: F64, span: F64, along: F64, goal: F64, scale: Scale) {
  require start.abs() <= 4e9 and span.abs() <= 4e9 and goal.abs() <= 4e9 and 0.0 <= along <= 1.0

  spec spot = start + along * span

  require spot.abs() <= goal.abs() + 0.0002

  claim (start * scale + along * (span * scale)).abs() <= (goal * scale).abs() + 0.01

  prove spot * scale <= goal.abs() * scale + 0.004
  prove -spot * scale <= goal.abs() * scale + 0.004
  prove goal.abs() * scale <= (goal * scale).abs() + 0.001
}

// What holds of whole numbers holds of floats too, to within rounding.
proof fn fraction_is_at_most(span: Shift, part: Span, whole: Span, limit: Int) {
  require part <= whole and 0 < whole and is_manageable(span, whole)
  require limit.abs() <= 7_200_000_000 and part * span <= limit * whole

  spec along = F64(part) / F64(whole)
  claim along * F64(span) <= F64(limit) + 0.0001

  prove 0.0 <= along <= 1.0
  if span == whole {
    prove part <= limit
  } else if span == -whole {
    prove -part <= limit
  } else if limit < span.abs() {
    prove limit >= -span.abs()
    prove span.abs() * whole <= 7_000_000_000_000_000_000
    prove (part * span).abs() <= span.abs() * whole and (limit * whole).abs() <= span.abs() * whole
    product_converts(part, span, part * span)
    product_converts(limit, whole, limit * whole)
    order_converts(part * span, limit * whole)
    quotient_is_at_most(
      F64(span),
      F64(part),
      F64(whole),
      F64(limit),
      F64(part * span),
      F64(limit * whole),
    )
  }
}

proof fn order_converts(a: Int, b: Int) {
  require -7_000_000_000_000_000_000 <= a <= b <= 7_000_000_000_000_000_000
  claim is_about_below(F64(a), F64(b))
}

spec fn is_about_below(a: F64, b: F64) -> Bool { a <= b + (a.abs() + b.abs()) * 1e-15 + 1e-6 }

proof fn product_converts(a: Shift, b: Shift, product: Int) {
  require product == a * b and product.abs() <= 7_000_000_000_000_000_000
  claim is_about(F64(product), F64(a) * F64(b))
}

spec fn is_about(a: F64, b: F64) -> Bool {
  a.abs() <= 1e19 and (a - b).abs() <= a.abs() * 3e-15 + 1e-6
}

proof fn quotient_is_at_most(span: F64, part: F64, whole: F64, limit: F64, left: F64, right: F64) {
  require span.abs() <= 4e9 and limit.abs() <= 4e9 and 0.0 <= part <= whole and 1.0 <= whole <= 4e9
  require is_about(left, part * span)
    and is_about(right, limit * whole)
    and is_about_below(left, right)
  claim part / whole * span <= limit + 0.0001

  prove left.abs() <= 4.2e9 * whole and right.abs() <= 4.2e9 * whole
}

proof fn shorter_legs(x: F64, y: F64, far_x: F64, far_y: F64) {
  require is_on_globe(far_x, far_y)
    and x.abs() <= far_x.abs() + 0.01
    and y.abs() <= far_y.abs() + 0.01
  claim hypotenuse(x, y) + 1.0 <= hypotenuse(far_x, far_y) + 2.0

  spec far = hypotenuse(far_x, far_y)
  legs_are_shorter(far_x, far_y)
  square_stays_close(x, far_x)
  square_stays_close(y, far_y)
  prove squared(x, y) <= squared(far_x, far_y) + 0.05 * (far_x.abs() + far_y.abs()) + 0.002
  square_bounds_root(x, y, far_x, far_y)
}

proof fn square_stays_close(near: F64, far: F64) {
  require far.abs() <= 5e10 and near.abs() <= far.abs() + 0.01
  claim near * near <= far * far + 0.03 * far.abs() + 0.0005
}

proof fn ring_has_all_or_none(ring: Ring, circle: Circle, point: Point, scale: Scale) {
  require not ring.enters(circle, scale, 1.0) and is_well_inside(point, circle, scale)
  claim ring.contains(point) == ring.contains(circle.centre)

  spec centre = circle.centre
  spec turn = Point { lat: centre.lat, lon: point.lon }
  prove every edge in ring.edges {
    (edge.is_east_of(centre) != edge.is_east_of(point))
      == (is_beside(edge.from, turn, point) != is_beside(edge.to, turn, point))
  } by {
    edge_misses_path(edge, circle, turn, point, scale)
  }

  changes_pair_up(ring.edges, corner => is_beside(corner, turn, point))
  parities_differ(
    ring.edges,
    edge => edge.is_east_of(centre),
    edge => edge.is_east_of(point),
    edge => is_beside(edge.from, turn, point) != is_beside(edge.to, turn, point),
  )
}

proof fn edge_misses_path(edge: Edge, circle: Circle, turn: Point, point: Point, scale: Scale) {
  require not edge.enters(circle, scale, 1.0) and is_well_inside(point, circle, scale)
  require turn.lat == circle.centre.lat and turn.lon == point.lon
  claim (edge.is_east_of(circle.centre) != edge.is_east_of(point))
    == (is_beside(edge.from, turn, point) != is_beside(edge.to, turn, point))

  spec (from, to) = (edge.from, edge.to)
  if edge.is_east_of(circle.centre) != edge.is_east_of(turn) {
    meets_level_path(edge, circle.centre, turn)
    meeting_enters(
      edge,
      (turn.lat - from.lat).abs(),
      (to.lat - from.lat).abs(),
      circle,
      point,
      scale,
    )
  } else if (edge.is_east_of(turn) != edge.is_east_of(point))
      != (is_beside(from, turn, point) != is_beside(to, turn, point)) {
    meets_upright_path(edge, turn, point)
    meeting_enters(
      edge,
      (turn.lon - from.lon).abs(),
      (to.lon - from.lon).abs(),
      circle,
      point,
      scale,
    )
  }
}

proof fn parities_differ(
  edges: [Edge],
  a: fn(Edge) -> Bool,
  b: fn(Edge) -> Bool,
  differs: fn(Edge) -> Bool,
) {
  require every edge in edges { (a(edge) != b(edge)) == differs(edge) }
  claim (edges.count(a) + edges.count(b) + edges.count(differs)) % 2 == 0

  if edges.size > 0 { parities_differ(edges[..edges.size - 1], a, b, differs) }
}
