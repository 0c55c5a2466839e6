// Points and outlines on the ground. Coordinates are whole numbers, so that which side of a border
// a point is on never depends on rounding.
part proofs/circles, proofs/outlines, proofs/rounding

// One unit is about a centimetre.
pub type Degrees = Decimal(7)
pub type Latitude = Int where -900_000_000 <= it <= 900_000_000
pub type Longitude = Int where -1_800_000_000 <= it <= 1_800_000_000
pub data Point { lat: Latitude, lon: Longitude }

// Where something may be: anywhere less than `radius` millimetres from the centre, or at it.
pub data Circle { centre: Point, radius: Int }

// On a sphere of the Earth's mean radius.
const millimetres_per_unit = 11.119508
const units_per_degree = 10_000_000.0

// Returns none for a point that isn't on the globe.
pub fn Point.from_degrees(lat: F64, lon: F64) -> Point? {
  north = try Degrees.from_float(lat, :half_even)
  east = try Degrees.from_float(lon, :half_even)
  Point { lat: try Latitude.of(north.units), lon: try Longitude.of(east.units) }
}

// The millimetres in one unit of longitude.
type Scale = F64 where 0.0 <= it <= millimetres_per_unit

fn east_scale(lat: Int) -> Scale {
  claim never panics

  scale = millimetres_per_unit * (F64(lat) / units_per_degree).to_radians().cos()

  // These limits change nothing on the globe. They're for the prover, which can't follow a cosine.
  if scale >= 0.0 { min(scale, millimetres_per_unit) } else { 0.0 }
}

// No two points are farther apart than this, in millimetres.
spec fn is_on_globe(east: F64, north: F64) -> Bool { east.abs() <= 5e10 and north.abs() <= 5e10 }

spec fn hypotenuse(east: F64, north: F64) -> F64 { (east * east + north * north).sqrt() }

fn length(east: F64, north: F64) -> F64 {
  proved require east.abs() <= 2e11 and north.abs() <= 2e11
  claim identical(result, hypotenuse(east, north))
  claim max(east.abs(), north.abs()) - 0.001 <= result <= east.abs() + north.abs() + 0.001
  claim result >= 0.0
  claim if east == 0.0 and north == 0.0 { result == 0.0 }

  (east * east + north * north).sqrt()
}

// Returns millimetres, rounded up. The ground between the two points is treated as flat.
pub fn distance(a: Point, b: Point) -> Size {
  claim never panics

  // A unit is 11.12 mm to the north, and at most that to the east.
  claim if a == b { result == 0 }
  spec north = F64((a.lat - b.lat).abs())
  spec east = F64((a.lon - b.lon).abs())
  claim north * 11.119 - 1.0 <= F64(result) <= (east + north) * 11.12 + 2.0

  flat_distance((a.lon - b.lon).abs(), (a.lat - b.lat).abs(), east_scale((a.lat + b.lat) / 2))
}

type Span = Int where 0 <= it <= 3_600_000_000

fn flat_distance(east: Span, north: Span, scale: Scale) -> Size {
  claim never panics
  claim if east == 0 and north == 0 { result == 0 }
  claim F64(north) * 11.119 - 1.0 <= F64(result) <= (F64(east) + F64(north)) * 11.12 + 2.0

  millimetres = length(F64(east) * scale, F64(north) * millimetres_per_unit)
  prove 0.0 <= F64(east) * scale <= F64(east) * 11.1196
  prove millimetres <= F64(east) * 11.1196 + F64(north) * 11.1196 + 0.1
  prove F64(north) * 11.1195 - 0.002 <= millimetres <= 1e11
  round_up(millimetres)
}

fn round_up(millimetres: F64) -> Size {
  proved require 0.0 <= millimetres <= 1e11
  claim never panics
  claim millimetres <= F64(result) <= millimetres + 1.001
  claim if millimetres == 0.0 { result == 0 }

  millimetres.ceil().to_int(0, 1 << 56) else panic("the globe is finite")
}

pub proof fn distance_is_symmetric(a: Point, b: Point) { claim distance(a, b) == distance(b, a) }

data Edge { from: Point, to: Point }

// Whether a ray that goes due east from the point crosses this edge. The ray starts a hair east of
// the point and a much finer hair north, so it never meets a corner or starts on a border.
fn Edge.is_east_of(self, point: Point) -> Bool {
  (south, north) = if @from.lat <= @to.lat { (@from, @to) } else { (@to, @from) }
  south.lat <= point.lat < north.lat
    and (point.lon - south.lon) * (north.lat - south.lat)
      < (north.lon - south.lon) * (point.lat - south.lat)
}

// Neighbours may draw their shared border in opposite directions, and still agree on each point.
pub proof fn direction_is_ignored(a: Point, b: Point, point: Point) {
  claim Edge { from: a, to: b }.is_east_of(point) == Edge { from: b, to: a }.is_east_of(point)
}

// They also agree if only one of them has a corner partway along it, as where three villages meet.
pub proof fn extra_corner_is_ignored(a: Point, corner: Point, b: Point, point: Point) {
  require a.lat <= corner.lat <= b.lat
  require (corner.lon - a.lon) * (b.lat - a.lat) == (b.lon - a.lon) * (corner.lat - a.lat)
  claim Edge { from: a, to: b }.is_east_of(point)
    == (Edge { from: a, to: corner }.is_east_of(point)
      != Edge { from: corner, to: b }.is_east_of(point))

  spec (height, lower, upper) = (b.lat - a.lat, corner.lat - a.lat, b.lat - corner.lat)

  // A point's offset from the lower part is in proportion to its offset from the whole.
  prove offset(a, corner, point) * height == offset(a, b, point) * lower

  // So is its offset from the upper part, and so all three have the same sign.
  prove offset(corner, b, point) * height == offset(a, b, point) * upper
  prove if lower > 0 { (offset(a, corner, point) < 0) == (offset(a, b, point) < 0) }
  prove if upper > 0 { (offset(corner, b, point) < 0) == (offset(a, b, point) < 0) }
}

// Negative if the point is west of the line.
spec fn offset(south: Point, north: Point, point: Point) -> Int {
  (point.lon - south.lon) * (north.lat - south.lat)
    - (north.lon - south.lon) * (point.lat - south.lat)
}

// The millimetres from the point to the spot that's `along` the edge, from 0 at its start to 1.
spec fn Edge.gap_at(self, along: F64, point: Point, scale: Scale) -> F64 {
  hypotenuse(
    F64(@from.lon - point.lon) * scale + along * (F64(@to.lon - @from.lon) * scale),
    F64(@from.lat - point.lat) * 11.119508 + along * (F64(@to.lat - @from.lat) * 11.119508),
  )
}

// Some spot on the edge is inside the circle, by more than `depth` millimetres.
spec fn Edge.enters(self, circle: Circle, scale: Scale, depth: F64) -> Bool {
  any along: F64 {
    0.0 <= along <= 1.0 and @gap_at(along, circle.centre, scale) + depth < F64(circle.radius)
  }
}

// Returns how far along the line from (x, y) to (x + dx, y + dy) it's nearest to the origin.
fn nearest_along(x: F64, y: F64, dx: F64, dy: F64) -> F64 {
  proved require is_on_globe(x, y) and is_on_globe(dx, dy)
  claim 0.0 <= result <= 1.0
  claim is_at_bottom(x, y, dx, dy, result) or squared(dx, dy) <= 0.0001

  // A line that's under 0.01 mm long is as good as a point.
  length_squared = dx * dx + dy * dy
  if length_squared > 0.0001 { (-(x * dx + y * dy) / length_squared).clamp(0.0, 1.0) } else { 0.0 }
}

// Returns the millimetres from the point to the nearest part of this edge.
fn Edge.distance_from(self, point: Point, scale: Scale) -> F64 {
  claim result >= 0.0
  claim any along: F64 {
    0.0 <= along <= 1.0 and result == @gap_at(along, point, scale)
  }

  claim every other: F64 {
    if 0.0 <= other <= 1.0 { result <= @gap_at(other, point, scale) + 1.0 }
  }

  x = F64(@from.lon - point.lon) * scale
  y = F64(@from.lat - point.lat) * millimetres_per_unit
  dx = F64(@to.lon - @from.lon) * scale
  dy = F64(@to.lat - @from.lat) * millimetres_per_unit
  along = nearest_along(x, y, dx, dy)
  gap = length(x + along * dx, y + along * dy)
  prove gap == @gap_at(along, point, scale)
  prove every other: F64 {
    if 0.0 <= other <= 1.0 { gap <= hypotenuse(x + other * dx, y + other * dy) + 1.0 }
  } by {
    bottom_is_nearest(x, y, dx, dy, along, other)
  }

  gap
}

// A rectangle that holds some points, for ruling things out quickly.
data Bounds { south: Int, north: Int, west: Int, east: Int }

// As types on the fields, these ranges would make a run on a large map a fifth slower.
spec fn Bounds.is_in_range(self) -> Bool {
  -900_000_000 <= @south <= @north <= 900_000_000
    and -1_800_000_000 <= @west <= @east <= 1_800_000_000
}

fn Bounds.of_edge(edge: Edge) -> Bounds {
  Bounds {
    south: min(edge.from.lat, edge.to.lat),
    north: max(edge.from.lat, edge.to.lat),
    west: min(edge.from.lon, edge.to.lon),
    east: max(edge.from.lon, edge.to.lon),
  }
}

fn Bounds.of_corners(corners: [Point]) -> Bounds {
  require not corners.is_empty()
  claim result.is_in_range() and every corner in corners { result.has(corner) }

  first = corners[0]
  var bounds = Bounds { south: first.lat, north: first.lat, west: first.lon, east: first.lon }
  for corner in corners {
    bounds = Bounds {
      south: min(bounds.south, corner.lat),
      north: max(bounds.north, corner.lat),
      west: min(bounds.west, corner.lon),
      east: max(bounds.east, corner.lon),
    }
  }

  bounds
}

fn Bounds.has(self, point: Point) -> Bool {
  @south <= point.lat <= @north and @west <= point.lon <= @east
}

// If this is false, nothing in the bounds is inside the circle.
fn Bounds.is_near(self, circle: Circle, scale: Scale) -> Bool {
  Point { lat, lon } = circle.centre
  reach = F64(circle.radius)
  F64(max(@south - lat, lat - @north)) * millimetres_per_unit < reach
    and F64(max(@west - lon, lon - @east)) * scale < reach
}

spec fn are_joined(edges: [Edge]) -> Bool {
  every at in 1..edges.size { edges[at - 1].to == edges[at].from }
}

// A closed line.
pub type Ring { edges: List<Edge>, bounds: Bounds }
  claim @edges.size > 0 and are_joined(@edges) and @edges[@edges.size - 1].to == @edges[0].from
  claim @bounds.is_in_range()
  claim every edge in @edges { @bounds.has(edge.from) and @bounds.has(edge.to) }

// How often a ray that goes east from the point crosses the line through these corners.
spec fn crossings(line: [Point], point: Point) -> Int {
  claim result >= 0

  if line.size < 2 { return 0 }
  last = Edge { from: line[line.size - 2], to: line[line.size - 1] }
  crossings(line[..line.size - 1], point) + Int(last.is_east_of(point))
}

// Whether the point is inside the ring through these corners.
pub spec fn encloses(corners: [Point], point: Point) -> Bool {
  corners.size > 0 and crossings(corners + [corners[0]], point) % 2 == 1
}

// The last corner is joined to the first.
pub fn Ring.new(corners: [Point]) -> Ring {
  require not corners.is_empty()
  claim every point: Point { result.contains(point) == encloses(corners, point) }

  edges = List.filled_by(corners.size, at => Edge {
    from: corners[at],
    to: corners[(at + 1) % corners.size],
  })

  spec line = corners + [corners[0]]
  prove every point: Point {
    edges.count(edge => edge.is_east_of(point)) == crossings(line, point)
  } by {
    crossings_of_edges(edges, line, point)
  }

  Ring { edges, bounds: Bounds.of_corners(corners) }
}

pub fn Ring.corners(self) -> List<Point> { @edges.map(edge => edge.from) }

fn Ring.contains(self, point: Point) -> Bool {
  claim result == (@edges.count(edge => edge.is_east_of(point)) % 2 == 1)

  prove if not @bounds.has(point) { @edges.count(edge => edge.is_east_of(point)) % 2 == 0 } by {
    nothing_is_beyond_bounds(self, point)
  }

  @bounds.has(point) and @edges.count(edge => edge.is_east_of(point)) % 2 == 1
}

// Split a place in two by any border from one of its corners to another. Then each of its points is
// in one part: never both, and never neither. That includes the points on the new border.
pub proof fn parts_share_out_every_point(
  start: Point,
  one_side: [Point],
  end: Point,
  other_side: [Point],
  border: [Point],
  point: Point,
) {
  spec whole = [start] + one_side + [end] + other_side
  spec one_part = [start] + one_side + [end] + border.reversed()
  spec other_part = [start] + border + [end] + other_side
  claim encloses(whole, point) == (encloses(one_part, point) != encloses(other_part, point))

  ring_in_two_halves(start, one_side, end, other_side, point)

  // Each part has one half of the whole, and the border, whose crossings cancel out.
  ring_in_two_halves(start, one_side, end, border.reversed(), point)
  ring_in_two_halves(start, border, end, other_side, point)
  crossings_reversed([start] + border + [end], point)
}

// It makes no difference which corner a ring starts at.
pub proof fn first_corner_is_ignored(a: [Point], b: [Point], point: Point) {
  claim encloses(a + b, point) == encloses(b + a, point)

  if a.size > 0 and b.size > 0 {
    ring_in_two_halves(a[0], a[1..], b[0], b[1..], point)

    // The other ring has the same two halves.
    ring_in_two_halves(b[0], b[1..], a[0], a[1..], point)
  }
}

// Or which way round it goes.
pub proof fn way_round_is_ignored(first: Point, rest: [Point], point: Point) {
  claim encloses([first] + rest, point) == encloses([first] + rest.reversed(), point)

  crossings_reversed([first] + rest + [first], point)
}

// A rectangle has its inside, and its west and south borders.
pub proof fn rectangle_is_half_open(south_west: Point, north_east: Point, point: Point) {
  require south_west.lat <= north_east.lat and south_west.lon <= north_east.lon

  spec south_east = Point { lat: south_west.lat, lon: north_east.lon }
  spec north_west = Point { lat: north_east.lat, lon: south_west.lon }
  claim encloses([south_west, south_east, north_east, north_west], point)
    == (south_west.lat <= point.lat < north_east.lat
      and south_west.lon <= point.lon < north_east.lon)
}

// A triangle has each point that's on the inner side of all three edges, and none that's on the
// outer side of one. Any other shape can be split into triangles.
pub proof fn triangle_has_its_inside(a: Point, b: Point, c: Point, point: Point) {
  require offset(a, b, c) < 0  // The corners go anticlockwise.

  spec worst = max(offset(a, b, point), max(offset(b, c, point), offset(c, a, point)))
  claim if worst < 0 { encloses([a, b, c], point) }
  claim if worst > 0 { not encloses([a, b, c], point) }

  spec (u, v, w) = (offset(b, c, point), offset(c, a, point), offset(a, b, point))
  prove u + v + w == offset(a, b, c)
  prove u * (a.lat - point.lat) + v * (b.lat - point.lat) + w * (c.lat - point.lat) == 0
  crossing_by_offset(a, b, point)
  crossing_by_offset(b, c, point)
  crossing_by_offset(c, a, point)
  prove crossings([a, b, c, a], point)
    == Int(Edge { from: a, to: b }.is_east_of(point))
      + Int(Edge { from: b, to: c }.is_east_of(point))
      + Int(Edge { from: c, to: a }.is_east_of(point))
}

fn Edge.cuts(self, circle: Circle, scale: Scale) -> Bool {
  claim if result { @enters(circle, scale, 0.0) }
  claim if @enters(circle, scale, 1.0) { result }
  claim if circle.radius == 0 { not result }

  proof bounds_hide_nothing(Bounds.of_edge(self), self, circle, scale)
  Bounds.of_edge(self).is_near(circle, scale)
    and @distance_from(circle.centre, scale) < F64(circle.radius)
}

spec fn Ring.enters(self, circle: Circle, scale: Scale, depth: F64) -> Bool {
  any edge in @edges { edge.enters(circle, scale, depth) }
}

fn Ring.cuts(self, circle: Circle, scale: Scale) -> Bool {
  claim if result { @enters(circle, scale, 0.0) }
  claim if @enters(circle, scale, 1.0) { result }

  prove every edge in @edges {
    if edge.enters(circle, scale, 1.0) { @bounds.is_near(circle, scale) }
  } by {
    bounds_hide_nothing(@bounds, edge, circle, scale)
  }

  @bounds.is_near(circle, scale) and @edges.any(edge => edge.cuts(circle, scale))
}

pub data Polygon { shell: Ring, holes: List<Ring> = [] }

// The land of one place, which may be in several pieces.
pub data Outline { polygons: List<Polygon> }

// A point on a border belongs to the land east of it, or north of it if the border runs due east.
pub fn Outline.contains(self, point: Point) -> Bool {
  @polygons.any(polygon => {
    polygon.shell.contains(point) and not polygon.holes.any(hole => hole.contains(point))
  })
}

// Some spot on a border is inside the circle, by more than `depth` millimetres.
spec fn Outline.enters(self, circle: Circle, depth: F64) -> Bool {
  scale = east_scale(circle.centre.lat)
  any polygon in @polygons {
    polygon.shell.enters(circle, scale, depth)
      or any hole in polygon.holes { hole.enters(circle, scale, depth) }
  }
}

// Whether a border passes through the circle. One that only touches it doesn't.
pub fn Outline.cuts(self, circle: Circle) -> Bool {
  // There's no false alarm, and no border is missed, but for a millimetre of rounding.
  claim if result { @enters(circle, 0.0) }
  claim if @enters(circle, 1.0) { result }

  // So an exact point on a border is left to `contains`.
  claim if circle.radius == 0 { not result }

  scale = east_scale(circle.centre.lat)
  @polygons.any(polygon => {
    polygon.shell.cuts(circle, scale) or polygon.holes.any(hole => hole.cuts(circle, scale))
  })
}

// The point is inside the circle by more than 2 mm, which leaves room for rounding.
pub spec fn Circle.surrounds(self, point: Point) -> Bool {
  is_well_inside(point, self, east_scale(@centre.lat))
}

spec fn is_well_inside(point: Point, circle: Circle, scale: Scale) -> Bool {
  east = F64(point.lon - circle.centre.lon) * scale
  north = F64(point.lat - circle.centre.lat) * 11.119508
  hypotenuse(east, north) + 2.0 < F64(circle.radius)
}

// If no border cuts a circle, then wherever in it a visit really was, it's in the same places as
// the centre is.
pub proof fn uncut_circle_is_on_one_side(outline: Outline, circle: Circle, point: Point) {
  require not outline.cuts(circle) and circle.surrounds(point)
  claim outline.contains(point) == outline.contains(circle.centre)

  spec scale = east_scale(circle.centre.lat)
  prove every polygon in outline.polygons {
    polygon.shell.contains(point) == polygon.shell.contains(circle.centre)
  } by {
    ring_has_all_or_none(polygon.shell, circle, point, scale)
  }

  prove every polygon in outline.polygons {
    every hole in polygon.holes { hole.contains(point) == hole.contains(circle.centre) }
  }
}
