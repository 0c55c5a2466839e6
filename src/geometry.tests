import ./samples { at }

fn ring(corners: [(Int, Int)]) -> Ring { Ring(corners.map(((x, y)) => at(x, y))) }

fn outline(corners: [(Int, Int)]) -> Outline {
  Outline { polygons: [Polygon { shell: ring(corners) }] }
}

fn square(x: Int, y: Int, side: Int) -> Ring {
  ring([(x, y), (x + side, y), (x + side, y + side), (x, y + side)])
}

test "degrees are rounded to seven places, and have to be on the globe" {
  expect Point.from_degrees(30.12345678, -71.5) == Point { lat: 301_234_568, lon: -715_000_000 }
  expect Point.from_degrees(each(90.1, -90.1, 1e300, F64.infinity()), 0.0) is none
  expect Point.from_degrees(0.0, each(180.1, -180.1)) is none
}

test "distances allow for the latitude" {
  expect distance(at(0, 0), at(0, 0)) == 0
  expect distance(at(0, 0), at(0, 100)) == 1_111_951
  expect distance(at(0, 0), at(100, 0)) == 962_978
}

test "distances match the ground's, on a slant and up to the poles" {
  // These are from the haversine formula, on the same sphere.
  (a, b, millimetres) = each(
    (at(0, 0), at(30, 40), 530_364),
    (
      Point { lat: 370_000_000, lon: 750_000_000 },
      Point { lat: 369_990_000, lon: 750_020_000 },
      209_547,
    ),
    (Point { lat: -600_000_000, lon: -10_000 }, Point { lat: -600_010_000, lon: 10_000 }, 157_253),
  )

  expect distance(a, b) == millimetres

  pole = each(900_000_000, -900_000_000)
  expect distance(Point { lat: pole, lon: 0 }, Point { lat: pole, lon: 1_800_000_000 }) <= 1
}

test "any two points have a distance" (a: Point, b: Point) {
  expect distance(a, b) == distance(b, a)
}

test "a point on a border belongs to the east or the north" {
  field = outline([(0, 0), (4, 0), (4, 4), (0, 4)])
  expect field.contains(each(at(2, 2), at(0, 2), at(2, 0), at(0, 0)))
  expect not field.contains(each(at(4, 2), at(2, 4), at(4, 0), at(0, 4), at(4, 4), at(-1, 2)))
}

type Inner = Int where 1 <= it <= 7

test "villages that meet at any point share out every point" (x: Inner, y: Inner, flip: Bool) {
  // They are drawn in both directions, and the last has corners that its neighbours lack.
  hub = (2 * x, 2 * y)
  villages = [
    outline(if flip { [(0, 0), (16, 0), hub] } else { [hub, (16, 0), (0, 0)] }),
    outline([(16, 0), (16, 16), hub]),
    outline([hub, (0, 16), (16, 16)]),
    outline([(0, 16), (0, 0), (x, y), hub, (x, y + 8)]),
  ]

  for east in -1..=17 {
    for north in -1..=17 {
      owners = villages.count(village => village.contains(at(east, north)))
      expect owners == if 0 <= east < 16 and 0 <= north < 16 { 1 } else { 0 }
    }
  }
}

test "an enclave has just the points that its hole leaves out" {
  around = Outline { polygons: [Polygon { shell: square(0, 0, 6), holes: [square(2, 2, 2)] }] }
  enclave = Outline { polygons: [Polygon { shell: square(2, 2, 2) }] }
  point = at(each(0..6), each(0..6))
  expect around.contains(point) != enclave.contains(point)
  expect around.cuts(Circle { centre: at(3, 3), radius: 10_000 })
}

test "a place may be in two pieces" {
  pieces = Outline {
    polygons: [Polygon { shell: square(0, 0, 2) }, Polygon { shell: square(5, 0, 2) }],
  }

  expect pieces.contains(at(1, 1)) and pieces.contains(at(6, 1)) and not pieces.contains(at(3, 1))
}

test "a border cuts a circle only if it's nearer than the radius" {
  field = outline([(0, 0), (100, 0), (100, 0), (100, 100), (0, 100)])
  (centre, gap) = each(
    (at(50, 1), 11_119),
    (at(1, 50), 9_629),
    (at(101, 50), 9_629),
    (at(101, -1), 14_709),
    (at(50, 0), 0),
  )

  expect not field.cuts(Circle { centre, radius: gap })
  expect field.cuts(Circle { centre, radius: gap + 1 })
}

type Step = Int where 0 <= it <= 12
type Reach = Int where 0 <= it <= 40

test "a circle that isn't cut is all inside or all outside" (
  first: (Step, Step),
  rest: List<(Step, Step)>,
  x: Step,
  y: Step,
  metres: Reach,
) {
  shape = outline([(first.0, first.1)] + rest.map(((east, north)) => (Int(east), Int(north))))
  circle = Circle { centre: at(x, y), radius: metres * 1000 }
  if shape.cuts(circle) { return }
  for east in -4..=16 {
    for north in -4..=16 {
      if distance(circle.centre, at(east, north)) < circle.radius {
        expect shape.contains(at(east, north)) == shape.contains(circle.centre)
      }
    }
  }
}

test "an outline may be as large as the globe" (point: Point) {
  half = Ring([
    Point { lat: -900_000_000, lon: -1_800_000_000 },
    Point { lat: 900_000_000, lon: 1_800_000_000 },
    Point { lat: 900_000_000, lon: -1_800_000_000 },
  ])

  expect half.contains(point) == (point.lon < 2 * point.lat and point.lat < 900_000_000)
}
