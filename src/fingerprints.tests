import codec
import ./geometry { Point, Polygon }

fn ring(corners: [Corner]) -> Ring { Ring(corners.map(((lat, lon)) => Point { lat, lon })) }

fn of_ring(corners: [Corner]) -> Fingerprint {
  of_outline(Outline { polygons: [Polygon { shell: ring(corners) }] })
}

// Each piece is a list of triangles, by where they are. The first is its shell, and the rest holes.
fn of_pieces(pieces: [List<Int>]) -> Fingerprint {
  polygons = pieces.map(piece => {
    rings = piece.map(at => ring([(at, 0), (at, 5), (at + 5, 0)]))
    Polygon { shell: rings[0], holes: rings[1..] }
  })

  of_outline(Outline { polygons })
}

// Every ring of up to five corners among three points, so that many touch themselves.
fn small_rings() -> List<List<Corner>> {
  points: List<Corner> = [(0, 0), (0, 1), (1, 0)]
  var rings = List<List<Corner>>()
  for size in 1..=5 {
    for number in 0..3.pow(size) {
      rings.push(List.filled_by(size, at => points[number / 3.pow(at) % 3]))
    }
  }

  rings
}

// Spells out the corners that a walk round the ring comes to.
fn walk(corners: [Corner]) -> Text {
  var out = ""
  for at, corner in corners {
    if corner != corners[(at + 1) % corners.size] { out.add("{corner}") }
  }

  if out.is_empty() { "{corners[0]}" } else { out }
}

test "rings match just if a walk round one, from some corner and either way, is a walk round the other" {
  rings = small_rings().map(corners => (walk(corners), walk(corners.reversed()), of_ring(corners)))
  for (forwards, backwards, fingerprint) in rings {
    (twice, twice_backwards) = (forwards.repeat(2), backwards.repeat(2))
    for (other, _, others_fingerprint) in rings {
      is_same =
        other.size == forwards.size and (twice.contains(other) or twice_backwards.contains(other))
      expect (fingerprint == others_fingerprint) == is_same
    }
  }
}

test "a ring may start anywhere, and go either way round" (
  first: Point,
  rest: List<Point>,
  turn: u8,
) {
  corners: List<Corner> = ([first] + rest).map(point => (Int(point.lat), Int(point.lon)))
  start = Int(turn) % corners.size
  turned = corners[start..] + corners[..start]
  expect of_ring(turned) == of_ring(corners) and of_ring(turned.reversed()) == of_ring(corners)
}

test "a corner that's moved, added or out of turn makes another outline" {
  square: List<Corner> = [(0, 0), (0, 8), (8, 8), (8, 0)]
  expect of_ring(square) != of_ring([(0, 0), (0, 8), (8, 9), (8, 0)])
  expect of_ring(square) != of_ring([(0, 0), (0, 4), (0, 8), (8, 8), (8, 0)])
  expect of_ring(square) != of_ring([(0, 0), (8, 8), (0, 8), (8, 0)])
}

test "pieces and holes may be in any order, but each hole has its own piece" {
  outline = of_pieces([[10, 11, 12], [20, 21], [30]])
  expect outline == of_pieces([[30], [10, 12, 11], [20, 21]])
  expect outline != of_pieces([[10, 11, 12], [20, 21]])
  expect outline != of_pieces([[10, 11], [20, 21], [30]])
  expect outline != of_pieces([[10, 11], [20, 21, 12], [30]])
  expect outline != of_pieces([[11, 10, 12], [20, 21], [30]])
  expect outline != of_pieces([[10, 11, 12], [20], [21], [30]])
}

test "an outline's fingerprint is the one that saved rulings have" {
  piece = Polygon { shell: ring([(9, 0), (0, 9), (0, 0)]), holes: [ring([(1, 2), (2, 1), (1, 1)])] }

  // This is the SHA-256 of [[[[0,0],[0,9],[9,0]],[[[1,1],[1,2],[2,1]]]]].
  expect codec.hex(of_outline(Outline { polygons: [piece] }))
    == "f791b9e8ba7005b113e6e647a4c5af9c301df0c2570e0e3e1d4f626718d769ff"
}
