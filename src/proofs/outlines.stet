// Lemmas about which points are inside a ring.
part of geometry

// Along a line, the edges that change some fact about a corner come in pairs, unless its ends
// differ.
proof fn changes_pair_up(edges: [Edge], fact: fn(Point) -> Bool) {
  require edges.size > 0 and are_joined(edges)
  claim (edges.count(edge => fact(edge.from) != fact(edge.to)) % 2 == 1)
    == (fact(edges[0].from) != fact(edges[edges.size - 1].to))

  if edges.size > 1 { changes_pair_up(edges[..edges.size - 1], fact) }
}

proof fn edge_is_between_its_ends(edge: Edge, point: Point) {
  claim if point.lon >= max(edge.from.lon, edge.to.lon) { not edge.is_east_of(point) }
  claim if point.lon < min(edge.from.lon, edge.to.lon) {
    edge.is_east_of(point) == ((edge.from.lat <= point.lat) != (edge.to.lat <= point.lat))
  }
}

// From the west, a ray leaves the ring as often as it enters. From other sides, it misses the ring.
proof fn nothing_is_beyond_bounds(ring: Ring, point: Point) {
  require not ring.bounds.has(point)
  claim ring.edges.count(edge => edge.is_east_of(point)) % 2 == 0

  if point.lon < ring.bounds.west {
    prove every edge in ring.edges {
      edge.is_east_of(point) == ((edge.from.lat <= point.lat) != (edge.to.lat <= point.lat))
    }

    changes_pair_up(ring.edges, corner => corner.lat <= point.lat)
  }
}

proof fn crossings_of_edges(edges: [Edge], line: [Point], point: Point) {
  require line.size == edges.size + 1
  require every at in 0..edges.size { edges[at].from == line[at] and edges[at].to == line[at + 1] }
  claim edges.count(edge => edge.is_east_of(point)) == crossings(line, point)

  if edges.size > 0 {
    crossings_of_edges(edges[..edges.size - 1], line[..edges.size], point)
  }
}

proof fn crossings_join(before: [Point], corner: Point, after: [Point], point: Point) {
  claim crossings(before + [corner] + after, point)
    == crossings(before + [corner], point) + crossings([corner] + after, point)

  if after.size > 0 {
    spec rest = after[..after.size - 1]
    crossings_join(before, corner, rest, point)
  }
}

proof fn crossings_reversed(line: [Point], point: Point) {
  claim crossings(line.reversed(), point) == crossings(line, point)

  if line.size >= 2 {
    spec (last, previous) = (line[line.size - 1], line[line.size - 2])
    spec rest = line[..line.size - 2].reversed()
    crossings_reversed(line[..line.size - 1], point)
    prove line.reversed() == [last] + [previous] + rest
    prove line[..line.size - 1].reversed() == [previous] + rest
    crossings_join([last], previous, rest, point)
  }
}

proof fn ring_in_two_halves(start: Point, out: [Point], end: Point, back: [Point], point: Point) {
  claim encloses([start] + out + [end] + back, point)
    == ((crossings([start] + out + [end], point) + crossings([end] + back + [start], point)) % 2
      == 1)

  crossings_join([start] + out, end, back + [start], point)
}

proof fn crossing_by_offset(from: Point, to: Point, point: Point) {
  claim Edge { from, to }.is_east_of(point)
    == if from.lat <= point.lat {
      point.lat < to.lat and offset(from, to, point) < 0
    } else {
      to.lat <= point.lat and offset(from, to, point) > 0
    }
}
