// Works out one position, and how unsure it is, from a visit's readings.
part proofs/readings

import ./geometry { Circle, Latitude, Longitude, Point, distance }

type ExactMetres = Decimal(3)

const metre = 1000

// In millimetres. No two places are more than half the way round the Earth apart.
pub type Accuracy = Int where 0 <= it <= 20_000_000_000
pub data Reading { point: Point, accuracy: Accuracy }

// `kept` are the readings that the circle was worked out from.
pub data Position { circle: Circle, kept: List<Reading> }

// A surveyor may walk this far about the field between two readings.
const walking_distance = 100 * metre

// Returns none for numbers that can't be a real reading. A receiver with no fix reports 0, 0.
pub fn Reading.of(lat: F64, lon: F64, accuracy_metres: F64) -> Reading? {
  point = try Point.from_degrees(lat, lon)
  if point == (Point { lat: 0, lon: 0 }) or accuracy_metres < 0.0 { return none }
  accuracy = try ExactMetres.from_float(accuracy_metres, :up)
  Reading { point, accuracy: try Accuracy.of(accuracy.units) }
}

// Whether both readings could have been taken on the same visit.
fn agree(a: Reading, b: Reading) -> Bool {
  distance(a.point, b.point) <= a.accuracy + b.accuracy + walking_distance
}

// The circles are at most 100 m apart.
spec fn are_close(a: Reading, b: Reading) -> Bool {
  distance(a.point, b.point) - a.accuracy - b.accuracy <= 100_000
}

spec fn support(reading: Reading, readings: [Reading]) -> Int {
  readings.count(other => are_close(reading, other))
}

// It has more support than any reading that it disagrees with.
spec fn never_loses(reading: Reading, readings: [Reading]) -> Bool {
  every rival in readings {
    are_close(reading, rival) or support(rival, readings) < support(reading, readings)
  }
}

// Of two readings that disagree, the one that fewer readings agree with loses. In a tie both do,
// since a receiver that's wrong can still report a fine accuracy.
fn survivors(readings: [Reading]) -> List<Reading> {
  claim every a in result {
    readings.has(a) and every b in result { agree(a, b) or agree(b, a) }
  }

  claim every a in readings { result.has(a) == never_loses(a, readings) }

  votes = readings.map(reading => Vote {
    reading,
    support: readings.count(other => agree(reading, other)),
  })

  prove every vote in votes { vote.support == support(vote.reading, readings) }

  prove every vote in votes {
    votes.all(rival => rival.support < vote.support or agree(vote.reading, rival.reading))
      == never_loses(vote.reading, readings)
  }

  votes
    .filter(
      vote => votes.all(rival => rival.support < vote.support or agree(vote.reading, rival.reading))
    )
    .map(vote => vote.reading)
}

data Vote { reading: Reading, support: Int }

spec fn is_backed(reading: Reading, readings: [Reading]) -> Bool {
  any survivor in readings {
    never_loses(survivor, readings) and are_close(survivor, reading)
  }
}

spec fn non_strays(readings: [Reading]) -> [Reading] {
  readings.filter(reading => is_backed(reading, readings))
}

// A stray agrees with no survivor. The ends of a walk may both lose, yet agree with its middle.
fn without_strays(readings: [Reading]) -> List<Reading> {
  claim result == non_strays(readings)

  survived = survivors(readings)
  prove every reading in readings {
    survived.any(survivor => agree(survivor, reading)) == is_backed(reading, readings)
  }

  readings.filter(reading => survived.any(survivor => agree(survivor, reading)))
}

// The others are coarse, as from a phone mast.
fn is_fine(reading: Reading) -> Bool { reading.accuracy <= 100 * metre }

spec fn fine_ones(readings: [Reading]) -> [Reading] {
  readings.filter(reading => reading.accuracy <= 100 * metre)
}

// The readings that are compared with each other.
spec fn voters(readings: [Reading]) -> [Reading] {
  if fine_ones(readings).size >= 2 { fine_ones(readings) } else { readings }
}

// The reading is one of those that are compared, and agrees with one that survives.
spec fn is_supported(reading: Reading, readings: [Reading]) -> Bool {
  compared = voters(readings)
  compared.has(reading) and is_backed(reading, compared)
}

// A phone repeats its mast's position, so coarse readings mustn't win by their number. Returns no
// readings if they disagree, as they do when the only fine one is a stray.
fn credible(readings: [Reading]) -> List<Reading> {
  claim every reading in result { readings.has(reading) and is_supported(reading, readings) }
  claim every reading in fine_ones(readings) {
    if is_supported(reading, readings) { result.has(reading) }
  }

  claim if fine_ones(readings).size > 0 and result.size > 0 { result.any(is_fine) }

  claim result
    == if fine_ones(readings).size == 1 and fine_ones(non_strays(readings)).size == 0 {
      []
    } else {
      non_strays(voters(readings))
    }

  fine = readings.filter(is_fine)
  if fine.size >= 2 { return without_strays(fine) }

  agreeing = without_strays(readings)
  prove if fine is [lone] { agreeing.has(lone) == (fine_ones(agreeing).size > 0) }
  if fine is [lone] and not agreeing.has(lone) { [] } else { agreeing }
}

fn is_vague(reading: Reading, best: Accuracy) -> Bool { reading.accuracy > 3 * best + 10 * metre }

// Whether their circles overlap or touch.
fn overlap(a: Reading, b: Reading) -> Bool { distance(a.point, b.point) <= a.accuracy + b.accuracy }

// The reading's circle reaches that of a sharper one among these.
spec fn gives_way(reading: Reading, kept: [Reading]) -> Bool {
  any sharper in kept {
    sharper.accuracy < reading.accuracy
      and distance(reading.point, sharper.point) <= reading.accuracy + sharper.accuracy
  }
}

// A vague reading says nothing new if its circle reaches a sharp one's. If it reaches none, it's
// evidence that the sharp ones jumped, so it stays.
fn without_redundant(readings: [Reading], best: Accuracy) -> List<Reading> {
  claim every reading in result { readings.has(reading) }
  claim every reading in readings { result.has(reading) or gives_way(reading, result) }

  sharp = readings.filter(reading => not is_vague(reading, best))
  readings.filter(
    reading => not is_vague(reading, best) or not sharp.any(other => overlap(reading, other))
  )
}

// The point is less than one unit from the mean, both to the north and to the east.
spec fn is_mean(point: Point, readings: [Reading]) -> Bool {
  (readings.sum(reading => reading.point.lat) - point.lat * readings.size).abs() < readings.size
    and (readings.sum(reading => reading.point.lon) - point.lon * readings.size).abs()
      < readings.size
}

fn middle(readings: [Reading]) -> Point {
  require not readings.is_empty()
  claim is_mean(result, readings)

  lat = readings.sum(reading => reading.point.lat) / readings.size
  lon = readings.sum(reading => reading.point.lon) / readings.size
  Point { lat: Latitude(lat), lon: Longitude(lon) }
}

// Returns none if no reading is left once the wild ones are discarded. Readings taken together
// share their errors, so more of them never make the circle smaller than the best one's.
pub fn position(readings: [Reading]) -> Position? {
  // The circle reaches past every kept reading by at least the accuracy of one of them.
  claim if result is some(found) {
    any sharpest in found.kept {
      every reading in found.kept {
        distance(found.circle.centre, reading.point) + sharpest.accuracy <= found.circle.radius
      }
    }
  }

  // It's no larger than that needs, so a visit isn't flagged for a doubt that it doesn't have.
  claim if result is some(found) {
    any farthest in found.kept {
      every reading in found.kept {
        found.circle.radius <= distance(found.circle.centre, farthest.point) + reading.accuracy
      }
    }
  }

  claim if result is some(found) { is_mean(found.circle.centre, found.kept) }

  claim if result is some(found) {
    every reading in found.kept { readings.has(reading) and is_supported(reading, readings) }
  }

  // Coarse readings alone never place a visit that has a fine one.
  claim if result is some(found) and fine_ones(readings).size > 0 { fine_ones(found.kept).size > 0 }

  // A credible reading is only discarded for a sharper one that's kept, and whose circle it
  // reaches.
  claim every reading in credible(readings) {
    result is some(found) and (found.kept.has(reading) or gives_way(reading, found.kept))
  }

  agreeing = credible(readings)
  best = try agreeing.map(reading => reading.accuracy).min()
  kept = without_redundant(agreeing, best)
  prove any reading in kept { reading.accuracy == best }

  centre = middle(kept)
  spread = kept.map(reading => distance(centre, reading.point)).max() else panic("the best is kept")

  // So the radius is the distance to the farthest reading, plus the best accuracy.
  prove any farthest in kept { distance(centre, farthest.point) == spread }
  prove every reading in kept { best <= reading.accuracy }

  Position { circle: Circle { centre, radius: spread + best }, kept }
}

// Once a visit has two fine readings, it makes no difference what coarse ones are among them.
pub proof fn coarse_readings_have_no_say(a: [Reading], b: [Reading]) {
  require fine_ones(a) == fine_ones(b) and fine_ones(a).size >= 2
  claim position(a) == position(b)
}

// Equally accurate readings that all agree with one of them are a walk, and none of it is lost.
pub proof fn walk_is_kept_whole(walk: [Reading], midway: Reading) {
  require walk.has(midway)
  require every reading in walk {
    reading.accuracy == midway.accuracy and agree(midway, reading)
  }

  claim if position(walk) returns placed { placed is some(found) and found.kept == walk }

  // They are all fine or all coarse, so all are compared.
  prove fine_ones(walk) == walk or fine_ones(walk) == []

  // The midway reading survives, and saves all the others.
  prove never_loses(midway, walk)
  prove every reading in walk { is_backed(reading, walk) }
  prove if credible(walk) returns agreeing { agreeing == walk }
  prove if without_redundant(walk, midway.accuracy) returns kept { kept == walk }
}

// The honest readings are within 100 m of each other, and outnumber the rest. Those are wild: over
// 100 m from every honest one. They may agree with each other, and be of any accuracy.
spec fn is_honest_majority(honest: [Reading], readings: [Reading]) -> Bool {
  honest == readings.filter(reading => honest.has(reading))
    and 2 * honest.size > readings.size
    and every a in honest {
      every b in readings { are_close(a, b) == honest.has(b) }
    }
}

// A visit is placed as if its wild readings had never been taken, wherever they are in the list.
// The exception is when its only fine reading is wild, and then it isn't placed at all.
pub proof fn wild_readings_lose(readings: [Reading], honest: [Reading]) {
  require is_honest_majority(honest, voters(readings))

  spec is_only_fine_one_wild = fine_ones(readings).size == 1 and fine_ones(honest).size == 0
  claim if position(readings) returns placed and position(honest) returns alone {
    alone is not none and if is_only_fine_one_wild { placed is none } else { placed == alone }
  }

  majority_is_kept(honest, voters(readings))
  majority_is_kept(honest, honest)
  all_are_voters(honest, readings)

  // So both circles are worked out from the same readings.
  prove if credible(readings) returns agreeing {
    agreeing == if is_only_fine_one_wild { [] } else { honest }
  }
}

// A visit with one reading has just that reading's circle, however often it's repeated.
pub proof fn lone_reading_is_its_own_circle(readings: [Reading], lone: Reading) {
  require readings.size > 0 and every reading in readings { reading == lone }
  claim if position(readings) returns placed {
    placed is some(found) and found.circle == Circle { centre: lone.point, radius: lone.accuracy }
  }

  prove if position(readings) returns some(found) { found.circle.centre == lone.point } by {
    if position(readings) returns some(found) {
      mean_of_one_point(found.kept, found.circle.centre, lone.point)
    }
  }
}
