// A reading this many steps north of a field near Multan. A step is 1.11 m.
fn north(steps: Int, accuracy_metres: Int) -> Reading {
  Reading {
    point: Point { lat: 300_000_000 + steps * 100, lon: 710_000_000 },
    accuracy: accuracy_metres * 1000,
  }
}

fn kept(readings: [Reading]) -> List<Reading> { position(readings)?.kept else [] }

test "impossible numbers aren't a reading" {
  expect Reading.of(30.0, 71.0, 5.0) == north(0, 5)
  expect Reading.of(30.0, 71.0, 0.0001)?.accuracy == 1
  expect Reading.of(0.0, 0.0, 5.0) is none
  expect Reading.of(91.0, 71.0, 5.0) is none
  expect Reading.of(30.0, 71.0, each(-1.0, -0.0001, 1e9, 1e300)) is none
}

test "one reading is its own circle" {
  expect position([north(0, 5)])?.circle == Circle { centre: north(0, 5).point, radius: 5000 }
  expect position([]) is none
}

test "scattered readings widen the circle" {
  expect position([north(-10, 5), north(0, 4), north(10, 6)])?.circle
    == Circle { centre: north(0, 0).point, radius: 11_120 + 4000 }
}

test "a stray is discarded, however accurate it says it is" {
  expect kept([north(5000, 1), north(0, 8), north(3, 9)]) == [north(0, 8), north(3, 9)]
}

test "two readings that agree outvote any number that don't" {
  expect kept([north(900, 3), north(0, 8), north(-900, 3), north(3, 9), north(5000, 3)])
    == [north(0, 8), north(3, 9)]
}

test "a tie leaves no position" {
  expect position([north(0, 3), north(5000, 9)]) is none
  expect position([north(0, 3), north(1, 3), north(5000, 3), north(5001, 3)]) is none
}

test "a vague reading that agrees with both sides doesn't pick one" {
  expect kept([north(0, 3), north(2000, 10), north(900, 3000)]) == []
  expect kept([north(0, 103), north(2000, 110), north(900, 3000)])
    == [north(0, 103), north(2000, 110)]
}

test "a reading that agrees with a survivor is saved, and saves no others" {
  walk = [north(-80, 5), north(-80, 5), north(0, 5), north(80, 5)]
  expect kept(walk + [north(160, 5)]) == walk
}

test "an only fine reading that's saved is no stray, and doesn't silence those that beat it" {
  mast = List.filled(3, north(2000, 600))
  expect kept(mast + [north(0, 4)]) == []
  expect kept(mast + [north(0, 4), north(1000, 3000)]) == mast + [north(0, 4)]
}

test "readings agree while their circles are within 100 m" {
  expect kept([north(0, 5), north(98, 5)]).size == 2
  expect kept([north(0, 5), north(99, 5)]).size == 0
}

test "a vague reading is only used if there's nothing much better" {
  expect kept([north(0, 5), north(9, 25), north(9, 26)]) == [north(0, 5), north(9, 25)]
  expect kept([north(0, 800), north(9, 900)]).size == 2
}

test "a vague reading is kept unless its circle reaches a sharp one's" {
  // 90 steps are 100.076 m.
  touching = Reading { ..north(90, 0), accuracy: 95_076 }
  apart = Reading { ..touching, accuracy: 95_075 }
  expect kept([north(0, 5), touching]) == [north(0, 5)]
  expect kept([north(0, 5), apart]) == [north(0, 5), apart]

  // Any sharp one will do, but another vague one won't.
  expect kept([north(0, 5), north(40, 25), north(80, 30)]) == [north(0, 5), north(40, 25)]
  expect kept([north(0, 5), north(20, 26), north(60, 30)]) == [north(0, 5), north(60, 30)]
}

type Near = Int where -40 <= it <= 40
type Far = Int where 3000 <= it <= 1_000_000
type Metres = Int where 0 <= it <= 1000

test "a minority of far readings changes nothing, unless it has half of the fine ones" (
  good: List<(Near, Metres)>,
  wild: List<(Far, Metres)>,
) {
  honest = good.map(((steps, metres)) => north(steps, metres))
  strays = wild.first_items(max(good.size - 1, 0)).map(((steps, metres)) => north(steps, metres))
  fine = (strays + honest).filter(is_fine)
  fine_strays = strays.count(is_fine)
  expected = if fine_strays == 0 or 2 * fine_strays < fine.size {
    position(honest)
  } else if fine.size == 1 {
    none
  } else {
    position(fine)
  }

  expect position(strays + honest) == expected
}

test "the order of the readings doesn't matter" (drawn: List<(Near, Near)>) {
  readings = drawn.map(((steps, metres)) => north(steps * 5, metres.abs()))
  expect position(readings)?.circle == position(readings.reversed())?.circle
}

test "the circle holds every kept reading" (readings: List<Reading>) {
  found = position(readings) else return
  expect found.kept.all(
    reading => distance(found.circle.centre, reading.point) <= found.circle.radius
  )
}

// A reading for the model. These stand 55.6 m apart on one line, so that many only just agree.
data Mark { post: Post, grade: Grade }
type Marks = List<Mark> where it.size <= 12
type Post = Int where 0 <= it <= 9

table Grade | metres: Int {
  exact     | 0
  sharp     | 3
  at_limit  | 19
  vague     | 20
  rough     | 60
  just_fine | 100
  coarse    | 101
  mast      | 600
}

fn Mark.reading(self) -> Reading { north(@post * 50, @grade.metres) }
fn Mark.is_coarse(self) -> Bool { @grade.metres > 100 }

// The metres between the two circles.
fn Mark.gap(self, other: Mark) -> F64 {
  F64((@post - other.post).abs()) * 55.59754 - F64(@grade.metres + other.grade.metres)
}

// Steps 2 to 5 of "How a visit is placed", in README.md.
fn model_kept(marks: [Mark]) -> List<Mark> {
  fine_count = marks.count(mark => not mark.is_coarse())
  compared = marks.filter(mark => fine_count < 2 or not mark.is_coarse())
  var losers = List<Mark>()
  for a in compared {
    for b in compared {
      for_a = compared.count(mark => mark.gap(a) <= 100.0)
      for_b = compared.count(mark => mark.gap(b) <= 100.0)
      if a.gap(b) > 100.0 and for_a <= for_b { losers.push(a) }
    }
  }

  strays = losers.filter(loser => compared.all(mark => losers.has(mark) or mark.gap(loser) > 100.0))
  if fine_count == 1 and strays.any(stray => not stray.is_coarse()) { return [] }

  left = compared.filter(mark => not strays.has(mark))
  best = left.map(mark => mark.grade.metres).min() else return []
  within = left.filter(mark => mark.grade.metres <= 3 * best + 10)
  left.filter(mark => within.has(mark) or within.all(other => other.gap(mark) > 0.0))
}

test "the kept readings match a simple model" (marks: Marks) {
  expect kept(marks.map(mark => mark.reading())) == model_kept(marks).map(mark => mark.reading())
}
