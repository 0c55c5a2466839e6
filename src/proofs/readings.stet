// Lemmas for the claims about wild readings and circles.
part of readings

proof fn all_are_voters(some_voters: [Reading], readings: [Reading]) {
  require some_voters == voters(readings).filter(reading => some_voters.has(reading))
  claim voters(some_voters) == some_voters

  if fine_ones(readings).size < 2 {
    prove fine_ones(readings.filter(reading => some_voters.has(reading))).size
      <= fine_ones(readings).size
  }
}

proof fn majority_is_kept(honest: [Reading], readings: [Reading]) {
  require is_honest_majority(honest, readings)
  claim non_strays(readings) == honest

  prove every a in readings {
    every b in readings { are_close(a, b) == are_close(b, a) }
  }

  // All the honest readings back an honest one, and none of them backs a wild one.
  prove every a in honest { support(a, readings) == honest.size } by {
    count_same(readings, other => are_close(a, other), other => honest.has(other))
  }

  prove every a in readings {
    if not honest.has(a) { support(a, readings) < honest.size }
  } by {
    counts_overlap(readings, other => are_close(a, other), other => honest.has(other))
  }

  prove readings.has(honest[0])
  prove every a in readings { never_loses(a, readings) == honest.has(a) }
  prove every a in readings {
    every b in readings {
      if never_loses(b, readings) and are_close(b, a) { honest.has(a) }
    }
  }
}

proof fn mean_of_one_point(readings: [Reading], centre: Point, point: Point) {
  require is_mean(centre, readings) and every reading in readings { reading.point == point }
  claim centre == point
}
