// A slow, plain version of the statistics, written from README.md. It goes by calendar years, and
// shares no code with the program, so that one slip can't change both.

pub data Ring { year: Int, value: F64 }

// Gives each value its year, counting back from the last.
pub fn rings_ending(last_year: Int, values: [F64]) -> List<Ring> {
  List.filled_by(values.size, at => Ring {
    year: last_year - (values.size - 1 - at),
    value: values[at],
  })
}

// The timber's value and the reference's, for each year that both have.
pub fn pairs(timber: [Ring], reference: [Ring]) -> List<(F64, F64)> {
  by_year = Map.of(reference, ring => (ring.year, ring.value))
  timber.filter_map(ring => (ring.value, try by_year.get(ring.year)))
}

pub fn floats(values: [Int]) -> List<F64> { values.map(value => F64(value)) }

// The smallest value has rank 1, and ties share the mean of their ranks.
pub fn ranks(values: [Int]) -> List<F64> {
  values.map(value => {
    ties = values.count(other => other == value)
    F64(values.count(other => other < value)) + F64(ties + 1) / 2.0
  })
}

// Pearson's r, or none if either side doesn't vary.
pub fn r(pairs: [(F64, F64)]) -> F64? {
  if pairs.all(((x, _)) => x == pairs[0].0) or pairs.all(((_, y)) => y == pairs[0].1) {
    return none
  }

  mean_x = pairs.sum(((x, _)) => x) / F64(pairs.size)
  mean_y = pairs.sum(((_, y)) => y) / F64(pairs.size)
  pairs.sum(((x, y)) => (x - mean_x) * (y - mean_y))
    / pairs.sum(((x, _)) => (x - mean_x).powi(2)).sqrt()
    / pairs.sum(((_, y)) => (y - mean_y).powi(2)).sqrt()
}

// Student's t, up to 999.
pub fn t(pairs: [(F64, F64)]) -> F64? {
  pearson = try r(pairs)
  unexplained = max(1.0 - pearson * pearson, 1e-30)
  (pearson * (F64(pairs.size - 2) / unexplained).sqrt()).clamp(-999.0, 999.0)
}
