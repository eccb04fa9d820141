// Slides a timber along a reference chronology, and scores each position.
import ./series { Series }
import ./statistics { correlation, pearson, places, ranks, t_value, varies }

// Years are numbered as astronomers do, so 1 BC is year 0.
pub data Chronology { first_year: i32, series: Series }

pub fn Chronology.last_year(self) -> Int { Int(@first_year) + @series.size() - 1 }

// Chance gives handsome correlations over fewer rings than this, so those positions aren't tried.
pub const min_overlap = 50

// Scores are rounded down to two places, so the figure that a dater sees is the one that's judged.
pub type Score = Decimal(2)

pub data Match {
  year: Int,      // the year of the outermost ring
  overlap: Int,   // how many rings lie within the reference
  r: Score,       // Pearson's correlation between the two series of indices
  t: Score,       // Student's t for that correlation and overlap
  rank_t: Score,  // the same for the indices' ranks in each whole series, to resist freak rings
}

// Tries each year for the outermost ring, including those that put part of the timber outside the
// reference. A position where either series doesn't vary has no score, and is left out.
pub fn slide(timber: Series, reference: Chronology) -> List<Match> {
  claim every found in result {
    found.overlap >= min_overlap and found.overlap == years_in_common(timber, reference, found.year)
  }

  // Every position is tried, once and in order.
  claim every year: Int {
    if can_be_scored(timber, reference, year) {
      any found in result { found.year == year }
    }
  }

  claim is_in_year_order(result)

  // The scores are those of all the shared rings, each set against its own year.
  claim every found in result {
    r = shared_r(timber.indices, reference.series.indices, reference.first_year, found.year)
    rank_r = shared_r(
      places(timber.indices),
      places(reference.series.indices),
      reference.first_year,
      found.year,
    )
    found.r == score(r)
      and found.t == score(t_value(r, found.overlap))
      and found.rank_t == score(t_value(rank_r, found.overlap))
  }

  timber_ranks = ranks(timber.indices)
  reference_ranks = ranks(reference.series.indices)
  var matches = List<Match>()
  for year in Int(reference.first_year)..reference.last_year() + timber.size() {
    overlap = overlap_at(timber, reference, year)
    if overlap.size < min_overlap { continue }

    r = overlap.correlate(timber.indices, reference.series.indices) else continue
    rank_r = overlap.correlate(timber_ranks, reference_ranks) else panic("ranks vary if indices do")
    matches.push(Match {
      year,
      overlap: overlap.size,
      r: score(r),
      t: score(t_value(r, overlap.size)),
      rank_t: score(t_value(rank_r, overlap.size)),
    })
  }

  matches
}

pub spec fn is_in_year_order(matches: [Match]) -> Bool {
  every later in 0..matches.size {
    every earlier in 0..later { matches[earlier].year < matches[later].year }
  }
}

// The timber's rings, less those that lie before or after the reference.
pub spec fn years_in_common(timber: Series, reference: Chronology, year: Int) -> Int {
  before = max(reference.first_year - (year - timber.widths.size + 1), 0)
  after = max(year - (reference.first_year + reference.series.widths.size - 1), 0)
  timber.widths.size - before - after
}

// The values for the years that two series share, given the year in which each series ends.
pub spec fn shared(values: [Int], last_year: Int, others: [Int], others_last_year: Int) -> [Int] {
  before = max((others_last_year - others.size) - (last_year - values.size), 0)
  after = max(last_year - others_last_year, 0)
  if before + after > values.size { [] } else { values[before..values.size - after] }
}

spec fn shared_r(timber: [Int], reference: [Int], first_year: Int, year: Int) -> F64 {
  last_year = first_year + reference.size - 1
  pearson(shared(timber, year, reference, last_year), shared(reference, last_year, timber, year))
}

// At least 50 rings are shared, and both series vary over them.
pub spec fn can_be_scored(timber: Series, reference: Chronology, year: Int) -> Bool {
  last_year = reference.first_year + reference.series.indices.size - 1
  rings = shared(timber.indices, year, reference.series.indices, last_year)
  rings.size >= 50
    and varies(rings)
    and varies(shared(reference.series.indices, last_year, timber.indices, year))
}

// The years that a timber and a reference share: where they start in each, and how many they are.
pub data Overlap { in_timber: Int, in_reference: Int, size: Int }

pub fn overlap_at(timber: Series, reference: Chronology, outermost_year: Int) -> Overlap {
  // Counting back from the outermost ring, the first shared ring grew in the first shared year.
  claim outermost_year - (timber.widths.size - 1 - result.in_timber)
    == reference.first_year + result.in_reference

  innermost_year = outermost_year - timber.size() + 1
  first_shared_year = max(innermost_year, Int(reference.first_year))
  Overlap {
    in_timber: first_shared_year - innermost_year,
    in_reference: first_shared_year - reference.first_year,
    size: min(outermost_year, reference.last_year()) - first_shared_year + 1,
  }
}

fn Overlap.correlate(self, timber: [Int], reference: [Int]) -> F64? {
  correlation(timber[@in_timber..][..@size], reference[@in_reference..][..@size])
}

fn score(value: F64) -> Score {
  Score.from_float(value, :floor) else panic("scores are small and finite")
}
