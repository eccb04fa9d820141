// Scores the outer stretches of a match: the last rings that a timber shares with a reference. Both
// slips.stet and outer_fit.stet judge a match by these.
import ./series { Series }
import ./sliding { Chronology, overlap_at, shared, years_in_common }
import ./statistics { correlation, pearson_if_any, running_correlations, t_value }

// The indices that each series has for the same years, from the innermost to the outermost.
data Stretch { timber: [Int], reference: [Int] }

// The outermost shared rings, up to `max_rings` of them.
fn outer_stretch(timber: Series, reference: Chronology, year: Int, max_rings: Size) -> Stretch {
  overlap = overlap_at(timber, reference, year)
  if overlap.size <= 0 { return Stretch { timber: [], reference: [] } }
  rings = min(overlap.size, max_rings)
  inner = overlap.size - rings
  Stretch {
    timber: timber.indices[overlap.in_timber + inner..][..rings],
    reference: reference.series.indices[overlap.in_reference + inner..][..rings],
  }
}

// Pearson's r of the outer `rings` shared rings, if there are that many and both sides vary.
pub spec fn outer_r(timber: Series, reference: Chronology, year: Int, rings: Int) -> F64? {
  opaque
  last_year = reference.first_year + reference.series.indices.size - 1
  xs = shared(timber.indices, year, reference.series.indices, last_year)
  ys = shared(reference.series.indices, last_year, timber.indices, year)
  if not 0 <= rings <= min(xs.size, ys.size) { return none }
  pearson_if_any(xs[xs.size - rings..], ys[ys.size - rings..])
}

pub fn outer_correlation(timber: Series, reference: Chronology, year: Int, rings: Size) -> F64? {
  claim identical(result, outer_r(timber, reference, year, rings))

  stretch = outer_stretch(timber, reference, year, rings)
  if stretch.timber.size < rings { return none }
  correlation(stretch.timber, stretch.reference)
}

// The t-value of the outer `rings` shared rings, if there are that many and both sides vary.
pub spec fn outer_t(timber: Series, reference: Chronology, year: Int, rings: Int) -> F64? {
  opaque
  last_year = reference.first_year + reference.series.indices.size - 1
  xs = shared(timber.indices, year, reference.series.indices, last_year).reversed()
  ys = shared(reference.series.indices, last_year, timber.indices, year).reversed()
  if not 0 <= rings <= min(xs.size, ys.size) { return none }
  t_value(try pearson_if_any(xs[..rings], ys[..rings]), rings)
}

// For each n, the t-value of just the outer n shared rings, or none if either side doesn't vary.
pub fn outer_t_values(timber: Series, reference: Chronology, year: Int) -> List<F64?> {
  claim result.size == max(years_in_common(timber, reference, year), 0) + 1
  claim every rings in 0..result.size {
    identical(result[rings], outer_t(timber, reference, year, rings))
  }

  whole = outer_stretch(timber, reference, year, timber.size())
  correlations = running_correlations(whole.timber.reversed(), whole.reference.reversed())
  List.filled_by(correlations.size, rings => t_value(try correlations[rings], rings))
}
