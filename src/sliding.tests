import ./legacy { Legacy }
import ./made_up { chronology, reference_first_year, reference_widths, timber_widths }
import ./plain
import ./series { Width }

fn matches_of(timber: [Width], reference: [Width]) -> List<Match> {
  slide(Series.detrend(timber), chronology(reference))
}

fn best_of(timber: [Width], reference: [Width]) -> Match {
  matches_of(timber, reference).max_by(found => found.t) else panic("nothing was scored")
}

expect score(5.999) == 5.99 and score(-0.001) == -0.01

test "every year that leaves 50 rings in the reference is tried, once" {
  matches = matches_of(timber_widths(1, 1450, 80), reference_widths(1))
  expect matches.map(found => found.year) == List.filled_by(381, at => 1249 + at)
  expect matches[0].overlap == 50 and matches[30].overlap == 80 and matches[380].overlap == 50
}

test "a timber that's short or doesn't vary has no matches" {
  expect matches_of(timber_widths(1, 1450, each(0, 1, 49)), reference_widths(1)).is_empty()
  expect matches_of(List.filled(80, 0.1), reference_widths(1)).is_empty()
}

test "the best match is the outermost ring's year, even past an end of the reference" {
  (year, overlap) = each((1249, 50), (1299, 100), (1450, 100), (1599, 100), (1600, 99), (1649, 50))
  best = best_of(timber_widths(1, year, 100), reference_widths(1))
  expect best.year == year and best.overlap == overlap
}

test "a timber may be longer than the reference" {
  best = best_of(timber_widths(1, 1650, 500), reference_widths(1))
  expect best.year == 1650 and best.overlap == 400
}

test "the reference matches itself perfectly" {
  best = best_of(reference_widths(1), reference_widths(1))
  expect best.year == 1599 and best.r == 1.0 and best.t == 999.0 and best.rank_t == 999.0
}

test "the old module's best year has the best score here too, even if it's poor" (
  forest: u8,
  timber_forest: u8,
  extra_rings: u8,
) {
  reference = reference_widths(forest)
  timber = timber_widths(timber_forest, 1450, 50 + Int(extra_rings), noise: 0.3)
  former = Legacy.date(timber, reference, reference_first_year) else panic("nothing was scored")
  best = best_of(timber, reference)
  expect best.t == score(former.t)
  expect matches_of(timber, reference).any(found => found.year == former.year and found.t == best.t)
}

// The margin allows for the two versions' floats rounding differently.
fn is_rounded_down(shown: Score, exact: F64?) -> Bool {
  exact is some(value) and -1e-9 <= value - F64(shown.units) / 100.0 < 0.01 + 1e-9
}

fn expect_plain_scores(timber: Series, reference: Chronology) {
  last_year = reference_first_year + reference.series.indices.size - 1
  reference_indices = plain.rings_ending(last_year, plain.floats(reference.series.indices))
  reference_ranks = plain.rings_ending(last_year, plain.ranks(reference.series.indices))
  timber_indices = plain.floats(timber.indices)
  timber_ranks = plain.ranks(timber.indices)

  matches = slide(timber, reference)
  var scored = 0
  for year in reference_first_year - 5..last_year + timber.indices.size + 5 {
    indices = plain.pairs(plain.rings_ending(year, timber_indices), reference_indices)
    if indices.size < 50 or plain.r(indices) is none { continue }

    found = matches[scored]
    scored += 1
    expect found.year == year and found.overlap == indices.size
    expect is_rounded_down(found.r, plain.r(indices))
    expect is_rounded_down(found.t, plain.t(indices))
    ranked = plain.pairs(plain.rings_ending(year, timber_ranks), reference_ranks)
    expect is_rounded_down(found.rank_t, plain.t(ranked))
  }

  expect matches.size == scored
}

type Length = Int where 48 <= it <= 110

test "every position has the plain version's scores" (forest: u8, rings: Length, years: Length) {
  expect_plain_scores(
    Series.detrend(timber_widths(forest, 1270, rings)),
    chronology(reference_widths(forest)[..years]),
  )
}

test "only the positions where a series doesn't vary are left out" {
  flat = List.filled<Width>(60, 1.0)
  timber = Series.detrend(flat + timber_widths(1, 1230, 20))
  reference = chronology(flat + reference_widths(1)[..50])
  expect_plain_scores(timber, reference)

  // Of 91 positions, the first 9 are flat in the reference, and the last 9 in the timber.
  expect slide(timber, reference).size == 73
}
