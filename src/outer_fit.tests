import ./dating { date, member_outcome, outcome_of }
import ./legacy { Legacy }
import ./made_up { chronology, reference_first_year, reference_widths, timber_widths }
import ./plain
import ./series { Width }
import ./sliding { Match }
import ./years { YearRange, all_years }

// A timber of 1450, and then another core of its outer rings.
fn two_cores(forest: Int, second: Size) -> List<Width> {
  timber_widths(forest, 1450, 150) + timber_widths(forest, 1450, second)
}

// README.md's rule, with its own figures.
fn plainly_fits(timber: Series, reference: Chronology, year: Int) -> Bool {
  compared = plain.pairs(
    plain.rings_ending(year, plain.floats(timber.indices)),
    plain.rings_ending(reference.last_year(), plain.floats(reference.series.indices)),
  )
  plain.r(compared.last_items(40)) is some(r) and r >= 0.1
}

test "a winner is withheld just if the plain version finds that its outer rings don't fit" {
  var dated = 0, withheld = 0
  for forest in 0..300 {
    // Some run past an end of the reference, which is from 1290 to 1329 up to 1460 to 1529.
    first = 90 + forest % 40
    widths = reference_widths(forest)[first..260 + forest % 70]
    reference = Chronology {
      first_year: i32(reference_first_year + first),
      series: Series.detrend(widths),
    }

    timber = Series.detrend(two_cores(forest, 20 + forest % 41))
    outcome = date(timber, reference, all_years).outcome
    if outcome is :dated(best) {
      expect plainly_fits(timber, reference, best.year)
      dated += 1
    } else if outcome is :undated(:ill_fitting(best)) {
      expect not plainly_fits(timber, reference, best.year)
      withheld += 1
    }
  }

  expect dated >= 50 and withheld >= 50
}

test "outer rings don't fit if either series doesn't vary there" {
  var timber = timber_widths(1, 1450, 200), reference = copy reference_widths(1)[..251]
  edit flattened = if each(true, false) { timber } else { reference }
  for at in flattened.size - 45..flattened.size { flattened[at] = 1.0 }
  expect outcome_of(timber, reference) is :undated(:ill_fitting(Match { year: 1450, .. }))
}

test "outer rings that don't fit are blamed after a miscount, and before the old module" {
  widths = timber_widths(1, 1450, 200)
  miscounted = Series.detrend(widths[..150] + widths[151..])
  reference = chronology(reference_widths(1))
  expect not plainly_fits(miscounted, reference, 1449)
  expect date(miscounted, reference, all_years).outcome
    is :undated(:slipped(Match { year: 1449, .. }, _))
  expect outcome_of(two_cores(1, 35), reference_widths(1))
    is :undated(:ill_fitting(Match { year: 1485, .. }))
  expect Legacy.date never called
}

test "neither a range nor a group gives a date that the outer rings don't fit" {
  timber = two_cores(1, 35)
  expect outcome_of(timber, reference_widths(1), YearRange { from: 1485, to: 1485 })
    is :undated(:ill_fitting(Match { year: 1485, .. }))
  expect member_outcome(timber, 1485) is :undated(:ill_fitting(Match { year: 1485, .. }))
}
