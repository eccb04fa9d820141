import ./legacy { OldDate }
import ./made_up { chronology, reference_first_year, reference_widths, timber_widths }
import ./series { Width }
import ./slips { Slip }
import ./years { all_years }

pub fn outcome_of(timber: [Width], reference: [Width], range: YearRange = all_years) -> Outcome {
  date(Series.detrend(timber), chronology(reference), range).outcome
}

fn year_of(timber: [Width], reference: [Width]) -> Int? {
  if outcome_of(timber, reference) is :dated(best) { best.year } else { none }
}

// Overwrites the end of the reference with the timber's first rings, which then match perfectly.
fn with_copy_at_end(reference: [Width], timber: [Width], rings: Size) -> List<Width> {
  reference[..reference.size - rings] + timber[..rings]
}

test "old and new both put a sound timber in its true year" (forest: u8, end: u8, extra_rings: u8) {
  year = 1290 + Int(end) * 5 / 4  // Some timbers run past each end of the reference.
  timber = timber_widths(forest, year, 90 + Int(extra_rings))
  reference = reference_widths(forest)
  expect Legacy.date(timber, reference, reference_first_year)?.year == year

  // Chance withholds about 1 of these dates in 4,000, in the two ways that are shown below.
  outcome = outcome_of(timber, reference)
  expect outcome is :dated(best) | :undated(:slipped(best, _) | :longer_rival(best, _))
    and best.year == year
}

test "a thousand sound timbers all get their true years" {
  set_time_limit(120s)
  for forest in 0..1000 {
    year = 1290 + forest * 7 % 319
    timber = timber_widths(forest, year, 90 + forest % 256)
    expect year_of(timber, reference_widths(forest)) == year
  }
}

test "a sound timber loses its date if its last rings happen to fit another year" {
  outcome = outcome_of(timber_widths(64, 1573, 96), reference_widths(64))
  expect outcome is :undated(:slipped(Match { year: 1573, .. }, Slip { rings: 15, year: 1583 }))
}

test "a sound timber loses its date if a longer overlap happens to be convincing" {
  outcome = outcome_of(timber_widths(202, 1295, 236), reference_widths(202))
  expect outcome is :undated(:longer_rival(Match { year: 1295, .. }, Match { year: 1487, .. }))
}

test "a noisy timber gets its true year or none, and the old module never disputes it" {
  var dated = 0
  for forest in 0..200 {
    year = 1260 + forest * 17 % 380
    timber = timber_widths(forest, year, 60 + forest % 100, noise: 0.3)
    match outcome_of(timber, reference_widths(forest)) {
      :dated(best) => {
        expect best.year == year
        dated += 1
      }
      :undated(:slipped(best, _)) => panic("{best.year} was taken for a miscount")
      :undated(:ill_fitting(best)) => panic("{best.year} was taken for two cores")
      :undated(:disputed(best, other)) => panic("{best.year} was disputed, with {other else 0}")
      :undated(_) => {}
    }
  }

  // These timbers have to lie on both sides of the thresholds, or the test shows little.
  expect 50 <= dated <= 150
}

test "timbers from another forest are left undated" {
  for forest in 0..200 {
    timber = timber_widths(forest + 1000, 1450, 50 + forest)
    expect outcome_of(timber, reference_widths(forest)) is :undated(:weak(_))
  }
}

test "two freak rings that line up aren't a date, though their t-value is high" {
  for forest in 0..200 {
    var timber = timber_widths(forest + 1000, 1450, 100), reference = reference_widths(forest)
    timber[40] *= 10.0
    reference[200] *= 10.0
    expect outcome_of(timber, reference) is :undated(:weak(best)) and best.t >= 6.0
  }
}

test "an absent ring that's written as 0 keeps the date" {
  var timber = timber_widths(1, 1450, 120)
  timber[60] = 0.0
  expect year_of(timber, reference_widths(1)) == 1450
}

test "rings that were missed or counted twice don't move the date" {
  var wrong = List<(Int, Int, Int)>()
  for forest in 0..10 {
    timber = timber_widths(forest, 1450, 200)
    reference = reference_widths(forest)
    for at in 10..=170 by 20 {
      for miscounted in [
        timber[..at] + timber[at + 1..],
        timber[..at] + timber[at + 2..],
        timber[..at + 1] + timber[at..],
        timber[..at + 2] + timber[at..],
      ] {
        if year_of(miscounted, reference) is some(year) and year != 1450 {
          wrong.push((forest, at, year))
        }
      }
    }
  }

  // Forest 0's weather happens to echo itself 115 years apart. Two miscounts in the middle destroy
  // the true match, and leave that echo with a t-value over 7. README.md warns of such chances.
  expect wrong == [(0, 90, 1335), (0, 90, 1335)]
}

test "a missed outer ring is reported with the year that the rings beyond it fit" {
  last_year = each(1450, 1599, 1610)
  timber = timber_widths(1, last_year, 200)
  outcome = outcome_of(timber[..160] + timber[161..], reference_widths(1))
  expect outcome is :undated(:slipped(best, slip))
    and best.year == last_year - 1
    and slip.year == last_year
}

test "up to ten rings that were missed or repeated together are reported too" {
  missed = each(-10, -3, 3, 4, 7, 10)
  timber = timber_widths(1, 1450, 200)
  outcome = outcome_of(timber[..160 - missed] + timber[160..], reference_widths(1))
  expect outcome is :undated(:slipped(best, slip))
    and best.year == 1450 - missed
    and slip.year == 1450
}

test "a missed inner ring leaves the outermost ring's date standing" {
  timber = timber_widths(1, 1450, 200)
  expect year_of(timber[..20] + timber[21..], reference_widths(1)) == 1450
}

test "losing or adding outer rings moves the date by just that many years" {
  timber = timber_widths(1, 1450, 120)
  expect year_of(timber[..119], reference_widths(1)) == 1449
  expect year_of(timber + [1.0], reference_widths(1)) == 1451
  expect year_of(timber[1..], reference_widths(1)) == 1450
}

test "a perfect correlation over a short overlap loses to the true long match" {
  timber = timber_widths(1, 1450, 150, noise: 0.2)
  expect year_of(timber, with_copy_at_end(reference_widths(1), timber, each(10, 30, 49))) == 1450
}

test "one that's long enough to be tried still doesn't get the date" {
  timber = timber_widths(1, 1450, 150, noise: 0.2)
  outcome = outcome_of(timber, with_copy_at_end(reference_widths(1), timber, 50))
  expect outcome is :undated(:longer_rival(Match { year: 1699, .. }, Match { year: 1450, .. }))
}

test "a reference that repeats itself leaves the timber undated" {
  half = reference_widths(1)[..200]
  outcome = outcome_of(timber_widths(1, 1350, 100), half + half)
  expect outcome is :undated(:near_tie(Match { year: 1350, .. }, Match { year: 1550, .. }))
}

test "no date is given if the old module is one year off, or has none" {
  year = each<Int?>(1449, 1451, none)
  Legacy.date.answer_next(year.map(given => OldDate { year: given, t: 9.0 }))
  outcome = outcome_of(timber_widths(1, 1450, 100), reference_widths(1))
  expect outcome is :undated(:disputed(best, other)) and best.year == 1450 and other == year
}

test "a range settles a near tie, but only for the year that the old module gives" {
  half = reference_widths(1)[..200]
  timber = timber_widths(1, 1350, 100)
  expect outcome_of(timber, half + half, YearRange { to: 1549 }) is :dated(Match { year: 1350, .. })
  expect outcome_of(timber, half + half, YearRange { from: 1351 })
    is :undated(:disputed(Match { year: 1550, .. }, some(1350)))
}

test "a miscount is found even if the outer rings fit a year outside the range" {
  missed = each(-10, -1, 1, 10)
  timber = timber_widths(1, 1450, 200)
  range = YearRange { from: i32(1450 - missed), to: i32(1450 - missed) }
  expect outcome_of(timber[..160 - missed] + timber[160..], reference_widths(1), range)
    is :undated(:slipped(_, Slip { year: 1450, .. }))
}

test "a short overlap isn't dated by a range that leaves out the true long match" {
  timber = timber_widths(1, 1450, 150, noise: 0.2)
  reference = with_copy_at_end(reference_widths(1), timber, 50)
  expect outcome_of(timber, reference, YearRange { from: 1600 })
    is :undated(:longer_rival(Match { year: 1699, .. }, Match { year: 1450, .. }))
}

test "a range keeps its years' scores and any date in it, and gives no year but the old module's" (
  forest: u8,
  start: i8,
  length: u8,
) {
  (from, to) = (1400 + Int(start), 1400 + Int(start) + Int(length))
  timber = Series.detrend(timber_widths(forest, 1450, 100, noise: 0.3))
  reference = chronology(reference_widths(forest))
  unlimited = date(timber, reference, all_years)
  limited = date(timber, reference, YearRange { from: i32(from), to: i32(to) })
  expect limited.ranked == unlimited.ranked.filter(found => from <= found.year <= to)
  if unlimited.outcome is :dated(best) and from <= best.year <= to {
    expect limited.outcome == unlimited.outcome
  }

  if limited.outcome is :dated(best) {
    old_date = Legacy.date(timber.widths, reference.series.widths, reference_first_year)
    expect from <= best.year <= to and old_date?.year == best.year
  }
}

pub fn member_outcome(timber: [Width], group_year: Int) -> Outcome {
  date_member(Series.detrend(timber), chronology(reference_widths(1)), group_year, all_years)
}

test "a timber that's too weak alone gets its group's year, if that's its own best match" {
  timber = timber_widths(1, 1450, 100, noise: 0.35)
  expect outcome_of(timber, reference_widths(1)) is :undated(:weak(_))
  expect member_outcome(timber, 1450) is :dated(Match { year: 1450, .. })
  expect member_outcome(timber, 1451)
    is :undated(:differs_from_group(Match { year: 1450, .. }, 1451))
}

test "a member that's too weak alone is still checked for a miscount" {
  widths = timber_widths(2, 1450, 90, noise: 0.15)
  timber = widths[..55] + widths[56..]
  reference = reference_widths(2)
  expect outcome_of(timber, reference) is :undated(:weak(Match { year: 1449, .. }))
  expect date_member(Series.detrend(timber), chronology(reference), 1449, all_years)
    is :undated(:slipped(_, Slip { year: 1450, .. }))
}

test "a member isn't dated if the old module is one year off, or has none" {
  year = each<Int?>(1449, 1451, none)
  Legacy.date.answer_next(year.map(given => OldDate { year: given, t: 9.0 }))
  outcome = member_outcome(timber_widths(1, 1450, 100, noise: 0.35), 1450)
  expect outcome is :undated(:disputed(best, other)) and best.year == 1450 and other == year
}
