import ./groups { Timber, form_groups }
import ./legacy { Legacy }
import ./made_up { chronology, reference_first_year, reference_widths, stand_widths }
import ./series { Series }
import ./sliding { Match }
import ./years { all_years }

// Six timbers of 60 to 129 rings, which end from 1450 to 1475. Each is named for its true year.
fn building(forest: Int) -> List<Timber> {
  List.filled_by(6, tree => {
    year = 1450 + 5 * tree
    widths = stand_widths(forest, tree, year, 60 + (forest * 13 + tree * 29) % 70, noise: 0.2)
    Timber { name: "{year}", series: Series.detrend(widths) }
  })
}

fn findings(
  timbers: [Timber],
  reference: Chronology,
  range: YearRange = all_years,
) -> List<GroupFinding> {
  form_groups(timbers).map(group => date_group(group, reference, range))
}

test "a dated group gives true years to timbers that are too weak alone" {
  reference = chronology(reference_widths(2))
  [finding] = findings(building(2), reference) else panic("these timbers make one group")
  expect finding.mean.outcome is :dated(best) and best.year == 1475
  for answer in finding.answers {
    name = answer.member.timber.name
    if name == "1475" {  // By chance, this one fits 1459 better.
      expect answer.outcome is :undated(:differs_from_group(Match { year: 1459, .. }, 1475))
    } else {
      expect answer.outcome is :dated(own) and "{own.year}" == name
    }
  }

  expect building(2).count(timber => date(timber.series, reference, all_years).outcome is :dated(_))
    == 1
}

test "dated members have the old module's years, which are as far apart as in the mean" {
  var dated = 0, in_undated_groups = 0
  for forest in 0..40 {
    // One timber has lost a ring.
    var timbers = building(forest)
    widths = timbers[0].series.widths
    timbers[0].series = Series.detrend(widths[..forest + 15] + widths[forest + 16..])
    reference = chronology(reference_widths(forest))
    for finding in findings(timbers, reference) {
      for answer in finding.answers {
        timber = answer.member.timber.series
        :dated(mean) = finding.mean.outcome else {
          expect answer.outcome == date(timber, reference, all_years).outcome
          in_undated_groups += 1
          continue
        }

        :dated(best) = answer.outcome else continue
        old_date = Legacy.date(timber.widths, reference.series.widths, reference_first_year)
        expect old_date?.year == best.year
        expect mean.year - best.year == finding.group.mean.size() - answer.member.last_ring
        dated += 1
      }
    }
  }

  expect dated >= 100 and in_undated_groups >= 20
}

test "a member that lies wholly past the reference is undated, though its group is dated" {
  timbers = [(1599, 300), (1650, 150), (1660, 60)].map(((year, rings)) => Timber {
    name: "{year}",
    series: Series.detrend(stand_widths(1, year, year, rings)),
  })

  [finding] = findings(timbers, chronology(reference_widths(1))) else panic("they make one group")
  expect finding.mean.outcome is :dated(best) and best.year == 1660
  expect finding.answers[2].outcome is :undated(:differs_from_group(_, 1660))
  expect not finding.dates_every_member()
}

test "a range applies to each member of a dated group, and never overrules the old module" {
  range = YearRange { from: 1460, to: 1475 }
  [finding] =
    findings(building(2), chronology(reference_widths(2)), range) else panic("they make one group")
  expect finding.mean.outcome is :dated(Match { year: 1475, .. }) and finding.mean.ranked.size == 16
  for answer in finding.answers {
    year = answer.member.timber.name.to_int() else panic("timbers are named for their years")
    if year < 1460 {
      expect answer.outcome == :undated(:outside_range(year))
    } else if year == 1475 {  // The old module still sees this one's chance match.
      expect answer.outcome is :undated(:disputed(Match { year: 1475, .. }, some(1459)))
    } else {
      expect answer.outcome is :dated(own) and own.year == year
    }
  }
}

test "if the mean ends outside the range, each member gets its own answer in the range" {
  range = YearRange { to: 1460 }
  var dated = 0
  for forest in 0..20 {
    reference = chronology(reference_widths(forest))
    for finding in findings(building(forest), reference, range) {
      if finding.mean.outcome is :dated(_) { continue }
      for answer in finding.answers {
        expect answer.outcome == date(answer.member.timber.series, reference, range).outcome
        :dated(best) = answer.outcome else continue
        expect best.year <= 1460 and "{best.year}" == answer.member.timber.name
        dated += 1
      }
    }
  }

  expect dated >= 10
}

test "a mean whose outer rings don't fit is undated, and its members get their own answers" {
  timbers: List<Timber> = [
    Timber {
      name: "two cores",
      series: Series.detrend(stand_widths(1, 1, 1450, 250) + stand_widths(1, 2, 1450, 55)),
    },
    Timber { name: "sound", series: Series.detrend(stand_widths(1, 3, 1440, 240)) },
  ]
  [finding] = findings(timbers, chronology(reference_widths(1))) else panic("they make one group")
  expect finding.mean.outcome is :undated(:ill_fitting(Match { year: 1505, .. }))
  expect finding.answers[0].outcome is :undated(:ill_fitting(Match { year: 1505, .. }))
  expect finding.answers[1].outcome is :dated(Match { year: 1440, .. })
}
