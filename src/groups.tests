import random
import ./legacy { Legacy, OldDate }
import ./made_up { stand_widths }
import ./plain

test rounded_average {
  [997]              => 997
  [1000, 1001]       => 1001
  [1001, 1002]       => 1002
  [0, 0, 1]          => 0
  [0, 1, 1]          => 1
  [5000, 5000, 5000] => 5000
}

fn timber_of(name: Str, widths: [Width]) -> Timber {
  Timber { name, series: Series.detrend(widths) }
}

fn ending_at(ring: Int) -> Match {
  Match { year: ring, overlap: 50, r: 0.7, t: 7.5, rank_t: 7.0 }
}

fn spans(group: Group) -> List<(Int, Int)> {
  group.members.map(member => (member.first_ring(), member.last_ring))
}

test "the mean of one timber is its widths" {
  group = Group.new(timber_of("post", [1.5, 0.25, 3.0]))
  expect group.mean.widths == [1.5, 0.25, 3.0] and spans(group) == [(1, 3)]
}

test "the mean of several averages the indices that each year has, and is detrended again" {
  // Any three rings share one window, so these have the indices 500, 1000, 1500 and 333, 333, 2333.
  var group = Group.new(timber_of("post", [1.0, 2.0, 3.0]))
  group.join(timber_of("sill", [10.0, 10.0, 70.0]), ending_at(4))
  expect group.mean.widths == [500.0, 667.0, 917.0, 2333.0]
  expect group.mean.indices == [720, 604, 830, 1787]

  // Each member counts once. Averaging with the earlier mean would make the second ring 834.
  group.join(timber_of("stud", [1.0, 1.0, 1.0]), ending_at(4))
  expect group.mean.widths == [500.0, 778.0, 944.0, 1667.0]
}

test "rings are counted anew when a timber reaches further in than the mean" {
  var group = Group.new(timber_of("post", [1.0, 2.0, 3.0]))
  group.join(timber_of("sill", [1.0, 1.0, 1.0]), ending_at(1))
  expect spans(group) == [(3, 5), (1, 3)]
  expect group.mean.widths == [1000.0, 1000.0, 750.0, 1000.0, 1500.0]
}

test "the old detrending of a mean is checked too" {
  var group = Group.new(timber_of("post", [1.0, 1.0]))
  sill = timber_of("sill", [1.0, 1.0])
  Legacy.detrend.answer_next([1000, 1001])
  expect group.join(sill, ending_at(2)) fails BadMean {
    first_timber: "post",
    problem: :wrong_index(2, 1001),
  }
}

fn names(groups: [Group]) -> List<Text> {
  groups.map(group => group.members.map(member => member.timber.name).join(" "))
}

test "the longest timber starts each group, and the best match joins first" {
  groups = form_groups([
    timber_of("a", stand_widths(1, 1, 1450, 90, noise: 0.25)),
    timber_of("b", stand_widths(2, 2, 1450, 80)),
    timber_of("c", stand_widths(1, 3, 1460, 90)),
    timber_of("d", stand_widths(1, 4, 1455, 100)),
    timber_of("e", stand_widths(2, 5, 1440, 110)),
    timber_of("f", stand_widths(1, 6, 1450, 49)),
  ])
  expect names(groups) == ["e b", "d c a", "f"]
  expect spans(groups[0]) == [(1, 110), (41, 120)]
  expect spans(groups[1]) == [(1, 100), (16, 105), (6, 95)]
}

test "equal lengths and equal scores go to the first timber" {
  twin = stand_widths(1, 1, 1450, 100)
  groups = form_groups([
    timber_of("a", stand_widths(1, 2, 1450, 100)),
    timber_of("b", twin),
    timber_of("c", twin),
  ])
  expect names(groups) == ["a b c"]
}

test "a timber that misses the first member joins once another bridges the gap" {
  groups = form_groups([
    timber_of("a", stand_widths(1, 1, 1400, 120)),
    timber_of("b", stand_widths(1, 2, 1300, 80)),
    timber_of("c", stand_widths(1, 3, 1350, 119)),
  ])
  expect names(groups) == ["a c b"] and spans(groups[0]) == [(61, 180), (12, 130), (1, 80)]
}

test "a miscounted timber is kept out, and isn't held against a later group" {
  widths = stand_widths(1, 2, 1450, 140)
  groups = form_groups([
    timber_of("a", stand_widths(1, 1, 1450, 150)),
    timber_of("b", widths[..110] + widths[111..]),
  ])
  expect names(groups) == ["a", "b"] and groups.map(group => group.kept_out) == [["b"], []]
}

test "a timber doesn't join where its outer rings don't fit, and isn't listed as kept out" {
  timbers: List<Timber> = [
    timber_of("a", stand_widths(1, 1, 1500, 200)),
    timber_of("b", stand_widths(1, 2, 1450, 120) + stand_widths(1, 3, 1450, 40)),
  ]
  expect date(
    timbers[1].series,
    Chronology { first_year: 1301, series: timbers[0].series },
    all_years,
  ).outcome is :undated(:ill_fitting(Match { year: 1490, .. }))
  groups = form_groups(timbers)
  expect names(groups) == ["a", "b"] and groups[0].kept_out.is_empty()
}

test "a timber doesn't join where the old module disagrees" {
  timbers: List<Timber> = [
    timber_of("a", stand_widths(1, 1, 1450, 100)),
    timber_of("b", stand_widths(1, 2, 1450, 90)),
  ]
  Legacy.date.answer_next(OldDate { year: 99, t: 9.0 })
  groups = form_groups(timbers)
  expect names(groups) == ["a", "b"] and groups[0].kept_out.is_empty()
}

// README.md's rules for groups, written plainly. The first member's last ring is in year 0, and
// nothing is ever renumbered. It shares only the rules for a date with the program.
data PlainMember { timber: Timber, last_year: Int, joined_at: Score? }

fn plain_mean(members: [PlainMember]) -> Chronology {
  var by_year = Map<Int, List<F64>>()
  for member in members {
    for ring in plain.rings_ending(member.last_year, plain.floats(member.timber.series.indices)) {
      by_year.get_or_insert(ring.year, []).push(ring.value)
    }
  }

  years = by_year.keys().sorted()
  widths = if members is [only] {
    only.timber.series.widths
  } else {
    years.map(year => Width((by_year[year].sum() / F64(by_year[year].size) + 0.5).floor()))
  }

  Chronology { first_year: i32(years[0]), series: Series.detrend(widths) }
}

// Also counts the timbers that were taken for miscounted at one try, but not at their last.
fn plain_groups(timbers: [Timber], edit cleared: Int) -> List<Group> {
  var placed = Set<Text>(), groups = List<Group>()
  for first in timbers.sorted_by(timber => (-timber.series.size(), timber.name[..])) {
    if placed.has(first.name) { continue }
    var members: List<PlainMember> = [PlainMember { timber: first, last_year: 0, joined_at: none }]
    var is_miscounted = Map<Text, Bool>()
    loop {
      placed.add(members[members.size - 1].timber.name)
      var passed = List<PlainMember>()
      for timber in timbers.filter(timber => not placed.has(timber.name)) {
        outcome = date(timber.series, plain_mean(members), all_years).outcome
        if is_miscounted.get(timber.name) == true and outcome is not :undated(:slipped(_, _)) {
          cleared += 1
        }

        is_miscounted[timber.name] = outcome is :undated(:slipped(_, _))
        if outcome is :dated(best) {
          passed.push(PlainMember { timber, last_year: best.year, joined_at: best.t })
        }
      }

      passed.sort_by(member => (-(member.joined_at else 0.0).units, copy member.timber.name))
      members.push(passed.first() else break)
    }

    mean = plain_mean(members)
    groups.push(Group {
      members: members.map(member => Member {
        timber: member.timber,
        last_ring: member.last_year - mean.first_year + 1,
        joined_at: member.joined_at,
      }),
      mean: mean.series,
      kept_out: is_miscounted.keys().filter(name => is_miscounted[name]).sorted(),
    })
  }

  groups
}

test "the groups are the plain version's, in buildings with strangers and miscounts" {
  set_time_limit(120s)
  var joined = 0, kept_out = 0, cleared = 0
  for forest in 0..60 {
    var rng = random.new(forest), timbers = List<Timber>()
    for tree in 0..7 {
      origin = if rng.below(5) == 0 { forest + 1000 } else { forest }
      var widths =
        stand_widths(origin, tree, 1420 + rng.below(60), 50 + 20 * rng.below(5), noise: 0.2)
      if rng.below(3) == 0 { widths.remove(widths.size - 10 - rng.below(25)) }
      timbers.push(timber_of("{tree}", widths))
    }

    groups = form_groups(timbers)
    expect groups == plain_groups(timbers, edit cleared)
    joined += timbers.size - groups.size
    kept_out += groups.sum(group => group.kept_out.size)
  }

  expect joined >= 100 and kept_out >= 10 and cleared >= 3
}
