// Measures README.md's rates of right and wrong dates: for one timber with a miscount or a second
// core, for sound timbers, and for a building's timbers, alone and together.
import random
import ./building { date_group }
import ./dating { date, outcome_of }
import ./groups { Timber, form_groups }
import ./made_up { chronology, reference_widths, stand_widths, timber_widths }
import ./outcomes { Outcome }
import ./series { Series }
import ./years { all_years }

test "missed rings give a wrong date just as often as README.md says" {
  set_time_limit(120s)
  (missed, rings_beyond, expected) = each(
    (1, 10, 248),
    (1, 30, 30),
    (1, 60, 1),
    (3, 10, 263),
    (3, 30, 58),
    (3, 60, 4),
    (11, 10, 287),
    (11, 30, 172),
    (11, 60, 34),
  )

  var wrong = 0
  for forest in 0..300 {
    timber = timber_widths(forest, 1450, 150, noise: 0.2)
    miscounted = timber[..150 - rings_beyond - missed] + timber[150 - rings_beyond..]
    outcome = outcome_of(miscounted, reference_widths(forest))
    if outcome is :dated(best) and best.year != 1450 { wrong += 1 }
  }

  expect wrong == expected
}

test "a second core gets a wrong date, or is caught, just as often as README.md says" {
  set_time_limit(120s)
  (second, expected) = each(
    (10, [266, 7]),
    (20, [236, 26]),
    (30, [151, 85]),
    (40, [95, 132]),
    (60, [87, 128]),
    (100, [61, 85]),
  )

  var wrong = 0, caught = 0
  for forest in 0..300 {
    widths =
      timber_widths(forest, 1450, 150, noise: 0.2) + timber_widths(forest, 1450, second, noise: 0.2)
    outcome = outcome_of(widths, reference_widths(forest))
    if outcome is :dated(best) and best.year != 1450 { wrong += 1 }
    if outcome is :undated(:ill_fitting(_)) { caught += 1 }
  }

  expect [wrong, caught] == expected
}

test "sound timbers lose their dates to their outer rings just as often as README.md says" {
  set_time_limit(120s)
  (noise, expected) = each((0.2, [2991, 0]), (0.3, [2577, 6]))
  var kept = 0, lost = 0
  for forest in 0..3000 {
    outcome = outcome_of(timber_widths(forest, 1450, 150, noise), reference_widths(forest))
    if outcome is :dated(best) and best.year == 1450 { kept += 1 }
    if outcome is :undated(:ill_fitting(_)) { lost += 1 }
  }

  expect [kept, lost] == expected
}

const buildings = 200

type Flaw =
  | sound
  | other_forest
  | ring_missed(rings_beyond: Int)
  | ring_missed_in_longest(rings_beyond: Int)

data Dates { right: Int = 0, wrong: Int = 0 }

fn Dates.count(edit self, outcome: Outcome, true_year: Int?) {
  :dated(best) = outcome else return
  if best.year == true_year { @right += 1 } else { @wrong += 1 }
}

data Tally { alone: Dates = Dates {}, together: Dates = Dates {} }

fn Tally.row(self) -> [Int; 4] {
  [@alone.right, @alone.wrong, @together.right, @together.wrong]
}

// Returns the rows for the miscounted timbers and for the rest. Each building has six timbers of
// 70 to 149 rings, which end from 1450 to 1489.
fn measure(flaw: Flaw) -> ([Int; 4], [Int; 4]) {
  var miscounted = Tally {}, rest = Tally {}
  for forest in 0..buildings {
    var rng = random.new(forest)
    last_years = List.filled_by(6, _ => 1450 + rng.below(40))
    var widths = List.filled_by(
      6,
      tree => stand_widths(forest, tree, last_years[tree], 70 + rng.below(80), noise: 0.2),
    )
    longest = widths.find_max_by(rings => rings.size) else panic("there are six")
    miscount: (Int, Int)? = match flaw {
      :sound | :other_forest => none
      :ring_missed(rings_beyond) => (0, rings_beyond)
      :ring_missed_in_longest(rings_beyond) => (longest, rings_beyond)
    }

    if miscount is some((tree, rings_beyond)) {
      widths[tree].remove(widths[tree].size - rings_beyond - 1)
    }

    reference =
      chronology(reference_widths(if flaw is :other_forest { forest + 500_000 } else { forest }))
    timbers =
      List.filled_by(6, tree => Timber { name: "{tree}", series: Series.detrend(widths[tree]) })
    for group in form_groups(timbers) {
      for answer in date_group(group, reference, all_years).answers {
        tree = answer.member.timber.name.to_int() else panic("timbers are named by number")
        true_year: Int? = if flaw is :other_forest { none } else { last_years[tree] }
        edit tally = if miscount?.0 == tree { miscounted } else { rest }
        tally.alone.count(date(timbers[tree].series, reference, all_years).outcome, true_year)
        tally.together.count(answer.outcome, true_year)
      }
    }
  }

  (miscounted.row(), rest.row())
}

test "sound timbers and strangers are dated just as often as README.md says" {
  set_time_limit(120s)
  (flaw, row) = each((Flaw.sound, [644, 0, 1071, 0]), (Flaw.other_forest, [0, 0, 0, 0]))
  expect measure(flaw).1 == row
}

test "a building with one miscounted timber is dated just as often as README.md says" {
  set_time_limit(120s)
  (rings_beyond, miscounted, rest) = each(
    (10, [0, 53, 0, 122], [536, 0, 884, 0]),
    (30, [0, 8, 0, 11], [536, 0, 868, 0]),
    (60, [2, 1, 22, 1], [536, 0, 875, 0]),
  )
  expect measure(:ring_missed(rings_beyond)) == (miscounted, rest)
}

test "so is a building whose longest timber is the miscounted one" {
  set_time_limit(120s)
  expect measure(:ring_missed_in_longest(30)) == ([0, 19, 0, 22], [490, 0, 807, 0])
}
