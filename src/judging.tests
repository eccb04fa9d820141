import ./years { all_years }

fn match_of(year: Int, t: Score, overlap: Int = 100) -> Match {
  Match { year, overlap, r: 0.5, t, rank_t: t }
}

expect judge([], all_years) == :undated(:nothing_scored)

test "a t-value of 6 over 50 rings is just enough" {
  enough = match_of(1450, 6.0, overlap: 50)
  expect judge([enough], all_years) == :dated(enough)

  too_little = each(match_of(1450, 5.99), match_of(1450, 20.0, overlap: 49), match_of(1450, -9.0))
  expect judge([too_little], all_years) == :undated(:weak(too_little))
}

test "a high t-value also needs a rank t-value of 5" {
  enough = Match { ..match_of(1450, 12.0), rank_t: 5.0 }
  expect judge([enough], all_years) == :dated(enough)

  too_little = Match { ..enough, rank_t: 4.99 }
  expect judge([too_little], all_years) == :undated(:weak(too_little))
}

test "a rival with three quarters of the best t-value is nearly tied" {
  best = match_of(1450, 8.0)
  expect judge([match_of(1300, 5.99), best], all_years) == :dated(best)

  rival = match_of(1451, each<Score>(6.0, 7.99, 8.0))
  expect judge([match_of(1300, 2.0), best, rival], all_years) == :undated(:near_tie(best, rival))
}

test "a shorter overlap doesn't beat a convincing longer one, however high it scores" {
  handsome = match_of(1640, 40.0, overlap: 60)
  long = match_of(1450, 6.0)
  expect judge([long, handsome], all_years) == :undated(:longer_rival(handsome, long))
  expect judge([match_of(1450, 5.99), handsome], all_years) == :dated(handsome)
}

test "a rival is longer if it has over a tenth more rings" {
  best = match_of(1450, 40.0)
  longer = match_of(1447, 7.0, overlap: 111)
  expect judge([best, longer], all_years) == :undated(:longer_rival(best, longer))
  expect judge([best, Match { ..longer, overlap: 110 }], all_years) == :dated(best)
}

test "a long match far ahead of a convincing shorter one gives the date" {
  long = match_of(1450, 12.0)
  expect judge([match_of(1640, 7.0, overlap: 60), long], all_years) == :dated(long)
}

test "of equal scores, the earlier year is listed first" {
  matches = [match_of(1300, 2.0), match_of(1301, -4.0), match_of(1302, 3.0), match_of(1303, 2.0)]
  expect ranking(matches).map(found => found.year) == [1302, 1300, 1303, 1301]
}

expect judge_member([], 1450, all_years) == :undated(:nothing_scored)

test "weak evidence and near ties don't count against a member of a dated group" {
  (t, rival_t) = each<(Score, Score)>((2.0, 1.0), (2.0, 1.99), (9.0, 8.99), (9.0, 9.0))
  best = match_of(1450, t)
  expect judge_member([best, match_of(1500, rival_t)], 1450, all_years) == :dated(best)
}

test "a member whose own best match is another year is undated, however strong that is" {
  own = match_of(1402, each<Score>(3.0, 3.01, 999.0))
  expect judge_member([own, match_of(1466, 3.0)], 1466, all_years)
    == :undated(:differs_from_group(own, 1466))
}

test "a longer convincing rival counts against a member, even one that's weak or nearly tied" {
  long = match_of(1450, 7.0)
  handsome = each(match_of(1640, 40.0, overlap: 60), match_of(1640, 7.5, overlap: 60), Match {
    ..match_of(1640, 40.0, overlap: 60),
    rank_t: 1.0,
  })

  expect judge_member([long, handsome], 1640, all_years) == :undated(:longer_rival(handsome, long))
}

const century = YearRange { from: 1400, to: 1500 }

test "only a rival in the range can be nearly tied" {
  best = match_of(1450, 8.0)
  expect judge([match_of(1399, 7.0), best, match_of(1501, 7.0)], century) == :dated(best)

  rival = match_of(each(1400, 1500), 6.0)
  expect judge([match_of(1399, 7.0), best, rival], century) == :undated(:near_tie(best, rival))
}

test "a strong match outside the range is no evidence for a year in it" {
  outside = match_of(each(1399, 1501), 20.0)
  weak = match_of(1450, 5.99)
  expect judge([outside, weak], century) == :undated(:weak(weak))
  expect judge([outside], century) == :undated(:nothing_scored)
}

test "a range doesn't let a shorter overlap beat a convincing longer one" {
  handsome = match_of(1450, 8.0, overlap: 60)
  long = match_of(each(1399, 1501), each<Score>(6.0, 7.99, 20.0))
  expect judge([handsome, long], century) == :undated(:longer_rival(handsome, long))
}

test "of several longer rivals, the highest is named, and of equal ones the earliest" {
  handsome = match_of(1450, 40.0, overlap: 60)
  named = match_of(1350, 8.0)
  expect judge(
    [match_of(1300, 7.0), named, handsome, match_of(1460, 8.0)],
    each(century, all_years),
  ) == :undated(:longer_rival(handsome, named))
}

test "a member's own best match is its best in the range" {
  own = match_of(1450, 3.0)
  matches = [match_of(1399, 5.0), own, match_of(1466, 2.0)]
  expect judge_member(matches, 1450, century) == :dated(own)
  expect judge_member(matches, 1466, century) == :undated(:differs_from_group(own, 1466))
  expect judge_member(matches[..1], 1450, century) == :undated(:nothing_scored)
}

test "a longer convincing rival outside the range counts against a member too" {
  (long, handsome) = (match_of(1399, 7.0), match_of(1450, 8.0, overlap: 60))
  expect judge_member([long, handsome], 1450, century) == :undated(:longer_rival(handsome, long))
}

test "a group's year that's outside the range comes before any other reason" {
  year = each(1399, 1501)
  matches = each<List<Match>>(
    [],
    [match_of(year, 9.0)],
    [match_of(1450, 9.0)],
    [match_of(1300, 7.0), match_of(year, 9.0, overlap: 60)],
  )
  expect judge_member(matches, year, century) == :undated(:outside_range(year))
}
