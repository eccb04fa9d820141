// Decides whether the matches give a date. README.md explains the thresholds.
import ./outcomes { Outcome }
import ./sliding { Match, Score, is_in_year_order, min_overlap }
import ./years { YearRange, is_within }

pub const min_t: Score = 6.0
pub const min_rank_t: Score = 5.0

// A rival is nearly tied with the best match if it reaches this much of its t-value.
pub const near_tie_percent = 75

// A rival is longer if its overlap is more than this much of the best match's. A few more rings
// don't count, since a very long match has faint echoes in the years beside it.
const longer_percent = 110

fn is_convincing(found: Match) -> Bool {
  found.overlap >= min_overlap and found.t >= min_t and found.rank_t >= min_rank_t
}

fn is_nearly_tied(best: Match, rival: Match) -> Bool {
  rival.year != best.year and rival.t * 100 >= best.t * near_tie_percent
}

fn is_longer_and_convincing(best: Match, rival: Match) -> Bool {
  rival.overlap * 100 > best.overlap * longer_percent and is_convincing(rival)
}

// README.md's rules, with their own figures, so that a slip in the code above can't change both.
pub spec fn convinces(found: Match) -> Bool {
  found.overlap >= 50 and found.t >= 6.0 and found.rank_t >= 5.0
}

pub spec fn clearly_wins(best: Match, matches: [Match], range: YearRange) -> Bool {
  is_within(best.year, range) and convinces(best) and every other in matches {
    (other == best
        or not is_within(other.year, range)
        or (other.year != best.year and other.t.units * 4 < best.t.units * 3))
      and not (convinces(other) and other.overlap * 10 > best.overlap * 11)
  }
}

spec fn scores_highest(best: Match, matches: [Match], range: YearRange) -> Bool {
  is_within(best.year, range) and every other in matches {
    if is_within(other.year, range) { other.t <= best.t }
  }
}

// `matches` includes the years outside the range, since one of them may be a longer rival.
pub fn judge(matches: [Match], range: YearRange) -> Outcome {
  // A match gives the date if it clearly wins, and not otherwise.
  claim if result is :dated(best) { matches.has(best) and convinces(best) }
  claim if result is :dated(best) {
    every other in matches {
      other.year == best.year
        or not is_within(other.year, range)
        or other.t.units * 4 < best.t.units * 3
    }
  }

  claim every found in matches {
    if clearly_wins(found, matches, range) { result == :dated(found) }
  }

  // No date overrules a convincing match that rests on over a tenth more rings, whatever its score.
  claim if result is :dated(best) {
    every other in matches {
      if convinces(other) { other.overlap * 10 <= best.overlap * 11 }
    }
  }

  // The reason that's given is true.
  claim match result {
    :dated(_) => true
    :undated(:nothing_scored) => every found in matches { not is_within(found.year, range) }
    :undated(:weak(best)) =>
      matches.has(best) and not convinces(best) and scores_highest(best, matches, range)
    :undated(:near_tie(best, rival)) => matches.has(best)
      and matches.has(rival)
      and rival.year != best.year
      and is_within(rival.year, range)
      and rival.t.units * 4 >= best.t.units * 3
    :undated(:longer_rival(best, rival)) => matches.has(best)
      and matches.has(rival)
      and convinces(rival)
      and rival.overlap * 10 > best.overlap * 11
    :undated(_) => false
  }

  // Whatever the outcome, the match that it calls the best has the highest t-value in the range.
  claim if result is :dated(best)
      | :undated(:weak(best) | :near_tie(best, _) | :longer_rival(best, _)) {
    scores_highest(best, matches, range)
  }

  ranked = ranking(in_range(matches, range))
  best = ranked.first() else return :undated(:nothing_scored)
  if not is_convincing(best) { return :undated(:weak(best)) }
  if ranked.first_where(other => is_nearly_tied(best, other)) is some(rival) {
    return :undated(:near_tie(best, rival))
  }

  unless_longer_rival(best, matches)
}

// Judges a member of a dated group, which gives it `group_year`. The group makes up for weak
// evidence and settles a near tie, but only for the member's own best match.
pub fn judge_member(matches: [Match], group_year: Int, range: YearRange) -> Outcome {
  // A year that's outside the range comes before any other reason.
  claim (result is :undated(:outside_range(_))) == not is_within(group_year, range)

  // The outcome is about the match that would head the member's own table.
  claim if result is :dated(best)
      | :undated(:differs_from_group(best, _) | :longer_rival(best, _)) {
    ranking(in_range(matches, range)).first() == best
      and matches.has(best)
      and scores_highest(best, matches, range)
  }

  // That match gives the date if it's the group's year and no longer one convinces, and not
  // otherwise.
  claim match result {
    :dated(best) => best.year == group_year and every other in matches {
      if convinces(other) { other.overlap * 10 <= best.overlap * 11 }
    }
    :undated(:nothing_scored) => every found in matches { not is_within(found.year, range) }
    :undated(:outside_range(year)) => year == group_year
    :undated(:differs_from_group(best, year)) => year == group_year and best.year != group_year
    :undated(:longer_rival(best, rival)) => best.year == group_year
      and matches.has(rival)
      and convinces(rival)
      and rival.overlap * 10 > best.overlap * 11
    :undated(_) => false
  }

  if not range.has(group_year) { return :undated(:outside_range(group_year)) }
  ranked = ranking(in_range(matches, range))
  best = ranked.first() else return :undated(:nothing_scored)
  if best.year != group_year { return :undated(:differs_from_group(best, group_year)) }
  unless_longer_rival(best, matches)
}

fn unless_longer_rival(best: Match, matches: [Match]) -> Outcome {
  rivals = matches.filter(other => is_longer_and_convincing(best, other))
  if ranking(rivals).first() is some(rival) { return :undated(:longer_rival(best, rival)) }
  :dated(best)
}

pub fn in_range(matches: [Match], range: YearRange) -> List<Match> {
  matches.filter(found => range.has(found.year))
}

// From the highest t-value down, and of equal scores, the earlier year first.
pub spec fn is_ranked(matches: [Match]) -> Bool {
  every lower in 0..matches.size {
    every higher in 0..lower {
      matches[higher].t > matches[lower].t
        or (matches[higher].t == matches[lower].t and matches[higher].year < matches[lower].year)
    }
  }
}

// Equal scores keep their order.
pub fn ranking(matches: [Match]) -> List<Match> {
  claim is_permutation(result, matches)
  claim if is_in_year_order(matches) { is_ranked(result) }

  matches.sorted_by(found => -found.t.units)
}
