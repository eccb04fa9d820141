// Dates a timber, and checks the answer against the old module.
import ./judging { in_range, is_ranked, judge, judge_member, ranking }
import ./legacy { Legacy }
import ./outcomes { Outcome }
import ./outer_fit { is_ill_fitting, outer_rings_fit }
import ./series { Series }
import ./sliding { Chronology, Match, can_be_scored, slide }
import ./slips { find_slip, has_slip, is_slip }
import ./years { YearRange, is_within }

pub data Finding { outcome: Outcome, ranked: List<Match> }

// What the scores alone said, before `confirm` checked a match that had won.
spec fn before_checks(outcome: Outcome) -> Outcome {
  match outcome {
    :undated(:slipped(best, _) | :ill_fitting(best) | :disputed(best, _)) => :dated(best)
    else => outcome
  }
}

pub fn date(timber: Series, reference: Chronology, range: YearRange) -> Finding {
  claim if result.outcome is :dated(best) { is_within(best.year, range) }

  // No year is given unless it was judged the winner, and the old module gives it too.
  claim if result.outcome is :dated(best) {
    judge(slide(timber, reference), range) == :dated(best) and old_year returned some(best.year)
  }

  // Nor is one given if any outer stretch fits a year nearby better.
  claim if result.outcome is :dated(best) { not has_slip(timber, reference, best.year) }

  // Nor does one rest on the inner rings alone.
  claim if result.outcome is :dated(best) { outer_rings_fit(timber, reference, best.year) }

  // No year that could have been right is passed over: each was scored, and fell well short.
  claim if result.outcome is :dated(best) {
    every year: Int {
      if year != best.year and is_within(year, range) and can_be_scored(timber, reference, year) {
        any rival in result.ranked { rival.year == year and rival.t.units * 4 < best.t.units * 3 }
      }
    }
  }

  // A winner is only held back if its outer rings have slipped or don't fit, or the old module
  // differs.
  claim judge(slide(timber, reference), range) == before_checks(result.outcome)
  claim if result.outcome is :undated(:slipped(best, slip)) {
    find_slip(year: best.year) returned some(slip)
  }

  claim if result.outcome is :undated(:slipped(best, slip)) {
    is_slip(timber, reference, best.year, slip.year, slip.rings)
  }

  claim if result.outcome is :undated(:ill_fitting(best)) {
    not outer_rings_fit(timber, reference, best.year)
  }

  claim if result.outcome is :undated(:disputed(best, year)) {
    old_year returned year and year != best.year
  }

  // Just the positions in the range are listed, with the overlaps and scores that they have with no
  // range. They run from the highest t-value down, and a date comes first.
  claim is_permutation(
    result.ranked,
    slide(timber, reference).filter(found => is_within(found.year, range)),
  )
  claim is_ranked(result.ranked)
  claim if before_checks(result.outcome) is :dated(best) { result.ranked.first() == best }

  matches = slide(timber, reference)
  outcome: Outcome = match judge(matches, range) {
    :undated(doubt) => :undated(doubt)
    :dated(best) => confirm(timber, reference, best)
  }

  Finding { outcome, ranked: ranking(in_range(matches, range)) }
}

// Dates a member of a dated group, which gives it `group_year`.
pub fn date_member(
  timber: Series,
  reference: Chronology,
  group_year: Int,
  range: YearRange,
) -> Outcome {
  claim if not is_within(group_year, range) { result == :undated(:outside_range(group_year)) }

  // The only year that's given is the group's, and only if the timber passes its own checks there.
  claim if result is :dated(best) {
    best.year == group_year
      and judge_member(slide(timber, reference), group_year, range) == :dated(best)
      and not has_slip(timber, reference, best.year)
      and outer_rings_fit(timber, reference, best.year)
      and old_year returned some(best.year)
  }

  // It's only held back for a reason that's true.
  claim judge_member(slide(timber, reference), group_year, range) == before_checks(result)
  claim if result is :undated(:slipped(best, slip)) {
    best.year == group_year and is_slip(timber, reference, best.year, slip.year, slip.rings)
  }

  claim if result is :undated(:ill_fitting(best)) {
    best.year == group_year and not outer_rings_fit(timber, reference, best.year)
  }

  claim if result is :undated(:disputed(best, year)) {
    best.year == group_year and old_year returned year and year != best.year
  }

  match judge_member(slide(timber, reference), group_year, range) {
    :undated(doubt) => :undated(doubt)
    :dated(best) => confirm(timber, reference, best)
  }
}

// These checks ignore the range. A miscount can move a match into it, and the old module's year
// may have been published even if it's outside.
fn confirm(timber: Series, reference: Chronology, best: Match) -> Outcome {
  if find_slip(timber, reference, best.year) is some(slip) { return :undated(:slipped(best, slip)) }
  if is_ill_fitting(timber, reference, best.year) { return :undated(:ill_fitting(best)) }
  year = old_year(timber, reference)
  if year == best.year { :dated(best) } else { :undated(:disputed(best, year)) }
}

// This is the program's only use of the old sliding correlation.
fn old_year(timber: Series, reference: Chronology) -> Int? {
  // The old module is asked about the same widths and years, and its answer is passed on unchanged.
  claim any Legacy.date(rings, years, first_year) returned answer {
    identical(rings, timber.widths[..])
      and identical(years, reference.series.widths[..])
      and first_year == reference.first_year
      and result == answer?.year
  }

  Legacy.date(timber.widths, reference.series.widths, reference.first_year)?.year
}
