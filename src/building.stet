// Dates a group of a building's timbers, first by its mean and then one timber at a time.
import ./dating { Finding, date, date_member }
import ./groups { Group, Member }
import ./legacy { Legacy }
import ./outcomes { Outcome }
import ./outer_fit { outer_rings_fit }
import ./series { Series }
import ./sliding { Chronology }
import ./years { YearRange, is_within }

pub data Answer { member: Member, outcome: Outcome }

// The answers are in the order of the group's members.
pub data GroupFinding { group: Group, mean: Finding, answers: List<Answer> }

pub fn date_group(take group: Group, reference: Chronology, range: YearRange) -> GroupFinding {
  // Each member gets one answer.
  claim identical(result.group, group) and result.answers.size == group.members.size
  claim every at, answer in result.answers { identical(answer.member, group.members[at]) }

  // No member is dated outside the range, whether or not its group is dated.
  claim every answer in result.answers {
    if answer.outcome is :dated(best) { is_within(best.year, range) }
  }

  // A member's year is the one that the old module gives its own widths against the reference.
  claim every answer in result.answers { has_old_year(answer, reference) }

  // Neither the mean nor a member is dated to a year that its own outer rings don't fit.
  claim if result.mean.outcome is :dated(best) { outer_rings_fit(group.mean, reference, best.year) }
  claim every answer in result.answers {
    if answer.outcome is :dated(best) {
      outer_rings_fit(answer.member.timber.series, reference, best.year)
    }
  }

  // In a dated group, dated members are as many years apart as their last rings are in the mean.
  claim if result.mean.outcome is :dated(_) {
    every one in result.answers {
      every other in result.answers {
        if one.outcome is :dated(a) and other.outcome is :dated(b) {
          a.year - b.year == one.member.last_ring - other.member.last_ring
        }
      }
    }
  }

  // Only a member of a dated group is let off weak evidence and near ties.
  claim was_dated_alone(group.mean, reference, range, result.mean.outcome)
  claim if result.mean.outcome is not :dated(_) {
    every answer in result.answers {
      was_dated_alone(answer.member.timber.series, reference, range, answer.outcome)
    }
  }

  // Those members are each judged for the year that the mean gives their last ring.
  claim if result.mean.outcome is :dated(best) {
    every answer in result.answers {
      any date_member(timber, against, year, within) returned outcome {
        identical(timber, answer.member.timber.series)
          and identical(against, reference)
          and within == range
          and best.year - year == group.mean.widths.size - answer.member.last_ring
          and outcome == answer.outcome
      }
    }
  }

  mean = date(group.mean, reference, range)
  var answers = List<Answer>()
  for member in group.members {
    invariant if mean.outcome is :dated(best) {
      every answer in answers {
        if answer.outcome is :dated(own) {
          best.year - own.year == group.mean.widths.size - answer.member.last_ring
        }
      }
    }

    outcome = if mean.outcome is :dated(best) {
      rings_beyond = group.mean.size() - member.last_ring
      date_member(member.timber.series, reference, best.year - rings_beyond, range)
    } else {
      date(member.timber.series, reference, range).outcome
    }

    answers.push(Answer { member, outcome })
  }

  GroupFinding { group, mean, answers }
}

spec fn has_old_year(answer: Answer, reference: Chronology) -> Bool {
  if answer.outcome is :dated(best) {
    any Legacy.date(rings, years, first_year) returned old_date {
      identical(rings, answer.member.timber.series.widths[..])
        and identical(years, reference.series.widths[..])
        and first_year == reference.first_year
        and old_date?.year == best.year
    }
  } else {
    true
  }
}

spec fn was_dated_alone(
  series: Series,
  reference: Chronology,
  range: YearRange,
  outcome: Outcome,
) -> Bool {
  any date(timber, against, within) returned finding {
    identical(timber, series)
      and identical(against, reference)
      and within == range
      and finding.outcome == outcome
  }
}

pub fn GroupFinding.dates_every_member(self) -> Bool {
  @answers.all(answer => answer.outcome is :dated(_))
}
