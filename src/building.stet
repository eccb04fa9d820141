// Dates a group of a building's timbers, first by its mean and then one timber at a time.
import ./dating { Finding, Outcome, date, date_member }
import ./groups { Group, Member }
import ./sliding { Chronology }

pub data Answer { member: Member, outcome: Outcome }

// The answers are in the order of the group's members.
pub data GroupFinding { group: Group, mean: Finding, answers: List<Answer> }

pub fn date_group(take group: Group, reference: Chronology) -> GroupFinding {
  mean = date(group.mean, reference)
  var answers = List<Answer>()
  for member in group.members {
    outcome = if mean.outcome is :dated(best) {
      rings_beyond = group.mean.size() - member.last_ring
      date_member(member.timber.series, reference, best.year - rings_beyond)
    } else {
      date(member.timber.series, reference).outcome
    }

    answers.push(Answer { member, outcome })
  }

  GroupFinding { group, mean, answers }
}

pub fn GroupFinding.dates_every_member(self) -> Bool {
  @answers.all(answer => answer.outcome is :dated(_))
}
