// What a timber or a mean can get: a date, or one reason for none. report.stet words the reasons.
import ./sliding { Match }
import ./slips { Slip }

pub type Outcome = dated(best: Match) | undated(Doubt)

// If several apply, the one that's listed first is given.
pub type Doubt =
  // judging.stet finds these from the scores. Those with a group's year are only for its members.
  | outside_range(group_year: Int)
  | nothing_scored
  | differs_from_group(best: Match, group_year: Int)
  | weak(best: Match)
  | near_tie(best: Match, rival: Match)
  | longer_rival(best: Match, rival: Match)
  // dating.stet finds these when it checks a match that has won on its scores.
  | slipped(best: Match, slip: Slip)       // The outer rings fit a year nearby better.
  | ill_fitting(best: Match)               // The outer rings don't follow the reference there.
  | disputed(best: Match, old_year: Int?)  // The old module gives another year, or none.
