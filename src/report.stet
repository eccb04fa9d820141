// Words a finding for the dater.
import unicode
import ./building { Answer, GroupFinding }
import ./dating { Finding }
import ./judging { min_rank_t, min_t, near_tie_percent }
import ./outcomes { Doubt, Outcome }
import ./outer_fit { outer_rings }
import ./series { Series }
import ./sliding { Chronology, Match, min_overlap }
import ./years { YearRange }

const rivals_shown = 4

pub fn report(timber: Series, reference: Chronology, finding: Finding, range: YearRange) -> Text {
  // The table has the best match and the next four, or as many as there are.
  claim before table_of(shown) { shown == finding.ranked[..min(5, finding.ranked.size)] }
  claim if not finding.ranked.is_empty() { table_of called }

  var text = "{conclusion(finding.outcome)}\n"
  if finding.outcome is :dated(best) and unchecked(best.year, reference) is some(warning) {
    text.add("{warning}\n")
  }

  text.add("\nTimber: {ring_count(timber.size())}. ")
  text.add("Reference: {reference.first_year} to {reference.last_year()}.")
  if range_words(range) is some(words) { text.add(" Range: {words}.") }
  text.add("\n")
  if not finding.ranked.is_empty() {
    text.add("\n{table_of(finding.ranked.first_items(1 + rivals_shown))}")
  }

  text
}

// Each group has a block, with a blank line between blocks.
pub fn building_report(findings: [GroupFinding], reference: Chronology, range: YearRange) -> Text {
  var text = ""
  for at, finding in findings {
    if at > 0 { text.add("\n") }
    text.add("Group {at + 1}\n{report(finding.group.mean, reference, finding.mean, range)}\n")
    for answer in finding.answers { text.add("{member_line(answer, reference)}\n") }
    for name in finding.group.kept_out {
      text.add("{name} is kept out: it or the group may be miscounted.\n")
    }
  }

  text
}

fn member_line(answer: Answer, reference: Chronology) -> Text {
  member = answer.member
  var line = "{member.timber.name}: rings {member.first_ring()} to {member.last_ring}"
  if member.joined_at is some(t) { line.add(", joined at t = {t}") }
  match answer.outcome {
    :dated(best) => {
      line.add(". Dated {best.year}.")
      if unchecked(best.year, reference) is some(warning) { line.add(" {warning}") }
    }
    :undated(doubt) => line.add(". Undated: {reason_for(doubt).summary}")
  }

  line
}

fn unchecked(year: Int, reference: Chronology) -> Text? {
  if year <= reference.last_year() { return none }
  "Unchecked for a miscount: {ring_count(year - reference.last_year())} past the reference's end."
}

fn range_words(range: YearRange) -> Text? {
  match (range.from, range.to) {
    (some(from), some(to)) => "{from} to {to}"
    (some(from), none) => "{from} onward"
    (none, some(to)) => "up to {to}"
    (none, none) => none
  }
}

fn ring_count(rings: Int) -> Text { rings.with_noun("ring", "rings") }

fn conclusion(outcome: Outcome) -> Text {
  match outcome {
    :dated(best) =>
      "Dated: the outermost measured ring grew in {best.year}.\nThe old module agrees."
    :undated(doubt) => {
      reason = reason_for(doubt)
      "Undated: {reason.summary}" + if reason.detail is some(detail) { "\n{detail}" } else { "" }
    }
  }
}

// A member has only one line in its group's block, so it gets the summary without the detail.
data Reason { summary: Text, detail: Text? = none }

fn reason_for(doubt: Doubt) -> Reason {
  match doubt {
    :outside_range(group_year) => Reason {
      summary: "the group gives {group_year}, which is outside the range.",
    }
    :nothing_scored => Reason {
      summary: "there's too little to compare.",
      detail: "A date needs an overlap of {min_overlap} rings, "
        + "over which both detrended series vary.",
    }
    :differs_from_group(best, group_year) => Reason {
      summary: "the group gives {group_year}, but its own best match is {best.year}.",
    }
    :weak(best) => Reason {
      summary: "the evidence is weak.",
      detail: "The best match has t = {best.t} and rank t = {best.rank_t}. "
        + "A date needs {min_t} and {min_rank_t}.",
    }
    :near_tie(best, rival) => Reason {
      summary: "{best.year} and {rival.year} are nearly tied.",
      detail: "They have t = {best.t} and {rival.t}. "
        + "A date needs every rival under {near_tie_percent}% of the best.",
    }
    :longer_rival(best, rival) => Reason {
      summary: "a longer match is convincing too.",
      detail: "{best.year} scores highest over {best.overlap} rings, "
        + "but {rival.year} has t = {rival.t} over {rival.overlap}.",
    }
    :slipped(best, slip) => Reason {
      summary: "a ring may have been missed or counted twice.",
      detail: "The best match is {best.year}, "
        + "but the last {slip.rings} rings compared fit {slip.year} better.",
    }
    :ill_fitting(best) => Reason {
      summary: "the outer rings don't fit.",
      detail: "The best match is {best.year}, "
        + "but the last {outer_rings} rings compared don't follow the reference there.",
    }
    :disputed(best, old_year) => Reason {
      summary: "the old module disagrees.",
      detail: "The best match is {best.year}, but the old module gives "
        + if old_year is some(year) { "{year}." } else { "no year." },
    }
  }
}

fn table_of(ranked: [Match]) -> Text {
  var rows: List<List<Text>> = [["", "year", "overlap", "r", "t", "rank t"]]
  for place, found in ranked {
    label = if place == 0 { "best" } else { "rival" }
    rows.push([
      label,
      "{found.year}",
      "{found.overlap}",
      "{found.r}",
      "{found.t}",
      "{found.rank_t}",
    ])
  }

  unicode.format_table(rows, [:left, :right, :right, :right, :right, :right])
}
