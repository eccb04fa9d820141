import ./groups { Group, Member, Timber }
import ./series { Width }
import ./slips { Slip }
import ./years { all_years }

const best = Match { year: 1450, overlap: 60, r: 0.8, t: 10.15, rank_t: 4.5 }
const rival = Match { year: -12, overlap: 140, r: 0.55, t: 7.73, rank_t: 7.0 }

test "each reason for leaving a timber undated is stated with its figures" {
  expect conclusion(:undated(:nothing_scored)) == """
    Undated: there's too little to compare.
    A date needs an overlap of 50 rings, over which both detrended series vary.
    """
  expect conclusion(:undated(:weak(best))) == """
    Undated: the evidence is weak.
    The best match has t = 10.15 and rank t = 4.50. A date needs 6.00 and 5.00.
    """
  expect conclusion(:undated(:near_tie(best, rival))) == """
    Undated: 1450 and -12 are nearly tied.
    They have t = 10.15 and 7.73. A date needs every rival under 75% of the best.
    """
  expect conclusion(:undated(:longer_rival(best, rival))) == """
    Undated: a longer match is convincing too.
    1450 scores highest over 60 rings, but -12 has t = 7.73 over 140.
    """
  expect conclusion(:undated(:differs_from_group(best, 1466)))
    == "Undated: the group gives 1466, but its own best match is 1450."
  expect conclusion(:undated(:slipped(best, Slip { rings: 25, year: 1451 }))) == """
    Undated: a ring may have been missed or counted twice.
    The best match is 1450, but the last 25 rings compared fit 1451 better.
    """
  expect conclusion(:undated(:disputed(best, 1449))) == """
    Undated: the old module disagrees.
    The best match is 1450, but the old module gives 1449.
    """
  expect conclusion(:undated(:disputed(best, none))).ends_with("the old module gives no year.")
}

test "the best match is shown beside its rivals" {
  expect table_of([best, rival]).lines() == [
    "       year  overlap     r      t  rank t",
    "best   1450       60  0.80  10.15    4.50",
    "rival   -12      140  0.55   7.73    7.00",
  ]
}

fn flat(rings: Size) -> Series { Series.detrend(List<Width>.filled(rings, 1.0)) }

fn reference_until(last_year: Int) -> Chronology {
  Chronology { first_year: i32(last_year - 99), series: flat(100) }
}

// The report on a timber of 2,000 rings, against a reference of 100 years.
fn report_lines(outcome: Outcome, last_year: Int) -> List<Text> {
  finding = Finding { outcome, ranked: [best] }
  report(flat(2000), reference_until(last_year), finding, all_years).lines().map(line => "{line}")
}

test "a date says how many rings lie past the reference's end, just when some do" (
  last_year: i16,
  past: i8,
) {
  // In each case, most of the timber lies before the reference's start.
  lines = report_lines(:dated(Match { ..best, year: Int(last_year) + past }), last_year)
  rings = if past == 1 { "1 ring" } else { "{past} rings" }
  expect lines[1] == "The old module agrees."
  if past > 0 {
    expect lines[2..4] == ["Unchecked for a miscount: {rings} past the reference's end.", ""]
  } else {
    expect lines[2] == "" and not lines.any(line => line.contains("Unchecked"))
  }
}

test "that count is written as the timber's own is" {
  lines = report_lines(:dated(best), best.year - 1200)
  expect lines[2] == "Unchecked for a miscount: 1,200 rings past the reference's end."
  expect lines[4].starts_with("Timber: 2,000 rings.")
}

test "an undated timber has no such line, though its best match runs past the end" {
  outcome = each<Outcome>(
    :undated(:nothing_scored),
    :undated(:weak(best)),
    :undated(:near_tie(best, rival)),
    :undated(:longer_rival(best, rival)),
    :undated(:slipped(best, Slip { rings: 25, year: 1451 })),
    :undated(:ill_fitting(best)),
    :undated(:disputed(best, 1449)),
  )
  expect not report_lines(outcome, 1440).any(line => line.contains("Unchecked"))
}

// A timber of 2,000 rings.
fn sill() -> Member {
  Member {
    timber: Timber { name: "old sill", series: flat(2000) },
    last_ring: 3200,
    joined_at: 8.3,
  }
}

test "an undated member has the first line of its reason, and no count of unchecked rings" {
  (outcome, why) = each<(Outcome, Text)>(
    (:undated(:nothing_scored), "there's too little to compare"),
    (:undated(:weak(best)), "the evidence is weak"),
    (:undated(:near_tie(best, rival)), "1450 and -12 are nearly tied"),
    (:undated(:longer_rival(best, rival)), "a longer match is convincing too"),
    (:undated(:differs_from_group(best, 7)), "the group gives 7, but its own best match is 1450"),
    (:undated(:outside_range(1452)), "the group gives 1452, which is outside the range"),
    (
      :undated(:slipped(best, Slip { rings: 25, year: 1451 })),
      "a ring may have been missed or counted twice",
    ),
    (:undated(:disputed(best, 1449)), "the old module disagrees"),
  )
  expect member_line(Answer { member: sill(), outcome }, reference_until(1440))
    == "old sill: rings 1201 to 3200, joined at t = 8.30. Undated: {why}."
}

test "a member's date counts its own rings past the reference's end, just when there are some" {
  (last_year, ending) = each(
    (1451, ""),
    (1450, ""),
    (1449, " Unchecked for a miscount: 1 ring past the reference's end."),
    (250, " Unchecked for a miscount: 1,200 rings past the reference's end."),
  )
  member = Member { ..sill(), joined_at: none }
  expect member_line(Answer { member, outcome: :dated(best) }, reference_until(last_year))
    == "old sill: rings 1201 to 3200. Dated 1450.{ending}"
}

test "a block has the mean's report, the members and those kept out, and a blank line follows it" {
  outcome = Outcome.undated(:nothing_scored)
  finding = GroupFinding {
    group: Group { members: [sill()], mean: flat(3200), kept_out: ["a", "b"] },
    mean: Finding { outcome, ranked: [] },
    answers: [Answer { member: sill(), outcome }],
  }

  block = """
    Undated: there's too little to compare.
    A date needs an overlap of 50 rings, over which both detrended series vary.

    Timber: 3,200 rings. Reference: 1341 to 1440.

    old sill: rings 1201 to 3200, joined at t = 8.30. Undated: there's too little to compare.
    a is kept out: it or the group may be miscounted.
    b is kept out: it or the group may be miscounted.
    """
  expect building_report([finding, finding], reference_until(1440), all_years)
    == "Group 1\n{block}\n\nGroup 2\n{block}\n"
}
