import ./slips { Slip }

const best = Match { year: 1450, overlap: 60, r: 0.8, t: 10.15, rank_t: 4.5 }
const rival = Match { year: -12, overlap: 140, r: 0.55, t: 7.73, rank_t: 7.0 }

test "each reason for leaving a timber undated is stated with its figures" {
  expect conclusion(:undated(:nothing_scored)) == """
    Undated: there's too little to compare.
    A date needs an overlap of 50 rings, over which both detrended series vary.
    """
  expect conclusion(:undated(:weak(best))) == """
    Undated: the evidence is weak.
    The best match has t = 10.15 and rank t = 4.50. A date needs 6.00 and 5.00.
    """
  expect conclusion(:undated(:near_tie(best, rival))) == """
    Undated: 1450 and -12 are nearly tied.
    They have t = 10.15 and 7.73. A date needs every rival under 75% of the best.
    """
  expect conclusion(:undated(:longer_rival(best, rival))) == """
    Undated: a longer match is convincing too.
    1450 scores highest over 60 rings, but -12 has t = 7.73 over 140.
    """
  expect conclusion(:slipped(best, Slip { rings: 25, year: 1451 })) == """
    Undated: a ring may have been missed or counted twice.
    The best match is 1450, but the last 25 rings compared fit 1451 better.
    """
  expect conclusion(:disputed(best, 1449)) == """
    Undated: the old module disagrees.
    The best match is 1450, but the old module gives 1449.
    """
  expect conclusion(:disputed(best, none)).ends_with("the old module gives no year.")
}

test "the best match is shown beside its rivals" {
  expect table_of([best, rival]).lines() == [
    "       year  overlap     r      t  rank t",
    "best   1450       60  0.80  10.15    4.50",
    "rival   -12      140  0.55   7.73    7.00",
  ]
}
