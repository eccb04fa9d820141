# Notes

## Rules that must always hold
1. No timber or mean is given a year other than the one that the old module gives it, alone and
   against the whole reference, whatever the range or the group. So a date that the lab published may
   be withheld, but is never changed.
2. The year is that of the outermost measured ring, never one off, even where the timber runs past
   an end of the reference. The limit is a timber that was miscounted: up to ten rings together are
   looked for, even across an end of the range, and README.md gives the rates of those that get through.
3. A handsome correlation over a short overlap never beats a convincing long match, even one that's
   outside the range.
4. When the evidence is weak, or two years are nearly tied, the timber is left undated and the dater
   is told why. When one year clearly wins, it's given. All three are judged among the years in the
   range. Only a member of a dated group is judged otherwise: it's undated if its own best match isn't
   the group's year for it, however strong that match is, and if it is, weak evidence and near ties
   don't count against it. Rules 1, 2, 3 and 5 count against any year, even one that clearly wins.
5. No timber or mean is dated to a year at which its last 40 compared rings have r under 0.10.
6. No timber is dated to a year outside the range, and a range changes no year's overlap or scores.
7. A date says how many rings lie past the reference's end exactly when some do.
8. No date rests on a series from the old detrending that wasn't checked against the ring widths.
9. No accepted file begins or ends with a width of 0. A timber's doesn't end with a bare 999 either,
   and each of its lines from the first width to the last is one ring or a plain comment.
10. In a dated group, any two dated members are exactly as many years apart as their last rings are in
    the mean.
11. The order in which the timbers are named never changes a report.
12. No two timbers in a report have the same widths.

## Other rules
### Input
- Files are UTF-8. A file with no widths, or a year that doesn't fit in 32 bits, is bad input.
- A line, and so a comment, ends at LF, CR LF, a lone CR or any other of Unicode's line ends.
- White space means spaces and tabs. A line with only a no-break space, or the like, is bad input
  wherever it is.
- A width that's too small for a 64-bit float, such as 1e-999, counts as 0.
- A timber's name is given twice only if it's spelled the same. `a.txt` and `./a.txt` are refused as
  copies instead.
- Of several faults, only the first in this order is reported:
  1. A bad range, a repeated option or a repeated name, before any file is read.
  2. A bad file. The timbers are read in byte order of their names, and the reference last. If a file
     has several bad lines, the first is named. Its ends are judged only if it has no other bad line,
     and its first width before its last.
  3. Copies. Both are named: the first name in byte order that has a copy, and the first of its
     copies. So a and d come before b and c.
  4. An impossible series from the old detrending. For a group's mean, its first timber is named.

### Scores
- Near either end of a series, a ring is compared with the mean of the three or four rings there.
- An index is in thousandths, and an exact half may be rounded either way. Among only absent rings,
  the index is 1000.
- A position where either detrended series doesn't vary has no score, and isn't listed.
- Scores are rounded down to two places before they're judged. A t-value above 999, such as a perfect
  correlation's, counts as 999.

### Reports
- Of several outer stretches that fit another year better, the one with the highest t-value is named.
- A member's "own best match" is the first row of the table that it would get alone. A member with no
  such row is undated because there's too little to compare, even in a dated group, unless that puts
  it outside the range.
- A range's years are printed as plain numbers, so `--from +0800` gives `Range: 800 onward.`
