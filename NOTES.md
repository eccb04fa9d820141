# Notes

## Open questions
None.

## Rules that must always hold
1. A timber is never given a year other than the one that the old module gives it. So a date that
   the lab published may be withheld, but is never changed. A timber that's dated among others has
   the year that the old module gives it alone. Whatever the range, that's against the whole reference.
2. The year is that of the outermost measured ring, never one off, even where the timber runs past
   an end of the reference. The limit is a timber that was miscounted: up to ten rings together are
   looked for, even across an end of the range, and README.md gives the rates of those that get through.
3. A handsome correlation over a short overlap never beats a convincing long match, even one that's
   outside the range.
4. When the evidence is weak, or two years are nearly tied, the timber is left undated and I'm told
   why. When one year clearly wins, I get it. All three are judged among the years in the range. Only
   a member of a dated group is judged otherwise: it's undated if its own best match isn't the group's
   year for it, however strong that match is, and if it is, weak evidence and near ties don't count
   against it. A longer rival, a miscount, outer rings that don't fit and the old module count against
   any year, even one that clearly wins.
5. No date rests on a series from the old detrending that wasn't checked against my ring widths.
6. In a timber's file that's accepted, each line from the first width to the last is one ring or a
   plain comment, and the last ring isn't a 0 or a bare 999.
7. A date says how many rings lie past the reference's end exactly when some do.
8. In a dated group, any two dated members are exactly as many years apart as their last rings are in
   the mean.
9. The order in which I name the timbers never changes a report.
10. No timber is dated to a year outside my range.
11. A year's overlap and scores are the same with a range as without.
12. No timber or mean is dated to a year at which its last 40 compared rings have r under 0.10.
13. No accepted file begins or ends with a width of 0.
14. No two timbers in a report have the same widths.

## Other rules
- The command runs the old dating before it gives a date, and leaves the timber undated if they differ.
- A shorter overlap that outscores a convincing longer one leaves the timber undated, and both years
  are named. "Longer" is over a tenth more rings.
- Rings are ranked within their whole series, and not within each overlap.
- The "nearest rivals" are the four years in the range with the next highest t-values. Of equal
  scores, the earlier year is listed first.
- The outermost ring may lie beyond the end of the reference, as long as 50 rings overlap it.
- Nothing is added for missing sapwood or bark, so the year isn't necessarily that of the felling.
- Near either end of a series, a ring is compared with the mean of the three or four rings there.
- An index from the old detrending has to be the nearest whole number to the exact one, in
  thousandths. An exact half may go either way. Among only absent rings, the index is 1000.
- Of several outer stretches that fit another year better, the one with the highest t-value is named.
- A position where either detrended series doesn't vary has no score, and isn't listed.
- Scores are rounded down to two places before they're judged. A t-value above 999, such as a perfect
  correlation's, counts as 999.
- Files are UTF-8. A file with no widths, or a year that doesn't fit in 32 bits, is bad input.
- White space means spaces and tabs. A line with only a no-break space, or the like, is bad input
  wherever it is.
- If a file has several bad lines, the first is named.
- A width that's too small for a 64-bit float, such as 1e-999, counts as 0.
- A line, and so a comment, ends at LF, CR LF, a lone CR or any other of Unicode's line ends.
- A member's "own best match" is the first row of the table that it would get alone. A member with no
  such row is undated because there's too little to compare, even in a dated group, unless that puts
  it outside the range.
- A timber's name is given twice only if it's spelled the same. `a.txt` and `./a.txt` are refused as
  copies instead.
- The first pair of copies is the first name that has a copy, with the first of its copies. So a and d
  come before b and c. Copies are refused before anything is detrended.
- A repeated name is refused before any file is read. Then the timbers are read in byte order of their
  names, and the reference last, and the first bad file is named.
- An impossible series for a group's mean exits with 4, and names the group's first timber.
- A range never overrules the old module's year for a mean either, or for a member whose best match in
  the range is its group's year.
- A range's years are printed as plain numbers, so `--from +0800` gives `Range: 800 onward.`
- A bad range or a repeated option is refused before any file is read.
