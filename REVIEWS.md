# Reviews

## 2027-01-06, at bc1a9a3
**No bug found.** All of this was run on the built program, with the samples or made-up timbers.

### Tried
- 3,000 random cases of one to five timbers, with and without a range, against a separate model of
  README.md's rules. They had ties, miscounts, absent rings, copies, overlaps of 49 and 50, and years
  that were negative or near the 32-bit limits. Each table, verdict, group and exit code agreed.
- Ranges of one year, reversed, past the reference, malformed and given twice.
- Files that were empty, cut short, doubled, swapped, linked, piped or in UTF-16; odd numbers and end
  marks; odd file names; a report as input; and output to a full disk.
- Against 14,000 years, 5,000 rings took 0.7 s, and 200 timbers together took 20 to 28 s.

### For the owner to decide
Each follows from a ticket or from a rule in README.md or NOTES.md, but could hurt a dater. Worst first.
Every wrong year below comes with exit code 0, and the old module agrees with it.

1. **A miscount still gives a wrong year.** samples/beam.txt is 1487. Without its line 76, or with
   `# N/A` for its line 80, it's dated 1486. This limit was accepted earlier.
2. **One timber under two names can get a date that it's refused alone.** As `t ./t`, it joins itself
   at t = 999.00, and the mean's second detrending changes its scores. Of 506 noisy timbers that were
   undated alone, 9 were dated so, and 2 of those wrongly: 1336 and 1314, for 1500. A copy or a link
   joins in the same way. Should timbers with the same widths be refused, as a repeated name is?
3. **A range that misses the true year can turn a near tie into a wrong date.** Of 200 timbers from
   1500 that had lost 20 of 200 rings, 39 were nearly tied. With `--from 1400 --to 1490`, 15 of those
   were dated 1480, with no word of the close rival. Should a date mention one outside the range?
4. **Padding in a reference hides the "Unchecked" warning.** Take the beam without line 75. Against
   the sample reference cut off after 1465, it's 1486 with the warning. With those later widths set
   to 0 instead, it's 1486 without it. Should a reference's last width be refused if it's 0?
5. **A reformatted end mark adds a year.** The beam with a last line of `9.99`, or in hundredths with
   `999.00`, is dated 1488. Only an exact `999` is refused, as the ticket asked.
6. **A range doesn't settle a tie if the chance match scores higher** (NOTES.md's first question).
   With the beam's own widths added to the reference as 1530 to 1613, `--from 1450 --to 1500` gives
   "the old module disagrees", though 1487 has t = 14.31. By chance that's rare: of 374 near ties
   against 6,000 years, a range around the true year dated 342, and only 5 were withheld for this.
7. **A longer rival outside the range withholds a date** (the second question). With only the beam's
   first 55 widths added, `--from 1600` leaves 1613 undated for 1487, which the table doesn't list.
8. **One late member costs the others their dates.** The barn with `--to 1480` dates nothing, though
   its post (1470) and brace (1452) are in the range and are dated without it. They're told that "the
   evidence is weak". So a later repair can undo a group, and "outside the range" never shows for `--to`.
9. **Chance and freak rings give dates, at about README.md's rates.** Of unrelated timbers, 45 in 5,000
   were dated against 12,000 years, 50 with a range of half of them, and 1 with a range of 200 years.
   With two tenfold rings lined up, 76 in 1,000 were dated.
