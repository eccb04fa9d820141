# Reviews

## 2027-01-06, at bc1a9a3
**No bug found.** All of this was run on the built program, with the samples or made-up timbers.

### Tried
- 3,000 random cases of one to five timbers, with and without a range, against a separate model of
  README.md's rules. They had ties, miscounts, absent rings, copies, overlaps of 49 and 50, and years
  that were negative or near the 32-bit limits. Each table, verdict, group and exit code agreed.
- Ranges of one year, reversed, past the reference, malformed and given twice.
- Files that were empty, cut short, doubled, swapped, linked, piped or in UTF-16; odd numbers and end
  marks; odd file names; a report as input; and output to a full disk.
- Against 14,000 years, 5,000 rings took 0.7 s, and 200 timbers together took 20 to 28 s.

### For the owner to decide
Each follows from a ticket or from a rule in README.md or NOTES.md, but could hurt a dater. Worst first.
Every wrong year below comes with exit code 0, and the old module agrees with it.

1. **A miscount still gives a wrong year.** samples/beam.txt is 1487. Without its line 76, or with
   `# N/A` for its line 80, it's dated 1486. This limit was accepted earlier.
2. **One timber under two names can get a date that it's refused alone.** As `t ./t`, it joins itself
   at t = 999.00, and the mean's second detrending changes its scores. Of 506 noisy timbers that were
   undated alone, 9 were dated so, and 2 of those wrongly: 1336 and 1314, for 1500. A copy or a link
   joins in the same way. Should timbers with the same widths be refused, as a repeated name is?
3. **A range that misses the true year can turn a near tie into a wrong date.** Of 200 timbers from
   1500 that had lost 20 of 200 rings, 39 were nearly tied. With `--from 1400 --to 1490`, 15 of those
   were dated 1480, with no word of the close rival. Should a date mention one outside the range?
4. **Padding in a reference hides the "Unchecked" warning.** Take the beam without line 75. Against
   the sample reference cut off after 1465, it's 1486 with the warning. With those later widths set
   to 0 instead, it's 1486 without it. Should a reference's last width be refused if it's 0?
5. **A reformatted end mark adds a year.** The beam with a last line of `9.99`, or in hundredths with
   `999.00`, is dated 1488. Only an exact `999` is refused, as the ticket asked.
6. **A range doesn't settle a tie if the chance match scores higher** (NOTES.md's first question).
   With the beam's own widths added to the reference as 1530 to 1613, `--from 1450 --to 1500` gives
   "the old module disagrees", though 1487 has t = 14.31. By chance that's rare: of 374 near ties
   against 6,000 years, a range around the true year dated 342, and only 5 were withheld for this.
7. **A longer rival outside the range withholds a date** (the second question). With only the beam's
   first 55 widths added, `--from 1600` leaves 1613 undated for 1487, which the table doesn't list.
8. **One late member costs the others their dates.** The barn with `--to 1480` dates nothing, though
   its post (1470) and brace (1452) are in the range and are dated without it. They're told that "the
   evidence is weak". So a later repair can undo a group, and "outside the range" never shows for `--to`.
9. **Chance and freak rings give dates, at about README.md's rates.** Of unrelated timbers, 45 in 5,000
   were dated against 12,000 years, 50 with a range of half of them, and 1 with a range of 200 years.
   With two tenfold rings lined up, 76 in 1,000 were dated.

## 2027-01-06, second review, at 4bf3d84
**One bug found.** All of this was run on the built or released program, with the samples or made-up
timbers. Every wrong year below comes with "The old module agrees." and exit code 0.

### Bug: zeros that pad the start of both files give a firm, wrong date
A spreadsheet whose empty cells were filled with 0 gives such files. Here are the sample beam's outer
60 rings, and the sample reference, each after 200 zeros:

    { yes 0 | head -200; tail -60 samples/beam.txt; } > timber
    { seq -f '%g 0' 1170 1369; cat samples/reference.txt; } > reference
    tmp/main timber reference

- **What it did:** `Dated: the outermost measured ring grew in 1429.`, with an overlap of 260,
  t = 12.70 and no warning. The true year, 1487, is listed as a rival.
- **The right answer** is a refusal, or an undated timber. The same rings are dated 1487 if either
  file is unpadded. With both padded, rule 1 bars that year, since the old module gives 1429.
- **A timber that's too short gets a date too.** The beam's outer 22 rings have "too little to
  compare". With 50 zeros before each file's widths, they're dated 1391, at t = 11.90.
- **Why it's a bug:** SPEC.md leaves weak evidence undated, and README.md asks for 50 shared rings to
  keep out chance matches. README.md does call these zeros rings, but they're no evidence for any
  year, and padding at a timber's other end is already refused for giving a wrong date.
- **How often:** with 200 zeros in each file, 63 of 1,000 timbers of 60 rings got a wrong year, and 1
  the right one. Unpadded, none was wrong and 777 were right.
- **Groups are affected too.** Of 200 pairs of 30-ring timbers that shared no year, each after 120
  zeros, 23 were joined. None of those was dated against the unpadded reference.

### Also tried, with no bug found
- The release, moved, linked, run from the PATH, with no environment, with each standard stream
  closed, and 64 times at once. Renamed, or without its Rust half, it says what's missing and exits 2.
- Options among the file names, `--`, `-`, and a folder as a timber.
- Widths in reverse order, rounded coarsely, and scaled by 1e-300 to 1e300. No scale changed a verdict.
- Against 9,000 years, 50 timbers of 1,000 rings took 34 s, and 400 of 100 rings took 41 s, with no
  wrong date. One timber against a million years took 6 s.

### For the owner to decide
These go on from the list above. Each follows from a stated rule, but could hurt a dater.

10. **Two cores in one file are dated as one long timber.** The beam, then `# second core`, then its
    outer 30 widths again, is dated 1517. With cores of 150 and 60 rings, 167 of 200 files got a wrong
    year. Should a date be withheld when a long outer stretch doesn't fit it at all?
11. **Zeros before a timber alone get it past the 50-ring minimum.** The beam's outer 30 rings, after
    20 zeros, are dated, though rightly. Many zeros cost dates instead: of 200 timbers of 80 rings, 187
    were dated, but only 49 after 221 zeros.
12. **Recurring narrow rings give more chance dates than README.md's plain rates.** In two unrelated
    forests, growth fell to about a third every 8 to 10 years, as with insect outbreaks. Against 400
    years, 50 of 1,000 timbers from the wrong forest were dated, and 3 without the outbreaks.
13. **A miscount in a group's longest timber can cost a sound member its date.** One of 300 rings
    lost its 91st. A sound timber that ended five years before that was dated alone in all 200 cases,
    and in the group in 1: "the group gives 1336, but its own best match is 1335". That reason doesn't
    say that another timber may be the miscounted one.

## What the owner decided
The bug, items 2, 4, 10 and 11, and a repeated option each have a rule in README.md. The other limits
stand as built.
