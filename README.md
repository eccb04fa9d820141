# ringdate

Slides a timber's ring widths along a reference chronology to date its outermost measured ring, and
checks the answer against the lab's old Rust module, src/legacy.rs. That module still does the
detrending. The sliding, scoring and judging are new, and written in Stet.

## Running it
Building needs cargo. Keep the folder out/ together, since the Rust half is in it.

    $ stet release -o out/ringdate
    $ out/ringdate samples/beam.txt samples/reference.txt
    Dated: the outermost measured ring grew in 1487.
    The old module agrees.

    Timber: 84 rings. Reference: 1370 to 1529.

           year  overlap     r      t  rank t
    best   1487       84  0.84  14.31   14.33
    rival  1510       84  0.25   2.40    1.99
    rival  1435       66  0.26   2.21    1.23
    rival  1534       79  0.24   2.17    2.15
    rival  1440       71  0.24   2.10    2.08

With samples/stranger.txt, a beam from another forest, it says `Undated: the evidence is weak.`

- **The timber's file** holds one core, with one width on each line, from the innermost ring outward.
- **The reference's file** has a year and a width (or a ring index) on each line, for consecutive
  years. 1 BC is year 0, and 2 BC is -1.
- Widths can be in any unit, and an absent ring is 0.
- `#` starts a comment. After a timber's first width, a comment on a line of its own needs a space
  after the `#`, so that a spreadsheet's `#N/A` is refused and doesn't lose a ring.
- A blank line between a timber's first and last widths is refused, since an empty cell looks the
  same. Write 0 for an absent ring, or `#` to group rings. Other blank lines are ignored, as are all
  those in a reference.
- A first width of 0 is refused, however that's written, in a timber or a reference. Zeros that pad
  both files would match each other, and would get a short timber past the 50-ring minimum.
- A timber's last width is refused if it's 0, however that's written, or exactly `999`, since padding
  or the Tucson format's end mark would make the date late. Remove it, or write `999.0` for a ring
  that really is so wide.
- A reference's last width of 0 is refused too, since padding there would hide the "Unchecked" warning
  below. Its 999 is a ring. So is a 0 or a 999 anywhere else, in either file.
- A refusal names the file and the line. A file's ends are judged only if it has no other bad line,
  and its first width before its last.

A ring that left no line in the file can't be noticed in reading it. Only the miscount check below
can find that, and it often doesn't. Padding with a value other than 0, or a run of zeros inside both
files, is read as rings, and can still give a wrong date.

The exit code is 0 for a date, 1 for an undated timber, 2 for bad input, 3 if the output was lost,
and 4 if the old detrending returned an impossible series. Several timbers give 0 only if every one
is dated, and a timber's name given twice is bad input.

## The statistic and the thresholds
Each width is divided by the mean of the five rings around it, which removes the tree's age trend.
Each position then gets Pearson's *r* over its overlap of *n* rings, and is ranked by Student's
*t* = *r* √((*n* − 2) / (1 − *r*²)), after Baillie and Pilcher. That weighs a correlation by how many
rings support it. The old module ranks by *t* too, which is why its dates can stand.

The best position gives a date only if it passes all of these. Otherwise the first that it fails
is printed as the reason.

| It needs | Because |
|-|-|
| An overlap of 50 rings | Chance gives handsome correlations over fewer, so shorter overlaps aren't tried. |
| *t* of 6 | The customary 3.5 is far too low when hundreds of years are tried. Against 400 years, a third of unrelated made-up timbers reached 4, and 3% reached 5. |
| Rank *t* of 5 | This is *t* for each detrended ring's rank in its whole series. Freak rings that line up easily carry *t*, and carry this much less often. It's a little lower, since ranks lose some of a true match. |
| Every other year under 75% of its *t* | Anything closer is a near tie. At *t* = 6 that's 4.5, just above what chance usually gives. As a ratio, it also sees 20 against 18 as a tie. |
| No longer rival that's convincing | A rival with over a tenth more overlap, which passes the first three tests, is never overruled. |
| Outer rings that fit no year nearby better | A missed or doubled ring puts the date off by one. So each outer stretch of 15, 20, 25… rings is tried up to 10 years off, where a better fit with *t* of 3.5 withholds the date. From 3 years off, its *t* has to be better by over 4, or chance would withhold a tenth of noisy timbers' dates. |
| *r* of 0.10 over the last 40 rings compared | A second core in the file adds years to the first one's match. So the overlap's outermost 40 rings have to follow the reference by themselves. If their *r* is lower, or either detrended series doesn't vary there, "the outer rings don't fit". |
| The same year from the old module | The lab's published dates have to stand. It has the same widths and statistic, so it's no second opinion on a miscount or a chance match. |

**A date is evidence, and not a certainty.** Of unrelated made-up timbers, 9 in 5,000 got a date by
chance against a 400-year reference, and 7 in 1,000 against 12,000 years, so use a reference that's
no longer than it needs to be. Freak rings add to that. Of 1,000 unrelated timbers of 55 rings,
against 1,000 years, 3 got a date when a tenfold ring in each series lined up, and 86 when two did.
That rose to 307 when the two lay in a part of the reference that varied half as much as the rest.

**A miscount can still give a wrong date,** the more often the fewer rings lie beyond it, and the
noisier the timber is. These are the wrong dates given to 300 made-up timbers of 150 rings, in which
the tree's own noise counts for about as much as the weather (a noise of 0.2 in src/made_up.tests):

| Rings missed together | 10 rings from the end | 30 from the end | 60 from the end |
|-|-:|-:|-:|
| 1 | 248 | 30 | 1 |
| 3 | 263 | 58 | 4 |
| 11 | 287 | 172 | 34 |

A miscount of more than 10 rings isn't looked for: with 20 lost 100 from the end of 320, 80 of 300
timbers got a wrong date. One in rings that lie past the end of the reference can't be seen, so a date
that's later than the reference's last year has this line after "The old module agrees.":

    Unchecked for a miscount: 22 rings past the reference's end.

The exit code is still 0. There's no such line for an undated timber, or for rings before the
reference's start, where a miscount can't move the date.

The check also withholds a few sound dates: 8 in 65,536 timbers with half the table's noise, 9 in
3,000 with that noise, and 30 in 3,000 with half as much again. A longer rival that was convincing by
chance withheld another 9 of the 65,536.

**A second core can still give a wrong date.** A file holds one core, and can't show where a core
ends. A second one makes the date late by its own length, unless a check withholds it. Each column is
300 made-up timbers of 150 rings, with a noise of 0.2, followed by another core of their outer rings:

| Rings in the second core | 10 | 20 | 30 | 40 | 60 | 100 |
|-|-:|-:|-:|-:|-:|-:|
| Still given a wrong date | 266 | 236 | 151 | 95 | 87 | 61 |
| Undated because the outer rings don't fit | 7 | 26 | 85 | 132 | 128 | 85 |

A short second core leaves enough true rings among the last 40, and a long one often reaches 0.10 by
chance. Rings past the reference's end aren't compared, so a core there can't be seen.

**That rule costs a few sound dates.** Of 3,000 sound timbers of 150 rings, with a noise of 0.2, it
withheld none, and 2,991 were dated. With a noise of 0.3, it withheld 6, and 2,577 were dated. In the
sound buildings below, it cost 1 of 645 dates alone, and 4 of 1,075 together.

## Dating a building's timbers together
Name two or more timbers, in any order, and then the reference. Each of these is too weak alone:

    $ out/ringdate samples/barn/tie.txt samples/barn/post.txt samples/barn/brace.txt samples/barn/oak.txt
    Group 1
    Dated: the outermost measured ring grew in 1487.
    The old module agrees.

    Timber: 107 rings. Reference: 1340 to 1520.

           year  overlap     r     t  rank t
    best   1487      107  0.56  7.10    5.81
    rival  1448      107  0.30  3.32    2.67
    rival  1394       55  0.37  2.94    2.33
    rival  1524      103  0.26  2.70    2.43
    rival  1468      107  0.24  2.60    2.00

    samples/barn/post.txt: rings 11 to 90. Dated 1470.
    samples/barn/brace.txt: rings 1 to 72, joined at t = 9.80. Dated 1452.
    samples/barn/tie.txt: rings 28 to 107, joined at t = 9.01. Dated 1487.

**Copies.** Two timbers with the same widths in the same order, compared as numbers, are bad input,
and both are named. That's judged once every file has been read without fault. Of several such pairs,
the first in byte order of names is given. A copy that was trimmed or rescaled counts as another
timber, so naming one can still give a wrong date.

**Groups.** The longest timber that isn't in a group starts one. Each remaining timber is tried
against the group's mean as if that were a reference, by all the rules above. Of those that pass, the
one with the highest *t*, as printed, joins. The mean is made anew, and this repeats until none passes.
Equal lengths or scores go to the first name in byte order.

**The mean** of one timber is its widths. That of several runs from their innermost ring to their
outermost, and members' rings are counted from its start. Each year has the average of the members'
detrended indices, in thousandths, rounded to a whole number with halves going up. Those values are
treated as widths, so they're detrended again.

**Dates.** Each finished mean is dated like any timber. If it's undated, each member gets the answer
that it would get alone. If it's dated, that gives each member a year:
- A member whose own best match with the reference is another year is undated, however strong that
  match is: `Undated: the group gives 1466, but its own best match is 1402.`
- Any other member is judged as it would be alone, except that weak evidence and near ties don't count
  against it. Too short an overlap, a longer rival, a miscount, outer rings that don't fit and the old
  module still do.

A member that's dated past the reference's end has the "Unchecked" sentence, with its own count. The
block ends with a line for each timber whose last try at the group failed for a miscount, and for
no other reason. That changes no date:

    collar.txt is kept out: it or the group may be miscounted.

**More timbers get their true years, and more miscounted ones get wrong years.** Each case below is
200 made-up buildings of six timbers, of 70 to 149 rings, against a 400-year reference. A building's
trees share ups and downs that the reference lacks, and each has noise of its own (src/rates.tests).
The timbers that aren't counted as right or wrong were left undated.

| Building | Timbers | Right alone | Wrong alone | Right together | Wrong together |
|-|-|-:|-:|-:|-:|
| All sound | all 1,200 | 644 | 0 | 1,071 | 0 |
| All from another forest | all 1,200 | 0 | 0 | 0 | 0 |
| One missed a ring, 10 from its end | those 200 | 0 | 53 | 0 | 122 |
| | the other 1,000 | 536 | 0 | 884 | 0 |
| One missed a ring, 30 from its end | those 200 | 0 | 8 | 0 | 11 |
| | the other 1,000 | 536 | 0 | 868 | 0 |
| One missed a ring, 60 from its end | those 200 | 2 | 1 | 22 | 1 |
| | the other 1,000 | 536 | 0 | 875 | 0 |
| The longest missed one, 30 from its end | those 200 | 0 | 19 | 0 | 22 |
| | the other 1,000 | 490 | 0 | 807 | 0 |

So a group is no check on a miscount near a timber's end, and often dates such a timber where weak
evidence would have left it undated. Chance dates are too rare to show in the table. In 3,000 sound
buildings, 2 of the 18,000 timbers got a wrong date alone, and 2 together. In 3,000 from another
forest, 15 got a date alone and 40 together, since a chance match of a mean can date several members.

## Limiting a date to a range of years
If you know roughly when a building went up, give `--from YEAR`, `--to YEAR` or both. They're the
earliest and latest years for the outermost measured ring, both included. Inner rings may be earlier.

    $ out/ringdate --from 1450 --to 1500 samples/beam.txt samples/reference.txt
    Dated: the outermost measured ring grew in 1487.
    The old module agrees.

    Timber: 84 rings. Reference: 1370 to 1529. Range: 1450 to 1500.

           year  overlap     r      t  rank t
    best   1487       84  0.84  14.31   14.33
    rival  1467       84  0.19   1.76    1.36
    rival  1498       84  0.17   1.63    1.93
    rival  1453       84  0.16   1.52    1.29
    rival  1473       84  0.16   1.47    0.12

With one option, that's `Range: 1450 onward.` or `Range: up to 1500.` A year may be negative, or beyond
the reference's ends. It's bad input if a year isn't a whole number that fits in 32 bits, if `--from`
is later than `--to`, or if either option is given twice, even with the same year.

The best match and its rivals are the highest-scoring years in the range, with the overlaps and scores
that they'd have without it. Weak evidence and near ties are judged among those years, so a chance
match centuries away is no longer a near tie. If none can be scored, there's too little to compare.

**Three checks still look outside the range,** and can withhold a date:
- **The old module** knows no range. If a year outside it scores higher, the old module gives that
  year, so the timber is undated. A range never changes a published date.
- **A longer rival** that's convincing counts wherever it lies, so a range never lets a short overlap
  beat it. The reason may then name a year that the table doesn't list.
- **A miscount** is looked for up to 10 years either side of the best match, even past the range's ends.

**With several timbers,** groups form as they do without a range. It then applies to each mean and each
member, so a member's own best match is its best in the range. A mean ends with its latest member, so
the range has to include that one for the group to be dated. If a dated group puts a member outside
the range, that comes before any other reason:

    brace.txt: rings 1 to 72, joined at t = 9.80. Undated: the group gives 1452, which is outside the range.

The rates above were all measured without a range.

## What's proved, checked and tested
The proofs hold for any run that doesn't panic. None says that a year which meets the rules is the
true one.

**Proved** of one timber or one mean, once it and the reference are detrended:
- Every year that leaves 50 shared rings, over which both series vary, is scored once. Its overlap is
  the number of shared rings, and its scores come from all of them, each set against its own year.
- The *r* is Pearson's, from exact sums, and the *t* comes from that *r* and the overlap. The rank *t*
  does the same with each ring's rank in its whole series, so rings outside the overlap affect it too.
- A year is given if it passes every test in the table of thresholds, and not otherwise. It has to be
  in the range, if there is one, and only years in the range count as near ties. A longer rival or a
  miscount counts wherever it lies.
- When weak evidence, a tie, a longer rival, a miscount or the outer rings' fit is blamed, that's true
  of the scores. "Weak" speaks only of the year with the highest *t* in the range.
- The report's table is made from the five highest *t*-values in the range, in order, with the earlier
  year first in a tie. A year that's given is the first of them.
- A year's overlap and scores are the same with a range as without.

The formula that turns *r* into *t*, and the rounding to two places, are only tested.

**Proved** of timbers that are dated together, once they're detrended:
- No two of them have the same widths.
- Each timber is in exactly one group, and gets one answer.
- In a dated group, any two dated members are as many years apart as their last rings are in the mean.
- A member of a dated group is dated if its own best match in the range is the group's year for it,
  and it passes the tests for a longer rival, a miscount, the outer rings' fit and the old module.
  Otherwise it's undated.
- No mean or member is dated to a year at which its own last 40 compared rings have *r* under 0.10.
- A member of an undated group gets the answer that it gets alone, with the same range.
- No member is dated outside the range. If a dated group puts one there, that's the reason it gets.

Which timbers join, where and in what order, and which are kept out, is only tested. So is the mean,
apart from its rounding. The tests compare both with a plain version that shares only the detrending
and the rules for a date. That the order of the names never changes a report is only tested too, for
all 120 orders of five timbers with ties. It rests on sorting the names, and the sort is proved.

**Proved** of a timber's file that's accepted:
- Its rings are the lines that hold a width, in order. Every other line between the first and the
  last of them is a comment whose `#` stands alone.
- Neither the first width nor the last is 0, and the last isn't written exactly as `999`.

That says nothing of the lines before the first width or after the last. So it's only tested that an
unreadable outermost ring, such as `1,25`, is refused and not skipped. Also only tested: splitting a
file into lines, reading a width from one, accepting a good file, and which line a refusal names.

**Proved** of a reference that's accepted: neither the first nor the last width that was read is 0.

**Checked on every run,** with a proof that the check can't be skipped:
- The old detrending returned one index for each ring, which is the exact index rounded to the
  nearest whole number. The formula for the exact index is only tested, against whole-number
  arithmetic, and so is that a right series is accepted.
- The old module, given the same widths and years, agrees with any year that's given. For a member
  of a group, it's given that timber's own widths, as it would be alone.

**Only tested,** though every date that you see depends on it:
- The rest of reading the reference, and reading `--from` and `--to`.
- Handing the right widths, names and range to the proved code, and printing its answers: the years,
  the wording, the count of unchecked rings and the exit code.
- The Rust module, and which stretch of rings a miscount's message names if several fit.

The tests compare every score, the miscount check and the outer rings' fit with a plain version that
shares no code with them. They hold the examples above to their whole output, and the three tables of
rates to their counts, as well as the sound dates that the outer rings' fit costs 3,000 timbers. They
run old and new on hundreds of made-up timbers whose years are known. They run the built program on
5,000 rings against 14,000 years, which takes under a second, and on 100 timbers of about 200 rings
together, which takes a few seconds. The time to form groups grows with the square of the number of
timbers. The other rates above were measured once, and no test repeats them.
