# ringdate

ringdate finds the year in which a timber's outermost measured ring grew. The trees of one region grow
wide rings in the same good years, and narrow ones in the same bad years. A *reference chronology*
records that pattern, with a typical ring width for each calendar year. ringdate slides your timber's
ring widths along the reference, and shows the year that fits best beside its nearest rivals. If the
evidence isn't good enough, it leaves the timber undated and tells you why.

It replaces most of the lab's old Rust module, whose published dates have to stand. So it asks that
module too, and gives a year only if the two agree.

The first three sections show how to run it. The later ones say
[why a timber is left undated](#why-a-timber-is-left-undated),
[how a date can still be wrong](#how-a-date-can-still-be-wrong) and
[what's proved](#whats-proved-and-whats-only-tested).

## Dating a timber
Build the program in this folder, which needs stet and cargo. Then name the timber's file, and the
reference's. If you move the program, move all of out/, since the old module is in there too.

    $ stet release -o out/ringdate
    $ out/ringdate samples/beam.txt samples/reference.txt
    Dated: the outermost measured ring grew in 1487.
    The old module agrees.

    Timber: 84 rings. Reference: 1370 to 1529.

           year  overlap     r      t  rank t
    best   1487       84  0.84  14.31   14.33
    rival  1510       84  0.25   2.40    1.99
    rival  1435       66  0.26   2.21    1.23
    rival  1534       79  0.24   2.17    2.15
    rival  1440       71  0.24   2.10    2.08

Each row is a year that was tried for the outermost ring. The *overlap* is the number of rings that
were compared there, and *r* is their correlation. The years are ranked by *t*, which weighs *r* by the
overlap, and *rank t* is a version of it that freak rings sway less. With samples/stranger.txt, a beam
from another forest, the report begins `Undated: the evidence is weak.`

Nothing is added for missing sapwood or bark, so the tree may have been felled later than this year.
The timber may run past either end of the reference. Rings past its last year can't be checked for a
*miscount*, which is a ring that was missed or counted twice, so a date says how many there are.

The exit code is 0 for a date, 1 for an undated timber, 2 for bad input, 3 if the output was lost,
and 4 if the old module returned an impossible series.

### Writing the files
- **The timber's file** holds one core, with one width on each line, from the innermost ring outward.
- **The reference's file** has a year and a width (or a ring index) on each line, for consecutive
  years. 1 BC is year 0, and 2 BC is -1.
- Widths can be in any unit, and an absent ring is 0. A `#` starts a comment.

A file that could mislead is refused as bad input, with its name and the number of the line:
- **A blank line** between a timber's first and last widths is refused, since an empty cell looks the
  same. Write 0 for an absent ring, or `#` to group rings. All other blank lines are ignored.
- **A comment on a line of its own,** after a timber's first width, needs a space after the `#`. That
  way a spreadsheet's `#N/A` is refused, and doesn't lose a ring.
- **A first or last width of 0** is refused in either file, however it's written, since it may be
  padding. Zeros before both files would match each other. Zeros after a timber would make its date
  late, and zeros after a reference would hide the warning that some rings went unchecked.
- **A timber's last width of exactly `999`** is refused, since that's the Tucson format's end mark.
  Remove it, or write `999.0` for a ring that really is so wide. Any other 0 or 999 is a ring.

## Dating a building's timbers together
Timbers from one building often match each other better than they match the reference. Name two or
more, in any order, and then the reference. Each of these is too weak to be dated alone:

    $ out/ringdate samples/barn/tie.txt samples/barn/post.txt samples/barn/brace.txt samples/barn/oak.txt
    Group 1
    Dated: the outermost measured ring grew in 1487.
    The old module agrees.

    Timber: 107 rings. Reference: 1340 to 1520.

           year  overlap     r     t  rank t
    best   1487      107  0.56  7.10    5.81
    rival  1448      107  0.30  3.32    2.67
    rival  1394       55  0.37  2.94    2.33
    rival  1524      103  0.26  2.70    2.43
    rival  1468      107  0.24  2.60    2.00

    samples/barn/post.txt: rings 11 to 90. Dated 1470.
    samples/barn/brace.txt: rings 1 to 72, joined at t = 9.80. Dated 1452.
    samples/barn/tie.txt: rings 28 to 107, joined at t = 9.01. Dated 1487.

The timbers that match each other form a *group*, and are averaged into its *mean*. The mean is dated
like any timber, and that gives each member a year, which is then checked against the member's own
rings. If the mean is undated, each member gets the answer that it would get alone. A member's line
says which rings of the mean it covers, counting from the innermost.

A group's block ends with a line for each timber whose last try at joining it failed for a miscount,
and for no other reason. That changes no date:

    collar.txt is kept out: it or the group may be miscounted.

The exit code is 0 only if every timber is dated. It's bad input to name a timber twice, or to name two
with the same widths in the same order, compared as numbers.

## Giving a range of years
If you know roughly when a building went up, give `--from YEAR`, `--to YEAR` or both. They're the
earliest and latest years for the outermost measured ring, both included. Inner rings may be earlier.

    $ out/ringdate --from 1450 --to 1500 samples/beam.txt samples/reference.txt
    Dated: the outermost measured ring grew in 1487.
    The old module agrees.

    Timber: 84 rings. Reference: 1370 to 1529. Range: 1450 to 1500.

           year  overlap     r      t  rank t
    best   1487       84  0.84  14.31   14.33
    rival  1467       84  0.19   1.76    1.36
    rival  1498       84  0.17   1.63    1.93
    rival  1453       84  0.16   1.52    1.29
    rival  1473       84  0.16   1.47    0.12

With one option, the report says `Range: 1450 onward.` or `Range: up to 1500.` A year may be negative,
or beyond the reference's ends. It's bad input if a year isn't a whole number that fits in 32 bits, if
`--from` is later than `--to`, or if either option is given twice, even with the same year.

The best match and its rivals are the highest-scoring years in the range, with the overlaps and scores
that they'd have without it. So a chance match centuries away is no longer a near tie.

With several timbers, groups form as they do without a range, which then applies to each mean and each
member. A mean ends with its latest member, so the range has to include that one for the group to be
dated.

## How matches are scored and groups are formed
**Scores.** The old module *detrends* each series: it divides each width by the mean of the five rings
around it, which removes the tree's age trend and leaves an *index*. Each year then gets Pearson's *r*
over its overlap of *n* indices, and Student's *t* = *r* √((*n* − 2) / (1 − *r*²)), after Baillie and
Pilcher. The old module ranks by *t* too, which is why its dates can stand. Rank *t* is the same
statistic for each index's rank in its whole series.

**Groups.** The longest timber that isn't in a group starts one. Each remaining timber is tried against
the group's mean as if that were a reference, by the seven checks below. Of those that pass, the one
with the highest *t*, as printed, joins. The mean is made anew, and this repeats until none passes.
Equal lengths or scores go to the first name in byte order.

**The mean** of one timber is its widths. That of several runs from their innermost ring to their
outermost. Each year has the average of the members' indices, in thousandths, rounded to a whole number
with halves going up. Those values are treated as widths, so they're detrended again.

## Why a timber is left undated
The best match gives a date only if it passes these seven checks. The report names the first that it
fails.

| "Undated: …" | The check | Why |
|-|-|-|
| there's too little to compare | A date needs an overlap of 50 rings, over which both detrended series vary. | Chance gives handsome correlations over fewer, so shorter overlaps aren't tried. |
| the evidence is weak | The best match needs a *t* of 6, and a rank *t* of 5. | The customary *t* of 3.5 is far too low when hundreds of years are tried. Against 400 years, a third of unrelated made-up timbers reached 4, and 3% reached 5. Freak rings that line up easily carry *t*, and carry rank *t* much less often. Its threshold is a little lower, since ranks lose some of a true match. |
| 1500 and 1199 are nearly tied | Every other year has to be under 75% of its *t*. | At *t* = 6 that's 4.5, just above what chance usually gives. As a ratio, it also sees 20 against 18 as a tie. |
| a longer match is convincing too | No rival with over a tenth more overlap may pass the first two checks. | A handsome correlation over a short overlap should never beat a convincing long match. Both years are named. |
| a ring may have been missed or counted twice | Each outer stretch of 15, 20, 25… rings is tried up to 10 years off, where a better fit with a *t* of 3.5 withholds the date. From 3 years off, its *t* has to lead by over 4. | A missed or doubled ring puts the date off by one. Without that lead, chance would withhold a tenth of noisy timbers' dates. |
| the outer rings don't fit | The last 40 rings compared need an *r* of 0.10, and both detrended series have to vary there. | A second core in the file adds years to the first one's match, so the outermost rings have to follow the reference by themselves. |
| the old module disagrees | The old module has to give the same year. | The lab's published dates have to stand. |

**A member of a dated group** is let off weak evidence and near ties, but has to pass the other five
checks. It can also be undated for two reasons of its own:

| "Undated: …" | What happened |
|-|-|
| the group gives 1452, which is outside the range | The group's year for it isn't in your range. This comes before any other reason. |
| the group gives 1466, but its own best match is 1402 | Its own best match in the range is another year, however strong or weak that match is. |

A miscount in a group's longest timber can give that second reason to a sound member that would be
dated alone, and the report doesn't say that another timber may be the miscounted one.

**With a range,** the first three checks look only at the years in it, and the outer rings' fit doesn't
depend on it. The other three still look outside it:
- A longer rival counts wherever it lies, so the reason may name a year that the table doesn't list.
- A miscount is looked for up to 10 years either side of the best match, even past the range's ends.
- The old module knows no range. If a year outside it scores higher, the old module gives that year,
  and the timber is undated.

**The checks withhold a few sound dates.** These counts are of made-up timbers (src/made_up.tests). At
a *noise* of 0.2, a tree's own ups and downs count for about as much as the weather.
- The miscount check withheld 8 dates in 65,536 at a noise of 0.1, 9 in 3,000 at 0.2, and 30 in 3,000
  at 0.3. A longer rival that was convincing by chance withheld another 9 of the 65,536.
- Of 3,000 timbers of 150 rings, the outer rings' fit withheld none at a noise of 0.2, where 2,991 were
  dated. At 0.3 it withheld 6, and 2,577 were dated. In the sound buildings below, it cost 1 of 645
  dates alone, and 4 of 1,075 together.

## How a date can still be wrong
A date is evidence, and not a certainty. "The old module agrees" is no second opinion on any of these
faults, since that module has the same widths and the same statistic. The rates are for made-up
timbers, and were measured without a range unless one is named.

### A chance match
Of unrelated timbers, 9 in 5,000 got a date by chance against a 400-year reference, and 7 in 1,000
against 12,000 years. So use a reference that's no longer than it needs to be.

Freak rings add to that. Of 1,000 unrelated timbers of 55 rings, against 1,000 years, 3 got a date when
a tenfold ring in each series lined up, and 86 when two did. That rose to 307 when the two lay in a
part of the reference that varied half as much as the rest.

Narrow rings that recur, as with insect outbreaks, add to it too. When growth in two unrelated forests
fell to about a third every 8 to 10 years, 50 of 1,000 timbers from the wrong one were dated against
400 years, compared with 3 without the outbreaks.

### A miscount
A ring that left no line in the file can't be noticed in reading it. Only the miscount check can find
it, and that fails more often the fewer rings lie beyond it, and the noisier the timber is. These are
the wrong dates given to 300 timbers of 150 rings, with a noise of 0.2:

| Rings missed together | 10 rings from the end | 30 from the end | 60 from the end |
|-|-:|-:|-:|
| 1 | 248 | 30 | 1 |
| 3 | 263 | 58 | 4 |
| 11 | 287 | 172 | 34 |

A miscount of more than 10 rings isn't looked for: with 20 lost 100 from the end of 320, 80 of 300
timbers got a wrong date. One in rings that lie past the end of the reference can't be seen, so a date
that's later than the reference's last year has this line after "The old module agrees.":

    Unchecked for a miscount: 22 rings past the reference's end.

The exit code is still 0. A member of a group gets that sentence with its own count. There's none for
an undated timber, or for rings before the reference's start, where a miscount can't move the date.

### A second core in the file
A file can't show where a core ends. A second one makes the date late by its own length, unless a check
withholds it. Each column is 300 timbers of 150 rings, with a noise of 0.2, followed by another core of
their outer rings:

| Rings in the second core | 10 | 20 | 30 | 40 | 60 | 100 |
|-|-:|-:|-:|-:|-:|-:|
| Still given a wrong date | 266 | 236 | 151 | 95 | 87 | 61 |
| Undated because the outer rings don't fit | 7 | 26 | 85 | 132 | 128 | 85 |

A short second core leaves enough true rings among the last 40, and a long one often reaches 0.10 by
chance. Rings past the reference's end aren't compared, so a core there can't be seen.

### Padding or an end mark that's read as rings
Padding with a value other than 0, or a run of zeros inside both files, is read as rings, and can give
a wrong date. An end mark that was reformatted, such as `9.99` or `999.00`, is read as a ring too, and
makes the date a year late.

### A range that misses the true year
Such a range can turn a near tie into a wrong date, with no word of the close rival outside it. Of 200
timbers from 1500 that had lost 20 of their 200 rings, 39 were nearly tied, and `--from 1400 --to 1490`
dated 15 of those to 1480.

### Dating timbers together
A copy that was trimmed or rescaled counts as another timber. It can join its original, and their mean
can then get a wrong date.

In a group, more timbers get their true years, but more miscounted ones get wrong years. Each case
below is 200 buildings of six timbers, of 70 to 149 rings, against a 400-year reference. A building's
trees share ups and downs that the reference lacks, and each has noise of its own. The timbers that
aren't counted as right or wrong were left undated.

| Building | Timbers | Right alone | Wrong alone | Right together | Wrong together |
|-|-|-:|-:|-:|-:|
| All sound | all 1,200 | 644 | 0 | 1,071 | 0 |
| All from another forest | all 1,200 | 0 | 0 | 0 | 0 |
| One missed a ring, 10 from its end | those 200 | 0 | 53 | 0 | 122 |
| | the other 1,000 | 536 | 0 | 884 | 0 |
| One missed a ring, 30 from its end | those 200 | 0 | 8 | 0 | 11 |
| | the other 1,000 | 536 | 0 | 868 | 0 |
| One missed a ring, 60 from its end | those 200 | 2 | 1 | 22 | 1 |
| | the other 1,000 | 536 | 0 | 875 | 0 |
| The longest missed one, 30 from its end | those 200 | 0 | 19 | 0 | 22 |
| | the other 1,000 | 490 | 0 | 807 | 0 |

So a group is no check on a miscount near a timber's end, and often dates such a timber where weak
evidence would have left it undated. Chance dates are too rare to show in the table. In 3,000 sound
buildings, 2 of the 18,000 timbers got a wrong date alone, and 2 together. In 3,000 from another
forest, 15 got a date alone and 40 together, since a chance match of a mean can date several members.

## What's proved, and what's only tested
The proofs hold for any run that doesn't panic. None says that a year which meets the rules is the
true one.

**Proved** of one timber or one mean, once it and the reference are detrended:
- Every year that leaves 50 shared rings, over which both series vary, is scored once. Its overlap is
  the number of shared rings, and its scores come from all of them, each set against its own year.
- The *r* is Pearson's, from exact sums, and the *t* comes from that *r* and the overlap. The rank *t*
  does the same with each ring's rank in its whole series, so rings outside the overlap affect it too.
- A year is given if it passes all seven checks, and not otherwise. It has to be in the range, if there
  is one, and only years in the range count as near ties. A longer rival or a miscount counts wherever
  it lies.
- When weak evidence, a tie, a longer rival, a miscount or the outer rings' fit is blamed, that's true
  of the scores. "Weak" speaks only of the year with the highest *t* in the range.
- The report's table is made from the five highest *t*-values in the range, in order, with the earlier
  year first in a tie. A year that's given is the first of them.
- A year's overlap and scores are the same with a range as without.

The formula that turns *r* into *t*, and the rounding to two places, are only tested.

**Proved** of timbers that are dated together, once they're detrended:
- No two of them have the same widths.
- Each timber is in exactly one group, and gets one answer.
- In a dated group, any two dated members are as many years apart as their last rings are in the mean.
- A member of a dated group is dated if its own best match in the range is the group's year for it,
  and it passes the checks for a longer rival, a miscount, the outer rings' fit and the old module.
  Otherwise it's undated.
- No mean or member is dated to a year at which its own last 40 compared rings have *r* under 0.10.
- A member of an undated group gets the answer that it gets alone, with the same range.
- No member is dated outside the range. If a dated group puts one there, that's the reason it gets.

Which timbers join, where and in what order, and which are kept out, is only tested. So is the mean,
apart from its rounding. The tests compare both with a plain version that shares only the detrending
and the rules for a date. That the order of the names never changes a report is only tested too, for
all 120 orders of five timbers with ties. It rests on sorting the names, and the sort is proved.

**Proved** of a timber's file that's accepted:
- Its rings are the lines that hold a width, in order. Every other line between the first and the
  last of them is a comment whose `#` stands alone.
- Neither the first width nor the last is 0, and the last isn't written exactly as `999`.

That says nothing of the lines before the first width or after the last. So it's only tested that an
unreadable outermost ring, such as `1,25`, is refused and not skipped. Also only tested: splitting a
file into lines, reading a width from one, accepting a good file, and which line a refusal names.

**Proved** of a reference that's accepted: neither the first nor the last width that was read is 0.

**Checked on every run,** with a proof that the check can't be skipped:
- The old detrending returned one index for each ring, which is the exact index rounded to the
  nearest whole number. The formula for the exact index is only tested, against whole-number
  arithmetic, and so is that a right series is accepted.
- The old module, given the same widths and years, agrees with any year that's given. For a member
  of a group, it's given that timber's own widths, as it would be alone.

**Only tested,** though every date that you see depends on it:
- The rest of reading the reference, and reading `--from` and `--to`.
- Handing the right widths, names and range to the proved code, and printing its answers: the years,
  the wording, the count of unchecked rings and the exit code.
- The Rust module, and which stretch of rings a miscount's message names if several fit.

The tests compare every score, the miscount check and the outer rings' fit with a plain version that
shares no code with them. They hold the examples above to their whole output, and run old and new on
hundreds of made-up timbers whose years are known. They run the built program on 5,000 rings against
14,000 years, which takes under a second, and on 100 timbers of about 200 rings together, which takes a
few seconds. The time to form groups grows with the square of the number of timbers.

src/rates.tests holds the three tables of rates to their counts, as well as the sound dates that the
outer rings' fit costs 3,000 timbers. The other rates were measured once, and no test repeats them.
Those for recurring narrow rings, and for a range that misses the true year, are from before the outer
rings' fit was checked.
