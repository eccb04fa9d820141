#!/bin/sh
# Dates a timber as long as the oldest known trees against a reference as long as any that's
# published. The timber is cut from the reference, with noise added.
set -eu

awk 'BEGIN {
  srand(1)
  for (year = -12000; year <= 2000; year++) {
    width = 0.5 + rand()
    printf "%d %.3f\n", year, width > "reference"
    if (year > -6000 && year <= -1000) printf "%.2f\n", width + rand() > "timber"
  }
}'

"$PROGRAM" timber reference > out
grep -qF 'Dated: the outermost measured ring grew in -1000.' out || { cat out; exit 1; }

# So long a match has a convincing echo three years off. When the timber runs past the end of the
# reference, that echo has three more rings of overlap, which mustn't cost the timber its date.
awk '$1 <= -1100' reference > shorter
"$PROGRAM" timber shorter > out
grep -qF 'Dated: the outermost measured ring grew in -1000.' out || { cat out; exit 1; }
grep -qF "Unchecked for a miscount: 100 rings past the reference's end." out || { cat out; exit 1; }

# The widest range takes no longer than none, and changes only the line that shows it.
"$PROGRAM" --from -2147483648 --to 2147483647 timber shorter > limited
sed '/^Timber: /s/$/ Range: -2147483648 to 2147483647./' out | diff - limited
