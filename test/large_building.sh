#!/bin/sh
# Dates a cathedral's worth of timbers together, against a reference as long as any that's published.
# Each is cut from the reference, with noise added, and is named for its true year.
set -eu

# Chance withholds a few sound dates, so the numbers mustn't depend on which awk this is.
awk 'function random() { seed = seed * 16807 % 2147483647; return seed / 2147483647 }
BEGIN {
  seed = 1
  for (year = -12000; year <= 2000; year++) {
    width[year] = 0.5 + random()
    printf "%d %.3f\n", year, width[year] > "reference"
  }
  for (last = 1101; last <= 1200; last++) {
    file = last ".txt"
    for (year = last - 150 - last % 100; year <= last; year++) {
      printf "%.2f\n", width[year] + random() > file
    }
    close(file)
  }
}'

"$PROGRAM" *.txt reference > out || { cat out; exit 1; }
[ "$(grep -c '^Group ' out)" = 1 ] || { cat out; exit 1; }
[ "$(grep -c '^\([0-9]*\)\.txt: .* Dated \1\.$' out)" = 100 ] || { cat out; exit 1; }

# This range leaves out the earlier half of them.
code=0
"$PROGRAM" --from 1151 --to 1200 *.txt reference > out || code=$?
[ "$code" = 1 ] || { cat out; exit 1; }
[ "$(grep -c '^\([0-9]*\)\.txt: .* Dated \1\.$' out)" = 50 ] || { cat out; exit 1; }
[ "$(grep -c '^\([0-9]*\)\.txt: .* gives \1, which is outside' out)" = 50 ] || { cat out; exit 1; }
