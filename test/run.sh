#!/bin/sh
# Runs the built program, $PROGRAM, on the samples that README.md shows.
set -eu
project=$(dirname "$0")/..
samples=$project/samples

# Runs a command, saves what it prints in the files out and err, and checks its exit code.
expect_exit() {
  expected_code=$1
  shift
  code=0
  "$@" > out 2> err || code=$?
  if [ "$code" != "$expected_code" ]; then
    echo "$*: expected exit code $expected_code, but got $code: $(cat err)"
    exit 1
  fi
}

expect_text() {
  grep -qF -- "$2" "$1" || { echo "expected '$2' in $1, but got: $(cat "$1")"; exit 1; }
}

expect_exit 0 "$PROGRAM" "$samples/beam.txt" "$samples/reference.txt"
expect_text out 'Dated: the outermost measured ring grew in 1487.'

# Runs the command in README.md that begins with these arguments. Its whole output has to be the
# indented lines that follow it.
expect_example() {
  awk -v start="    \$ out/ringdate $1" 'is_example && /^[^ ]/ { exit }
    is_example { print substr($0, 5) }
    index($0, start) == 1 { is_example = 1; print substr($0, 20) > "arguments" }
    ' "$project/README.md" | sed '$d' > example
  # The arguments are left unquoted, so that they're split as a shell would split them.
  expect_exit 0 "$PROGRAM" $(cat arguments)
  diff example out
}

cp -R "$samples" samples
expect_example samples/beam.txt
expect_example samples/barn/
expect_example --from

for timber in tie post brace; do
  expect_exit 1 "$PROGRAM" "samples/barn/$timber.txt" samples/barn/oak.txt
  expect_text out 'Undated: the evidence is weak.'
done

expect_exit 1 "$PROGRAM" "$samples/stranger.txt" "$samples/reference.txt"
expect_text out 'Undated: the evidence is weak.'

sed '/^1400 /d' "$samples/reference.txt" > gap
expect_exit 2 "$PROGRAM" "$samples/beam.txt" gap
expect_text err 'expected the year 1400, but found 1401'

if [ -w /dev/full ]; then
  expect_exit 3 sh -c '"$@" > /dev/full' sh "$PROGRAM" "$samples/beam.txt" "$samples/reference.txt"
  expect_exit 3 sh -c '"$@" > /dev/full' sh "$PROGRAM" \
    samples/barn/tie.txt samples/barn/post.txt samples/barn/oak.txt
fi

expect_exit 0 "$PROGRAM" --help
expect_text out usage
expect_text out '--from YEAR  the earliest year'
expect_text out '--to YEAR    the latest year'
