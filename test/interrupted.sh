#!/bin/sh
# What's been found has to be in the output before the next long count starts, since she may well
# stop that count.
set -eu

expect_before_the_end() {
  expected=$1
  shift
  : > out
  timeout 30 "$PROGRAM" "$@" >> out &
  counting=$!
  for _ in $(seq 200); do
    if grep -q "$expected" out; then break; fi
    sleep 0.1
  done

  kill "$counting"
  wait "$counting" 2> /dev/null || true
  grep -q "$expected" out || { echo "$*: lost '$expected' when it was stopped"; exit 1; }
}

# Counting Av(132) to length 30 would take years.
printf 'Av(1234) = Av(1324)\nAv(132):\n30: 3814986502092304\n' > draft.txt
expect_before_the_end "FAILS at length 7" check draft.txt -n 30
expect_before_the_end "^ *30  *1$" table 12 132 -n 30
