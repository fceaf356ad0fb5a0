#!/bin/sh
# A class with a few hundred avoiders of each length takes a few seconds at most, in every command
# and under every symmetry.
set -eu

# Prints a set's eight images under reversal, complement and inverse, one to a line.
images() {
  echo "$1" | awk -F , '{
    for (symmetry = 0; symmetry < 8; symmetry++) {
      for (p = 1; p <= NF; p++) {
        size = split($p, entries, ".")
        for (i = 1; i <= size; i++) {
          x = symmetry % 2 ? entries[i] : i
          y = symmetry % 2 ? i : entries[i]
          image[symmetry % 4 < 2 ? x : size + 1 - x] = symmetry < 4 ? y : size + 1 - y
        }
        for (i = 1; i <= size; i++) printf "%s%s", image[i], (i < size ? "." : p < NF ? "," : "\n")
      }
    }
  }'
}

expect_soon() {
  expected=$1
  shift
  timeout 20 "$PROGRAM" "$@" > out || { echo "$*: ended with $?, where 124 is too slow"; exit 1; }
  grep -q "$expected" out || { echo "$*: expected '$expected'"; exit 1; }
}

expect_quick_class() {
  class=$1 length=$2 count=$3
  for image in $(images "$class"); do
    expect_soon "^ *$length  *$count$" table "$image" -n "$length"
    expect_soon " $count$" group "$image" "$class" -n "$length"
    expect_soon "holds at every length" compare "$image" "$class" -n "$length"
    printf 'Av(%s):\n%s: %s\n' "$image" "$length" "$count" > draft.txt
    expect_soon "the claimed values are right" check draft.txt -n "$length"
  done
}

expect_quick_class 1.3.2,3.2.1,2.3.4.5.6.1 200 791
expect_quick_class 1.3.2,3.2.1,2.3.4.5.6.7.1 100 486
expect_quick_class 1.2.3,2.3.1,6.5.4.3.1.2 100 391
expect_quick_class "1.3.2,3.2.1,$(seq -s . 2 12).1" 35 296
expect_quick_class "$(seq -s . 15).17.16,$(seq -s . 34)" 3 6

# These are counted again and again, to greater lengths.
expect_soon "agrees through length 100" compare 132,321,234561 123,231,654312 -n 100
cat > draft.txt << END
Av(132,321,234561) has a(n) = 4*n-9 for n >= 4
Av(132,321,2345671):
  100: 486
END
expect_soon "2 claims: 0 failed, 0 with unchecked values" check draft.txt -n 200
