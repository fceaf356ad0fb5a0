#!/bin/sh
# Runs the built program, $PROGRAM, on larger counts than the other tests can afford.
set -eu

expect_last_line() {
  expected=$1
  shift
  "$PROGRAM" "$@" > out
  actual=$(tail -n 1 out | tr -s ' ' | sed 's/^ //')
  [ "$actual" = "$expected" ] || { echo "$*: expected '$expected', but got '$actual'"; exit 1; }
}

expect_last_line "12 25431452" table 1324 -n 12
expect_last_line "15 9694845" table 231 -n 15
expect_last_line "10 2190688" table 12345
expect_last_line "200 19901" table 132,321 -n 200
expect_last_line "10 3628799" table 10.1.2.3.4.5.6.7.8.9

# The 120 patterns of length 5 are known to fall into 16 Wilf classes.
patterns=$(seq 12345 54321 | grep '^[1-5]*$' | grep -v '\(.\).*\1')
"$PROGRAM" group $patterns > out
groups=$(grep -c '^Group' out)
[ "$groups" = 16 ] || { echo "expected 16 groups, but got $groups"; exit 1; }

echo 'Av(1342) = 1 2 6 23 103 512 2740 15485 91245 555662 3475090 22214707' > draft.txt
expect_last_line "1 claim: 0 failed, 0 with unchecked values" check draft.txt -n 12

# Formulas whose values and coefficients run to hundreds of digits, and one with 3,000 terms.
cat > draft.txt << END
Av(132, 321) has a(n) = n!/(2*(n-2)!) + 1 for n >= 2
Av(132, 321) has A(x) = sqrt(1-x/3)^2/(1-x/3)*(1/(1-x) + x^2/(1-x)^3) for n >= 0
Av(21) by inversions has a(n,k) = a(n-1,k)
Av(12) has a(n) = sum(i, 0, n, binom(n,i)^2)/binom(2*n,n)
Av(12) has A(x) = $(seq -s + -f 'x^%g' 3000)
END
expect_last_line "5 claims: 0 failed, 0 with unchecked values" check draft.txt -n 200

# A Wilf class, and a chain of 20,000 sets in which every other link has to be counted.
cat > draft.txt << END
Av(1234) = Av(1243) = Av(2143) = Av(3412) = Av(1432) = Av(4321)
$(yes 'Av(123) = Av(321) = Av(132) = Av(231) =' | head -n 5000 | tr '\n' ' ') Av(213)
END
expect_last_line "2 claims: 0 failed, 0 with unchecked values" check draft.txt -n 8
