fn integer(n: Int) -> Integer { Integer.from_int(n) }

fn huge() -> Integer { integer(10).pow(30) }

test "0, 1 and -1 can be raised to any power" {
  base = each(-1..=1)
  expect power(integer(base), integer(0)) == integer(1)
  expect power(integer(base), huge()) == integer(base * base)
  expect power(integer(base), huge().add_int(1)) == integer(base)
}

test "powers and factorials outgrow an Int" {
  expect "{power(integer(-2), integer(65))}" == "-36893488147419103232"
  expect factorial(integer(25))?.decimal() == "15511210043330985984000000"
}

expect factorial(integer(0)) == integer(1)
expect factorial(integer(-1)) is none

test "binomial coefficients follow Pascal's rule, and are zero outside his triangle" {
  for total in -3..=70 {
    for chosen in -3..=73 {
      expected = if not (0 <= chosen <= total) {
        integer(0)
      } else if total == 0 {
        integer(1)
      } else {
        binomial(integer(total - 1), integer(chosen - 1))
          .add(binomial(integer(total - 1), integer(chosen)))
      }

      expect binomial(integer(total), integer(chosen)) == expected
    }
  }
}

test "a few of a huge number can be chosen, or left out" {
  expect binomial(huge(), each(integer(1), huge().sub_int(1))) == huge()
}
