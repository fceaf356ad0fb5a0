fn whole(n: Int) -> Integer { Integer.from_int(n) }

fn huge() -> Integer { whole(10).pow(30) }

test "0, 1 and -1 can be raised to any power" {
  base = each(-1..=1)
  expect power(whole(base), whole(0)) == whole(1)
  expect power(whole(base), huge()) == whole(base * base)
  expect power(whole(base), huge().add_int(1)) == whole(base)
}

test "powers and factorials outgrow an Int" {
  expect "{power(whole(-2), whole(65))}" == "-36893488147419103232"
  expect factorial(whole(25))?.decimal() == "15511210043330985984000000"
}

expect factorial(whole(0)) == whole(1)
expect factorial(whole(-1)) is none

test "binomial coefficients follow Pascal's rule, and are zero outside his triangle" {
  for total in -3..=70 {
    for chosen in -3..=73 {
      expected = if not (0 <= chosen <= total) {
        whole(0)
      } else if total == 0 {
        whole(1)
      } else {
        binomial(whole(total - 1), whole(chosen - 1)).add(binomial(whole(total - 1), whole(chosen)))
      }

      expect binomial(whole(total), whole(chosen)) == expected
    }
  }
}

test "a few of a huge number can be chosen, or left out" {
  expect binomial(huge(), each(whole(1), huge().sub_int(1))) == huge()
}
