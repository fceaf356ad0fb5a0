fn polynomial(terms: [Int]) -> Series {
  var total: Series = :constant(Fraction.from_int(0))
  for power, term in terms {
    total = :sum(total, :shifted(:constant(Fraction.from_int(term)), Integer.from_int(power)))
  }

  total
}

fn written(series: Series, count: Size) -> Text {
  series.coefficients(count).map(term => "{term}").join(" ")
}

test "well-known series have their coefficients" {
  expect written(:quotient(polynomial([1]), polynomial([1, -1, -1])), 7) == "1 1 2 3 5 8 13"
  expect written(:root(polynomial([1, 1])), 5) == "1 1/2 -1/8 1/16 -5/128"
  expect written(:power(polynomial([0, 1, 1]), Integer.from_int(3)), 8) == "0 0 0 1 3 3 1 0"
  expect written(:negation(:shifted(polynomial([1, 2, 3]), Integer.from_int(-1))), 3) == "-2 -3 0"
}

test "a shift or an exponent may be too large for an Int" {
  huge = Integer.from_int(10).pow(20)
  expect written(:shifted(polynomial([1]), huge), 2) == "0 0"
  expect written(:power(polynomial([1, 1]), huge), 2) == "1 {huge}"
}

test "dividing and taking a root undo multiplying" (first: [i8; 4], second: [i8; 3]) {
  any_series = polynomial(first.map(term => Int(term)))
  unit = polynomial([1] + second.map(term => Int(term)))
  expect written(:quotient(:product(any_series, unit), unit), 9) == written(any_series, 9)
  expect written(:power(:root(unit), Integer.from_int(2)), 9) == written(unit, 9)
}

test "the lowest power is found only below the limit" {
  power = each(0..=9)
  series: Series = :shifted(polynomial([5, 1]), Integer.from_int(power))
  expect series.lowest_power(each(Integer.from_int(power), Integer.from_int(-1))) is none
  expect series.lowest_power(each(Integer.from_int(power + 1), Integer.from_int(2).pow(70)))
    == power
}
