// Arithmetic gives the same ratio whichever form its operands are written in.
part of ratios

pub proof fn of_whole(top: Int, bottom: Int, number: Int) {
  require bottom > 0
  claim (ratio(top, bottom) == whole(number)) == (top == number * bottom)
}

pub proof fn of_negation(a: Int, b: Int) {
  require b > 0
  claim ratio(a, b).negated() == ratio(-a, b)

  has_one_form(-ratio(a, b).top, ratio(a, b).bottom, -a, b)
}

pub proof fn of_sum(a: Int, b: Int, c: Int, d: Int) {
  require b > 0, d > 0
  claim ratio(a, b).plus(ratio(c, d)) == ratio(a * d + c * b, b * d)

  (x, y) = (ratio(a, b), ratio(c, d))
  has_one_form(x.top * y.bottom + y.top * x.bottom, x.bottom * y.bottom, a * d + c * b, b * d)
}

pub proof fn of_product(a: Int, b: Int, c: Int, d: Int) {
  require b > 0, d > 0
  claim ratio(a, b).times(ratio(c, d)) == ratio(a * c, b * d)

  (x, y) = (ratio(a, b), ratio(c, d))
  has_one_form(x.top * y.top, x.bottom * y.bottom, a * c, b * d)
}

pub proof fn of_inverse(a: Int, b: Int) {
  require b > 0
  claim if a == 0 { ratio(a, b).inverted() is none }
  claim if a > 0 { ratio(a, b).inverted() == ratio(b, a) }
  claim if a < 0 { ratio(a, b).inverted() == ratio(-b, -a) }

  x = ratio(a, b)
  if a > 0 { has_one_form(x.bottom, x.top, b, a) }
  if a < 0 { has_one_form(-x.bottom, -x.top, -b, -a) }
}

proof fn power_of_product(a: Int, b: Int, exponent: Int) {
  claim big.power(a, exponent) * big.power(b, exponent) == big.power(a * b, exponent)
  decreases max(exponent, 0)

  if exponent > 0 { power_of_product(a, b, exponent - 1) }
}

pub proof fn of_power(a: Int, b: Int, exponent: Int) {
  require b > 0, exponent >= 0
  claim ratio(a, b).to_the(exponent) == ratio(big.power(a, exponent), big.power(b, exponent))

  x = ratio(a, b)
  power_of_product(x.top, b, exponent)
  power_of_product(a, x.bottom, exponent)
  has_one_form(
    big.power(x.top, exponent),
    big.power(x.bottom, exponent),
    big.power(a, exponent),
    big.power(b, exponent),
  )
}
