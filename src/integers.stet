// Powers, factorials and binomial coefficients of integers of any size.
part proofs/integers

import big { Integer }
import ./ratios

// No memory could hold a product of more factors than this allows.
fn factor_count(count: Integer) -> Size {
  claim result == count.value()

  if count.to_int() is some(small) and Size.of(small) is some(size) { return size }
  panic("a formula's value is too large to work out")
}

pub fn power(base: Integer, exponent: Integer) -> Integer {
  require not exponent.negative
  claim result.value() == big.power(base.value(), exponent.value())

  // These bases stay small, however large the exponent is.
  if not exponent.is_zero() and base.to_int() is some(small) and -1 <= small <= 1 {
    proof small_power(small, exponent.value())
    return if exponent.magnitude.is_odd() { base } else { base.abs() }
  }

  base.pow(factor_count(exponent))
}

pub fn factorial(number: Integer) -> Integer? {
  claim (result is none) == (number.value() < 0)
  claim if result is some(product) { product.value() == ratios.factorial(number.value()) }

  proof flag_gives_sign(number)
  if number.negative { none } else { falling_product(number, number) }
}

// Multiplies `top`, `top - 1` and so on, for `count` factors.
fn falling_product(top: Integer, count: Integer) -> Integer {
  proved require count.value() <= top.value()
  claim result.value() * ratios.factorial(top.value() - count.value())
    == ratios.factorial(top.value())

  var product = Integer.from_int(1)
  for done in 0..factor_count(count) {
    invariant product.value() * ratios.factorial(top.value() - done)
      == ratios.factorial(top.value())

    product = product.mul(top.sub_int(done))
  }

  product
}

pub fn binomial(total: Integer, chosen: Integer) -> Integer {
  claim ratios.whole(result.value()) == ratios.binomial(total.value(), chosen.value())

  others = total.sub(chosen)
  proof flag_gives_sign(chosen)
  proof flag_gives_sign(others)
  if chosen.negative or others.negative { return Integer.from_int(0) }
  fewer = if chosen.compare(others) <= 0 { chosen } else { others }
  ways = exact_quotient(falling_product(total, fewer), falling_product(fewer, fewer))
    else panic("j! divides any product of j consecutive numbers")

  proof ratios.of_whole(
    ratios.factorial(total.value()),
    ratios.factorial(chosen.value()) * ratios.factorial(others.value()),
    ways.value(),
  )

  ways
}

// Returns none if there's a remainder, or the divisor is zero.
pub fn exact_quotient(dividend: Integer, divisor: Integer) -> Integer? {
  claim if result is some(quotient) {
    divisor.value() != 0 and quotient.value() * divisor.value() == dividend.value()
  }

  claim if result is none and divisor.value() > 0 { dividend.value() % divisor.value() != 0 }

  division = try dividend.div_rem_truncated(divisor)
  if division.remainder.is_zero() { division.quotient } else { none }
}
