// Powers, factorials and binomial coefficients of integers of any size.
import big { Integer }

// No memory could hold a product of more factors than this allows.
fn factor_count(count: Integer) -> Size {
  if count.to_int() is some(small) and Size.of(small) is some(size) { return size }
  panic("a formula's value is too large to work out")
}

pub fn power(base: Integer, exponent: Integer) -> Integer {
  require not exponent.negative

  // These bases stay small, however large the exponent is.
  if not exponent.is_zero() and base.to_int() is some(small) and -1 <= small <= 1 {
    return if exponent.magnitude.is_odd() { base } else { base.abs() }
  }

  base.pow(factor_count(exponent))
}

pub fn factorial(whole: Integer) -> Integer? {
  if whole.negative { none } else { falling_product(whole, whole) }
}

// Multiplies `top`, `top - 1` and so on, for `count` factors.
fn falling_product(top: Integer, count: Integer) -> Integer {
  var product = Integer.from_int(1)
  for done in 0..factor_count(count) { product = product.mul(top.sub_int(done)) }
  product
}

pub fn binomial(total: Integer, chosen: Integer) -> Integer {
  others = total.sub(chosen)
  if chosen.negative or others.negative { return Integer.from_int(0) }
  fewer = if chosen.compare(others) <= 0 { chosen } else { others }
  division = falling_product(total, fewer).div_rem_truncated(falling_product(fewer, fewer))
    else panic("a factorial isn't zero")

  division.quotient
}
