fn over(numerator: Int, denominator: Int) -> Fraction {
  Fraction.from_int(numerator).div(Fraction.from_int(denominator)) else panic("a denominator")
}

// Writes a fraction in lowest terms, with small numbers alone.
fn written(numerator: Int, denominator: Int) -> Text? {
  if denominator == 0 { return none }
  common = numerator.gcd(denominator) * denominator.sign()
  if denominator == common { return "{numerator / common}" }
  "{numerator / common}/{denominator / common}"
}

test "arithmetic is as at school, and in lowest terms" {
  for a in -6..=6 {
    for c in -6..=6 {
      for (b, d) in [(1, 1), (1, -2), (4, 6), (-3, 5), (6, 6)] {
        (left, right) = (over(a, b), over(c, d))
        expect "{left.add(right)}" == written(a * d + c * b, b * d)
        expect "{left.sub(right)}" == written(a * d - c * b, b * d)
        expect "{left.mul(right)}" == written(a * c, b * d)
        expect left.div(right).map(quotient => "{quotient}") == written(a * d, b * c)
      }
    }
  }
}

test "a negative power is the reciprocal's" {
  (top, exponent) = (each(-4..=4), each(0..=3))
  expect over(top, 6).pow(Integer.from_int(exponent)).map(power => "{power}")
    == written(top.pow(exponent), 6.pow(exponent))
  expect over(top, 6).pow(Integer.from_int(-exponent)).map(power => "{power}")
    == written(6.pow(exponent), top.pow(exponent))
}

expect over(-6, 3).to_integer() == Integer.from_int(-2)
expect over(7, 2).to_integer() is none
