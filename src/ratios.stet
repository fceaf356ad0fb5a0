// The rational numbers that the claims about formulas are stated in. None of it is compiled.
part proofs/ratios

import big

// Each one comes from `ratio`, so equal numbers are `==`.
pub spec data Ratio { top: Int, bottom: Int }

// top/bottom. A reader needn't trust this recursion, which is Euclid's algorithm, since its claim
// and `has_one_form` say what it gives.
pub spec fn ratio(top: Int, bottom: Int) -> Ratio {
  opaque

  claim result.bottom > 0
  claim if bottom > 0 { result.top * bottom == top * result.bottom }
  decreases max(bottom, 0)

  if bottom <= 0 { return Ratio { top: 0, bottom: 1 } }
  (quotient, rest) = (top.floor_div(bottom), top.floor_mod(bottom))
  if rest == 0 { return Ratio { top: quotient, bottom: 1 } }
  flipped = ratio(bottom, rest)
  Ratio { top: quotient * flipped.top + flipped.bottom, bottom: flipped.top }
}

pub proof fn has_one_form(a: Int, b: Int, c: Int, d: Int) {
  require b > 0, d > 0, a * d == c * b
  claim ratio(a, b) == ratio(c, d)
  decreases b

  if a.floor_mod(b) != 0 { has_one_form(b, a.floor_mod(b), d, c.floor_mod(d)) }
}

// An integer as a Ratio.
pub spec fn whole(number: Int) -> Ratio { Ratio { top: number, bottom: 1 } }

pub spec fn Ratio.to_whole(self) -> Int? {
  if @bottom == 1 { @top } else { none }
}

pub spec fn Ratio.negated(self) -> Ratio {
  opaque

  ratio(-@top, @bottom)
}

pub spec fn Ratio.plus(self, other: Ratio) -> Ratio {
  opaque

  ratio(@top * other.bottom + other.top * @bottom, @bottom * other.bottom)
}

pub spec fn Ratio.minus(self, other: Ratio) -> Ratio { @plus(other.negated()) }

pub spec fn Ratio.times(self, other: Ratio) -> Ratio {
  opaque

  ratio(@top * other.top, @bottom * other.bottom)
}

pub spec fn Ratio.inverted(self) -> Ratio? {
  opaque

  if @top > 0 { ratio(@bottom, @top) } else if @top < 0 { ratio(-@bottom, -@top) } else { none }
}

pub spec fn Ratio.over(self, divisor: Ratio) -> Ratio? { @times(try divisor.inverted()) }

pub spec fn Ratio.to_the(self, exponent: Int) -> Ratio? {
  opaque

  base = if exponent < 0 { try @inverted() } else { self }
  ratio(big.power(base.top, exponent.abs()), big.power(base.bottom, exponent.abs()))
}

pub spec fn factorial(number: Int) -> Int {
  claim result > 0

  if number <= 0 { 1 } else { number * factorial(number - 1) }
}

pub spec fn binomial(total: Int, chosen: Int) -> Ratio {
  opaque

  if not (0 <= chosen <= total) { return whole(0) }
  ratio(factorial(total), factorial(chosen) * factorial(total - chosen))
}
