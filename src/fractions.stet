// Exact arithmetic on fractions of any size.
part proofs/fractions

import big { Integer }
import ./integers { exact_quotient }
import ./ratios { Ratio, ratio, whole }

// It's kept in lowest terms.
pub type Fraction { numerator: Integer, denominator: Integer }
  claim @denominator.value() > 0

pub spec fn Fraction.value(self) -> Ratio {
  opaque

  ratio(@numerator.value(), @denominator.value())
}

pub spec fn value_or_none(fraction: Fraction?) -> Ratio? { (try fraction).value() }

pub Fraction is Shown {
  fn text(self) -> Text {
    if @denominator.to_int() == 1 { "{@numerator}" } else { "{@numerator}/{@denominator}" }
  }
}

pub fn Fraction.from_integer(take number: Integer) -> Fraction {
  claim result.value() == whole((old number).value())

  proof ratios.of_whole(number.value(), 1, number.value())
  Fraction { numerator: number, denominator: Integer.from_int(1) }
}

pub fn Fraction.from_int(number: Int) -> Fraction {
  Fraction.from_integer(Integer.from_int(number))
}

fn reduced(take numerator: Integer, take denominator: Integer) -> Fraction {
  proved require denominator.value() > 0
  claim result.value() == ratio((old numerator).value(), (old denominator).value())

  if denominator.to_int() == 1 { return Fraction { numerator, denominator } }
  common = numerator.magnitude.gcd(denominator.magnitude).to_integer()
  top = exact_quotient(numerator, common) else panic("a gcd divides its numbers")
  bottom = exact_quotient(denominator, common) else panic("a gcd divides its numbers")
  proof ratios.has_one_form(top.value(), bottom.value(), numerator.value(), denominator.value())
  Fraction { numerator: top, denominator: bottom }
}

pub fn Fraction.is_zero(self) -> Bool {
  claim result == (@value() == whole(0))

  @numerator.is_zero()
}

pub fn Fraction.to_integer(self) -> Integer? {
  claim if result is some(number) {
    @value() == whole(number.value())
  } else {
    @value().to_whole() is none
  }

  proof ratios.of_whole(
    @numerator.value(),
    @denominator.value(),
    @numerator.value() / @denominator.value(),
  )
  exact_quotient(@numerator, @denominator)
}

pub fn Fraction.neg(self) -> Fraction {
  claim result.value() == @value().negated()

  proof ratios.of_negation(@numerator.value(), @denominator.value())
  Fraction { numerator: @numerator.neg(), denominator: @denominator }
}

pub fn Fraction.add(self, other: Fraction) -> Fraction {
  claim result.value() == @value().plus(other.value())

  proof ratios.of_sum(
    @numerator.value(),
    @denominator.value(),
    other.numerator.value(),
    other.denominator.value(),
  )
  reduced(
    @numerator.mul(other.denominator).add(other.numerator.mul(@denominator)),
    @denominator.mul(other.denominator),
  )
}

pub fn Fraction.sub(self, other: Fraction) -> Fraction { @add(other.neg()) }

pub fn Fraction.mul(self, other: Fraction) -> Fraction {
  claim result.value() == @value().times(other.value())

  proof ratios.of_product(
    @numerator.value(),
    @denominator.value(),
    other.numerator.value(),
    other.denominator.value(),
  )
  reduced(@numerator.mul(other.numerator), @denominator.mul(other.denominator))
}

pub fn Fraction.div(self, divisor: Fraction) -> Fraction? { @mul(try divisor.reciprocal()) }

fn Fraction.reciprocal(self) -> Fraction? {
  claim value_or_none(result) == @value().inverted()

  proof ratios.of_inverse(@numerator.value(), @denominator.value())
  if @is_zero() { return none }
  Fraction {
    numerator: if @numerator.negative { @denominator.neg() } else { @denominator },
    denominator: @numerator.abs(),
  }
}

// Zero has no negative powers, and 0^0 is 1.
pub fn Fraction.pow(self, exponent: Integer) -> Fraction? {
  claim value_or_none(result) == @value().to_the(exponent.value())

  if exponent.compare(Integer.from_int(0)) < 0 { return (try @reciprocal()).pow(exponent.neg()) }

  proof ratios.of_power(@numerator.value(), @denominator.value(), exponent.value())
  Fraction {
    numerator: integers.power(@numerator, exponent),
    denominator: integers.power(@denominator, exponent),
  }
}
