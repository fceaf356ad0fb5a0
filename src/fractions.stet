// Exact arithmetic on fractions of any size.
import big { Integer }
import ./integers

// It's kept in lowest terms, with a positive denominator.
pub type Fraction { numerator: Integer, denominator: Integer }

pub Fraction is Shown {
  fn text(self) -> Text {
    if @denominator.to_int() == 1 { "{@numerator}" } else { "{@numerator}/{@denominator}" }
  }
}

pub fn Fraction.from_integer(take whole: Integer) -> Fraction {
  Fraction { numerator: whole, denominator: Integer.from_int(1) }
}

pub fn Fraction.from_int(whole: Int) -> Fraction { Fraction.from_integer(Integer.from_int(whole)) }

fn reduced(take numerator: Integer, take denominator: Integer) -> Fraction {
  if denominator.to_int() == 1 { return Fraction { numerator, denominator } }
  common = numerator.magnitude.gcd(denominator.magnitude).to_integer()
  Fraction {
    numerator: exact_quotient(numerator, common) else panic("a gcd divides its numbers"),
    denominator: exact_quotient(denominator, common) else panic("a gcd divides its numbers"),
  }
}

fn exact_quotient(dividend: Integer, divisor: Integer) -> Integer? {
  division = try dividend.div_rem_truncated(divisor)
  if division.remainder.is_zero() { division.quotient } else { none }
}

pub fn Fraction.is_zero(self) -> Bool { @numerator.is_zero() }

pub fn Fraction.to_integer(self) -> Integer? { exact_quotient(@numerator, @denominator) }

pub fn Fraction.neg(self) -> Fraction {
  Fraction { numerator: @numerator.neg(), denominator: @denominator }
}

pub fn Fraction.add(self, other: Fraction) -> Fraction {
  reduced(
    @numerator.mul(other.denominator).add(other.numerator.mul(@denominator)),
    @denominator.mul(other.denominator),
  )
}

pub fn Fraction.sub(self, other: Fraction) -> Fraction { @add(other.neg()) }

pub fn Fraction.mul(self, other: Fraction) -> Fraction {
  reduced(@numerator.mul(other.numerator), @denominator.mul(other.denominator))
}

pub fn Fraction.div(self, divisor: Fraction) -> Fraction? { @mul(try divisor.reciprocal()) }

fn Fraction.reciprocal(self) -> Fraction? {
  if @is_zero() { return none }
  Fraction {
    numerator: if @numerator.negative { @denominator.neg() } else { @denominator },
    denominator: @numerator.abs(),
  }
}

// Zero has no negative powers, and 0^0 is 1.
pub fn Fraction.pow(self, exponent: Integer) -> Fraction? {
  if exponent.negative { return (try @reciprocal()).pow(exponent.neg()) }
  Fraction {
    numerator: integers.power(@numerator, exponent),
    denominator: integers.power(@denominator, exponent),
  }
}
