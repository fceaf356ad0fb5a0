// Turns a generating function into a power series, or refuses it. Nothing here knows `-n`.
import big { Integer }
import ./evaluation
import ./expressions { Expression }
import ./fractions { Fraction }
import ./series { Series }

// A divisor with no nonzero term through this power of x is taken for zero.
const divisor_limit = 100

pub data BadFunction { reason: Text }

// x^shift times a power series, so it may have negative powers. The series may start with zeros,
// since terms cancel.
data Laurent { shift: Integer, series: Series }

pub fn to_series(function: Expression) -> Series {
  to_laurent(function).to_power_series()
    else fail BadFunction { reason: "the generating function has negative powers of x" }
}

fn to_laurent(part: Expression) -> Laurent {
  match part {
    :number(number) => unshifted(:constant(Fraction.from_integer(number)))
    :letter(_) => Laurent { ..one(), shift: Integer.from_int(1) }
    :negation(operand) => to_laurent(operand).neg()
    :binary(:plus, left, right) => to_laurent(left).add(to_laurent(right))
    :binary(:minus, left, right) => to_laurent(left).add(to_laurent(right).neg())
    :binary(:times, left, right) => to_laurent(left).mul(to_laurent(right))
    :binary(:over, left, right) => to_laurent(left).div(to_laurent(right))
    :binary(:power, base, exponent) => to_laurent(base).pow(to_exponent(exponent))
    :root(operand) => to_laurent(operand).sqrt()
    :binary(:binomial, _, _) | :factorial(_) | :sum(_, _, _) | :count(_, _) =>
      panic("only a formula is read with these")
  }
}

fn to_exponent(exponent: Expression) -> Integer {
  refusal = BadFunction { reason: "an exponent is undefined, or isn't an integer" }
  value = evaluation.evaluate(exponent, [], []) catch _ { fail refusal }
  value.to_integer() else fail refusal
}

fn unshifted(take series: Series) -> Laurent { Laurent { shift: Integer.from_int(0), series } }

fn one() -> Laurent { unshifted(:constant(Fraction.from_int(1))) }

// The lowest power of x with a nonzero term, if there's one through x^last.
fn Laurent.lowest_power(self, last: Int) -> Integer? {
  @shift.add_int(try @series.lowest_power(Integer.from_int(last + 1).sub(@shift)))
}

// The terms from x^first on, divided by x^first. There mustn't be any lower ones.
fn Laurent.terms_from(take self, first: Integer) -> Series {
  if @shift == first { @series } else { :shifted(@series, @shift.sub(first)) }
}

fn Laurent.to_power_series(take self) -> Series? {
  if @lowest_power(-1) is none { @terms_from(Integer.from_int(0)) } else { none }
}

fn Laurent.neg(take self) -> Laurent { Laurent { shift: @shift, series: :negation(@series) } }

fn Laurent.add(take self, take other: Laurent) -> Laurent {
  shift: Integer = if @shift.compare(other.shift) <= 0 { copy @shift } else { copy other.shift }
  Laurent { series: :sum(@terms_from(shift), other.terms_from(shift)), shift }
}

fn Laurent.mul(take self, take other: Laurent) -> Laurent {
  Laurent { shift: @shift.add(other.shift), series: :product(@series, other.series) }
}

fn Laurent.div(take self, take divisor: Laurent) -> Laurent {
  lowest = divisor.lowest_power(divisor_limit) else fail BadFunction {
    reason: "a divisor is zero, or has no nonzero term through x^{divisor_limit}",
  }

  Laurent { shift: @shift.sub(lowest), series: :quotient(@series, divisor.terms_from(lowest)) }
}

fn Laurent.pow(take self, exponent: Integer) -> Laurent {
  if exponent.is_zero() { return one() }
  if exponent.negative { return one().div(self).pow(exponent.neg()) }

  // Negative powers that have canceled are dropped, or the exponent would multiply their number.
  shift = if @shift.negative { @lowest_power(-1) else Integer.from_int(0) } else { copy @shift }
  Laurent { shift: shift.mul(exponent), series: :power(@terms_from(shift), exponent) }
}

fn Laurent.sqrt(take self) -> Laurent {
  if @to_power_series() is some(square) and square.coefficients(1) == [Fraction.from_int(1)] {
    return unshifted(:root(square))
  }

  fail BadFunction { reason: "what's under sqrt must be a power series with constant term 1" }
}
