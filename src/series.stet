// Power series in x, whose exact coefficients can be worked out as far as they're needed.
import big { Integer }
import ./expansions { added, crossed, divided, expansion, multiplied, raised, rooted }
import ./fractions { Fraction }
import ./ratios { Ratio, whole }

// A series is kept as its construction, so it has no precision to run out of.
pub type Series =
  | constant(Fraction)
  | shifted(Series, places: Integer)  // times x^places, without any negative powers
  | negation(Series)
  | sum(Series, Series)
  | product(Series, Series)
  | power(Series, exponent: Integer)   // The exponent is positive.
  | quotient(Series, divisor: Series)  // The divisor's constant term isn't zero.
  | root(Series)                       // The constant term is 1, as the root's is.

spec fn values(terms: [Fraction]) -> [Ratio] { terms.map(term => term.value()) }

// The first `count` coefficients, from the constant term.
pub fn Series.coefficients(self, count: Size) -> List<Fraction> {
  // Each is exact, and is the same however many are asked for.
  claim result.size == count
  claim every power in 0..count { result[power].value() == expansions.coefficient(self, power) }
  claim values(result) == expansion(self, count)

  proof expansions.has_every_coefficient(self, count)
  if count == 0 { return [] }
  match self {
    :constant(value) => [copy value] + zeros(count - 1)
    :shifted(inner, places) => {
      if places.compare(Integer.from_int(count)) >= 0 { return zeros(count) }
      shift = places.to_int() else panic("no series has that many terms to drop")
      terms = inner.coefficients(count - shift)
      if shift >= 0 { zeros(shift) + terms } else { copy terms[-shift..] }
    }
    :negation(inner) => inner.coefficients(count).map(term => term.neg())
    :sum(left, right) => add(left.coefficients(count), right.coefficients(count))
    :product(left, right) => multiply(left.coefficients(count), right.coefficients(count))
    :power(base, exponent) => raise(base.coefficients(count), exponent)
    :quotient(left, right) => divide(left.coefficients(count), right.coefficients(count))
    :root(inner) => square_root(inner.coefficients(count))
  }
}

// The lowest power that has a nonzero term, if there's one below `limit`.
pub fn Series.lowest_power(self, limit: Integer) -> Size? {
  var count: Size = 0
  while limit.compare(Integer.from_int(count)) > 0 {
    count = 2 * count + 1
    if limit.to_int() is some(small) { count = min(count, small) }
    if @coefficients(count).find_where(term => not term.is_zero()) is some(power) { return power }
  }

  none
}

fn zeros(count: Size) -> List<Fraction> {
  claim result.size == count and every term in result { term.value() == whole(0) }

  List.filled(count, Fraction.from_int(0))
}

fn add(left: [Fraction], right: [Fraction]) -> List<Fraction> {
  proved require left.size == right.size
  claim values(result) == added(values(left), values(right))

  List.filled_by(left.size, i => left[i].add(right[i]))
}

// Multiplies the first of `left` by the last of `right`, and so on, and adds up the products.
fn cross(left: [Fraction], right: [Fraction]) -> Fraction {
  proved require left.size == right.size
  claim result.value() == crossed(values(left), values(right))

  var total = Fraction.from_int(0)
  for i, factor in left {
    invariant total.value() == crossed(values(left)[..i], values(right)[right.size - i..])

    other = right[right.size - 1 - i]
    prove if factor.value() == whole(0) or other.value() == whole(0) {
      total.value().plus(factor.value().times(other.value())) == total.value()
    } by {
      fractions.zero_adds_nothing(total, factor, other)
    }

    if not factor.is_zero() and not other.is_zero() { total = total.add(factor.mul(other)) }
  }

  total
}

fn multiply(left: [Fraction], right: [Fraction]) -> List<Fraction> {
  proved require left.size == right.size
  claim values(result) == multiplied(values(left), values(right))

  List.filled_by(left.size, i => cross(left[..i + 1], right[..i + 1]))
}

fn raise(base: [Fraction], exponent: Integer) -> List<Fraction> {
  claim values(result) == raised(values(base), exponent.value())

  if exponent.compare(Integer.from_int(1)) <= 0 { return copy base }
  half = raise(base, exponent.shr(1))
  square = multiply(half, half)
  if exponent.magnitude.is_odd() { multiply(square, base) } else { square }
}

// Each term is the one that makes the quotient times the divisor match the dividend there.
fn divide(dividend: [Fraction], divisor: [Fraction]) -> List<Fraction> {
  proved require dividend.size == divisor.size
  claim values(result) == divided(values(dividend), values(divisor))

  var quotient = List<Fraction>()
  for i, term in dividend {
    invariant quotient.size == i
      and values(quotient) == divided(values(dividend)[..i], values(divisor))

    prove values(divisor[1..i + 1]) == values(divisor)[1..i + 1]
    missing = term.sub(cross(quotient, divisor[1..i + 1]))
    quotient.push(missing.div(divisor[0]) else panic("a divisor's constant term isn't zero"))
  }

  quotient
}

// Each term after the first is the one that makes the root's square match there.
fn square_root(square: [Fraction]) -> List<Fraction> {
  proved require square.size > 0
  claim values(result) == rooted(values(square))

  var root: List<Fraction> = [Fraction.from_int(1)]
  for i in 1..square.size {
    invariant root.size == i and values(root) == rooted(values(square)[..i])

    prove values(root[1..]) == values(root)[1..]
    missing = square[i].sub(cross(root[1..], root[1..]))
    root.push(missing.div(Fraction.from_int(2)) else panic("2 isn't zero"))
  }

  root
}
