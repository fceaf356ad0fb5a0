// The coefficients of a series, by the usual recurrences in rational numbers. None of it is
// compiled.
part proofs/expansions

import ./ratios { Ratio, whole }
import ./series { Series }

// It depends on nothing but the series and the power of x.
pub spec fn coefficient(series: Series, power: Int) -> Ratio {
  opaque

  expansion(series, power + 1).get(power) else whole(0)
}

pub spec fn expansion(series: Series, count: Int) -> [Ratio] {
  claim result.size == max(count, 0)

  if count <= 0 { return [] }
  match series {
    :constant(value) => range_list(0, count).map(i => if i == 0 { value.value() } else { whole(0) })
    :shifted(inner, places) =>
      shifted(expansion(inner, count - places.value()), places.value(), count)
    :negation(inner) => expansion(inner, count).map(term => term.negated())
    :sum(left, right) => added(expansion(left, count), expansion(right, count))
    :product(left, right) => multiplied(expansion(left, count), expansion(right, count))
    :power(base, exponent) => raised(expansion(base, count), exponent.value())
    :quotient(left, right) => divided(expansion(left, count), expansion(right, count))
    :root(inner) => rooted(expansion(inner, count))
  }
}

pub spec fn shifted(terms: [Ratio], places: Int, count: Int) -> [Ratio] {
  claim result.size == max(count, 0)

  range_list(0, count).map(i => terms.get(i - places) else whole(0))
}

pub spec fn added(left: [Ratio], right: [Ratio]) -> [Ratio] {
  require left.size == right.size
  claim result.size == left.size

  range_list(0, left.size).map(i => left[i].plus(right[i]))
}

// The last of `left` times the first of `right`, plus the same for the rest of both.
pub spec fn crossed(left: [Ratio], right: [Ratio]) -> Ratio {
  opaque

  if left.size == 0 or right.size == 0 { return whole(0) }
  crossed(left[..left.size - 1], right[1..]).plus(left[left.size - 1].times(right[0]))
}

pub spec fn multiplied(left: [Ratio], right: [Ratio]) -> [Ratio] {
  require left.size == right.size
  claim result.size == left.size

  range_list(0, left.size).map(i => crossed(left[..i + 1], right[..i + 1]))
}

pub spec fn raised(base: [Ratio], exponent: Int) -> [Ratio] {
  claim result.size == base.size

  if exponent <= 1 { return base }
  half = raised(base, exponent / 2)
  if exponent % 2 == 1 { multiplied(multiplied(half, half), base) } else { multiplied(half, half) }
}

pub spec fn divided(dividend: [Ratio], divisor: [Ratio]) -> [Ratio] {
  require dividend.size <= divisor.size
  claim result.size == dividend.size

  last = dividend.last() else return []
  before = divided(dividend[..dividend.size - 1], divisor)
  missing = last.minus(crossed(before, divisor[1..dividend.size]))
  before + [missing.over(divisor[0]) else whole(0)]
}

pub spec fn rooted(square: [Ratio]) -> [Ratio] {
  claim result.size == square.size

  last = square.last() else return []
  if square.size == 1 { return [whole(1)] }
  before = rooted(square[..square.size - 1])
  missing = last.minus(crossed(before[1..], before[1..]))
  before + [missing.over(whole(2)) else whole(0)]
}

// Expanding a series further never changes a coefficient.
pub proof fn has_every_coefficient(series: Series, count: Int) {
  claim every power in 0..count {
    expansion(series, count)[power] == coefficient(series, power)
  }

  prove every power in 0..count {
    expansion(series, count)[power] == coefficient(series, power)
  } by {
    expansion_starts_alike(series, count, power + 1)
  }
}
