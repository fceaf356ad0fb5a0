// The first terms of each operation's result depend only on the first terms of its operands.
part of expansions

proof fn product_starts_alike(left: [Ratio], right: [Ratio], size: Int) {
  require 0 <= size <= left.size, left.size == right.size
  claim multiplied(left, right)[..size] == multiplied(left[..size], right[..size])
}

proof fn power_starts_alike(base: [Ratio], exponent: Int, size: Int) {
  require 0 <= size <= base.size
  claim raised(base, exponent)[..size] == raised(base[..size], exponent)
  decreases max(exponent, 0)

  if exponent > 1 {
    half = raised(base, exponent / 2)
    power_starts_alike(base, exponent / 2, size)
    product_starts_alike(half, half, size)
  }
}

proof fn quotient_starts_alike(dividend: [Ratio], divisor: [Ratio], size: Int) {
  require 0 <= size <= dividend.size <= divisor.size
  claim divided(dividend, divisor)[..size] == divided(dividend[..size], divisor)
  decreases dividend.size

  if size < dividend.size {
    quotient_starts_alike(dividend[..dividend.size - 1], divisor, size)
  }
}

proof fn quotient_ignores_later_terms(dividend: [Ratio], divisor: [Ratio], size: Int) {
  require dividend.size <= size <= divisor.size
  claim divided(dividend, divisor) == divided(dividend, divisor[..size])
  decreases dividend.size

  if dividend.size > 0 {
    quotient_ignores_later_terms(dividend[..dividend.size - 1], divisor, size)
  }
}

proof fn root_starts_alike(square: [Ratio], size: Int) {
  require 0 <= size <= square.size
  claim rooted(square)[..size] == rooted(square[..size])
  decreases square.size

  if size < square.size { root_starts_alike(square[..square.size - 1], size) }
}

proof fn expansion_starts_alike(series: Series, count: Int, size: Int) {
  require size <= count
  claim expansion(series, count)[..max(size, 0)] == expansion(series, size)

  if size > 0 {
    match series {
      :constant(_) => {}
      :shifted(inner, places) =>
        expansion_starts_alike(inner, count - places.value(), size - places.value())
      :negation(inner) => expansion_starts_alike(inner, count, size)
      :sum(left, right) => {
        expansion_starts_alike(left, count, size)
        expansion_starts_alike(right, count, size)
      }
      :product(left, right) => {
        expansion_starts_alike(left, count, size)
        expansion_starts_alike(right, count, size)
      }
      :power(base, exponent) => {
        expansion_starts_alike(base, count, size)
        power_starts_alike(expansion(base, count), exponent.value(), size)
      }
      :quotient(left, right) => {
        expansion_starts_alike(left, count, size)
        expansion_starts_alike(right, count, size)
        quotient_starts_alike(expansion(left, count), expansion(right, count), size)
        quotient_ignores_later_terms(expansion(left, size), expansion(right, count), size)
      }
      :root(inner) => {
        expansion_starts_alike(inner, count, size)
        root_starts_alike(expansion(inner, count), size)
      }
    }
  }
}
