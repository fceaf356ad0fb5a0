part of fractions

pub proof fn zero_adds_nothing(total: Fraction, left: Fraction, right: Fraction) {
  require left.value() == whole(0) or right.value() == whole(0)
  claim total.value().plus(left.value().times(right.value())) == total.value()

  ratios.of_whole(0, left.value().bottom * right.value().bottom, 0)
  ratios.of_whole(0, 1, 0)
  ratios.of_sum(total.numerator.value(), total.denominator.value(), 0, 1)
}
