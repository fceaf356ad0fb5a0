part of integers

proof fn small_power(base: Int, exponent: Int) {
  require -1 <= base <= 1, exponent > 0
  claim big.power(base, exponent) == if exponent % 2 == 1 { base } else { base.abs() }
  decreases exponent

  if exponent > 1 { small_power(base, exponent - 1) }
}

proof fn flag_gives_sign(number: Integer) {
  claim number.negative == (number.value() < 0)

  number.magnitude.equals_by_value(big.Nat { limbs: [] })
}
