// Works out an expression's exact value.
import big { Integer }
import ./counts { Cell }
import ./expressions { Expression, Operator }
import ./fractions { Fraction }
import ./integers
import ./tables { Breakdown }

// Returns none if the value is undefined. `earlier` has just the lengths that `a` may be given.
pub fn evaluate(expression: Expression, letters: [Integer], earlier: [Breakdown]) -> Fraction? {
  match expression {
    :number(number) => Fraction.from_integer(number)
    :letter(position) => Fraction.from_integer(letters[position])
    :negation(operand) => (try evaluate(operand, letters, earlier)).neg()
    :binary(operator, left, right) =>
      apply(operator, try evaluate(left, letters, earlier), try evaluate(right, letters, earlier))
    :factorial(operand) =>
      Fraction.from_integer(try integers.factorial(try evaluate_whole(operand, letters, earlier)))
    :root(_) => panic("only a generating function is read with sqrt, and not in an exponent")
    :sum(from, to, term) => {
      first = try evaluate_whole(from, letters, earlier)
      add_up(term, first, try evaluate_whole(to, letters, earlier), letters, earlier)
    }
    :count(length, column) => {
      whole_length = try evaluate_whole(length, letters, earlier)
      look_up(earlier, whole_length, try evaluate_whole(column, letters, earlier))
    }
  }
}

fn evaluate_whole(expression: Expression, letters: [Integer], earlier: [Breakdown]) -> Integer? {
  (try evaluate(expression, letters, earlier)).to_integer()
}

fn apply(operator: Operator, left: Fraction, right: Fraction) -> Fraction? {
  match operator {
    :plus => left.add(right)
    :minus => left.sub(right)
    :times => left.mul(right)
    :over => left.div(right)
    :power => left.pow(try right.to_integer())
    :binomial =>
      Fraction.from_integer(integers.binomial(try left.to_integer(), try right.to_integer()))
  }
}

fn add_up(
  term: Expression,
  first: Integer,
  last: Integer,
  letters: [Integer],
  earlier: [Breakdown],
) -> Fraction? {
  var total = Fraction.from_int(0), next = copy first
  while next.compare(last) <= 0 {
    total = total.add(try evaluate(term, letters + [copy next], earlier))
    next = next.add_int(1)
  }

  total
}

fn look_up(earlier: [Breakdown], length: Integer, column: Integer) -> Fraction? {
  breakdown = try earlier.get(try length.to_int())
  if column.to_int() is some(small) and Size.of(small) is some(position) {
    Fraction.from_int(breakdown.count(Cell { column: position }))
  } else {
    Fraction.from_int(0)  // No permutation has a negative statistic, or one so large.
  }
}
