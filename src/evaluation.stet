// Works out an expression's exact value.
import big { Integer }
import ./counts { Cell }
import ./expressions { Expression, Operator }
import ./fractions { Fraction, value_or_none }
import ./integers
import ./meanings { Subject, as_whole, combined, earlier_count, meaning, summed }
import ./tables { Breakdown }

// These are the true counts at just the lengths before the subject's.
pub spec fn leads_up_to(earlier: [Breakdown], subject: Subject) -> Bool {
  opaque

  earlier.size == subject.length and tables.is_true_table(earlier, subject.set, subject.by)
}

pub spec fn values_of(letters: [Integer]) -> [Int] { letters.map(letter => letter.value()) }

// Returns none if the value is undefined. `earlier` has just the lengths that `a` may be given.
pub fn evaluate(expression: Expression, letters: [Integer], earlier: [Breakdown]) -> Fraction? {
  claim every subject: Subject {
    if leads_up_to(earlier, subject) {
      value_or_none(result) == meaning(expression, values_of(letters), subject)
    }
  }

  match expression {
    :number(number) => Fraction.from_integer(number)
    :letter(position) => Fraction.from_integer(letters[position])
    :negation(operand) => (try evaluate(operand, letters, earlier)).neg()
    :binary(operator, left, right) =>
      apply(operator, try evaluate(left, letters, earlier), try evaluate(right, letters, earlier))
    :factorial(operand) =>
      Fraction.from_integer(try integers.factorial(try evaluate_whole(operand, letters, earlier)))
    :root(_) => panic("only a generating function is read with sqrt, and not in an exponent")
    :sum(from, to, term) => {
      first = try evaluate_whole(from, letters, earlier)
      add_up(term, first, try evaluate_whole(to, letters, earlier), letters, earlier)
    }
    :count(length, column) => {
      whole_length = try evaluate_whole(length, letters, earlier)
      look_up(earlier, whole_length, try evaluate_whole(column, letters, earlier))
    }
  }
}

fn evaluate_whole(expression: Expression, letters: [Integer], earlier: [Breakdown]) -> Integer? {
  claim every subject: Subject {
    if leads_up_to(earlier, subject) {
      result?.value() == as_whole(meaning(expression, values_of(letters), subject))
    }
  }

  (try evaluate(expression, letters, earlier)).to_integer()
}

fn apply(operator: Operator, left: Fraction, right: Fraction) -> Fraction? {
  claim value_or_none(result) == combined(operator, left.value(), right.value())

  match operator {
    :plus => left.add(right)
    :minus => left.sub(right)
    :times => left.mul(right)
    :over => left.div(right)
    :power => left.pow(try right.to_integer())
    :binomial =>
      Fraction.from_integer(integers.binomial(try left.to_integer(), try right.to_integer()))
  }
}

fn add_up(
  term: Expression,
  first: Integer,
  last: Integer,
  letters: [Integer],
  earlier: [Breakdown],
) -> Fraction? {
  claim every subject: Subject {
    if leads_up_to(earlier, subject) {
      value_or_none(result)
        == summed(term, first.value(), last.value(), values_of(letters), subject)
    }
  }

  var total = Fraction.from_int(0), next = copy first
  while next.compare(last) <= 0 {
    invariant first.value() <= next.value() <= max(first.value(), last.value() + 1)
    invariant every subject: Subject {
      if leads_up_to(earlier, subject) {
        summed(term, first.value(), next.value() - 1, values_of(letters), subject) == total.value()
      }
    }

    prove values_of(letters + [next]) == values_of(letters) + [next.value()]
    prove every subject: Subject {
      if meaning(term, values_of(letters) + [next.value()], subject) is none {
        summed(term, first.value(), last.value(), values_of(letters), subject) is none
      }
    } by {
      spoils_the_sum(term, first.value(), next.value(), last.value(), values_of(letters), subject)
    }

    total = total.add(try evaluate(term, letters + [copy next], earlier))
    next = next.add_int(1)
  }

  total
}

proof fn spoils_the_sum(
  term: Expression,
  first: Int,
  at: Int,
  last: Int,
  letters: [Int],
  subject: Subject,
) {
  require first <= at <= last, meaning(term, letters + [at], subject) is none
  claim summed(term, first, last, letters, subject) is none
  decreases last - at

  if at < last { spoils_the_sum(term, first, at, last - 1, letters, subject) }
}

fn look_up(earlier: [Breakdown], length: Integer, column: Integer) -> Fraction? {
  claim every subject: Subject {
    if leads_up_to(earlier, subject) {
      value_or_none(result) == earlier_count(subject, length.value(), column.value())
    }
  }

  breakdown = try earlier.get(try length.to_int())
  if column.to_int() is some(small) and Size.of(small) is some(position) {
    Fraction.from_int(breakdown.count(Cell { column: position }))
  } else {
    Fraction.from_int(0)  // No permutation has a negative statistic, or one so large.
  }
}
