// Works out an expression's exact value.
part proofs/evaluation

import big { Integer }
import ./counts { Cell }
import ./expressions { Expression, Operator, Undefined }
import ./fractions { Fraction }
import ./integers
import ./meanings {
  Subject, combined, earlier_count, is_reason, is_reason_for_a_term, meaning, summed,
}
import ./tables { Breakdown }

// These are the true counts at just the lengths before the subject's.
pub spec fn leads_up_to(earlier: [Breakdown], subject: Subject) -> Bool {
  opaque

  earlier.size == subject.length and tables.is_true_table(earlier, subject.set, subject.by)
}

pub spec fn values_of(letters: [Integer]) -> [Int] { letters.map(letter => letter.value()) }

// Fails if the value is undefined. `earlier` has just the lengths that `a` may be given.
pub fn evaluate(expression: Expression, letters: [Integer], earlier: [Breakdown]) -> Fraction {
  claim every subject: Subject {
    if leads_up_to(earlier, subject) {
      meaning(expression, values_of(letters), subject)
        == if succeeds { result.value() } else { none }
    }
  }

  // The reason that it gives is true of the expression.
  claim every subject: Subject {
    if leads_up_to(earlier, subject) and fails why {
      is_reason(why, expression, values_of(letters), subject)
    }
  }

  match expression {
    :number(number) => Fraction.from_integer(number)
    :letter(position) => Fraction.from_integer(letters[position])
    :negation(operand) => evaluate(operand, letters, earlier).neg()
    :binary(operator, left, right) =>
      apply(operator, evaluate(left, letters, earlier), evaluate(right, letters, earlier))
    :factorial(operand) => {
      number = as_integer(evaluate(operand, letters, earlier))
      Fraction.from_integer(integers.factorial(number) else fail Undefined.negative_factorial)
    }
    :root(_) => panic("only a generating function is read with sqrt, and not in an exponent")
    :sum(from, to, term) => {
      first = as_integer(evaluate(from, letters, earlier))
      add_up(term, first, as_integer(evaluate(to, letters, earlier)), letters, earlier)
    }
    :count(length, column) => {
      integer_length = as_integer(evaluate(length, letters, earlier))
      look_up(earlier, integer_length, as_integer(evaluate(column, letters, earlier)))
    }
  }
}

fn as_integer(number: Fraction) -> Integer {
  number.to_integer() else fail Undefined.not_an_integer
}

fn apply(operator: Operator, left: Fraction, right: Fraction) -> Fraction {
  claim combined(operator, left.value(), right.value())
    == if succeeds { result.value() } else { none }

  match operator {
    :plus => left.add(right)
    :minus => left.sub(right)
    :times => left.mul(right)
    :over => left.div(right) else fail Undefined.zero_divisor
    :power => left.pow(as_integer(right)) else fail Undefined.zero_divisor
    :binomial => Fraction.from_integer(integers.binomial(as_integer(left), as_integer(right)))
  }
}

fn add_up(
  term: Expression,
  first: Integer,
  last: Integer,
  letters: [Integer],
  earlier: [Breakdown],
) -> Fraction {
  claim every subject: Subject {
    if leads_up_to(earlier, subject) {
      summed(term, first.value(), last.value(), values_of(letters), subject)
        == if succeeds { result.value() } else { none }
    }
  }

  claim every subject: Subject {
    if leads_up_to(earlier, subject) and fails why {
      is_reason_for_a_term(why, term, first.value(), last.value(), values_of(letters), subject)
    }
  }

  var total = Fraction.from_int(0), next = copy first
  while next.compare(last) <= 0 {
    invariant every subject: Subject {
      if leads_up_to(earlier, subject) {
        summed(term, first.value(), next.value() - 1, values_of(letters), subject) == total.value()
      }
    }

    proof failing_term_fails_the_sum(term, first, next, last, letters)
    total = total.add(evaluate(term, letters + [copy next], earlier))
    next = next.add_int(1)
  }

  total
}

fn look_up(earlier: [Breakdown], length: Integer, column: Integer) -> Fraction {
  claim every subject: Subject {
    if leads_up_to(earlier, subject) {
      earlier_count(subject, length.value(), column.value())
        == if succeeds { result.value() } else { none }
    }
  }

  small_length = length.to_int() else fail Undefined.length_out_of_range
  breakdown = earlier.get(small_length) else fail Undefined.length_out_of_range
  if column.to_int() is some(small) and Size.of(small) is some(position) {
    Fraction.from_int(breakdown.count(Cell { column: position }))
  } else {
    Fraction.from_int(0)  // No permutation has a negative statistic, or one so large.
  }
}
