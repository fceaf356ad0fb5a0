// What a formula's expression means, in rational numbers and true counts. None of it is compiled,
// and it shares nothing with the code that works values out.
import ./counts { Cell, Place, Refinement, true_count }
import ./expressions { Expression, Operator, Undefined }
import ./patterns { PatternSet }
import ./ratios { Ratio, whole }

// The counts that `a` stands for, and the length that the formula is being applied at.
pub spec data Subject { set: PatternSet, by: Refinement, length: Int }

// It's none where the value is undefined.
pub spec fn meaning(expression: Expression, letters: [Int], subject: Subject) -> Ratio? {
  decreases (node_count(expression), 0)

  match expression {
    :number(number) => whole(number.value())
    :letter(position) => whole(try letters.get(position))
    :negation(operand) => (try meaning(operand, letters, subject)).negated()
    :binary(operator, left, right) =>
      combined(operator, try meaning(left, letters, subject), try meaning(right, letters, subject))
    :factorial(operand) => {
      number = try as_whole(meaning(operand, letters, subject))
      if number < 0 { none } else { whole(ratios.factorial(number)) }
    }
    :root(_) => none
    :sum(from, to, term) => {
      first = try as_whole(meaning(from, letters, subject))
      summed(term, first, try as_whole(meaning(to, letters, subject)), letters, subject)
    }
    :count(length, column) => {
      whole_length = try as_whole(meaning(length, letters, subject))
      earlier_count(subject, whole_length, try as_whole(meaning(column, letters, subject)))
    }
  }
}

pub spec fn as_whole(value: Ratio?) -> Int? { (try value).to_whole() }

pub spec fn combined(operator: Operator, left: Ratio, right: Ratio) -> Ratio? {
  opaque

  match operator {
    :plus => left.plus(right)
    :minus => left.minus(right)
    :times => left.times(right)
    :over => left.over(right)
    :power => left.to_the(try right.to_whole())
    :binomial => ratios.binomial(try left.to_whole(), try right.to_whole())
  }
}

pub spec fn summed(
  term: Expression,
  first: Int,
  last: Int,
  letters: [Int],
  subject: Subject,
) -> Ratio? {
  decreases (node_count(term), max(last + 1 - first, 0))

  if last < first { return whole(0) }
  before = try summed(term, first, last - 1, letters, subject)
  before.plus(try meaning(term, letters + [last], subject))
}

pub spec fn earlier_count(subject: Subject, length: Int, column: Int) -> Ratio? {
  opaque

  if not (0 <= length < subject.length) { return none }
  if not (0 <= column <= 1 << 56) { return whole(0) }  // These are all the columns that a Cell has.
  whole(true_count(subject.set.patterns, Place { length, by: subject.by, cell: Cell { column } }))
}

// Whether the reason is true of the expression, or of a part that its value depends on. Several
// reasons may be.
pub spec fn is_reason(
  why: Undefined,
  expression: Expression,
  letters: [Int],
  subject: Subject,
) -> Bool {
  decreases (node_count(expression), 0)

  is_own_reason(why, expression, letters, subject) or match expression {
    :number(_) | :letter(_) => false
    :negation(operand) | :factorial(operand) | :root(operand) =>
      is_reason(why, operand, letters, subject)
    :binary(_, left, right) | :count(left, right) =>
      is_reason(why, left, letters, subject) or is_reason(why, right, letters, subject)
    :sum(from, to, term) => is_reason(why, from, letters, subject)
      or is_reason(why, to, letters, subject)
      or (as_whole(meaning(from, letters, subject)) is some(first)
        and as_whole(meaning(to, letters, subject)) is some(last)
        and is_reason_for_a_term(why, term, first, last, letters, subject))
  }
}

pub spec fn is_reason_for_a_term(
  why: Undefined,
  term: Expression,
  first: Int,
  last: Int,
  letters: [Int],
  subject: Subject,
) -> Bool {
  decreases (node_count(term), max(last + 1 - first, 0))

  if last < first { return false }
  is_reason(why, term, letters + [last], subject)
    or is_reason_for_a_term(why, term, first, last - 1, letters, subject)
}

// Whether the reason is true of the expression's outermost operation.
spec fn is_own_reason(
  why: Undefined,
  expression: Expression,
  letters: [Int],
  subject: Subject,
) -> Bool {
  match (why, expression) {
    (:zero_divisor, :binary(:over, _, divisor)) => meaning(divisor, letters, subject) == whole(0)
    (:zero_divisor, :binary(:power, base, exponent)) => meaning(base, letters, subject) == whole(0)
      and is_negative(meaning(exponent, letters, subject))
    (:not_an_integer, :binary(:power, _, operand) | :factorial(operand)) =>
      is_fraction(meaning(operand, letters, subject))
    (
      :not_an_integer,
      :binary(:binomial, left, right) | :sum(left, right, _) | :count(left, right),
    ) => is_fraction(meaning(left, letters, subject))
      or is_fraction(meaning(right, letters, subject))
    (:negative_factorial, :factorial(operand)) => is_negative(meaning(operand, letters, subject))
    (:length_out_of_range, :count(length, _)) =>
      as_whole(meaning(length, letters, subject)) is some(m) and not (0 <= m < subject.length)
    else => false
  }
}

spec fn is_fraction(value: Ratio?) -> Bool { value is some(number) and number.to_whole() is none }

spec fn is_negative(value: Ratio?) -> Bool { value is some(number) and number.top < 0 }

spec fn node_count(expression: Expression) -> Int {
  claim result > 0

  match expression {
    :number(_) | :letter(_) => 1
    :negation(operand) | :factorial(operand) | :root(operand) => 1 + node_count(operand)
    :binary(_, left, right) | :count(left, right) => 1 + node_count(left) + node_count(right)
    :sum(from, to, term) => 1 + node_count(from) + node_count(to) + node_count(term)
  }
}
