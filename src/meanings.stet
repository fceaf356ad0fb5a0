// What a formula's expression means, in rational numbers and true counts. None of it is compiled,
// and it shares nothing with the code that works values out.
import ./counts { Cell, Place, Refinement, true_count }
import ./expressions { Expression, Operator }
import ./patterns { PatternSet }
import ./ratios { Ratio, whole }

// The counts that `a` stands for, and the length that the formula is being applied at.
pub spec data Subject { set: PatternSet, by: Refinement, length: Int }

// It's none where the value is undefined.
pub spec fn meaning(expression: Expression, letters: [Int], subject: Subject) -> Ratio? {
  decreases (node_count(expression), 0)

  match expression {
    :number(number) => whole(number.value())
    :letter(position) => whole(try letters.get(position))
    :negation(operand) => (try meaning(operand, letters, subject)).negated()
    :binary(operator, left, right) =>
      combined(operator, try meaning(left, letters, subject), try meaning(right, letters, subject))
    :factorial(operand) => {
      number = try as_whole(meaning(operand, letters, subject))
      if number < 0 { none } else { whole(ratios.factorial(number)) }
    }
    :root(_) => none
    :sum(from, to, term) => {
      first = try as_whole(meaning(from, letters, subject))
      summed(term, first, try as_whole(meaning(to, letters, subject)), letters, subject)
    }
    :count(length, column) => {
      whole_length = try as_whole(meaning(length, letters, subject))
      earlier_count(subject, whole_length, try as_whole(meaning(column, letters, subject)))
    }
  }
}

pub spec fn as_whole(value: Ratio?) -> Int? { (try value).to_whole() }

pub spec fn combined(operator: Operator, left: Ratio, right: Ratio) -> Ratio? {
  opaque

  match operator {
    :plus => left.plus(right)
    :minus => left.minus(right)
    :times => left.times(right)
    :over => left.over(right)
    :power => left.to_the(try right.to_whole())
    :binomial => ratios.binomial(try left.to_whole(), try right.to_whole())
  }
}

pub spec fn summed(
  term: Expression,
  first: Int,
  last: Int,
  letters: [Int],
  subject: Subject,
) -> Ratio? {
  decreases (node_count(term), max(last + 1 - first, 0))

  if last < first { return whole(0) }
  before = try summed(term, first, last - 1, letters, subject)
  before.plus(try meaning(term, letters + [last], subject))
}

pub spec fn earlier_count(subject: Subject, length: Int, column: Int) -> Ratio? {
  opaque

  if not (0 <= length < subject.length) { return none }
  if not (0 <= column <= 1 << 56) { return whole(0) }  // These are all the columns that a Cell has.
  whole(true_count(subject.set.patterns, Place { length, by: subject.by, cell: Cell { column } }))
}

spec fn node_count(expression: Expression) -> Int {
  claim result > 0

  match expression {
    :number(_) | :letter(_) => 1
    :negation(operand) | :factorial(operand) | :root(operand) => 1 + node_count(operand)
    :binary(_, left, right) | :count(left, right) => 1 + node_count(left) + node_count(right)
    :sum(from, to, term) => 1 + node_count(from) + node_count(to) + node_count(term)
  }
}
