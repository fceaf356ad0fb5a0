// Checks a formula against one set's counts.
part proofs/formulas

import big { Integer }
import ./counts { Cell, Place, Refinement, true_count }
import ./evaluation
import ./expansions
import ./expressions { Expression, Undefined }
import ./fractions { Fraction }
import ./meanings { Subject }
import ./patterns { PatternSet }
import ./permutations
import ./ratios { Ratio, whole }
import ./series { Series }
import ./tables

// `ending` is the N of "for n >= N", which may be one that no Int can hold.
pub data Formula { rule: Rule, ending: Integer? } where ending?.negative != true
pub type Rule = value_of(Expression) | coefficient_of(Series)

// The first length in the formula's range. Authors count the empty permutation or leave it out, so
// with no ending a constant term of 1 or 0 isn't judged. Any other is. Finding out which it is
// takes expanding the series.
pub fn Formula.work_out_start(self) -> Integer {
  claim result.value()
    == if @ending is some(length) {
      length.value()
    } else if @rule is :coefficient_of(series) and not has_usual_constant(series) {
      0
    } else {
      1
    }

  if @ending is some(length) { return length }
  :coefficient_of(series) = @rule else return Integer.from_int(1)
  constant = series.coefficients(1)[0].to_integer()?.to_int()
  Integer.from_int(if constant is some(0 | 1) { 1 } else { 0 })
}

spec fn has_usual_constant(series: Series) -> Bool {
  expansions.coefficient(series, 0).to_whole() is some(0 | 1)
}

pub data Mismatch { length: Size, cell: Cell, claimed: Claimed, counted: Int }
pub type Claimed = exact(Fraction) | undefined(Undefined)

pub type Verdict = agrees_through(Size) | unchecked | wrong(Mismatch)

// The values of n and, for a refined formula, k.
spec fn letters_at(subject: Subject, column: Int) -> [Int] {
  if subject.by is :length { [subject.length] } else { [subject.length, column] }
}

// What the rule gives for a column, or none if it's undefined there.
pub spec fn claimed_value(rule: Rule, subject: Subject, column: Int) -> Ratio? {
  match rule {
    :value_of(expression) => meanings.meaning(expression, letters_at(subject, column), subject)
    :coefficient_of(series) => expansions.coefficient(series, subject.length)
  }
}

// It's the rule's exact value for a column, or a true reason why there's none.
pub spec fn Claimed.is_given_by(self, rule: Rule, subject: Subject, column: Int) -> Bool {
  match self {
    :exact(number) => claimed_value(rule, subject, column) == number.value()
    :undefined(why) => claimed_value(rule, subject, column) is none
      and rule is :value_of(expression)
      and meanings.is_reason(why, expression, letters_at(subject, column), subject)
  }
}

// The cells that a formula speaks of: one plain count, or one for each k that a permutation can
// have.
pub spec fn is_covered(subject: Subject, cell: Cell) -> Bool {
  n = subject.length
  cell.row == 0 and match subject.by {
    :length => cell.column == 0
    :descents => cell.column == 0 or cell.column < n
    :inversions | :both => 2 * cell.column <= n * (n - 1)
  }
}

pub spec fn count_in(subject: Subject, cell: Cell) -> Int {
  true_count(subject.set.patterns, Place { length: subject.length, by: subject.by, cell })
}

// A promise in its own right, which no other proof uses: every avoider is in a cell that the
// formula is checked in.
pub proof fn covers_every_avoider(subject: Subject, cell: Cell) {
  require subject.by is not :both, subject.length >= 0, not is_covered(subject, cell)
  claim count_in(subject, cell) == 0

  permutations.lists_only_arrangements(subject.length)
  prove every entries in permutations.permutations(subject.length) {
    not counts.belongs(entries, subject.by, cell)
  } by {
    permutations.statistics_are_bounded(entries)
  }
}

pub spec fn is_right(rule: Rule, subject: Subject, cell: Cell) -> Bool {
  opaque

  claimed_value(rule, subject, cell.column) == whole(count_in(subject, cell))
}

pub spec fn holds_at(rule: Rule, set: PatternSet, by: Refinement, length: Int) -> Bool {
  opaque

  subject = Subject { set, by, length }
  every cell: Cell {
    if is_covered(subject, cell) { is_right(rule, subject, cell) }
  }
}

// The mismatch sets the rule's exact value against the true count, at the least k where they
// differ.
pub spec fn refutes(found: Mismatch, rule: Rule, set: PatternSet, by: Refinement) -> Bool {
  subject = Subject { set, by, length: found.length }
  is_covered(subject, found.cell)
    and found.claimed.is_given_by(rule, subject, found.cell.column)
    and found.counted == count_in(subject, found.cell)
    and not is_right(rule, subject, found.cell)
    and every column in 0..found.cell.column { is_right(rule, subject, Cell { column }) }
}

// Counts to greater and greater lengths, so that an early failure is found quickly.
pub fn check(set: PatternSet, by: Refinement, formula: Formula, through: Size) -> Verdict {
  require by is not :both

  spec first_length = formula.work_out_start().value()

  // A formula is said to agree only where its exact value is the true count.
  claim if result is :agrees_through(n) {
    n == through
      and first_length <= n
      and every length in first_length..=n { holds_at(formula.rule, set, by, length) }
  }

  // A failure is real and within the formula's range, and there's none at a smaller length there.
  claim if result is :wrong(found) {
    first_length <= found.length <= through
      and refutes(found, formula.rule, set, by)
      and not holds_at(formula.rule, set, by, found.length)
      and every length in first_length..found.length { holds_at(formula.rule, set, by, length) }
  }

  claim (result is :unchecked) == (first_length > through)

  // She never waits for a count that goes more than a sixteenth past a failure.
  claim before tables.tabulate(_, _, counted) {
    every n in first_length..counted { counted <= n + n / 16 or holds_at(formula.rule, set, by, n) }
  }

  start = formula.work_out_start().to_int() else return :unchecked
  if start > through { return :unchecked }

  var first: Size = start, last: Size = start
  loop {
    invariant start <= first <= last <= min(through, first + first / 16)
    invariant every length in start..first { holds_at(formula.rule, set, by, length) }

    if first_mismatch(set, by, formula.rule, first, last) is some(found) { return :wrong(found) }
    if last == through { return :agrees_through(last) }
    (first, last) = (last + 1, tables.step_toward(last, through))
  }
}

fn first_mismatch(
  set: PatternSet,
  by: Refinement,
  rule: Rule,
  first: Size,
  last: Size,
) -> Mismatch? {
  claim if result is some(found) {
    first <= found.length <= last
      and refutes(found, rule, set, by)
      and every length in first..found.length { holds_at(rule, set, by, length) }
  } else {
    every length in first..=last { holds_at(rule, set, by, length) }
  }

  table = tables.tabulate(set, by, last)
  coefficients = if rule is :coefficient_of(series) { series.coefficients(table.size) } else { [] }
  for length in first..table.size {
    invariant every done in first..length { holds_at(rule, set, by, done) }

    spec subject = Subject { set, by, length }
    for column in 0..last_column(by, length) + 1 {
      invariant every done in 0..column { is_right(rule, subject, Cell { column: done }) }

      cell = Cell { column }
      counted = table[length].count(cell)
      value = match rule {
        :value_of(expression) => evaluation.evaluate(
          expression,
          letters(by, length, column),
          table[..length],
        ) catch why {
          return Mismatch { length, cell, claimed: :undefined(why), counted }
        }
        :coefficient_of(_) => coefficients[length]
      }

      prove claimed_value(rule, subject, column) == value.value()
      if value.to_integer()?.to_int() != counted {
        return Mismatch { length, cell, claimed: :exact(value), counted }
      }
    }
  }

  none
}

// The values of n and, for a refined formula, k.
fn letters(by: Refinement, length: Size, column: Size) -> List<Integer> {
  claim evaluation.values_of(result)
    == if by is :length { [length][..] } else { [length, column][..] }

  n = Integer.from_int(length)
  if by is :length { [n] } else { [n, Integer.from_int(column)] }
}

// The most descents or inversions that any permutation of this length has, avoider or not.
fn last_column(by: Refinement, length: Size) -> Size {
  match by {
    :length => 0
    :descents => max(length - 1, 0)
    :inversions | :both => length * (length - 1) / 2
  }
}
