// Checks a formula against one set's counts.
import big { Integer }
import ./counts { Cell, Refinement }
import ./evaluation
import ./expressions { Expression }
import ./fractions { Fraction }
import ./patterns { PatternSet }
import ./series { Series }
import ./tables { Table }

// It's claimed for every length from `start`, which may be one that no Int can hold.
pub data Formula { rule: Rule, start: Integer } where not start.negative
pub type Rule = value_of(Expression) | coefficient_of(Series)

// `claimed` is none if the formula is undefined there.
pub data Mismatch { length: Size, cell: Cell, claimed: Fraction?, counted: Int }

pub type Verdict = agrees_through(Size) | unchecked | wrong(Mismatch)

// Counts to greater and greater lengths, so that an early failure is found quickly.
pub fn check(set: PatternSet, by: Refinement, formula: Formula, through: Size) -> Verdict {
  require by is not :both

  start = formula.start.to_int() else return :unchecked
  if start > through { return :unchecked }

  var first: Size = start, last: Size = start
  loop {
    table = tables.tabulate(set, by, last)
    if first_mismatch(formula.rule, by, table, first) is some(found) { return :wrong(found) }
    if last == through { return :agrees_through(last) }
    (first, last) = (last + 1, tables.step_toward(last, through))
  }
}

// Looks at the table's lengths from `first` on.
fn first_mismatch(rule: Rule, by: Refinement, table: Table, first: Size) -> Mismatch? {
  coefficients = if rule is :coefficient_of(series) { series.coefficients(table.size) } else { [] }
  for length in first..table.size {
    for column in 0..=last_column(by, length) {
      claimed = match rule {
        :value_of(expression) =>
          evaluation.evaluate(expression, letters(by, length, column), table[..length])
        :coefficient_of(_) => coefficients[length]
      }

      cell = Cell { column }
      counted = table[length].count(cell)
      if claimed?.to_integer()?.to_int() != counted {
        return Mismatch { length, cell, claimed, counted }
      }
    }
  }

  none
}

// The values of n and, for a refined formula, k.
fn letters(by: Refinement, length: Size, column: Size) -> List<Integer> {
  n = Integer.from_int(length)
  if by is :length { [n] } else { [n, Integer.from_int(column)] }
}

// The most descents or inversions that any permutation of this length has, avoider or not.
fn last_column(by: Refinement, length: Size) -> Size {
  match by {
    :length => 0
    :descents => max(length - 1, 0)
    :inversions | :both => length * (length - 1) / 2
  }
}
