// Checks a formula against one set's counts.
import big { Integer }
import ./counts { Cell, Refinement }
import ./evaluation
import ./expressions { Expression }
import ./fractions { Fraction }
import ./patterns { PatternSet }
import ./tables { Table }

// It's claimed for every length from `start`, which may be one that no Int can hold.
pub data Formula { expression: Expression, start: Integer } where not start.negative

// `claimed` is none if the formula is undefined there.
pub data Mismatch { length: Size, cell: Cell, claimed: Fraction?, counted: Int }

pub type Verdict = agrees_through(Size) | unchecked | wrong(Mismatch)

// Counts to greater and greater lengths, so that an early failure is found quickly.
pub fn check(set: PatternSet, by: Refinement, formula: Formula, through: Size) -> Verdict {
  require by is not :both

  start = formula.start.to_int() else return :unchecked
  if start > through { return :unchecked }

  var first: Size = start, last: Size = start
  loop {
    table = tables.tabulate(set, by, last)
    for length in first..table.size {
      if find_mismatch(formula, by, table, length) is some(found) { return :wrong(found) }
    }

    if last == through { return :agrees_through(last) }
    (first, last) = (last + 1, tables.step_toward(last, through))
  }
}

fn find_mismatch(formula: Formula, by: Refinement, table: Table, length: Size) -> Mismatch? {
  for column in 0..=last_column(by, length) {
    letters = [Integer.from_int(length), Integer.from_int(column)]
    in_use = if by is :length { letters[..1] } else { letters[..] }
    claimed = evaluation.evaluate(formula.expression, in_use, table[..length])
    cell = Cell { column }
    counted = table[length].count(cell)
    if claimed?.to_integer()?.to_int() != counted {
      return Mismatch { length, cell, claimed, counted }
    }
  }

  none
}

// The most descents or inversions that any permutation of this length has, avoider or not.
fn last_column(by: Refinement, length: Size) -> Size {
  match by {
    :length => 0
    :descents => max(length - 1, 0)
    :inversions | :both => length * (length - 1) / 2
  }
}
