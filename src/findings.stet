// Judges one claim, as the compare and check commands do. The claims here are the program's main
// guarantees: they say exactly when a user's claim passes, fails or is left unchecked.
import ./comparison { Chain }
import ./counts { Refinement, agree_at }
import ./expansions
import ./formulas { Formula }
import ./patterns { PatternSet }
import ./report
import ./values { ClaimedRow }

pub type Outcome = passed | failed | unchecked

pub data Finding { outcome: Outcome, text: Text }

spec fn is_true_equality(
  left: PatternSet,
  right: PatternSet,
  by: Refinement,
  through: Int,
) -> Bool {
  every length in 0..=through { agree_at(left.patterns, right.patterns, by, length) }
}

pub fn judge_equality(sets: Chain, by: Refinement, through: Size) -> Finding {
  // An equality passes exactly when each of its links is true through the length that was asked
  // for, and otherwise it fails. Two sets make one link, so a chain passes exactly when each of its
  // links would pass on a line of its own.
  claim (result.outcome is :passed)
    == every link in 0..sets.size - 1 { is_true_equality(sets[link], sets[link + 1], by, through) }
  claim result.outcome is :passed | :failed

  verdict = comparison.compare(sets, by, through)
  outcome: Outcome = match verdict {
    :proved(_) | :agrees_through(_) => :passed
    :differs(_) => :failed
  }

  Finding { outcome, text: report.equality_text(sets, by, verdict) }
}

pub fn judge_values(set: PatternSet, by: Refinement, rows: [ClaimedRow], through: Size) -> Finding {
  // Values pass exactly when they're all true and within `through`, and fail exactly when one
  // that's within it is false.
  claim (result.outcome is :passed)
    == every row in rows { row.length <= through and values.is_true_of(row, set, by) }

  claim (result.outcome is :failed) == any row in rows {
    row.length <= through and not values.is_true_of(row, set, by)
  }

  verdict = values.check(set, by, rows, through)
  outcome: Outcome = match verdict {
    :all_right => :passed
    :unchecked_from(_) => :unchecked
    :wrong(_) => :failed
  }

  Finding { outcome, text: report.values_text(set, by, rows, verdict) }
}

pub fn judge_formula(set: PatternSet, by: Refinement, formula: Formula, through: Size) -> Finding {
  // A formula passes exactly when its range starts within `through` and it's true through it,
  // and fails exactly when it's false or undefined there.
  spec start = formula.work_out_start().value()
  claim (result.outcome is :unchecked) == (start > through)
  claim if start <= through { result.outcome is :passed | :failed }
  claim (result.outcome is :failed)
    == any length in start..=through { not formulas.holds_at(formula.rule, set, by, length) }

  // A generating function with no ending never passes unless its constant term is 0 or 1.
  claim if result.outcome is :passed
      and formula.ending is none
      and formula.rule is :coefficient_of(series) {
    expansions.coefficient(series, 0).to_whole() is some(0 | 1)
  }

  proof formulas.counts_one_at_zero(formula.rule, set, by)
  verdict = formulas.check(set, by, formula, through)
  outcome: Outcome = match verdict {
    :agrees_through(_) => :passed
    :unchecked => :unchecked
    :wrong(_) => :failed
  }

  Finding { outcome, text: report.formula_text(set, by, formula, verdict) }
}
