part of formulas

// Every set has one avoider of length 0, the empty permutation.
pub proof fn counts_one_at_zero(rule: Rule, set: PatternSet, by: Refinement) {
  claim if rule is :coefficient_of(series) and holds_at(rule, set, by, 0) {
    expansions.coefficient(series, 0) == whole(1)
  }

  subject = Subject { set, by, length: 0 }
  prove count_in(subject, Cell {}) == 1
}
