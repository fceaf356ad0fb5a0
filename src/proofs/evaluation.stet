part of evaluation

// If the term is undefined at one value of its letter, so is the sum, and for the same reasons.
proof fn failing_term_fails_the_sum(
  term: Expression,
  first: Integer,
  at: Integer,
  last: Integer,
  letters: [Integer],
) {
  require first.value() <= at.value() <= last.value()

  spec outer = values_of(letters)
  spec inner = outer + [at.value()]
  claim values_of(letters + [at]) == inner
  claim every subject: Subject {
    if meaning(term, inner, subject) is none {
      summed(term, first.value(), last.value(), outer, subject) is none
    }
  } by {
    spoils_the_sum(term, first.value(), at.value(), last.value(), outer, subject)
  }

  claim every subject: Subject {
    every why: Undefined {
      if is_reason(why, term, inner, subject) {
        is_reason_for_a_term(why, term, first.value(), last.value(), outer, subject)
      }
    }
  } by {
    explains_the_sum(why, term, first.value(), at.value(), last.value(), outer, subject)
  }
}

proof fn spoils_the_sum(
  term: Expression,
  first: Int,
  at: Int,
  last: Int,
  letters: [Int],
  subject: Subject,
) {
  require first <= at <= last, meaning(term, letters + [at], subject) is none
  claim summed(term, first, last, letters, subject) is none
  decreases last - at

  if at < last { spoils_the_sum(term, first, at, last - 1, letters, subject) }
}

proof fn explains_the_sum(
  why: Undefined,
  term: Expression,
  first: Int,
  at: Int,
  last: Int,
  letters: [Int],
  subject: Subject,
) {
  require first <= at <= last, is_reason(why, term, letters + [at], subject)
  claim is_reason_for_a_term(why, term, first, last, letters, subject)
  decreases last - at

  if at < last {
    explains_the_sum(why, term, first, at, last - 1, letters, subject)
  }
}
