part of evaluation

proof fn spoils_the_sum(
  term: Expression,
  first: Int,
  at: Int,
  last: Int,
  letters: [Int],
  subject: Subject,
) {
  require first <= at <= last, meaning(term, letters + [at], subject) is none
  claim summed(term, first, last, letters, subject) is none
  decreases last - at

  if at < last { spoils_the_sum(term, first, at, last - 1, letters, subject) }
}

proof fn explains_the_sum(
  why: Undefined,
  term: Expression,
  first: Int,
  at: Int,
  last: Int,
  letters: [Int],
  subject: Subject,
) {
  require first <= at <= last, is_reason(why, term, letters + [at], subject)
  claim is_reason_for_a_term(why, term, first, last, letters, subject)
  decreases last - at

  if at < last {
    explains_the_sum(why, term, first, at, last - 1, letters, subject)
  }
}
