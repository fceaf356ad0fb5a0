// Lemmas about adding up the same terms in another order.

pub spec fn are_distinct<T: Exact>(items: [T]) -> Bool {
  every j in 0..items.size {
    every i in 0..j { not identical(items[i], items[j]) }
  }
}

pub spec fn are_among<T: Exact>(items: [T], all: [T]) -> Bool {
  every item in items {
    any other in all { identical(other, item) }
  }
}

// A list that has as many items as another, all different and all in it, has the same sums.
pub proof fn reorder<T: Exact>(items: [T], all: [T], term: fn(T) -> Int) {
  require items.size == all.size, are_distinct(items), are_among(items, all)
  claim items.sum(term) == all.sum(term)
  decreases items.size

  if items.size > 0 {
    (earlier, last) = (items[..items.size - 1], items[items.size - 1])
    if all.find_where(other => identical(other, last)) is some(at) {
      reorder(earlier, all.without(at), term)
    }
  }
}
