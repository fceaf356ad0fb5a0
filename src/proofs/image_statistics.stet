part of images

// It's 1 if these two positions are an inversion, and otherwise 0.
spec fn inversion_at(entries: [Int], i: Int, j: Int) -> Int {
  Int(0 <= i < j < entries.size and entries[i] > entries[j])
}

spec fn ending_at(entries: [Int], j: Int) -> Int {
  range_list(0, entries.size).sum(i => inversion_at(entries, i, j))
}

spec fn starting_at(entries: [Int], i: Int) -> Int {
  range_list(0, entries.size).sum(j => inversion_at(entries, i, j))
}

proof fn ending_at_is_a_count(entries: [Int], j: Int, end: Int) {
  require 0 <= j < entries.size, 0 <= end <= entries.size
  claim range_list(0, end).sum(i => inversion_at(entries, i, j))
    == entries[..min(end, j)].count(earlier => earlier > entries[j])
  decreases end

  if end > 0 { ending_at_is_a_count(entries, j, end - 1) }
}

proof fn count_by_either_end(entries: [Int]) {
  spec positions = range_list(0, entries.size)
  claim inversions(entries) == positions.sum(j => ending_at(entries, j))
  claim inversions(entries) == positions.sum(i => starting_at(entries, i))

  prove every j in positions {
    entries[..j].count(earlier => earlier > entries[j]) == ending_at(entries, j)
  } by {
    ending_at_is_a_count(entries, j, entries.size)
  }

  sum_by_rows_or_columns(
    positions,
    positions,
    (i, j) => inversion_at(entries, i, j),
    i => starting_at(entries, i),
    j => ending_at(entries, j),
  )
}

proof fn sum_is_moved(moved: [Int], from: Int, term: fn(Int) -> Int, moved_term: fn(Int) -> Int) {
  require sums.are_distinct(moved), every at in moved { from <= at < from + moved.size }
  require every i in 0..moved.size { term(from + i) == moved_term(moved[i]) }

  spec positions = range_list(from, from + moved.size)
  claim positions.sum(term) == positions.sum(moved_term)

  prove every at in moved { positions[at - from] == at }
  sums.reorder(moved, positions, moved_term)
}

// Moving the positions turns each inversion of one list into one of the other, with its ends
// swapped.
proof fn have_same_inversions(entries: [Int], image: [Int], moved: [Int]) {
  require image.size == entries.size, moved.size == entries.size
  require sums.are_distinct(moved), every at in moved { 0 <= at < moved.size }
  require every j in 0..moved.size {
    every i in 0..moved.size {
      inversion_at(entries, i, j) == inversion_at(image, moved[j], moved[i])
    }
  }

  claim inversions(image) == inversions(entries)

  count_by_either_end(entries)
  count_by_either_end(image)
  prove every j in 0..moved.size { ending_at(entries, j) == starting_at(image, moved[j]) } by {
    start = moved[j]
    sum_is_moved(moved, 0, i => inversion_at(entries, i, j), at => inversion_at(image, start, at))
  }

  sum_is_moved(moved, 0, j => ending_at(entries, j), at => starting_at(image, at))
}

pub proof fn inverse_keeps_inversions(entries: [Int]) {
  require is_arrangement(entries)
  claim inversions(inverse(entries)) == inversions(entries)

  have_same_inversions(entries, inverse(entries), entries.map(entry => entry - 1))
}

spec fn descent_at(entries: [Int], i: Int) -> Int { inversion_at(entries, i - 1, i) }

proof fn descents_are_a_sum(entries: [Int]) {
  claim descents(entries) == range_list(1, entries.size).sum(i => descent_at(entries, i))
}

pub proof fn reversal_and_complement_keep_both(entries: [Int]) {
  spec image = complement(entries.reversed())
  claim descents(image) == descents(entries) and inversions(image) == inversions(entries)

  have_same_inversions(entries, image, range_list(0, entries.size).reversed())
  descents_are_a_sum(entries)
  if entries.size > 0 {
    sum_is_moved(
      range_list(1, entries.size).reversed(),
      1,
      i => descent_at(entries, i),
      i => descent_at(image, i),
    )
  }
}
