part of images

pub proof fn reversal_undoes_itself(entries: [Int]) {
  require is_arrangement(entries)
  claim is_arrangement(entries.reversed()) and entries.reversed().reversed() == entries
}

pub proof fn complement_undoes_itself(entries: [Int]) {
  require is_arrangement(entries)
  claim is_arrangement(complement(entries)) and complement(complement(entries)) == entries
}

// The inverse swaps positions with values.
pub proof fn inverse_swaps(entries: [Int]) {
  require is_arrangement(entries)

  spec image = inverse(entries)
  claim every i in 0..entries.size {
    1 <= image[i] <= entries.size and entries[image[i] - 1] == i + 1
  }

  claim every i in 0..entries.size { image[entries[i] - 1] == i + 1 }
  claim is_arrangement(image)

  permutations.has_every_value(entries)
}

pub proof fn inverse_undoes_itself(entries: [Int]) {
  require is_arrangement(entries)
  claim is_arrangement(inverse(entries)) and inverse(inverse(entries)) == entries

  inverse_swaps(entries)
}

proof fn reverses_occurrence(host: [Int], pattern: [Int], positions: [Int]) {
  require is_arrangement(host), is_arrangement(pattern), is_occurrence(host, pattern, positions)
  claim has_pattern(host.reversed(), pattern.reversed())

  moved = positions.reversed().map(at => host.size - 1 - at)

  exhibit(host.reversed(), pattern.reversed(), moved)
}

// In the inverse, the occurrence stands at what were its values.
proof fn inverts_occurrence(host: [Int], pattern: [Int], positions: [Int]) {
  require is_arrangement(host), is_arrangement(pattern), is_occurrence(host, pattern, positions)
  claim has_pattern(inverse(host), inverse(pattern))

  inverse_swaps(pattern)
  order = inverse(pattern)
  moved = order.map(at => host[positions[at - 1]] - 1)

  exhibit(inverse(host), order, moved)
}

proof fn patterns_carry_over(host: [Int], pattern: [Int]) {
  require is_arrangement(host), is_arrangement(pattern)

  spec have_it = has_pattern(host.reversed(), pattern.reversed())
    and has_pattern(complement(host), complement(pattern))
    and has_pattern(inverse(host), inverse(pattern))
  claim if has_pattern(host, pattern) { have_it }

  prove every positions: Sequence {
    if is_occurrence(host, pattern, positions.items) { have_it }
  } by {
    reverses_occurrence(host, pattern, positions.items)
    inverts_occurrence(host, pattern, positions.items)
  }
}

// Each image has a pattern's image exactly when the original has the pattern.
pub proof fn keep_patterns(host: [Int], pattern: [Int]) {
  require is_arrangement(host), is_arrangement(pattern)
  claim has_pattern(host.reversed(), pattern.reversed()) == has_pattern(host, pattern)
  claim has_pattern(complement(host), complement(pattern)) == has_pattern(host, pattern)
  claim has_pattern(inverse(host), inverse(pattern)) == has_pattern(host, pattern)

  patterns_carry_over(host, pattern)

  // Each undoes itself, so a pattern in an image carries back to the original too.
  reversal_undoes_itself(host)
  complement_undoes_itself(host)  // The prover can do without this one, but a reader needs it.
  inverse_undoes_itself(host)
}
