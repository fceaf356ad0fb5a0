part of images

pub proof fn reversal_undoes_itself(entries: [Int]) {
  require is_arrangement(entries)
  claim is_arrangement(entries.reversed()) and entries.reversed().reversed() == entries
}

pub proof fn complement_undoes_itself(entries: [Int]) {
  require is_arrangement(entries)
  claim is_arrangement(complement(entries)) and complement(complement(entries)) == entries
}

// The inverse swaps positions with values.
pub proof fn inverse_swaps(entries: [Int]) {
  require is_arrangement(entries)

  spec image = inverse(entries)
  claim every i in 0..entries.size {
    1 <= image[i] <= entries.size and entries[image[i] - 1] == i + 1
  }

  claim every i in 0..entries.size { image[entries[i] - 1] == i + 1 }
  claim is_arrangement(image)

  permutations.has_every_value(entries)
  unfold inverse(entries)
  prove every i in 0..entries.size {
    1 <= image[i] <= entries.size and entries[image[i] - 1] == i + 1
  } by {
    prove entries.has(i + 1)
  }
}

pub proof fn inverse_undoes_itself(entries: [Int]) {
  require is_arrangement(entries)
  claim is_arrangement(inverse(entries)) and inverse(inverse(entries)) == entries

  inverse_swaps(entries)
  inverse_swaps(inverse(entries))
  prove every i in 0..entries.size { inverse(inverse(entries))[i] == entries[i] } by {
    prove inverse(entries)[entries[i] - 1] == i + 1
  }
}

// An occurrence's entries compare as the pattern's do, whichever of two comes first.
proof fn compares_alike(host: [Int], pattern: [Int], positions: [Int], i: Int, j: Int) {
  require is_arrangement(host), is_arrangement(pattern), is_occurrence(host, pattern, positions)
  require 0 <= i < pattern.size, 0 <= j < pattern.size
  claim (positions[i] < positions[j]) == (i < j)
  claim (host[positions[i]] < host[positions[j]]) == (pattern[i] < pattern[j])
}

proof fn reverses_occurrence(host: [Int], pattern: [Int], positions: [Int]) {
  require is_arrangement(host), is_arrangement(pattern), is_occurrence(host, pattern, positions)
  claim has_pattern(host.reversed(), pattern.reversed())

  moved = positions.reversed().map(at => host.size - 1 - at)
  last = pattern.size - 1
  prove every i in 0..=last { moved[i] == host.size - 1 - positions[last - i] }
  prove every j in 0..=last {
    every i in 0..j {
      moved[i] < moved[j]
        and (host.reversed()[moved[i]] < host.reversed()[moved[j]])
          == (pattern.reversed()[i] < pattern.reversed()[j])
    }
  } by {
    compares_alike(host, pattern, positions, last - i, last - j)
  }

  exhibit(host.reversed(), pattern.reversed(), moved)
}

proof fn complements_occurrence(host: [Int], pattern: [Int], positions: [Int]) {
  require is_arrangement(host), is_arrangement(pattern), is_occurrence(host, pattern, positions)
  claim has_pattern(complement(host), complement(pattern))

  exhibit(complement(host), complement(pattern), positions)
}

// In the inverse, the occurrence stands at what were its values.
proof fn inverts_occurrence(host: [Int], pattern: [Int], positions: [Int]) {
  require is_arrangement(host), is_arrangement(pattern), is_occurrence(host, pattern, positions)
  claim has_pattern(inverse(host), inverse(pattern))

  inverse_swaps(host)
  inverse_swaps(pattern)
  order = inverse(pattern)
  moved = order.map(at => host[positions[at - 1]] - 1)
  prove every i in 0..order.size {
    0 <= moved[i] < host.size and inverse(host)[moved[i]] == positions[order[i] - 1] + 1
  }

  prove every j in 0..order.size {
    every i in 0..j {
      moved[i] < moved[j]
        and (inverse(host)[moved[i]] < inverse(host)[moved[j]]) == (order[i] < order[j])
    }
  } by {
    compares_alike(host, pattern, positions, order[i] - 1, order[j] - 1)
  }

  exhibit(inverse(host), order, moved)
}

proof fn patterns_carry_over(host: [Int], pattern: [Int]) {
  require is_arrangement(host), is_arrangement(pattern)

  spec have_it = has_pattern(host.reversed(), pattern.reversed())
    and has_pattern(complement(host), complement(pattern))
    and has_pattern(inverse(host), inverse(pattern))
  claim if has_pattern(host, pattern) { have_it }

  unfold has_pattern(host, pattern)
  prove every positions: Sequence {
    if is_occurrence(host, pattern, positions.items) { have_it }
  } by {
    reverses_occurrence(host, pattern, positions.items)
    complements_occurrence(host, pattern, positions.items)
    inverts_occurrence(host, pattern, positions.items)
  }
}

// Each image has a pattern's image exactly when the original has the pattern.
pub proof fn keep_patterns(host: [Int], pattern: [Int]) {
  require is_arrangement(host), is_arrangement(pattern)
  claim has_pattern(host.reversed(), pattern.reversed()) == has_pattern(host, pattern)
  claim has_pattern(complement(host), complement(pattern)) == has_pattern(host, pattern)
  claim has_pattern(inverse(host), inverse(pattern)) == has_pattern(host, pattern)

  patterns_carry_over(host, pattern)

  reversal_undoes_itself(host)
  reversal_undoes_itself(pattern)
  patterns_carry_over(host.reversed(), pattern.reversed())

  complement_undoes_itself(host)
  complement_undoes_itself(pattern)
  patterns_carry_over(complement(host), complement(pattern))

  inverse_undoes_itself(host)
  inverse_undoes_itself(pattern)
  patterns_carry_over(inverse(host), inverse(pattern))
}
