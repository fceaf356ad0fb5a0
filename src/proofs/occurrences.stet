part of occurrences

// An occurrence's entry stands far enough left for the later ones to follow it.
pub proof fn leaves_room(host: [Int], pattern: [Int], positions: [Int], at: Int) {
  require is_occurrence(host, pattern, positions), 0 <= at < pattern.size
  claim every later in at..pattern.size { positions[at] + later - at <= positions[later] }
  decreases pattern.size - at

  if at + 1 < pattern.size { leaves_room(host, pattern, positions, at + 1) }
}

pub proof fn fits_right_of(host: [Int], pattern: [Int], positions: [Int], at: Int) {
  require is_occurrence(host, pattern, positions)
  claim if 0 <= at < pattern.size { positions[at] + pattern.size - at <= host.size }

  if 0 <= at < pattern.size { leaves_room(host, pattern, positions, at) }
}

pub proof fn exhibit(host: [Int], pattern: [Int], positions: [Int]) {
  require is_occurrence(host, pattern, positions)
  claim has_pattern(host, pattern)
}

pub proof fn is_transitive(host: [Int], middle: [Int], pattern: [Int]) {
  require has_pattern(host, middle), has_pattern(middle, pattern)
  claim has_pattern(host, pattern)

  prove every outer: Sequence {
    every inner: Sequence {
      if is_occurrence(host, middle, outer.items) and is_occurrence(middle, pattern, inner.items) {
        has_pattern(host, pattern)
      }
    }
  } by {
    exhibit(host, pattern, inner.items.map(at => outer.items[at]))
  }
}
