// What it means for a permutation, called the host, to contain a pattern. None of it is compiled.
// containment.stet has the code that finds out.
part proofs/occurrences

// Whether the host's entries at these positions, read left to right, have the same relative order
// as the start of the pattern.
pub spec fn begins_occurrence(host: [Int], pattern: [Int], positions: [Int]) -> Bool {
  positions.size <= pattern.size
    and (every j in 0..positions.size { 0 <= positions[j] < host.size })
    and every j in 0..positions.size {
      every i in 0..j {
        positions[i] < positions[j]
          and (host[positions[i]] < host[positions[j]]) == (pattern[i] < pattern[j])
      }
    }
}

pub spec fn is_occurrence(host: [Int], pattern: [Int], positions: [Int]) -> Bool {
  positions.size == pattern.size and begins_occurrence(host, pattern, positions)
}

// Lets a claim range over lists of any size, and not just those that fit in memory.
pub spec data Sequence { items: List<Int> }

// The specification's definition: some of the host's entries, read left to right, have the same
// relative order as the pattern.
pub spec fn has_pattern(host: [Int], pattern: [Int]) -> Bool {
  opaque

  any positions: Sequence { is_occurrence(host, pattern, positions.items) }
}

pub spec fn avoids(host: [Int], patterns: [List<Int>]) -> Bool {
  every pattern in patterns { not has_pattern(host, pattern) }
}
