// The search for a pattern inside a permutation, which is called the host.
part proofs/occurrences

import ./narrowing
import ./permutations { is_arrangement }

// A demand that exactly `entries_before` of an occurrence's entries stand left of a site.
// Site s is the gap just before position s of the host.
pub data Split { site: Int = 0, entries_before: Int = 0 }

// Whether the host's entries at these positions, read left to right, have the same relative order
// as the start of the pattern.
spec fn begins_occurrence(host: [Int], pattern: [Int], positions: [Int]) -> Bool {
  positions.size <= pattern.size
    and (every j in 0..positions.size { 0 <= positions[j] < host.size })
    and every j in 0..positions.size {
      every i in 0..j {
        positions[i] < positions[j]
          and (host[positions[i]] < host[positions[j]]) == (pattern[i] < pattern[j])
      }
    }
}

pub spec fn is_occurrence(host: [Int], pattern: [Int], positions: [Int]) -> Bool {
  positions.size == pattern.size and begins_occurrence(host, pattern, positions)
}

// Lets a claim range over lists of any size, and not just those that fit in memory.
pub spec data Sequence { items: List<Int> }

// The specification's definition: some of the host's entries, read left to right, have the same
// relative order as the pattern.
pub spec fn has_pattern(host: [Int], pattern: [Int]) -> Bool {
  opaque

  any positions: Sequence { is_occurrence(host, pattern, positions.items) }
}

pub spec fn avoids(host: [Int], patterns: [List<Int>]) -> Bool {
  every pattern in patterns { not has_pattern(host, pattern) }
}

pub spec fn obeys(positions: [Int], first: Split, second: Split) -> Bool {
  every i in 0..positions.size {
    (positions[i] < first.site) == (i < first.entries_before)
      and (positions[i] < second.site) == (i < second.entries_before)
  }
}

pub spec fn has_occurrence(host: [Int], pattern: [Int], first: Split, second: Split) -> Bool {
  any positions: Sequence {
    is_occurrence(host, pattern, positions.items) and obeys(positions.items, first, second)
  }
}

pub fn contains(host: [Int], pattern: [Int]) -> Bool {
  proved require is_arrangement(host) and is_arrangement(pattern)

  // A pattern is found exactly when some of the host's entries have its relative order.
  claim result == has_pattern(host, pattern)

  var scratch = List<Int>()
  occurs(host, pattern, Split {}, Split {}, edit scratch)
}

// Whether the pattern has an occurrence that obeys both splits.
//
// Choosing its entries from the left is quickest for the short hosts that large classes have. In a
// long host it can try vastly many ways to begin the pattern, so it gets only about as many tries
// as narrowing would cost.
pub inline fn occurs(
  host: [Int],
  pattern: [Int],
  first: Split,
  second: Split,
  edit scratch: List<Int>,
) -> Bool {
  proved require is_arrangement(host) and is_arrangement(pattern)
  proved require max(first.entries_before, second.entries_before) <= pattern.size
  claim result == has_occurrence(host, pattern, first, second)

  prove every positions: Sequence {
    if is_occurrence(host, pattern, positions.items) and obeys(positions.items, first, second) {
      not first.is_too_far_right(host, pattern) and not second.is_too_far_right(host, pattern)
    }
  } by {
    // For each split, the first entry that's right of it leaves room for the rest.
    fits_right_of(host, pattern, positions.items, first.entries_before)
    fits_right_of(host, pattern, positions.items, second.entries_before)
  }

  if first.is_too_far_right(host, pattern) or second.is_too_far_right(host, pattern) {
    return false
  }

  scratch.clear()
  var tries = 200 + host.size
  complete(host, pattern, first, second, edit scratch, edit tries)
    else narrowing.occurs(host, pattern, first, second)
}

// Whether the host has fewer entries right of the site than the occurrence needs there.
inline fn Split.is_too_far_right(self, host: [Int], pattern: [Int]) -> Bool {
  0 <= @entries_before < pattern.size and pattern.size - @entries_before > host.size - @site
}

// Tries to extend the chosen positions to an occurrence that obeys both splits. If there's none,
// it returns false and leaves `chosen` as it was. Returns none if it runs out of tries.
fn complete(
  host: [Int],
  pattern: [Int],
  first: Split,
  second: Split,
  edit chosen: List<Int>,
  edit tries: Int,
) -> Bool? {
  proved require max(first.entries_before, second.entries_before) <= pattern.size
  proved require begins_occurrence(host, pattern, chosen) and obeys(chosen, first, second)
  claim if result == true {
    is_occurrence(host, pattern, chosen) and obeys(chosen, first, second)
  }

  claim if result == false { chosen == old chosen }

  // No occurrence is missed.
  claim every positions: Sequence {
    if is_occurrence(host, pattern, positions.items) and obeys(positions.items, first, second) {
      result != false or not (old chosen).is_prefix_of(positions.items)
    }
  }

  next = chosen.size
  if next == pattern.size { return true }

  // The later entries need room too, before the end and before each split.
  var from = if next == 0 { 0 } else { chosen[next - 1] + 1 }
  var to = host.size - (pattern.size - 1 - next)
  if next < first.entries_before {
    to = min(to, first.site - (first.entries_before - 1 - next))
  } else {
    from = max(from, first.site)
  }

  if next < second.entries_before {
    to = min(to, second.site - (second.entries_before - 1 - next))
  } else {
    from = max(from, second.site)
  }

  prove every positions: Sequence {
    if is_occurrence(host, pattern, positions.items) and obeys(positions.items, first, second) {
      positions.items[next] < to
    }
  } by {
    leaves_room(host, pattern, positions.items, next)
    prove next >= first.entries_before or positions.items[first.entries_before - 1] < first.site
    prove next >= second.entries_before or positions.items[second.entries_before - 1] < second.site
  }

  tries -= max(to - from, 0)
  if tries < 0 { return none }

  for position in from..to {
    invariant chosen == old chosen
    invariant every positions: Sequence {
      if is_occurrence(host, pattern, positions.items) and obeys(positions.items, first, second) {
        positions.items[next] >= position or not chosen.is_prefix_of(positions.items)
      }
    }

    if not keeps_order(host, pattern, chosen, host[position]) { continue }
    chosen.push(position)
    if try complete(host, pattern, first, second, edit chosen, edit tries) { return true }
    _ = chosen.pop()
  }

  false
}

// Whether a value compares with each chosen entry as the pattern's next entry does.
inline fn keeps_order(host: [Int], pattern: [Int], chosen: [Int], value: Int) -> Bool {
  every i in 0..chosen.size {
    (host[chosen[i]] < value) == (pattern[i] < pattern[chosen.size])
  }
}
