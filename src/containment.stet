// Finds out whether a permutation, called the host, contains a pattern.
//
// There are two searches, and this module chooses between them. Backtracking goes first, since it's
// quickest for the short hosts that large classes have. If it drags on, narrowing takes over.
import ./backtracking
import ./narrowing
import ./occurrences { Sequence, fits_right_of, has_pattern, is_occurrence }
import ./permutations { is_arrangement }
import ./splits { Split, has_occurrence, obeys }

pub fn contains(host: [Int], pattern: [Int]) -> Bool {
  proved require is_arrangement(host) and is_arrangement(pattern)

  // A pattern is found exactly when some of the host's entries have its relative order.
  claim result == has_pattern(host, pattern)

  var scratch = List<Int>()
  occurs(host, pattern, Split {}, Split {}, edit scratch)
}

// Whether the pattern has an occurrence that obeys both splits.
pub inline fn occurs(
  host: [Int],
  pattern: [Int],
  first: Split,
  second: Split,
  edit scratch: List<Int>,
) -> Bool {
  proved require is_arrangement(host) and is_arrangement(pattern)
  proved require max(first.entries_before, second.entries_before) <= pattern.size
  claim result == has_occurrence(host, pattern, first, second)

  prove every positions: Sequence {
    if is_occurrence(host, pattern, positions.items) and obeys(positions.items, first, second) {
      not first.is_too_far_right(host, pattern) and not second.is_too_far_right(host, pattern)
    }
  } by {
    // For each split, the first entry that's right of it leaves room for the rest.
    fits_right_of(host, pattern, positions.items, first.entries_before)
    fits_right_of(host, pattern, positions.items, second.entries_before)
  }

  if first.is_too_far_right(host, pattern) or second.is_too_far_right(host, pattern) {
    return false
  }

  scratch.clear()
  var tries = tries_before_narrowing(host)
  backtracking.search(host, pattern, first, second, edit scratch, edit tries)
    else narrowing.search(host, pattern, first, second)
}

// Backtracking gets about as many tries as narrowing would cost: a fixed number for making its
// lists, and one for each of the host's entries, all of which it goes through. The numbers are
// rough, and only the speed depends on them.
inline fn tries_before_narrowing(host: [Int]) -> Int { 200 + host.size }
