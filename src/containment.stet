// Finds out whether a permutation, called the host, contains a pattern.
//
// There are two searches, and this module chooses between them. Backtracking goes first, since it's
// quickest for the short hosts that large classes have. If it drags on, narrowing takes over.
import ./backtracking
import ./narrowing
import ./occurrences { has_pattern }
import ./permutations { is_arrangement }
import ./splits { Splits, has_occurrence, no_splits }

pub fn contains(host: [Int], pattern: [Int]) -> Bool {
  proved require is_arrangement(host) and is_arrangement(pattern)

  // A pattern is found exactly when some of the host's entries have its relative order.
  claim result == has_pattern(host, pattern)

  var scratch = List<Int>()
  occurs(host, pattern, no_splits, edit scratch)
}

// Whether the pattern has an occurrence that obeys both splits.
pub inline fn occurs(host: [Int], pattern: [Int], splits: Splits, edit scratch: List<Int>) -> Bool {
  proved require is_arrangement(host) and is_arrangement(pattern)
  proved require every split in splits { split.entries_before <= pattern.size }
  claim result == has_occurrence(host, pattern, splits)

  if splits.any(split => split.is_too_far_right(host, pattern)) { return false }

  scratch.clear()
  var tries = tries_before_narrowing(host)
  backtracking.search(host, pattern, splits, edit scratch, edit tries)
    else narrowing.search(host, pattern, splits)
}

// Backtracking gets about as many tries as narrowing would cost: a fixed number for making its
// lists, and one for each of the host's entries, all of which it goes through. The numbers are
// rough, and only the speed depends on them.
inline fn tries_before_narrowing(host: [Int]) -> Int { 200 + host.size }
