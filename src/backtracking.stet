// A search for a pattern that's quickest in a short host, but can drag on in a long one.
//
// It chooses the pattern's entries from the left, and goes back when the next one has no place. A
// long host can have vastly many ways to begin the pattern, so it gives up after a number of tries.
import ./occurrences { Sequence, begins_occurrence, is_occurrence }
import ./splits { Splits, allowed_positions, obeys }

// Whether an occurrence that obeys both splits begins with the chosen positions. If none does,
// `chosen` is left as it was. Each position that it may look at costs a try, and it returns none if
// it runs out of them.
pub fn search(
  host: [Int],
  pattern: [Int],
  splits: Splits,
  edit chosen: List<Int>,
  edit tries: Int,
) -> Bool? {
  proved require every split in splits { split.entries_before <= pattern.size }
  proved require begins_occurrence(host, pattern, chosen) and obeys(chosen, splits)
  claim if result == true {
    is_occurrence(host, pattern, chosen) and obeys(chosen, splits)
  }

  claim if result == false { chosen == old chosen }

  // No occurrence is missed.
  claim every positions: Sequence {
    if is_occurrence(host, pattern, positions.items) and obeys(positions.items, splits) {
      result != false or not (old chosen).is_prefix_of(positions.items)
    }
  }

  next = chosen.size
  if next == pattern.size { return true }

  allowed = allowed_positions(host, pattern, next, splits)
  from = if next == 0 { allowed.from } else { max(allowed.from, chosen[next - 1] + 1) }
  tries -= max(allowed.to - from, 0)
  if tries < 0 { return none }

  for position in from..allowed.to {
    invariant chosen == old chosen
    invariant every positions: Sequence {
      if is_occurrence(host, pattern, positions.items) and obeys(positions.items, splits) {
        positions.items[next] >= position or not chosen.is_prefix_of(positions.items)
      }
    }

    if not keeps_order(host, pattern, chosen, host[position]) { continue }
    chosen.push(position)
    if try search(host, pattern, splits, edit chosen, edit tries) { return true }
    _ = chosen.pop()
  }

  false
}

// Whether a value compares with each chosen entry as the pattern's next entry does.
inline fn keeps_order(host: [Int], pattern: [Int], chosen: [Int], value: Int) -> Bool {
  every i in 0..chosen.size {
    (host[chosen[i]] < value) == (pattern[i] < pattern[chosen.size])
  }
}
