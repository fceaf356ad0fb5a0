// A search for a pattern that's quickest in a short host, but can drag on in a long one.
//
// It chooses the pattern's entries from the left, and goes back when the next one has no place. A
// long host can have vastly many ways to begin the pattern, so it gives up after a number of tries.
import ./occurrences { Sequence, begins_occurrence, is_occurrence, leaves_room }
import ./splits { Split, obeys }

// Whether an occurrence that obeys both splits begins with the chosen positions. If none does,
// `chosen` is left as it was. Each position that it may look at costs a try, and it returns none if
// it runs out of them.
pub fn search(
  host: [Int],
  pattern: [Int],
  first: Split,
  second: Split,
  edit chosen: List<Int>,
  edit tries: Int,
) -> Bool? {
  proved require max(first.entries_before, second.entries_before) <= pattern.size
  proved require begins_occurrence(host, pattern, chosen) and obeys(chosen, first, second)
  claim if result == true {
    is_occurrence(host, pattern, chosen) and obeys(chosen, first, second)
  }

  claim if result == false { chosen == old chosen }

  // No occurrence is missed.
  claim every positions: Sequence {
    if is_occurrence(host, pattern, positions.items) and obeys(positions.items, first, second) {
      result != false or not (old chosen).is_prefix_of(positions.items)
    }
  }

  next = chosen.size
  if next == pattern.size { return true }

  // The later entries need room too, before the end and before each split.
  var from = if next == 0 { 0 } else { chosen[next - 1] + 1 }
  var to = host.size - (pattern.size - 1 - next)
  if next < first.entries_before {
    to = min(to, first.site - (first.entries_before - 1 - next))
  } else {
    from = max(from, first.site)
  }

  if next < second.entries_before {
    to = min(to, second.site - (second.entries_before - 1 - next))
  } else {
    from = max(from, second.site)
  }

  prove every positions: Sequence {
    if is_occurrence(host, pattern, positions.items) and obeys(positions.items, first, second) {
      positions.items[next] < to
    }
  } by {
    leaves_room(host, pattern, positions.items, next)
    prove next >= first.entries_before or positions.items[first.entries_before - 1] < first.site
    prove next >= second.entries_before or positions.items[second.entries_before - 1] < second.site
  }

  tries -= max(to - from, 0)
  if tries < 0 { return none }

  for position in from..to {
    invariant chosen == old chosen
    invariant every positions: Sequence {
      if is_occurrence(host, pattern, positions.items) and obeys(positions.items, first, second) {
        positions.items[next] >= position or not chosen.is_prefix_of(positions.items)
      }
    }

    if not keeps_order(host, pattern, chosen, host[position]) { continue }
    chosen.push(position)
    if try search(host, pattern, first, second, edit chosen, edit tries) { return true }
    _ = chosen.pop()
  }

  false
}

// Whether a value compares with each chosen entry as the pattern's next entry does.
inline fn keeps_order(host: [Int], pattern: [Int], chosen: [Int], value: Int) -> Bool {
  every i in 0..chosen.size {
    (host[chosen[i]] < value) == (pattern[i] < pattern[chosen.size])
  }
}
