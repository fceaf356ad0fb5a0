// Demands on where an occurrence's entries stand, which both searches for a pattern obey.
import ./occurrences { Sequence, is_occurrence }

// A demand that exactly `entries_before` of an occurrence's entries stand left of a site.
// Site s is the gap just before position s of the host.
pub data Split { site: Int = 0, entries_before: Int = 0 }

pub spec fn obeys(positions: [Int], first: Split, second: Split) -> Bool {
  every i in 0..positions.size {
    (positions[i] < first.site) == (i < first.entries_before)
      and (positions[i] < second.site) == (i < second.entries_before)
  }
}

pub spec fn has_occurrence(host: [Int], pattern: [Int], first: Split, second: Split) -> Bool {
  any positions: Sequence {
    is_occurrence(host, pattern, positions.items) and obeys(positions.items, first, second)
  }
}

// Whether the host has fewer entries right of the site than the occurrence needs there.
pub inline fn Split.is_too_far_right(self, host: [Int], pattern: [Int]) -> Bool {
  0 <= @entries_before < pattern.size and pattern.size - @entries_before > host.size - @site
}
