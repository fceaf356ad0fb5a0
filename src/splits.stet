// Demands on where an occurrence's entries stand, which both searches for a pattern obey.
import ./occurrences { Sequence, fits_right_of, is_occurrence, leaves_room }

// A demand that exactly `entries_before` of an occurrence's entries stand left of a site.
// Site s is the gap just before position s of the host. The default demands nothing.
pub data Split { site: Size = 0, entries_before: Size = 0 }

// The growth needs one for each of a pattern's two largest entries. Their order doesn't matter.
pub type Splits = [Split; 2]

pub const no_splits: Splits = [Split {}, Split {}]

// Whether this entry of the pattern would be on its own side of each site, at this position.
pub spec fn may_stand_at(entry: Int, position: Int, splits: Splits) -> Bool {
  every split in splits { (position < split.site) == (entry < split.entries_before) }
}

pub spec fn obeys(positions: [Int], splits: Splits) -> Bool {
  every i in 0..positions.size { may_stand_at(i, positions[i], splits) }
}

pub spec fn has_occurrence(host: [Int], pattern: [Int], splits: Splits) -> Bool {
  any positions: Sequence {
    is_occurrence(host, pattern, positions.items) and obeys(positions.items, splits)
  }
}

// The positions from `from` up to, but not including, `to`. There may be none.
pub data Window { from: Size, to: Int }

// Where one of the pattern's entries can stand. It has to be on its own side of each site, and to
// leave room for the later entries, both before a site and before the host's end.
pub inline fn allowed_positions(
  host: [Int],
  pattern: [Int],
  entry: Size,
  splits: Splits,
) -> Window {
  proved require entry < pattern.size
  proved require every split in splits { split.entries_before <= pattern.size }
  claim result.to <= host.size
  claim every position in result.from..result.to { may_stand_at(entry, position, splits) }

  // No occurrence is missed.
  claim every positions: Sequence {
    if is_occurrence(host, pattern, positions.items) and obeys(positions.items, splits) {
      result.from <= positions.items[entry] < result.to
    }
  } by {
    leaves_room(host, pattern, positions.items, entry)
    prove every split in splits {
      entry >= split.entries_before or positions.items[split.entries_before - 1] < split.site
    }
  }

  var from = 0, to = host.size - (pattern.size - 1 - entry)
  for split in splits {
    if entry < split.entries_before {
      to = min(to, split.site - (split.entries_before - 1 - entry))
    } else {
      from = max(from, split.site)
    }
  }

  Window { from, to }
}

// Whether the host has fewer entries right of the site than the occurrence needs there.
pub inline fn Split.is_too_far_right(self, host: [Int], pattern: [Int]) -> Bool {
  claim every positions: Sequence {
    if result and is_occurrence(host, pattern, positions.items) {
      positions.items[@entries_before] < @site
    }
  } by {
    fits_right_of(host, pattern, positions.items, @entries_before)
  }

  @entries_before < pattern.size and pattern.size - @entries_before > host.size - @site
}
