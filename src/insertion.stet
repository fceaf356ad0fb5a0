// How inserting the next largest entry makes, moves and keeps the occurrences of a pattern.
// These lemmas are why the growth only has to search a parent for the rest of a pattern.
import ./occurrences { Sequence, exhibit, has_pattern, is_occurrence }
import ./permutations { grown, inserted, is_arrangement }

// Whether exactly the first `count` positions are left of a site.
pub spec fn are_split(positions: [Int], site: Int, count: Int) -> Bool {
  every i in 0..positions.size { (positions[i] < site) == (i < count) }
}

// Where entries stand once another has been inserted at a site.
pub spec fn lifted(positions: [Int], site: Int) -> List<Int> {
  opaque

  claim result.size == positions.size
  claim every i in 0..result.size {
    result[i] == if positions[i] < site { positions[i] } else { positions[i] + 1 }
  }

  positions.map(at => if at < site { at } else { at + 1 })
}

// Where entries stood before another was inserted at a site.
pub spec fn lowered(positions: [Int], site: Int) -> List<Int> {
  opaque

  claim result.size == positions.size
  claim every i in 0..result.size {
    result[i] == if positions[i] < site { positions[i] } else { positions[i] - 1 }
  }

  positions.map(at => if at < site { at } else { at - 1 })
}

pub proof fn keeps_patterns(host: [Int], site: Int, pattern: [Int]) {
  require 0 <= site <= host.size
  claim if has_pattern(host, pattern) { has_pattern(grown(host, site), pattern) }

  exhibit(grown(host, site), host, lifted(range_list(0, host.size), site))
  if has_pattern(host, pattern) { occurrences.is_transitive(grown(host, site), host, pattern) }
}

// The new entry extends an occurrence that has the right number of entries on each side of it.
pub proof fn extends_occurrence(host: [Int], site: Int, rest: [Int], at: Int, positions: [Int]) {
  require is_arrangement(host), is_arrangement(rest), 0 <= site <= host.size, 0 <= at <= rest.size
  require is_occurrence(host, rest, positions), are_split(positions, site, at)
  claim is_occurrence(
    grown(host, site),
    grown(rest, at),
    inserted(lifted(positions, site), at, site),
  )
}

// An occurrence that leaves out the new entry was there before.
pub proof fn was_there(host: [Int], site: Int, pattern: [Int], positions: [Int]) {
  require 0 <= site <= host.size
  require is_occurrence(grown(host, site), pattern, positions), not positions.has(site)
  claim is_occurrence(host, pattern, lowered(positions, site))
}

// An occurrence that uses the new entry has it as its largest, and the rest was there before.
pub proof fn rest_was_there(host: [Int], site: Int, rest: [Int], at: Int, positions: [Int]) {
  require is_arrangement(host), is_arrangement(rest), 0 <= site <= host.size, 0 <= at <= rest.size
  require is_occurrence(grown(host, site), grown(rest, at), positions), positions.has(site)
  claim positions[at] == site
  claim is_occurrence(host, rest, lowered(positions.without(at), site))
  claim are_split(lowered(positions.without(at), site), site, at)
}

// A grandchild has as a pattern the sibling of its parent that grew at the same site as it did.
pub proof fn has_sibling(host: [Int], site: Int, next_site: Int, child_site: Int) {
  require is_arrangement(host), 0 <= site <= host.size, 0 <= child_site <= host.size + 1
  require next_site == if child_site <= site { child_site } else { child_site - 1 }
  claim has_pattern(grown(grown(host, site), child_site), grown(host, next_site))

  everything = range_list(0, host.size)
  in_child = lifted(everything, site)
  extends_occurrence(grown(host, site), child_site, host, next_site, in_child)
}
