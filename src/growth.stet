// Grows the permutations that avoid a set of patterns, by inserting the next largest entry.
//
// Each permutation carries its open sites, where that entry can go without making a forbidden
// pattern. A site that's closed in a parent stays closed in its children. One that's open closes in
// a child only if the child's largest entry and the one after it can be the two largest of an
// occurrence. So the search only has to look in the parent for the rest of the pattern.
part proofs/growth

import ./containment
import ./insertion { are_split, lifted, lowered }
import ./occurrences { Sequence, avoids, has_pattern, is_occurrence }
import ./patterns { Pattern, PatternSet }
import ./permutations { grown, inserted, is_arrangement }
import ./splits { Split }

pub data Statistics { descents: Size = 0, inversions: Size = 0 }

pub spec fn Statistics.describe(self, entries: [Int]) -> Bool {
  @descents == permutations.descents(entries) and @inversions == permutations.inversions(entries)
}

pub type Avoider {
  pub readonly entries: List<Int>,
  pub readonly open_sites: List<Size>,
  pub readonly statistics: Statistics,
}
  // It's a permutation, and its descents and inversions are right.
  claim is_arrangement(@entries) and @statistics.describe(@entries)
  claim are_ascending(@open_sites) and every site in @open_sites { site <= @entries.size }

pub spec fn are_ascending(sites: [Int]) -> Bool {
  every j in 0..sites.size {
    every i in 0..j { sites[i] < sites[j] }
  }
}

// It avoids the patterns, and its open sites are exactly those whose children do too.
pub spec fn Avoider.is_grown_for(self, forbidden: [List<Int>]) -> Bool {
  opaque

  avoids(@entries, forbidden) and every site in 0..=@entries.size {
    @open_sites.has(site) == avoids(grown(@entries, site), forbidden)
  }
}

// A forbidden pattern without its two largest entries, and where those stood.
type Obstacle {
  rest: List<Int>,
  entries_before_largest: Size,
  entries_before_second: Size,
  largest_side: Side,
}
  claim is_arrangement(@rest) and max(@entries_before_largest, @entries_before_second) <= @rest.size
  claim are_in_order(@entries_before_second, @entries_before_largest, @largest_side)

// Which side of the second largest entry the largest is on.
type Side = left | right

pub type Tree {
  pub readonly root: Avoider,
  pub readonly basis: ProofOnly<List<Pattern>>,
  obstacles: List<Obstacle>,
}
  claim @root.entries == [] and @root.is_grown_for(@basis)
  claim stand_for(@obstacles, @basis)

pub fn Tree.new(set: PatternSet) -> Tree {
  claim every host: Sequence {
    avoids(host.items, result.basis) == avoids(host.items, set.patterns)
  }

  basis = set.basis()
  proof permutations.of_nothing()
  prove every pattern in basis {
    not has_pattern([], pattern) and has_pattern(grown([], 0), pattern) == (pattern.size == 1)
  } by {
    in_the_shortest(pattern)
  }

  // The pattern 1 has no second entry, and closes the only site there is.
  open_sites: List<Size> = if basis.any(pattern => pattern.size == 1) { [] } else { [0] }

  // A short obstacle is quicker to search for, and often spares the search for a long one.
  obstacles = basis.filter_map(pattern => obstacle_of(pattern)).sorted_by(each => each.rest.size)
  Tree {
    root: Avoider { entries: [], open_sites, statistics: Statistics {} },
    basis: proof_only(basis),
    obstacles,
  }
}

fn obstacle_of(pattern: Pattern) -> Obstacle? {
  claim if result is some(obstacle) { obstacle.pattern() == pattern } else { pattern.size == 1 }

  proof patterns.is_an_arrangement(pattern)
  proof permutations.has_every_value(pattern)
  largest = try pattern.find(pattern.size)
  second = try pattern.find(pattern.size - 1)
  proof drops_two_largest(pattern, largest, second)
  Obstacle {
    rest: pattern.filter(entry => entry < pattern.size - 1),
    entries_before_largest: if largest < second { largest } else { largest - 1 },
    entries_before_second: if second < largest { second } else { second - 1 },
    largest_side: if largest < second { :left } else { :right },
  }
}

// The statistics of the child that has its largest entry at this site.
pub fn Avoider.statistics_after(self, site: Size) -> Statistics {
  proved require site <= @entries.size
  claim result.describe(grown(@entries, site))

  proof permutations.after_inserting(@entries, site, @entries.size + 1)
  smaller_after = @entries.size - site
  splits_descent = 0 < site < @entries.size and @entries[site - 1] > @entries[site]
  Statistics {
    descents: @statistics.descents + if smaller_after == 0 or splits_descent { 0 } else { 1 },
    inversions: @statistics.inversions + smaller_after,
  }
}

// Inserts the next largest entry at one of the parent's open sites.
pub fn Tree.child(self, parent: Avoider, site: Size) -> Avoider {
  proved require parent.is_grown_for(@basis) and parent.open_sites.has(site)
  claim result.entries == grown(parent.entries, site) and result.is_grown_for(@basis)

  var open_sites = List<Size>(), scratch = List<Int>()
  open_sites.reserve(parent.open_sites.size + 1)
  spec child = grown(parent.entries, site)
  for done, next_site in parent.open_sites {
    invariant every open in open_sites {
      open <= child.size
        and avoids(grown(child, open), @basis)
        and done > 0
        and site_in_parent(open, site) <= parent.open_sites[done - 1]
    }

    invariant every open in 0..=child.size {
      if parent.open_sites[..done].has(site_in_parent(open, site))
          and avoids(grown(child, open), @basis) {
        open_sites.has(open)
      }
    }

    if next_site <= site and not @is_blocked(parent, site, next_site, :left, edit scratch) {
      open_sites.push(next_site)
    }

    if next_site >= site and not @is_blocked(parent, site, next_site, :right, edit scratch) {
      open_sites.push(next_site + 1)
    }
  }

  // Joining these with + would allocate more than once.
  var entries = List<Int>()
  entries.reserve(parent.entries.size + 1)
  entries.extend(parent.entries[..site])
  entries.push(parent.entries.size + 1)
  entries.extend(parent.entries[site..])
  prove every open in 0..=child.size {
    if avoids(grown(child, open), @basis) { parent.open_sites.has(site_in_parent(open, site)) }
  } by {
    stays_closed(parent.entries, site, open, @basis)
  }

  Avoider { entries, open_sites, statistics: parent.statistics_after(site) }
}

// Whether a new entry at `site`, and a larger one on this side of it at `next_site`, would be the
// two largest of a forbidden pattern. Both sites are the parent's.
fn Tree.is_blocked(
  self,
  parent: Avoider,
  site: Size,
  next_site: Size,
  side: Side,
  edit scratch: List<Int>,
) -> Bool {
  proved require parent.is_grown_for(@basis) and are_in_order(site, next_site, side)
  proved require parent.open_sites.has(site) and parent.open_sites.has(next_site)
  claim result == not avoids(grown_twice(parent.entries, site, next_site, side), @basis)

  proof closes_only_by_obstacle(self, parent.entries, site, next_site, side)
  for done, obstacle in @obstacles {
    invariant every i in 0..done {
      not @obstacles[i].blocks(parent.entries, site, next_site, side)
    }

    if obstacle.largest_side != side { continue }
    splits = [
      Split { site, entries_before: obstacle.entries_before_second },
      Split { site: next_site, entries_before: obstacle.entries_before_largest },
    ]

    if containment.occurs(parent.entries, obstacle.rest, splits, edit scratch) { return true }
  }

  false
}
