// Grows the permutations that avoid a set of patterns, by inserting the next largest entry.
//
// Each permutation carries its open sites, where that entry can go without making a forbidden
// pattern. A site that's closed in a parent stays closed in its children. One that's open closes in
// a child only if the child's largest entry and the one after it can be the two largest of an
// occurrence. So the search only has to look in the parent for the rest of the pattern.
import ./occurrences { Split }
import ./patterns { Pattern, PatternSet }
import ./permutations { grown, is_arrangement }

pub data Statistics { descents: Size = 0, inversions: Size = 0 }

pub spec fn Statistics.describe(self, entries: [Int]) -> Bool {
  @descents == permutations.descents(entries) and @inversions == permutations.inversions(entries)
}

pub type Avoider {
  pub readonly entries: List<Int>,
  pub readonly open_sites: List<Size>,
  pub readonly statistics: Statistics,
}
  // It's a permutation, and its descents and inversions are right.
  claim is_arrangement(@entries) and @statistics.describe(@entries)
  claim every site in @open_sites { site <= @entries.size }

// A forbidden pattern without its two largest entries, and where those stood.
type Obstacle {
  rest: List<Int>,
  entries_before_largest: Size,
  entries_before_second: Size,
  largest_side: Side,
}

// Which side of the second largest entry the largest is on.
type Side = left | right

pub type Tree { pub readonly root: Avoider, obstacles: List<Obstacle> }

pub fn Tree.new(set: PatternSet) -> Tree {
  basis = set.basis()
  proof permutations.of_nothing()

  // The pattern 1 has no second entry, and closes the only site there is.
  open_sites: List<Size> = if basis.any(pattern => pattern.size == 1) { [] } else { [0] }
  Tree {
    root: Avoider { entries: [], open_sites, statistics: Statistics {} },
    obstacles: basis.filter_map(pattern => obstacle_of(pattern)),
  }
}

fn obstacle_of(pattern: Pattern) -> Obstacle? {
  largest = try pattern.find(pattern.size)
  second = try pattern.find(pattern.size - 1)
  Obstacle {
    rest: pattern.filter(entry => entry < pattern.size - 1),
    entries_before_largest: if largest < second { largest } else { largest - 1 },
    entries_before_second: if second < largest { second } else { second - 1 },
    largest_side: if largest < second { :left } else { :right },
  }
}

// The statistics of the child that has its largest entry at this site.
pub fn Avoider.statistics_after(self, site: Size) -> Statistics {
  proved require site <= @entries.size
  claim result.describe(grown(@entries, site))

  proof permutations.after_inserting(@entries, site, @entries.size + 1)
  smaller_after = @entries.size - site
  splits_descent = 0 < site < @entries.size and @entries[site - 1] > @entries[site]
  Statistics {
    descents: @statistics.descents + if smaller_after == 0 or splits_descent { 0 } else { 1 },
    inversions: @statistics.inversions + smaller_after,
  }
}

// Inserts the next largest entry at one of the parent's open sites.
pub fn Tree.child(self, parent: Avoider, site: Size) -> Avoider {
  proved require site <= parent.entries.size
  claim result.entries == grown(parent.entries, site)

  var open_sites = List<Size>(), scratch = List<Int>()
  open_sites.reserve(parent.open_sites.size + 1)
  for next_site in parent.open_sites {
    if next_site <= site and not @is_blocked(parent, site, next_site, :left, edit scratch) {
      open_sites.push(next_site)
    }

    if next_site >= site and not @is_blocked(parent, site, next_site, :right, edit scratch) {
      open_sites.push(next_site + 1)
    }
  }

  entries = parent.entries[..site] + [parent.entries.size + 1] + parent.entries[site..]
  prove entries == grown(parent.entries, site)
  proof permutations.grows_an_arrangement(parent.entries, site)
  Avoider { entries, open_sites, statistics: parent.statistics_after(site) }
}

// Whether a new entry at `site`, and a larger one on this side of it at `next_site`, would be the
// two largest of a forbidden pattern. Both sites are the parent's.
fn Tree.is_blocked(
  self,
  parent: Avoider,
  site: Size,
  next_site: Size,
  side: Side,
  edit scratch: List<Int>,
) -> Bool {
  for obstacle in @obstacles {
    if obstacle.largest_side != side { continue }
    second = Split { site, entries_before: obstacle.entries_before_second }
    largest = Split { site: next_site, entries_before: obstacle.entries_before_largest }
    scratch.clear()
    if occurrences.complete(parent.entries, obstacle.rest, second, largest, edit scratch) {
      return true
    }
  }

  false
}
