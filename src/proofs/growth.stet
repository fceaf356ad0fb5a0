part of growth

// Whether something at `next_site` can be on this side of something at `site`.
spec fn are_in_order(site: Int, next_site: Int, side: Side) -> Bool {
  if side is :left { next_site <= site } else { next_site >= site }
}

// Inserts the next two largest entries. Both sites are among the original entries.
spec fn grown_twice(entries: [Int], site: Int, next_site: Int, side: Side) -> List<Int> {
  require 0 <= site <= entries.size, 0 <= next_site <= entries.size

  grown(grown(entries, site), if side is :left { next_site } else { next_site + 1 })
}

// The parent's site that a child's site came from, where the child grew at `site`.
spec fn site_in_parent(child_site: Int, site: Int) -> Int {
  if child_site <= site { child_site } else { child_site - 1 }
}

spec fn Obstacle.pattern(self) -> List<Int> {
  grown_twice(@rest, @entries_before_second, @entries_before_largest, @largest_side)
}

// There's an obstacle for each pattern that has two entries to leave out, and for nothing else.
spec fn stand_for(obstacles: [Obstacle], basis: [List<Int>]) -> Bool {
  (every obstacle in obstacles { basis.has(obstacle.pattern()) }) and every pattern in basis {
    pattern.size == 1 or any obstacle in obstacles { obstacle.pattern() == pattern }
  }
}

spec fn Obstacle.is_at(self, entries: [Int], site: Int, next_site: Int, positions: [Int]) -> Bool {
  is_occurrence(entries, @rest, positions)
    and are_split(positions, site, @entries_before_second)
    and are_split(positions, next_site, @entries_before_largest)
}

spec fn Obstacle.blocks(self, entries: [Int], site: Int, next_site: Int, side: Side) -> Bool {
  opaque

  @largest_side == side
    and any positions: Sequence { @is_at(entries, site, next_site, positions.items) }
}

proof fn in_the_shortest(pattern: Pattern) {
  claim not has_pattern([], pattern) and has_pattern(grown([], 0), pattern) == (pattern.size == 1)

  if pattern.size == 1 { occurrences.exhibit(grown([], 0), pattern, [0]) }
}

proof fn drops_two_largest(pattern: [Int], largest: Int, second: Int) {
  require is_arrangement(pattern), 0 <= largest < pattern.size, 0 <= second < pattern.size
  require pattern[largest] == pattern.size, pattern[second] == pattern.size - 1

  spec rest = pattern.filter(entry => entry < pattern.size - 1)
  spec second_at = if second < largest { second } else { second - 1 }
  claim is_arrangement(rest) and rest.size == pattern.size - 2
  claim grown(grown(rest, second_at), largest) == pattern

  permutations.has_a_parent(pattern, largest)
  parent = pattern.without(largest)
  filter_without(parent, second_at, entry => entry < pattern.size - 1)
  filter_all(parent.without(second_at), entry => entry < pattern.size - 1)
}

proof fn filter_without(items: [Int], at: Int, keep: fn(Int) -> Bool) {
  require 0 <= at < items.size, not keep(items[at])
  claim items.without(at).filter(keep) == items.filter(keep)
}

// A site that's closed in a parent stays closed in its children.
proof fn stays_closed(entries: [Int], site: Int, child_site: Int, forbidden: [List<Int>]) {
  require is_arrangement(entries), 0 <= site <= entries.size, 0 <= child_site <= entries.size + 1

  spec sibling = grown(entries, site_in_parent(child_site, site))
  spec grandchild = grown(grown(entries, site), child_site)
  claim if avoids(grandchild, forbidden) { avoids(sibling, forbidden) }

  insertion.has_sibling(entries, site, site_in_parent(child_site, site), child_site)
  prove every pattern in forbidden {
    if has_pattern(sibling, pattern) { has_pattern(grandchild, pattern) }
  } by {
    occurrences.is_transitive(grandchild, sibling, pattern)
  }
}

// An occurrence of the rest, split as the obstacle says, extends to one of the whole pattern.
proof fn block_makes_pattern(
  obstacle: Obstacle,
  entries: [Int],
  site: Int,
  next_site: Int,
  positions: [Int],
) {
  require is_arrangement(entries), 0 <= site <= entries.size, 0 <= next_site <= entries.size
  require are_in_order(site, next_site, obstacle.largest_side)
  require obstacle.is_at(entries, site, next_site, positions)
  claim has_pattern(
    grown_twice(entries, site, next_site, obstacle.largest_side),
    obstacle.pattern(),
  )

  shift = Int(obstacle.largest_side is :right)
  (second, largest) = (obstacle.entries_before_second, obstacle.entries_before_largest + shift)
  (child, shorter) = (grown(entries, site), grown(obstacle.rest, second))
  in_child = inserted(lifted(positions, site), second, site)
  insertion.extends_occurrence(child, next_site + shift, shorter, largest, in_child)
}

// An occurrence in a grandchild leaves out one of the two new entries, or has them as its largest.
proof fn pattern_makes_block(
  obstacle: Obstacle,
  entries: [Int],
  site: Int,
  next_site: Int,
  side: Side,
  positions: [Int],
) {
  require is_arrangement(entries), 0 <= site <= entries.size, 0 <= next_site <= entries.size
  require are_in_order(site, next_site, side)
  require is_occurrence(grown_twice(entries, site, next_site, side), obstacle.pattern(), positions)
  claim has_pattern(grown(entries, site), obstacle.pattern())
    or has_pattern(grown(entries, next_site), obstacle.pattern())
    or obstacle.blocks(entries, site, next_site, side)

  child_site = next_site + Int(side is :right)
  second = obstacle.entries_before_second
  largest = obstacle.entries_before_largest + Int(obstacle.largest_side is :right)
  (child, shorter) = (grown(entries, site), grown(obstacle.rest, second))

  // Without the largest entry, it's an occurrence in the child.
  if not positions.has(child_site) {
    insertion.was_there(child, child_site, obstacle.pattern(), positions)
    return
  }

  insertion.rest_was_there(child, child_site, shorter, largest, positions)
  in_child = lowered(positions.without(largest), child_site)

  // Without the second largest, it's an occurrence in the child's sibling.
  if not in_child.has(site) {
    insertion.was_there(entries, site, shorter, in_child)
    in_parent = lowered(in_child, site)
    insertion.extends_occurrence(entries, next_site, shorter, largest, in_parent)
    return
  }

  // With both, the other entries are the obstacle's.
  insertion.rest_was_there(entries, site, obstacle.rest, second, in_child)

  // The site of the largest entry splits them as the obstacle says, too.
  others = in_child.without(second)
  prove are_split(lowered(others, site), next_site, obstacle.entries_before_largest)
}

// A site that's open in a parent closes in a child exactly when an obstacle blocks it.
proof fn closes_only_by_obstacle(
  tree: Tree,
  entries: [Int],
  site: Int,
  next_site: Int,
  side: Side,
) {
  require is_arrangement(entries), 0 <= site <= entries.size, 0 <= next_site <= entries.size
  require are_in_order(site, next_site, side)
  require avoids(grown(entries, site), tree.basis), avoids(grown(entries, next_site), tree.basis)

  spec grandchild = grown_twice(entries, site, next_site, side)
  claim avoids(grandchild, tree.basis)
    == every obstacle in tree.obstacles { not obstacle.blocks(entries, site, next_site, side) }

  prove every pattern in tree.basis { pattern.size != 1 } by {
    if pattern.size == 1 { occurrences.exhibit(grown(entries, site), pattern, [0]) }
  }

  prove every obstacle in tree.obstacles {
    has_pattern(grandchild, obstacle.pattern()) == obstacle.blocks(entries, site, next_site, side)
  } by {
    prove every positions: Sequence {
      if is_occurrence(grandchild, obstacle.pattern(), positions.items) {
        obstacle.blocks(entries, site, next_site, side)
      }
    } by {
      pattern_makes_block(obstacle, entries, site, next_site, side, positions.items)
    }

    prove every positions: Sequence {
      if obstacle.largest_side == side
          and obstacle.is_at(entries, site, next_site, positions.items) {
        has_pattern(grandchild, obstacle.pattern())
      }
    } by {
      block_makes_pattern(obstacle, entries, site, next_site, positions.items)
    }
  }
}
