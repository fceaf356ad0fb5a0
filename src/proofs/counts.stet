part of counts

// How much of a place's true count comes from this permutation, or from those that grow from it.
pub spec fn share(entries: [Int], forbidden: [List<Int>], place: Place) -> Int {
  opaque

  decreases (place.length - entries.size, entries.size + 2)

  if entries.size >= place.length {
    Int(
      entries.size == place.length
        and avoids(entries, forbidden)
        and belongs(entries, place.by, place.cell)
    )
  } else {
    share_left_of(entries, entries.size + 1, forbidden, place)
  }
}

// The shares of the children that grow at the sites before `end`.
spec fn share_left_of(entries: [Int], end: Int, forbidden: [List<Int>], place: Place) -> Int {
  require entries.size < place.length, 0 <= end <= entries.size + 1
  decreases (place.length - entries.size, end)

  if end == 0 { return 0 }
  share_left_of(entries, end - 1, forbidden, place)
    + share(grown(entries, end - 1), forbidden, place)
}

pub spec fn child_share(entries: [Int], site: Int, forbidden: [List<Int>], place: Place) -> Int {
  if 0 <= site <= entries.size { share(grown(entries, site), forbidden, place) } else { 0 }
}

// Every permutation grows from the empty one, in just one way.
pub proof fn all_grow_from_nothing(forbidden: [List<Int>], place: Place) {
  claim share([], forbidden, place) == true_count(forbidden, place)

  if place.length >= 0 { shares_add_up(0, forbidden, place) }
}

proof fn shares_add_up(length: Int, forbidden: [List<Int>], place: Place) {
  require 0 <= length <= place.length
  claim permutations(length).sum(each => share(each, forbidden, place))
    == true_count(forbidden, place)
  decreases place.length - length

  permutations.lists_only_arrangements(length)
  if length == place.length {
    shares_at_the_end(permutations(length), forbidden, place)
  } else {
    shares_add_up(length + 1, forbidden, place)
    shares_pass_to_children(permutations(length), forbidden, place)
  }
}

proof fn shares_at_the_end(level: [List<Int>], forbidden: [List<Int>], place: Place) {
  require every each in level { each.size == place.length }
  claim level.sum(each => share(each, forbidden, place))
    == level.count(each => avoids(each, forbidden) and belongs(each, place.by, place.cell))
  decreases level.size

  if level.last() is some(last) { shares_at_the_end(level[..level.size - 1], forbidden, place) }
}

proof fn shares_pass_to_children(level: [List<Int>], forbidden: [List<Int>], place: Place) {
  require every each in level { each.size < place.length }
  claim level.flat_map(parent => children(parent)).sum(each => share(each, forbidden, place))
    == level.sum(each => share(each, forbidden, place))
  decreases level.size

  if level.last() is some(last) {
    shares_pass_to_children(level[..level.size - 1], forbidden, place)
    unfold share(last, forbidden, place)
    prove every end in 0..=last.size + 1 {
      children(last)[..end].sum(each => share(each, forbidden, place))
        == share_left_of(last, end, forbidden, place)
    }
  }
}

// Nothing that grows from a permutation with a forbidden pattern is counted.
proof fn has_no_share(entries: [Int], forbidden: [List<Int>], place: Place) {
  require not avoids(entries, forbidden)
  claim share(entries, forbidden, place) == 0
  decreases place.length - entries.size

  if entries.size < place.length {
    prove every site in 0..=entries.size { share(grown(entries, site), forbidden, place) == 0 } by {
      prove every pattern in forbidden {
        if occurrences.has_pattern(entries, pattern) {
          occurrences.has_pattern(grown(entries, site), pattern)
        }
      } by {
        insertion.keeps_patterns(entries, site, pattern)
      }

      has_no_share(grown(entries, site), forbidden, place)
    }
  }
}

// So a walk that follows only the open sites misses nothing.
pub proof fn open_sites_have_it_all(parent: Avoider, forbidden: [List<Int>], place: Place) {
  require parent.is_grown_for(forbidden), parent.entries.size < place.length
  claim parent.open_sites.sum(site => child_share(parent.entries, site, forbidden, place))
    == share(parent.entries, forbidden, place)

  prove every site in 0..=parent.entries.size {
    parent.open_sites.has(site) or share(grown(parent.entries, site), forbidden, place) == 0
  } by {
    has_no_share(grown(parent.entries, site), forbidden, place)
  }

  skips_only_zeros(parent.entries, parent.open_sites, parent.entries.size + 1, forbidden, place)
}

proof fn skips_only_zeros(
  entries: [Int],
  sites: [Int],
  end: Int,
  forbidden: [List<Int>],
  place: Place,
) {
  require entries.size < place.length, 0 <= end <= entries.size + 1
  require growth.are_ascending(sites), every site in sites { 0 <= site < end }
  require every site in 0..end {
    sites.has(site) or share(grown(entries, site), forbidden, place) == 0
  }

  claim sites.sum(site => child_share(entries, site, forbidden, place))
    == share_left_of(entries, end, forbidden, place)
  decreases end

  if end > 0 {
    earlier = if sites.last() == end - 1 { sites[..sites.size - 1] } else { sites }
    skips_only_zeros(entries, earlier, end - 1, forbidden, place)
  }
}
