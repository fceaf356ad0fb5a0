part of symmetries

proof fn keeps_pattern(symmetry: Symmetry, host: [Int], pattern: [Int]) {
  require is_arrangement(host), is_arrangement(pattern)
  claim has_pattern(symmetry.image(host), symmetry.image(pattern)) == has_pattern(host, pattern)

  images.inverse_undoes_itself(host)
  first_host = if symmetry.inverts { inverse(host) } else { host }
  first_pattern = if symmetry.inverts { inverse(pattern) } else { pattern }
  images.keep_patterns(first_host, first_pattern)
  images.keep_patterns(first_host.reversed(), first_pattern.reversed())
}

proof fn carries_by_bases(
  symmetry: Symmetry,
  from: PatternSet,
  to: PatternSet,
  these: [Pattern],
  those: [Pattern],
) {
  require every host: Sequence {
    avoids(host.items, these) == avoids(host.items, from.patterns)
  }

  require every host: Sequence { avoids(host.items, those) == avoids(host.items, to.patterns) }
  require every pattern in these {
    any other in those { other == symmetry.image(pattern) }
  }

  require every other in those {
    any pattern in these { other == symmetry.image(pattern) }
  }

  claim symmetry.carries(from, to)

  prove every host: Sequence {
    if is_arrangement(host.items) {
      avoids(host.items, from.patterns) == avoids(symmetry.image(host.items), to.patterns)
    }
  } by {
    image = Sequence { items: symmetry.image(host.items) }
    prove every pattern in these {
      has_pattern(image.items, symmetry.image(pattern)) == has_pattern(host.items, pattern)
    } by {
      patterns.is_an_arrangement(pattern)
      keeps_pattern(symmetry, host.items, pattern)
    }
  }
}

proof fn keeps_statistics(symmetry: Symmetry, entries: [Int]) {
  require is_arrangement(entries), symmetry.reverses == symmetry.complements

  spec image = symmetry.image(entries)
  claim permutations.inversions(image) == permutations.inversions(entries)
  claim symmetry.inverts or permutations.descents(image) == permutations.descents(entries)

  images.inverse_keeps_inversions(entries)
  images.reversal_and_complement_keep_both(entries)
  images.reversal_and_complement_keep_both(inverse(entries))
}

proof fn what_is_preserved(symmetry: Symmetry, by: Refinement) {
  spec is_balanced = symmetry.reverses == symmetry.complements
  claim if by is :length or (is_balanced and (by is :inversions or not symmetry.inverts)) {
    symmetry.preserves(by)
  }

  if is_balanced {
    prove every host: Sequence {
      if is_arrangement(host.items) {
        permutations.inversions(symmetry.image(host.items)) == permutations.inversions(host.items)
          and (symmetry.inverts
            or permutations.descents(symmetry.image(host.items))
              == permutations.descents(host.items))
      }
    } by {
      keeps_statistics(symmetry, host.items)
    }
  }
}

spec fn Symmetry.undo(self, entries: [Int]) -> List<Int> {
  second = if @complements { complement(entries) } else { entries }
  first = if @reverses { second.reversed() } else { second }
  if @inverts { inverse(first) } else { first }
}

proof fn can_be_undone(symmetry: Symmetry, entries: [Int]) {
  require is_arrangement(entries)

  spec image = symmetry.image(entries)
  claim is_arrangement(image) and image.size == entries.size and symmetry.undo(image) == entries

  images.inverse_undoes_itself(entries)
  first = if symmetry.inverts { inverse(entries) } else { entries }
  images.complement_undoes_itself(if symmetry.reverses { first.reversed() } else { first })
}

// The images of a length's permutations are the same permutations, in another order.
proof fn reorders_permutations(symmetry: Symmetry, length: Int) {
  require length >= 0

  spec all = permutations(length)
  spec moved = all.map(each => symmetry.image(each))
  claim sums.are_distinct(moved) and sums.are_among(moved, all)

  prove every each in all { all.count_of(each) <= 1 } by {
    permutations.lists_each_once(length, each)
  }

  prove every i in 0..all.size {
    symmetry.undo(moved[i]) == all[i] and all.count_of(moved[i]) == 1
  } by {
    can_be_undone(symmetry, all[i])
  }
}

spec fn weight(entries: [Int], set: PatternSet, place: Place) -> Int {
  Int(avoids(entries, set.patterns) and belongs(entries, place.by, place.cell))
}

proof fn count_is_a_sum(set: PatternSet, place: Place) {
  require place.length >= 0
  claim true_count(set.patterns, place)
    == permutations(place.length).sum(each => weight(each, set, place))
}

proof fn keeps_count(symmetry: Symmetry, from: PatternSet, to: PatternSet, place: Place) {
  require symmetry.carries(from, to), symmetry.preserves(place.by)
  claim true_count(from.patterns, place) == true_count(to.patterns, place)

  if place.length < 0 { return }
  all = permutations(place.length)
  permutations.lists_only_arrangements(place.length)
  prove every each in all {
    weight(each, from, place) == weight(symmetry.image(each), to, place)
  }

  // Counting over the images is counting over the same permutations.
  moved = all.map(each => symmetry.image(each))
  reorders_permutations(symmetry, place.length)
  sums.reorder(moved, all, each => weight(each, to, place))
  count_is_a_sum(from, place)
}

proof fn is_a_proof(symmetry: Symmetry, from: PatternSet, to: PatternSet, by: Refinement) {
  require symmetry.carries(from, to), symmetry.preserves(by)
  claim symmetry.proves(from, to, by)

  prove every place: Place {
    if place.by == by {
      true_count(from.patterns, place) == true_count(to.patterns, place)
    }
  } by {
    keeps_count(symmetry, from, to, place)
  }
}
