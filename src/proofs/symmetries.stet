part of symmetries

proof fn keeps_pattern(symmetry: Symmetry, host: [Int], pattern: [Int]) {
  require is_arrangement(host), is_arrangement(pattern)
  claim has_pattern(symmetry.image(host), symmetry.image(pattern)) == has_pattern(host, pattern)

  unfold symmetry.image(host)
  unfold symmetry.image(pattern)
  images.keep_patterns(host, pattern)
  images.inverse_undoes_itself(host)
  images.inverse_undoes_itself(pattern)
  first_host = if symmetry.inverts { inverse(host) } else { host }
  first_pattern = if symmetry.inverts { inverse(pattern) } else { pattern }
  images.keep_patterns(first_host, first_pattern)
  images.reversal_undoes_itself(first_host)
  images.reversal_undoes_itself(first_pattern)
  images.keep_patterns(first_host.reversed(), first_pattern.reversed())
}

proof fn carries_by_bases(
  symmetry: Symmetry,
  from: PatternSet,
  to: PatternSet,
  these: [Pattern],
  those: [Pattern],
) {
  require every host: Sequence {
    avoids(host.items, these) == avoids(host.items, from.patterns)
  }

  require every host: Sequence { avoids(host.items, those) == avoids(host.items, to.patterns) }
  require every pattern in these {
    any other in those { other == symmetry.image(pattern) }
  }

  require every other in those {
    any pattern in these { other == symmetry.image(pattern) }
  }

  claim symmetry.carries(from, to)

  unfold symmetry.carries(from, to)
  prove every host: Sequence {
    if is_arrangement(host.items) {
      avoids(host.items, from.patterns) == avoids(symmetry.image(host.items), to.patterns)
    }
  } by {
    image = Sequence { items: symmetry.image(host.items) }
    prove every pattern in these {
      has_pattern(image.items, symmetry.image(pattern)) == has_pattern(host.items, pattern)
    } by {
      patterns.is_an_arrangement(pattern)
      keeps_pattern(symmetry, host.items, pattern)
    }

    prove avoids(image.items, those) == avoids(host.items, these)
    prove avoids(image.items, those) == avoids(image.items, to.patterns)
  }
}

proof fn keeps_statistics(symmetry: Symmetry, entries: [Int]) {
  require is_arrangement(entries), symmetry.reverses == symmetry.complements

  spec image = symmetry.image(entries)
  claim permutations.inversions(image) == permutations.inversions(entries)
  claim symmetry.inverts or permutations.descents(image) == permutations.descents(entries)

  unfold symmetry.image(entries)
  images.inverse_keeps_inversions(entries)
  images.reversal_and_complement_keep_both(entries)
  images.reversal_and_complement_keep_both(inverse(entries))
}

proof fn what_is_preserved(symmetry: Symmetry, by: Refinement) {
  spec is_balanced = symmetry.reverses == symmetry.complements
  claim if by is :length or (is_balanced and (by is :inversions or not symmetry.inverts)) {
    symmetry.preserves(by)
  }

  unfold symmetry.preserves(by)
  if is_balanced {
    prove every host: Sequence {
      if is_arrangement(host.items) {
        permutations.inversions(symmetry.image(host.items)) == permutations.inversions(host.items)
          and (symmetry.inverts
            or permutations.descents(symmetry.image(host.items))
              == permutations.descents(host.items))
      }
    } by {
      keeps_statistics(symmetry, host.items)
    }
  }
}
