// The eight symmetries that reversal, complement and inverse generate. Each one maps a set's
// avoiders onto its image's at every length, but only some keep descents or inversions.
part proofs/symmetries

import ./counts { Cell, Place, Refinement, always_agree, belongs, true_count }
import ./images { complement, inverse }
import ./occurrences { Sequence, avoids, has_pattern }
import ./patterns { Pattern, PatternSet }
import ./permutations { is_arrangement, permutations }
import ./sums

// The steps are applied in the order of the columns.
pub table Symmetry            | inverts: Bool | reverses: Bool | complements: Bool {
  identity                    | false         | false          | false
  reversal                    | false         | true           | false
  complement                  | false         | false          | true
  inverse                     | true          | false          | false
  reversal_complement         | false         | true           | true
  inverse_reversal            | true          | true           | false
  inverse_complement          | true          | false          | true
  inverse_reversal_complement | true          | true           | true
}

pub spec fn Symmetry.image(self, entries: [Int]) -> List<Int> {
  opaque

  first = if @inverts { inverse(entries) } else { entries }
  second = if @reverses { first.reversed() } else { first }
  if @complements { complement(second) } else { second }
}

// A permutation avoids the first set exactly when its image avoids the second.
pub spec fn Symmetry.carries(self, from: PatternSet, to: PatternSet) -> Bool {
  opaque

  every host: Sequence {
    if is_arrangement(host.items) {
      avoids(host.items, from.patterns) == avoids(@image(host.items), to.patterns)
    }
  }
}

// Every permutation belongs in the same cell as its image.
pub spec fn Symmetry.preserves(self, by: Refinement) -> Bool {
  opaque

  every host: Sequence {
    every cell: Cell {
      if is_arrangement(host.items) {
        belongs(@image(host.items), by, cell) == belongs(host.items, by, cell)
      }
    }
  }
}

// The symmetry is a sound argument, and the two sets do have the same table at every length.
pub spec fn Symmetry.proves(self, from: PatternSet, to: PatternSet, by: Refinement) -> Bool {
  opaque

  @carries(from, to) and @preserves(by) and always_agree(from.patterns, to.patterns, by)
}

pub fn Symmetry.apply(self, pattern: Pattern) -> Pattern {
  claim result == @image(pattern)

  proof patterns.is_an_arrangement(pattern)
  proof images.inverse_swaps(pattern)
  var image: List<Int> = pattern
  if @inverts {
    for position, entry in pattern {
      invariant every i in 0..image.size {
        inverse(pattern)[i] > position or image[i] == inverse(pattern)[i]
      }

      image[entry - 1] = position + 1
    }
  }

  if @reverses { image.reverse() }
  if @complements { image = image.map(entry => pattern.size + 1 - entry) }
  image
}

// Reversal and complement each turn descents into ascents and inversions into non-inversions, so it
// takes both or neither. The inverse keeps inversions but not descents: 2413 has one, and 3142 two.
pub fn Symmetry.keeps(self, by: Refinement) -> Bool {
  claim if result { @preserves(by) }

  proof what_is_preserved(self, by)
  match by {
    :length => true
    :inversions => @reverses == @complements
    :descents | :both => @reverses == @complements and not @inverts
  }
}

// Whether it turns one set into the other, once their redundant patterns are dropped.
pub fn Symmetry.maps(self, from: PatternSet, to: PatternSet) -> Bool {
  claim if result { @carries(from, to) }

  (these, those) = (from.basis(), to.basis())
  mapped = these.map(pattern => @apply(pattern)).sorted()
  proof if mapped == those { carries_by_bases(self, from, to, these, those) }

  mapped == those
}

// The simplest symmetry which proves that two sets have the same table at every length.
pub fn find_proof(from: PatternSet, to: PatternSet, by: Refinement) -> Symmetry? {
  claim if result is some(symmetry) { symmetry.keeps(by) and symmetry.maps(from, to) }
  claim if result is some(symmetry) { symmetry.proves(from, to, by) }
  claim if result is none {
    every symmetry in Symmetry.all { not (symmetry.keeps(by) and symmetry.maps(from, to)) }
  }

  for symmetry in Symmetry.all {
    if symmetry.keeps(by) and symmetry.maps(from, to) {
      proof is_a_proof(symmetry, from, to, by)
      return symmetry
    }
  }

  none
}

// A key that two sets share exactly when `find_proof` ties them. That's so because the symmetries
// which keep a statistic include each other's inverses and combinations.
pub fn least_image(set: PatternSet, by: Refinement) -> List<Pattern> {
  basis = set.basis()
  keeping = Symmetry.all.filter(symmetry => symmetry.keeps(by))
  keeping.map(symmetry => basis.map(pattern => symmetry.apply(pattern)).sorted()).min()
    else panic("the identity keeps every statistic")
}
