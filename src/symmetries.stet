// The eight symmetries that reversal, complement and inverse generate. Each one maps a set's
// avoiders onto its image's at every length, but only some keep descents or inversions.
import ./counts { Refinement }
import ./patterns { Pattern, PatternSet }

// The steps are applied in the order of the columns.
pub table Symmetry            | inverts: Bool | reverses: Bool | complements: Bool {
  identity                    | false         | false          | false
  reversal                    | false         | true           | false
  complement                  | false         | false          | true
  inverse                     | true          | false          | false
  reversal_complement         | false         | true           | true
  inverse_reversal            | true          | true           | false
  inverse_complement          | true          | false          | true
  inverse_reversal_complement | true          | true           | true
}

pub fn Symmetry.apply(self, pattern: Pattern) -> Pattern {
  var image: List<Int> = pattern
  if @inverts {
    for position, entry in pattern { image[entry - 1] = position + 1 }
  }

  if @reverses { image.reverse() }
  if @complements { image = image.map(entry => pattern.size + 1 - entry) }
  image
}

// Reversal and complement each turn descents into ascents and inversions into non-inversions, so it
// takes both or neither. The inverse keeps inversions but not descents: 2413 has one, and 3142 two.
pub fn Symmetry.keeps(self, refinement: Refinement) -> Bool {
  match refinement {
    :length => true
    :inversions => @reverses == @complements
    :descents | :both => @reverses == @complements and not @inverts
  }
}

// Whether it turns one set into the other, once their redundant patterns are dropped.
pub fn Symmetry.maps(self, from: PatternSet, to: PatternSet) -> Bool {
  from.basis().map(pattern => @apply(pattern)).sorted() == to.basis()
}

// The simplest symmetry which proves that two sets have the same table at every length.
pub fn find_proof(from: PatternSet, to: PatternSet, refinement: Refinement) -> Symmetry? {
  claim if result is some(symmetry) { symmetry.keeps(refinement) and symmetry.maps(from, to) }
  claim if result is none {
    every symmetry in Symmetry.all { not (symmetry.keeps(refinement) and symmetry.maps(from, to)) }
  }

  for symmetry in Symmetry.all {
    if symmetry.keeps(refinement) and symmetry.maps(from, to) { return symmetry }
  }

  none
}
