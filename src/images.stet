// Reversal, complement and inverse as mathematics, and what each keeps. None of it is compiled.
part proofs/images, proofs/image_statistics

import ./occurrences { Sequence, exhibit, has_pattern, is_occurrence }
import ./permutations { descents, inversions, is_arrangement }
import ./sums

pub spec fn complement(entries: [Int]) -> List<Int> {
  opaque

  claim result.size == entries.size
  claim every i in 0..result.size { result[i] == entries.size + 1 - entries[i] }

  entries.map(entry => entries.size + 1 - entry)
}

// Lists the position of 1, then that of 2, and so on.
pub spec fn inverse(entries: [Int]) -> List<Int> {
  opaque

  claim result.size == entries.size

  range_list(1, entries.size + 1).map(value => (entries.find(value) else 0) + 1)
}
