// The places in a table, and the number that truly belongs in each.
part proofs/counts

import ./growth { Avoider, Statistics }
import ./insertion
import ./occurrences { avoids }
import ./permutations { children, descents, grown, inversions, permutations }

pub type Refinement = length | descents | inversions | both

pub data Cell { row: Size = 0, column: Size = 0 }

// Only the joint table has more than one row for a length.
pub fn Refinement.cell(self, statistics: Statistics) -> Cell {
  match self {
    :length => Cell {}
    :descents => Cell { column: statistics.descents }
    :inversions => Cell { column: statistics.inversions }
    :both => Cell { row: statistics.descents, column: statistics.inversions }
  }
}

pub spec data Place { length: Int, by: Refinement, cell: Cell }

pub spec fn belongs(entries: [Int], by: Refinement, cell: Cell) -> Bool {
  match by {
    :length => cell.row == 0 and cell.column == 0
    :descents => cell.row == 0 and cell.column == descents(entries)
    :inversions => cell.row == 0 and cell.column == inversions(entries)
    :both => cell.row == descents(entries) and cell.column == inversions(entries)
  }
}

// The number of permutations that avoid every pattern, and have the place's length and statistics.
// It's worked out from the definitions alone, and shares nothing with the code that counts.
pub spec fn true_count(forbidden: [List<Int>], place: Place) -> Int {
  opaque

  if place.length < 0 { return 0 }
  permutations(place.length)
    .count(each => avoids(each, forbidden) and belongs(each, place.by, place.cell))
}

// Two sets truly have the same table at this length.
pub spec fn agree_at(left: [List<Int>], right: [List<Int>], by: Refinement, length: Int) -> Bool {
  every cell: Cell {
    true_count(left, Place { length, by, cell }) == true_count(right, Place { length, by, cell })
  }
}

pub spec fn always_agree(left: [List<Int>], right: [List<Int>], by: Refinement) -> Bool {
  every place: Place {
    if place.by == by { true_count(left, place) == true_count(right, place) }
  }
}
