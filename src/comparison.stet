// Decides a conjecture that two sets have the same table.
import ./counts { Cell, Place, Refinement, agree_at, true_count }
import ./patterns { PatternSet }
import ./symmetries { Symmetry }
import ./tables { Breakdown, Table, tabulate }

pub data Difference { length: Size, cell: Cell, left: Int, right: Int }

pub type Verdict = proved(Symmetry) | agrees_through(Size) | differs(Difference)

pub spec fn are_alike(left: Breakdown, right: Breakdown) -> Bool {
  every cell: Cell { left.count(cell) == right.count(cell) }
}

// Both tables have every length below this one, and no cell there differs.
pub spec fn agree_below(left: Table, right: Table, length: Int) -> Bool {
  length <= min(left.size, right.size) and every n in 0..length { are_alike(left[n], right[n]) }
}

pub proof fn match_only_if_equal(left: Table, right: Table) {
  require left.size == right.size
  claim if agree_below(left, right, left.size) { left == right }

  if agree_below(left, right, left.size) {
    prove every n in 0..left.size { left[n] == right[n] } by {
      tables.is_stored_one_way(left[n], right[n])
    }
  }
}

pub spec fn is_first_difference(left: Table, right: Table, found: Difference) -> Bool {
  found.length < min(left.size, right.size)
    and found.left == left[found.length].count(found.cell)
    and found.right == right[found.length].count(found.cell)
    and found.left != found.right
    and agree_below(left, right, found.length)
}

// The two numbers are the sets' true counts, and the sets agree at every smaller length.
pub spec fn first_differ(
  left: PatternSet,
  right: PatternSet,
  by: Refinement,
  found: Difference,
) -> Bool {
  place = Place { length: found.length, by, cell: found.cell }
  found.left == true_count(left.patterns, place)
    and found.right == true_count(right.patterns, place)
    and found.left != found.right
    and every length in 0..found.length { agree_at(left.patterns, right.patterns, by, length) }
}

// Counts to greater and greater lengths, so that an early difference is found quickly however
// large `through` is.
pub fn compare(left: PatternSet, right: PatternSet, by: Refinement, through: Size) -> Verdict {
  // Agreement at every length is reported only with a symmetry that proves it.
  claim if result is :proved(symmetry) { symmetry.proves(left, right, by) }

  // Any other agreement is reported only through the length that was computed.
  claim if result is :agrees_through(n) {
    n == through and every length in 0..=n { agree_at(left.patterns, right.patterns, by, length) }
  }

  // A difference is real, and there's none at a smaller length.
  claim if result is :differs(found) {
    found.length <= through and first_differ(left, right, by, found)
  }

  // She never waits for a count that goes more than a sixteenth past a difference.
  claim before tabulate(_, _, counted) {
    every n in 0..counted {
      counted <= n + n / 16 or agree_at(left.patterns, right.patterns, by, n)
    }
  }

  if symmetries.find_proof(left, right, by) is some(symmetry) { return :proved(symmetry) }

  var length: Size = 0
  loop {
    difference = first_difference(tabulate(left, by, length), tabulate(right, by, length))
    if difference is some(found) { return :differs(found) }
    if length == through { return :agrees_through(length) }
    length = tables.step_toward(length, through)
  }
}

pub fn first_difference(left: Table, right: Table) -> Difference? {
  require left.size == right.size
  claim if result is some(found) { is_first_difference(left, right, found) }
  claim if result is none { agree_below(left, right, left.size) }

  for length in 0..left.size {
    cell = differing_cell(left[length], right[length]) else continue
    return Difference {
      length,
      cell,
      left: left[length].count(cell),
      right: right[length].count(cell),
    }
  }

  none
}

fn differing_cell(left: Breakdown, right: Breakdown) -> Cell? {
  claim if result is some(cell) { left.count(cell) != right.count(cell) }
  claim if result is none { are_alike(left, right) }

  for row in 0..max(left.rows.size, right.rows.size) {
    invariant every cell: Cell {
      if cell.row < row { left.count(cell) == right.count(cell) }
    }

    for column in 0..max(left.width(row), right.width(row)) {
      invariant every cell: Cell {
        if cell.row == row and cell.column < column { left.count(cell) == right.count(cell) }
      }

      cell = Cell { row, column }
      if left.count(cell) != right.count(cell) { return cell }
    }
  }

  none
}
