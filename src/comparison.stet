// Decides a conjecture that two or more sets have the same table.
part proofs/comparison

import ./counts { Cell, Place, Refinement, agree_at, true_count }
import ./patterns { PatternSet }
import ./symmetries { Symmetry }
import ./tables { Breakdown, Table, tabulate }

// Sets that are claimed to be equal. Link number i is between set i and the next.
pub type Chain = List<PatternSet> where it.size >= 2

pub data Difference { length: Size, cell: Cell, left: Int, right: Int }

pub data FalseLink { link: Size, difference: Difference }

pub type Verdict = proved(List<Symmetry>) | agrees_through(Size) | differs(FalseLink)

pub spec fn are_alike(left: Breakdown, right: Breakdown) -> Bool {
  every cell: Cell { left.count(cell) == right.count(cell) }
}

// Both tables have every length below this one, and no cell there differs.
pub spec fn agree_below(left: Table, right: Table, length: Int) -> Bool {
  length <= min(left.size, right.size) and every n in 0..length { are_alike(left[n], right[n]) }
}

pub spec fn is_first_difference(left: Table, right: Table, found: Difference) -> Bool {
  found.length < min(left.size, right.size)
    and found.left == left[found.length].count(found.cell)
    and found.right == right[found.length].count(found.cell)
    and found.left != found.right
    and agree_below(left, right, found.length)
}

// The two numbers are the sets' true counts, and the sets agree at every smaller length.
pub spec fn first_differ(
  left: PatternSet,
  right: PatternSet,
  by: Refinement,
  found: Difference,
) -> Bool {
  place = Place { length: found.length, by, cell: found.cell }
  found.left == true_count(left.patterns, place)
    and found.right == true_count(right.patterns, place)
    and found.left != found.right
    and every length in 0..found.length { agree_at(left.patterns, right.patterns, by, length) }
}

// Each of the first `links` links is true at this length.
pub spec fn links_agree_at(sets: [PatternSet], links: Int, by: Refinement, length: Int) -> Bool {
  every link in 0..min(links, sets.size - 1) {
    agree_at(sets[link].patterns, sets[link + 1].patterns, by, length)
  }
}

pub spec fn chain_agrees_at(sets: [PatternSet], by: Refinement, length: Int) -> Bool {
  links_agree_at(sets, sets.size - 1, by, length)
}

// A promise in its own right, which no other proof uses: no two of a chain's sets, however far
// apart, differ at a length that it passed or that's before the failure which it shows.
pub proof fn any_two_agree(sets: Chain, by: Refinement, length: Int, from: Size, to: Size) {
  require from <= to < sets.size and chain_agrees_at(sets, by, length)
  claim agree_at(sets[from].patterns, sets[to].patterns, by, length)

  if from < to { any_two_agree(sets, by, length, from, to - 1) }
}

// The link does fail there. No link fails at a smaller length, and none to its left at that one.
pub spec fn is_first_failure(sets: [PatternSet], by: Refinement, found: FalseLink) -> Bool {
  found.link < sets.size - 1
    and first_differ(sets[found.link], sets[found.link + 1], by, found.difference)
    and links_agree_at(sets, found.link, by, found.difference.length)
    and every length in 0..found.difference.length { chain_agrees_at(sets, by, length) }
}

// Counts to greater and greater lengths, so that an early difference is found quickly however
// large `through` is. The links advance together, so a true one can't hold up a false one.
pub fn compare(sets: Chain, by: Refinement, through: Size) -> Verdict {
  // Agreement at every length is reported only with a symmetry that proves each link.
  claim if result is :proved(found) {
    found.size == sets.size - 1
      and every link in 0..found.size { found[link].proves(sets[link], sets[link + 1], by) }
  }

  // Any other agreement is reported only through the length that was computed.
  claim if result is :agrees_through(n) {
    n == through and every length in 0..=n { chain_agrees_at(sets, by, length) }
  }

  // A difference is real, and there's none at a smaller length.
  claim if result is :differs(found) {
    found.difference.length <= through and is_first_failure(sets, by, found)
  }

  // She never waits for a count that goes more than a sixteenth past a difference.
  claim before tabulate(_, _, counted) {
    every n in 0..counted { counted <= n + n / 16 or chain_agrees_at(sets, by, n) }
  }

  proofs =
    List.filled_by(sets.size - 1, link => symmetries.find_proof(sets[link], sets[link + 1], by))
  if not proofs.has(none) { return :proved(proofs.filter_map(symmetry => symmetry)) }

  var length: Size = 0
  loop {
    if first_failure(sets, proofs, by, length) is some(found) { return :differs(found) }
    if length == through { return :agrees_through(length) }
    length = tables.step_toward(length, through)
  }
}

// Of the links that fail at the smallest length, the leftmost. Those with a proof aren't counted.
fn first_failure(sets: Chain, proofs: [Symmetry?], by: Refinement, through: Size) -> FalseLink? {
  proved require proofs.size == sets.size - 1
  proved require every link in 0..proofs.size {
    if proofs[link] is some(symmetry) { symmetry.proves(sets[link], sets[link + 1], by) }
  }

  claim if result is some(found) {
    found.difference.length <= through and is_first_failure(sets, by, found)
  } else {
    every length in 0..=through { chain_agrees_at(sets, by, length) }
  }

  claim before tabulate(_, _, counted) { counted == through }

  // A link's right table is also the next one's left, even with proved links between them.
  var first: FalseLink? = none, carried: Table? = none
  for link, symmetry in proofs {
    invariant if carried is some(table) {
      table.size == through + 1 and tables.is_true_table(table, sets[link], by)
    }

    invariant if first is some(found) {
      found.link < link
        and found.difference.length <= through
        and first_differ(sets[found.link], sets[found.link + 1], by, found.difference)
        and links_agree_at(sets, found.link, by, found.difference.length)
        and every length in 0..found.difference.length { links_agree_at(sets, link, by, length) }
    } else {
      every length in 0..=through { links_agree_at(sets, link, by, length) }
    }

    if symmetry is not none { continue }
    left = carried.take() else tabulate(sets[link], by, through)
    right = tabulate(sets[link + 1], by, through)
    compared = first_difference(left, right)
    carried = right

    difference = compared else continue
    if first is some(earlier) and earlier.difference.length <= difference.length { continue }
    first = FalseLink { link, difference }
  }

  first
}

pub fn first_difference(left: Table, right: Table) -> Difference? {
  require left.size == right.size
  claim if result is some(found) { is_first_difference(left, right, found) }
  claim if result is none { agree_below(left, right, left.size) }

  for length in 0..left.size {
    cell = differing_cell(left[length], right[length]) else continue
    return Difference {
      length,
      cell,
      left: left[length].count(cell),
      right: right[length].count(cell),
    }
  }

  none
}

fn differing_cell(left: Breakdown, right: Breakdown) -> Cell? {
  claim if result is some(cell) { left.count(cell) != right.count(cell) }
  claim if result is none { are_alike(left, right) }

  for row in 0..max(left.rows.size, right.rows.size) {
    invariant every cell: Cell {
      if cell.row < row { left.count(cell) == right.count(cell) }
    }

    for column in 0..max(left.width(row), right.width(row)) {
      invariant every cell: Cell {
        if cell.row == row and cell.column < column { left.count(cell) == right.count(cell) }
      }

      cell = Cell { row, column }
      if left.count(cell) != right.count(cell) { return cell }
    }
  }

  none
}
