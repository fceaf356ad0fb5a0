// Lays out a set's counts by the statistics that the user asked for.
part proofs/tables

import ./census { Tally, belonging, tallied }
import ./counts { Cell, Place, Refinement, true_count }
import ./patterns { PatternSet }

// One length's part of a table.
pub type Breakdown { pub readonly total: Int, pub readonly rows: List<List<Int>> }
  // Every refined table adds up exactly to its plain count.
  claim @rows.sum(row => row.sum()) == @total
  claim is_trimmed(@rows)

// Zeros at the end of a row aren't stored, and nor are empty rows at the end.
spec fn is_trimmed(rows: [List<Int>]) -> Bool {
  (rows.size == 0 or rows[rows.size - 1].size > 0)
    and every row in rows { row.size == 0 or row[row.size - 1] > 0 }
}

pub fn Breakdown.new(tally: Tally, by: Refinement) -> Breakdown {
  spec entries = tally.counts.entry_list()
  claim result.total == tally.total
  claim every cell: Cell { result.count(cell) == belonging(entries, by, cell) }

  var rows = List<List<Int>>()
  for done, next in tally.counts.entry_list() {
    invariant rows.sum(row => row.sum()) == entries[..done].sum(entry => entry.value)
    invariant every cell: Cell { count_in(rows, cell) == belonging(entries[..done], by, cell) }

    add(edit rows, by.cell(next.key), next.value)
  }

  Breakdown { total: tally.total, rows }
}

fn add(edit rows: List<List<Int>>, cell: Cell, count: Int) {
  proved require count > 0 and is_trimmed(rows)
  claim is_trimmed(rows)
  claim rows.sum(row => row.sum()) == (old rows).sum(row => row.sum()) + count
  claim every other: Cell {
    count_in(rows, other) == count_in(old rows, other) + if other == cell { count } else { 0 }
  }

  rows.grow_to(cell.row + 1, [])
  rows[cell.row].grow_to(cell.column + 1, 0)
  rows[cell.row][cell.column] += count
}

fn count_in(rows: [List<Int>], cell: Cell) -> Int {
  row = rows.get(cell.row) else return 0
  row.get(cell.column) else 0
}

pub fn Breakdown.count(self, cell: Cell) -> Int { count_in(@rows, cell) }

// The number of columns that a row stores. All of its later cells are zero.
pub fn Breakdown.width(self, row: Size) -> Size {
  if row < @rows.size { @rows[row].size } else { 0 }
}

// A breakdown for each length that was computed, starting at length 0.
pub type Table = List<Breakdown>

// Every cell has the number of avoiders that belong in it, at each length that the table has.
pub spec fn is_true_table(table: Table, set: PatternSet, by: Refinement) -> Bool {
  every length in 0..table.size {
    every cell: Cell {
      table[length].count(cell) == true_count(set.patterns, Place { length, by, cell })
    }
  }
}

pub fn refine(tallies: [Tally], by: Refinement) -> Table {
  claim result.size == tallies.size
  claim every length in 0..result.size {
    result[length].total == tallied(tallies, Place { length, by: :length, cell: Cell {} })
      and every cell: Cell {
        result[length].count(cell) == tallied(tallies, Place { length, by, cell })
      }
  }

  prove every length in 0..tallies.size {
    tallies[length].total == tallied(tallies, Place { length, by: :length, cell: Cell {} })
  }

  tallies.map(tally => Breakdown(tally, by))
}

pub fn tabulate(set: PatternSet, by: Refinement, through: Size) -> Table {
  claim result.size == through + 1 and is_true_table(result, set, by)

  // The total that's printed beside a refined row is the plain count.
  claim every length in 0..=through {
    result[length].total == true_count(set.patterns, Place { length, by: :length, cell: Cell {} })
  }

  refine(census.count(set, through), by)
}

// The next length to count to, in a search for the first failure. Only slowly growing classes get
// far, and steps of 1 would recount those too often.
pub fn step_toward(length: Size, last: Size) -> Size { min(length + 1 + length / 16, last) }
