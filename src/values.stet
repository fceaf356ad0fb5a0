// Checks the values that a draft claims for one set.
import ./counts { Cell, Place, Refinement, true_count }
import ./patterns { PatternSet }
import ./tables { Breakdown, Table }

// A claimed value stays as it's written, since a draft may have values that no Int can hold.
pub type Numeral = Text where it.size > 0 and it.bytes.all(byte => byte.is_digit())

// One row of a table, from column 0. Unless it's partial, it says that the later columns are zero.
pub data ClaimedRow { length: Size, row: Size = 0, values: List<Numeral>, is_partial: Bool = false }

pub data Mismatch { length: Size, cell: Cell, claimed: Numeral, counted: Int }

pub type Verdict = all_right | unchecked_from(Size) | wrong(Mismatch)

spec fn is_right(claimed: ClaimedRow, actual: Breakdown) -> Bool {
  every cell: Cell {
    if cell.row == claimed.row { allows(claimed, cell.column, actual.count(cell)) }
  }
}

spec fn allows(claimed: ClaimedRow, column: Size, count: Int) -> Bool {
  if column < claimed.values.size {
    claimed.values[column].to_int() == count
  } else {
    claimed.is_partial or count == 0
  }
}

spec fn refutes(found: Mismatch, claimed: ClaimedRow, actual: Breakdown) -> Bool {
  found.length == claimed.length
    and found.cell.row == claimed.row
    and found.counted == actual.count(found.cell)
    and quotes(found, claimed)
}

// The mismatch gives the value that the row has for its column, and the row rules out its count.
spec fn quotes(found: Mismatch, claimed: ClaimedRow) -> Bool {
  column = found.cell.column
  not allows(claimed, column, found.counted)
    and if column < claimed.values.size {
      found.claimed == claimed.values[column]
    } else {
      found.claimed == "0"
    }
}

spec fn is_confirmed(claimed: ClaimedRow, table: Table) -> Bool {
  claimed.length < table.size and is_right(claimed, table[claimed.length])
}

// The row says nothing but the truth about the set's avoiders.
pub spec fn is_true_of(claimed: ClaimedRow, set: PatternSet, by: Refinement) -> Bool {
  every cell: Cell {
    if cell.row == claimed.row {
      allows(claimed, cell.column, true_count(set.patterns, Place {
        length: claimed.length,
        by,
        cell,
      }))
    }
  }
}

// Counts to greater and greater lengths, so that an early slip is found quickly. It stops at the
// last row that's within `through`.
pub fn check(set: PatternSet, by: Refinement, rows: [ClaimedRow], through: Size) -> Verdict {
  // Values are called right only if they're all within the limit, and true.
  claim if result is :all_right {
    every claimed in rows { claimed.length <= through and is_true_of(claimed, set, by) }
  }

  // A failure sets a value of hers against the true count, and her smaller lengths are all true.
  claim if result is :wrong(found) {
    found.length <= through
      and found.counted
        == true_count(set.patterns, Place { length: found.length, by, cell: found.cell })
      and (any claimed in rows {
        claimed.length == found.length and claimed.row == found.cell.row and quotes(found, claimed)
      })
      and every claimed in rows {
        claimed.length >= found.length or is_true_of(claimed, set, by)
      }
  }

  // Only rows beyond the limit are left unchecked, and all those before them are true.
  claim if result is :unchecked_from(length) {
    length > through
      and (any claimed in rows { claimed.length == length })
      and every claimed in rows {
        claimed.length >= length or (claimed.length <= through and is_true_of(claimed, set, by))
      }
  }

  // She never waits for a count that goes more than a sixteenth past a false row.
  claim before tables.tabulate(_, _, counted) {
    every claimed in rows {
      counted <= claimed.length + claimed.length / 16 or is_true_of(claimed, set, by)
    }
  }

  needed = rows.map(claimed => claimed.length).filter(length => length <= through).max() else 0
  var length: Size = 0
  loop {
    invariant length <= through

    verdict = judge(rows, tables.tabulate(set, by, length))
    :unchecked_from(next) = verdict else return verdict
    if next > through { return verdict }
    length = max(next, tables.step_toward(length, needed))
  }
}

// The rows may be in any order, and may skip or repeat lengths.
pub fn judge(rows: [ClaimedRow], table: Table) -> Verdict {
  // No value is called right unless it was computed and matches.
  claim if result is :all_right {
    every claimed in rows { is_confirmed(claimed, table) }
  }

  // A failure is real, and all that's claimed for smaller lengths is right.
  claim if result is :wrong(found) {
    found.length < table.size
      and (any claimed in rows { refutes(found, claimed, table[found.length]) })
      and every claimed in rows {
        claimed.length >= found.length or is_confirmed(claimed, table)
      }
  }

  // Only lengths beyond the table are left unchecked, and they hide no failure within it.
  claim if result is :unchecked_from(length) {
    length >= table.size
      and (any claimed in rows { claimed.length == length })
      and every claimed in rows { claimed.length >= length or is_confirmed(claimed, table) }
  }

  for claimed in rows.sorted_by(each => each.length) {
    actual = table.get(claimed.length) else return :unchecked_from(claimed.length)
    if find_mismatch(claimed, actual) is some(found) { return :wrong(found) }
  }

  :all_right
}

fn find_mismatch(claimed: ClaimedRow, actual: Breakdown) -> Mismatch? {
  claim if result is some(found) {
    refutes(found, claimed, actual)
  } else {
    is_right(claimed, actual)
  }

  written = claimed.values.size
  width = if claimed.is_partial { written } else { max(written, actual.width(claimed.row)) }
  for column in 0..width {
    cell = Cell { row: claimed.row, column }
    value: Numeral = if column < written { claimed.values[column] } else { "0" }
    counted = actual.count(cell)
    if value.to_int() != counted {
      return Mismatch { length: claimed.length, cell, claimed: value, counted }
    }
  }

  none
}
