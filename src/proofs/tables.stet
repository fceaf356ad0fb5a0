part of tables

// Rows are trimmed, so there's only one way to store the same counts, and a table can be a key.
pub proof fn is_stored_one_way(left: Breakdown, right: Breakdown) {
  require every cell: Cell { left.count(cell) == right.count(cell) }
  claim left == right

  prove every row in 0..max(left.rows.size, right.rows.size) {
    left.width(row) == right.width(row)
  } by {
    last = Cell { row, column: max(max(left.width(row), right.width(row)), 1) - 1 }
    prove left.count(last) == right.count(last)
  }

  prove left.rows.size == right.rows.size
  prove every row in 0..left.rows.size { left.rows[row] == right.rows[row] } by {
    prove every column in 0..left.width(row) {
      left.rows[row][column] == right.rows[row][column]
    } by {
      prove left.count(Cell { row, column }) == right.count(Cell { row, column })
    }
  }
}
