import ./model

fn verdict(left: Str, right: Str, by: Refinement, through: Size) -> Verdict {
  compare(patterns.parse_set(left), patterns.parse_set(right), by, through)
}

test "1234 and 1324 agree through length 6, and differ at 7" {
  expect verdict("1234", "1324", :length, 6) == :agrees_through(6)
  expect verdict("1234", "1324", :length, each(7, 8, 1000))
    == :differs(Difference { length: 7, cell: Cell {}, left: 2761, right: 2762 })
}

test "a symmetry settles plain counts without counting, but not descents" {
  expect verdict("132", "231", :length, 1000) == :proved(:reversal)
  expect verdict("132", "231", :descents, 8) == :agrees_through(8)
  expect verdict("123", "321", :descents, 8)
    == :differs(Difference { length: 3, cell: Cell {}, left: 0, right: 1 })
}

test "a difference is found in a cell that only one table stores" {
  cell = Cell { row: 2, column: 3 }
  expect verdict("321", "Av()", :both, 5)
    == :differs(Difference { length: 3, cell, left: 0, right: 1 })
  expect verdict("Av()", "321", :both, 5)
    == :differs(Difference { length: 3, cell, left: 1, right: 0 })
}

test "longer steps neither skip the first difference nor pass the last length" {
  length = each(15..=40)
  falling = List.filled_by(length, i => "{length - i}").join(".")
  expect verdict("12", "12,{falling}", :length, length - 1) == :agrees_through(length - 1)
  expect verdict("12", "12,{falling}", :length, 100)
    == :differs(Difference { length, cell: Cell {}, left: 1, right: 0 })
}

test "two random sets first differ where the model's do" (a: u64, b: u64, by: Refinement) {
  (left, right) = (model.random_set(a), model.random_set(b))
  found = if compare(left, right, by, 6) is :differs(difference) {
    some(difference.length)
  } else {
    none
  }

  expect found == model.first_differing_length(left, right, by, 6)
}
