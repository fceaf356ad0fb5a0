import ./model

fn verdict(left: Str, right: Str, by: Refinement, through: Size) -> Verdict {
  compare([patterns.parse_set(left), patterns.parse_set(right)], by, through)
}

fn chain(sets: Str) -> Chain { sets.words().map(set => patterns.parse_set(set)) }

fn differs(difference: Difference, link: Size = 0) -> Verdict {
  :differs(FalseLink { link, difference })
}

test "1234 and 1324 agree through length 6, and differ at 7" {
  expect verdict("1234", "1324", :length, 6) == :agrees_through(6)
  expect verdict("1234", "1324", :length, each(7, 8, 1000))
    == differs(Difference { length: 7, cell: Cell {}, left: 2761, right: 2762 })
}

test "a symmetry settles plain counts without counting, but not descents" {
  expect verdict("132", "231", :length, 1000) == :proved([:reversal])
  expect verdict("132", "231", :descents, 8) == :agrees_through(8)
  expect verdict("123", "321", :descents, 8)
    == differs(Difference { length: 3, cell: Cell {}, left: 0, right: 1 })
}

test "a difference is found in a cell that only one table stores" {
  cell = Cell { row: 2, column: 3 }
  expect verdict("321", "Av()", :both, 5)
    == differs(Difference { length: 3, cell, left: 0, right: 1 })
  expect verdict("Av()", "321", :both, 5)
    == differs(Difference { length: 3, cell, left: 1, right: 0 })
}

fn falling(length: Int) -> Text { List.filled_by(length, i => "{length - i}").join(".") }

test "longer steps neither skip the first difference nor pass the last length" {
  length = each(15..=40)
  expect verdict("12", "12,{falling(length)}", :length, length - 1) == :agrees_through(length - 1)
  expect verdict("12", "12,{falling(length)}", :length, 100)
    == differs(Difference { length, cell: Cell {}, left: 1, right: 0 })
}

test "two random sets first differ where the model's do" (a: u64, b: u64, by: Refinement) {
  (left, right) = (model.random_set(a), model.random_set(b))
  found = if compare([left, right], by, 6) is :differs(failure) {
    some(failure.difference.length)
  } else {
    none
  }

  expect found == model.first_differing_length(left, right, by, 6)
}

test "a chain is proved only if every link is" {
  expect compare(chain("132 231 213 213"), :length, 1000)
    == :proved([:reversal, :complement, :identity])
  expect compare(chain(each("123 321 132", "132 123 321", "132 123 132")), :length, 6)
    == :agrees_through(6)
}

test "a chain fails at its smallest false length, however far an earlier link is true" {
  difference = Difference { length: 6, cell: Cell {}, left: 513, right: 512 }
  expect compare(chain("{each("1324", "1243", "4321")} 1234 1342"), :length, 1000)
    == differs(difference, link: 1)
}

test "of the links that fail at one length, the leftmost is shown, whatever their cells" {
  expect compare(chain("Av() 321 123"), :descents, 5)
    == differs(Difference { length: 3, cell: Cell { column: 2 }, left: 1, right: 0 })
}

test "a longer step doesn't hide a later link's smaller length" {
  length = each(15..=40)
  (shorter, longer) = (falling(length), falling(length + 1))
  expect compare(chain("12,{longer} 12 12,{shorter}"), :length, 100)
    == differs(Difference { length, cell: Cell {}, left: 1, right: 0 }, link: 1)
}
