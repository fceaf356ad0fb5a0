// These claims are about Av(132) by descents, whose rows are 1; 1 1; 1 3 1; 1 6 6 1; 1 10 20 10 1.
fn verdict(rows: [ClaimedRow]) -> Verdict { check(patterns.parse_set("132"), :descents, rows, 5) }

fn complete(length: Size, values: Str) -> ClaimedRow {
  ClaimedRow { length, values: values.words().map(word => Numeral(copy word)) }
}

fn partial(length: Size, values: Str) -> ClaimedRow {
  ClaimedRow { ..complete(length, values), is_partial: true }
}

fn wrong(length: Size, column: Size, claimed: Numeral, counted: Int) -> Verdict {
  :wrong(Mismatch { length, cell: Cell { column }, claimed, counted })
}

test "right rows pass, with or without zeros at the end" {
  expect verdict([complete(5, "1 10 20 10 1"), complete(0, "1"), complete(3, "1 03 1 0 0")])
    == :all_right
}

test "the smallest failing length is shown, whatever the order of the rows" {
  expect verdict([complete(9, "1"), complete(5, "2"), complete(3, "1 4 1"), complete(4, "2")])
    == wrong(3, 1, "4", 3)
}

test "a row with the right total can still be wrong" {
  expect verdict([complete(4, "1 5 7 1")]) == wrong(4, 1, "5", 6)
}

test "each of two rows for one length is checked" {
  expect verdict([complete(2, "1 1"), complete(2, "1 1 1")]) == wrong(2, 2, "1", 0)
}

test "a row that stops early is wrong, unless it's marked as partial" {
  expect verdict([complete(4, "1 6")]) == wrong(4, 2, "0", 6)
  expect verdict([partial(4, "1 6")]) == :all_right
  expect verdict([partial(4, "1 7")]) == wrong(4, 1, "7", 6)
}

test "a row beyond the computed length is unchecked, even if it's right" {
  expect verdict([complete(900, "1"), partial(6, "1"), complete(1, "1")]) == :unchecked_from(6)
  expect verdict([complete(900, "1")]) == :unchecked_from(900)
}

test "a value that's too large for an Int doesn't wrap around to the right one" {
  expect verdict([complete(1, "18446744073709551617")]) == wrong(1, 0, "18446744073709551617", 1)
}

test "an early slip is found without counting as far as the last row" {
  rows = [complete(30, "3814986502092304"), complete(4, "15")]
  expect check(patterns.parse_set("132"), :length, rows, 30) == wrong(4, 0, "15", 14)
}

test "longer steps neither skip a slip nor pass the last length" {
  (falling, slip) = (patterns.parse_set("12"), each(15..=40))
  rows = List.filled_by(50, length => complete(length, if length == slip { "2" } else { "1" }))
  expect check(falling, :length, rows, 100) == wrong(slip, 0, "2", 1)
  expect check(falling, :length, rows, slip - 1) == :unchecked_from(slip)
  expect check(falling, :length, rows[..slip], 100) == :all_right
}
