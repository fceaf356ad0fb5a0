import ./splits { Split }

test "a split says how many of an occurrence's entries stand left of a site" {
  site = each(0..=4)
  splits = [Split { site, entries_before: 1 }, Split {}]
  var chosen = List<Int>(), tries = 100
  is_found = search([4, 2, 1, 3], [1, 2], splits, edit chosen, edit tries)
  expect is_found == (site == 2 or site == 3)
  expect chosen.size == if is_found == true { 2 } else { 0 }
}
