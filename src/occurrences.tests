test contains {
  [3, 1, 4, 2], [1, 3, 2]    => true
  [3, 1, 4, 2], [1, 2, 3]    => false
  [2, 5, 3, 1, 4], [1, 2, 3] => true  // The entries aren't adjacent, and 2 5 is a dead end.
  [2, 1], [2, 1]             => true
  [1, 2], [1, 2, 3]          => false
  [], [1]                    => false
}

test "a split says how many of an occurrence's entries stand left of a site" {
  site = each(0..=4)
  var chosen = List<Int>()
  is_found =
    complete([4, 2, 1, 3], [1, 2], Split { site, entries_before: 1 }, Split {}, edit chosen)
  expect is_found == (site == 2 or site == 3)
  expect chosen.size == if is_found { 2 } else { 0 }
}
