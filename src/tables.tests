fn rows_at(set: Str, by: Refinement, length: Size) -> List<List<Int>> {
  tabulate(patterns.parse_set(set), by, length)[length].rows
}

test rows_at {
  "132", :length, 5       => [[42]]
  "Av()", :descents, 5    => [[1, 26, 66, 26, 1]]     // Eulerian numbers
  "132", :descents, 5     => [[1, 10, 20, 10, 1]]     // Narayana numbers
  "Av()", :inversions, 4  => [[1, 3, 5, 6, 5, 3, 1]]  // Mahonian numbers
  "132", :inversions, 4   => [[1, 1, 2, 3, 3, 3, 1]]  // Carlitz's q-Catalan numbers
  "Av()", :both, 3        => [[1], [0, 2, 2], [0, 0, 0, 1]]
  "12", :both, 3          => [[], [], [0, 0, 0, 1]]
  "123,321", :descents, 5 => []
  "1", :both, 0           => [[1]]
}
