import ./model

fn totals(set: Str, through: Size) -> List<Int> {
  count(patterns.parse_set(set), through).map(tally => tally.total)
}

// Published sequences, from length 0. The wide ones reach the parallel part of the walk.
test totals {
  "Av()", 9        => [1, 1, 2, 6, 24, 120, 720, 5040, 40320, 362880]
  "132", 11        => [1, 1, 2, 5, 14, 42, 132, 429, 1430, 4862, 16796, 58786]
  "1234", 9        => [1, 1, 2, 6, 23, 103, 513, 2761, 15767, 94359]
  "1324", 9        => [1, 1, 2, 6, 23, 103, 513, 2762, 15793, 94776]
  "1342", 9        => [1, 1, 2, 6, 23, 103, 512, 2740, 15485, 91245]
  "2413,3142", 9   => [1, 1, 2, 6, 22, 90, 394, 1806, 8558, 41586]
  "123,132,213", 9 => [1, 1, 2, 3, 5, 8, 13, 21, 34, 55]
  "123,321", 6     => [1, 1, 2, 4, 4, 0, 0]
  "1", 2           => [1, 0, 0]
  "12", 0          => [1]
  "12", 1          => [1, 1]
}

test "a slowly growing class is counted at lengths past a machine word" {
  for n, total in totals("132,321", 70) { expect total == 1 + n * (n - 1) / 2 }
}

test "a long pattern is no burden on a class of a few hundred permutations" {
  for n, total in totals("132,321,2.3.4.5.6.7.8.9.10.11.12.1", 35) {
    expect total == if n < 12 { 1 + n * (n - 1) / 2 } else { 10 * n - 54 }
  }
}

// A search that tried every way to begin a pattern would run out of time here.
test "a random small class has the model's totals, at lengths far past its patterns'" (seed: u64) {
  set = model.random_small_class(seed)
  found = count(set, 48).map(tally => tally.total)
  expect found[..=20] == model.totals_by_deletion(set, 20)

  // By then it grows at a steady rate.
  for n in 30..=48 { expect found[n] - found[n - 1] == found[29] - found[28] }
}

fn expect_model_tallies(set: PatternSet, through: Size) {
  for length, tally in count(set, through) {
    var expected = Map<Statistics, Int>()
    for each in model.avoiders(set, length) {
      (descents, inversions) = (model.descents(each), model.inversions(each))
      expected.increment(Statistics { descents, inversions })
    }

    expect tally.counts == expected
  }
}

test "a random set's tallies match the model's" (seed: u64) {
  expect_model_tallies(model.random_set(seed), 6)
}

test "tallies that are merged from several cores match the model's" {
  expect totals("1324", 7)[7] >= parallel_width
  expect_model_tallies(patterns.parse_set("1324"), 8)
}
