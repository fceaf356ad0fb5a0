import ./model

// Compares each level of the tree with the model's permutations, and not just with their number.
fn expect_model_levels(set: PatternSet, through: Int) {
  tree = Tree(set)
  var level: List<Avoider> = [tree.root]
  for length in 0..=through {
    expect level.map(avoider => copy avoider.entries).sorted() == model.avoiders(set, length)
    for avoider in level {
      expect avoider.statistics.descents == model.descents(avoider.entries)
      expect avoider.statistics.inversions == model.inversions(avoider.entries)
    }

    level = level.flat_map(parent => parent.open_sites.map(site => tree.child(parent, site)))
  }
}

test "every single pattern up to length 5 grows the model's avoiders" {
  for pattern in model.permutations(each(1..=5)) {
    expect_model_levels(PatternSet { patterns: [pattern] }, 6)
  }
}

test "a random set grows the model's avoiders" (seed: u64) {
  expect_model_levels(model.random_set(seed), 7)
}

test "the empty set, a finite class and a redundant set grow the model's avoiders" {
  expect_model_levels(patterns.parse_set(each("Av()", "123,321", "132,1432,132")), 7)
}
