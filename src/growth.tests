import random
import ./model

// Compares each level of the tree with the model's permutations, and not just with their number.
fn expect_model_levels(set: PatternSet, through: Int) {
  tree = Tree(set)
  var level: List<Avoider> = [tree.root]
  for length in 0..=through {
    expect level.map(avoider => copy avoider.entries).sorted() == model.avoiders(set, length)
    for avoider in level {
      expect avoider.statistics.descents == model.descents(avoider.entries)
      expect avoider.statistics.inversions == model.inversions(avoider.entries)
    }

    level = level.flat_map(parent => parent.open_sites.map(site => tree.child(parent, site)))
  }
}

test "every single pattern up to length 5 grows the model's avoiders" {
  for pattern in model.permutations(each(1..=5)) {
    expect_model_levels(PatternSet { patterns: [pattern] }, 6)
  }
}

test "a random set grows the model's avoiders" (seed: u64) {
  expect_model_levels(model.random_set(seed), 7)
}

test "the empty set, a finite class and a redundant set grow the model's avoiders" {
  expect_model_levels(patterns.parse_set(each("Av()", "123,321", "132,1432,132")), 7)
}

// Whole levels are too large for the model past length 8, so this follows one branch. It begins
// with the pattern's own ancestors, since a random branch would seldom come near a long pattern.
test "a long pattern closes the model's sites, down to length 12" (seed: u64) {
  var rng = random.new(seed)
  pattern = model.random_permutation(edit rng, 5 + rng.below(6))
  tree = Tree(PatternSet { patterns: [pattern] })
  var avoider = tree.root
  for largest in 1..=12 {
    entries = avoider.entries
    expect avoider.open_sites == List.filled_by(largest, site => site).filter(site => {
      not model.contains(entries[..site] + [largest] + entries[site..], pattern)
    })

    site = if largest < pattern.size {
      pattern.filter(entry => entry <= largest).find(largest)
    } else {
      rng.choice(avoider.open_sites).map(each => Int(each))
    }

    avoider = tree.child(avoider, site else panic("one of the two ends is always open"))
    expect avoider.statistics.descents == model.descents(avoider.entries)
    expect avoider.statistics.inversions == model.inversions(avoider.entries)
  }
}
