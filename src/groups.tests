import ./model

fn members(found: Group) -> List<PatternSet> {
  found.families.flat_map(family => [family.leader] + family.images.map(image => image.set))
}

test "the patterns of length 4 have 7 symmetry classes, and 3 Wilf classes that part by length 7" {
  sets = model.permutations(4).map(pattern => PatternSet { patterns: [pattern] })
  expect group(sets, :length, 5).map(found => found.families.size) == [7]
  expect group(sets, :length, 6).map(found => members(found).size) == [14, 10]
  expect group(sets, :length, 7).map(found => members(found).size) == [12, 2, 10]
}

test "the 10,626 sets of four patterns of length 4 are sorted into their 1,524 symmetry classes" {
  sets = model.sets_of(4, model.permutations(4))
  expect sets.size == 10_626
  expect group(sets, :length, 4).map(found => found.families.size) == [1524]
}

fn classes_of_three(by: Refinement) -> List<Text> {
  sets = model.permutations(3).map(pattern => PatternSet { patterns: [pattern] })
  group(sets, by, 7).map(found => members(found).map(set => "{set}").join(" "))
}

test classes_of_three {
  :descents   => ["Av(123)", "Av(132) Av(213) Av(231) Av(312)", "Av(321)"]
  :inversions => ["Av(123)", "Av(132) Av(213)", "Av(231) Av(312)", "Av(321)"]
}

test "each set is listed once, with those that the model matches" (seed: u32, by: Refinement) {
  sets = List.filled_by(12, i => model.random_set(u64(Int(seed) + i % 10)))
  found = group(sets, by, 4).map(each => members(each))
  expect found.flat_map(each => each.map(set => "{set}")).sorted()
    == sets.map(set => "{set}").sorted()
  for i, these in found {
    for j, those in found {
      for set in those {
        expect (model.first_differing_length(these[0], set, by, 4) is none) == (i == j)
      }
    }
  }
}

test "each later group is set against the first of those that the model matches longest" (
  seed: u32,
  by: Refinement,
) {
  found = group(List.filled_by(8, i => model.random_set(u64(Int(seed) + i))), by, 5)
  sets = found.map(each => each.first_set())
  for i, parting in partings(found) {
    lengths = sets[..i].map(earlier => {
      model.first_differing_length(sets[i], earlier, by, 5) else panic("two groups match")
    })

    expected = lengths.find_min_by(length => -length).map(at => (sets[at], lengths[at]))
    expect parting.map(((set, difference)) => (set, Int(difference.length))) == expected
  }
}
