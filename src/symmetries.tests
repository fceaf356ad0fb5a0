import ./model

fn image(symmetry: Symmetry) -> List<Int> { symmetry.apply([1, 3, 4, 2]) }

test image {
  :identity                    => [1, 3, 4, 2]
  :reversal                    => [2, 4, 3, 1]
  :complement                  => [4, 2, 1, 3]
  :inverse                     => [1, 4, 2, 3]
  :reversal_complement         => [3, 1, 2, 4]
  :inverse_reversal            => [3, 2, 4, 1]
  :inverse_complement          => [4, 1, 3, 2]
  :inverse_reversal_complement => [2, 3, 1, 4]
}

test "a symmetry is said to keep a statistic exactly when it changes no permutation's" {
  symmetry = each(Symmetry.all)
  by = each(Refinement.all)
  changes_none = model.permutations(6).all(each => {
    model.statistics(symmetry.apply(each), by) == model.statistics(each, by)
  })

  expect symmetry.keeps(by) == changes_none
}

test "a symmetry maps a set's avoiders onto its image's" (seed: u64, symmetry: Symmetry) {
  from = model.random_set(seed)
  to = PatternSet { patterns: from.patterns.map(pattern => symmetry.apply(pattern)) }
  expect model.avoiders(from, 6).map(each => symmetry.apply(each)).sorted() == model.avoiders(to, 6)
  expect find_proof(from, to, :length) is not none

  // The harm would be a proof of something false.
  for by in Refinement.all {
    if find_proof(from, to, by) is none { continue }
    expect model.distribution(from, by, 6) == model.distribution(to, by, 6)
  }
}

test "two sets have the same least image exactly when a symmetry ties them" (a: u64, b: u64) {
  (set, stranger) = (model.random_set(a), model.random_set(b))
  var others: List<PatternSet> = [stranger]
  for symmetry in Symmetry.all {
    // The stranger's patterns are sometimes redundant here, and sometimes make another set.
    mapped = set.patterns.reversed().map(pattern => symmetry.apply(pattern))
    others += [PatternSet { patterns: mapped }, PatternSet { patterns: mapped + stranger.patterns }]
  }

  for by in Refinement.all {
    for other in others {
      expect (least_image(set, by) == least_image(other, by))
        == (find_proof(set, other, by) is not none)
    }
  }
}

fn proof_between(from: Str, to: Str, by: Refinement) -> Symmetry? {
  find_proof(patterns.parse_set(from), patterns.parse_set(to), by)
}

test proof_between {
  "132", "231", :length           => :reversal
  "132", "231", :descents         => none
  "132", "213", :both             => :reversal_complement
  "231", "312", :inversions       => :inverse
  "1342", "1423", :descents       => none
  "123", "132", :length           => none
  "123,1234", "321", :length      => :reversal
  "123,321", "321,123,123", :both => :identity
  "Av()", "Av()", :both           => :identity
  // Each pattern has a symmetry of its own, but no one symmetry serves both.
  "123,132", "123,231", :length   => none
}
