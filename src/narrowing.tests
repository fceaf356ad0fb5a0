import random
import ./model
import ./splits { Split, no_splits }

test "every short pattern is found in just the hosts where the model finds it" {
  for host in model.permutations(each(0..=6)) {
    for length in 0..=4 {
      for pattern in model.permutations(length) {
        expect search(host, pattern, no_splits) == model.contains(host, pattern)
      }
    }
  }
}

test "an occurrence is found exactly when some subsequence obeys both splits" (seed: u64) {
  var rng = random.new(seed)
  host = model.random_permutation(edit rng, 10)
  pattern = model.random_permutation(edit rng, 2 + rng.below(4))
  var found = List<List<Int>>()
  for subset in 0..(1 << host.size) {
    positions = List.filled_by(host.size, at => at).filter(at => (subset >> at) & 1 == 1)
    if model.ranks(positions.map(at => host[at])) == pattern { found.push(positions) }
  }

  for _ in 0..50 {
    splits = List.filled_by(2, _ => {
      Split { site: rng.below(host.size + 1), entries_before: rng.below(pattern.size + 1) }
    })

    expect search(host, pattern, [splits[0], splits[1]]) == found.any(positions => {
      splits.all(split => positions.count(at => at < split.site) == split.entries_before)
    })
  }
}
