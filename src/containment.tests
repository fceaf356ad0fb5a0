import random
import ./model

test contains {
  [3, 1, 4, 2], [1, 3, 2]    => true
  [3, 1, 4, 2], [1, 2, 3]    => false
  [2, 5, 3, 1, 4], [1, 2, 3] => true  // The entries aren't adjacent, and 2 5 is a dead end.
  [2, 1], [2, 1]             => true
  [1, 2], [1, 2, 3]          => false
  [], [1]                    => false
}

// The host is two rising runs that are shuffled together, so it has no 321. A search that tried
// every way to begin the pattern would run out of time.
test "a long pattern is found in a long host, and is ruled out once it has a 321" (seed: u64) {
  var rng = random.new(seed)
  odds = 1 + rng.below(8)
  host = model.ranks(List.filled_by(60, i => if rng.below(odds) == 1 { i + 60 } else { i }))
  part = model.ranks(host.filter(_ => rng.below(3) == 0))
  spoiled = part + [part.size + 3, part.size + 2, part.size + 1]
  for number in 0..8 {
    expect contains(model.image(host, number), model.image(part, number))
    expect not contains(model.image(host, number), model.image(spoiled, number))
  }
}
