// A slow model, written from the definitions. It lists every permutation and tries every
// subsequence, and calls none of the program's functions.
import random
import ./counts { Refinement }
import ./patterns { Pattern, PatternSet }

// Every permutation of 1 to `length`, in dictionary order.
pub fn permutations(length: Int) -> List<List<Int>> {
  if length == 0 { return [[]] }
  shorter = permutations(length - 1)
  var all = List<List<Int>>()
  for first in 1..=length {
    for rest in shorter {
      all.push([first] + rest.map(x => if x < first { x } else { x + 1 }))
    }
  }

  all
}

pub fn ranks(values: [Int]) -> List<Int> { values.map(value => values.count(x => x <= value)) }

pub fn contains(permutation: [Int], pattern: [Int]) -> Bool {
  for subset in 0..(1 << permutation.size) {
    if u64(subset).count_ones() != pattern.size { continue }
    var picked = List<Int>()
    for i, entry in permutation {
      if (subset >> i) & 1 == 1 { picked.push(entry) }
    }

    if ranks(picked) == pattern { return true }
  }

  false
}

pub fn avoiders(set: PatternSet, length: Int) -> List<List<Int>> {
  permutations(length).filter(each => not set.patterns.any(pattern => contains(each, pattern)))
}

// How many avoiders each length has, found with no search, so it's quick for any small class. A
// permutation avoids the set if it isn't in it, and all that are one entry shorter avoid it.
pub fn totals_by_deletion(set: PatternSet, through: Int) -> List<Int> {
  var level: Set<List<Int>> = Set.of([List<Int>()]), totals: List<Int> = [1]
  for length in 1..=through {
    var next = Set<List<Int>>()
    for parent in level {
      for site in 0..length {
        child = parent[..site] + [length] + parent[site..]
        if set.patterns.any(pattern => pattern == child) { continue }
        if child.all(entry => level.has(deleted(child, entry))) { next.add(child) }
      }
    }

    totals.push(next.size)
    level = next
  }

  totals
}

fn deleted(permutation: [Int], entry: Int) -> List<Int> {
  permutation.filter(x => x != entry).map(x => if x < entry { x } else { x - 1 })
}

pub fn descents(permutation: [Int]) -> Int {
  var count = 0
  for i in 1..permutation.size {
    if permutation[i - 1] > permutation[i] { count += 1 }
  }

  count
}

pub fn inversions(permutation: [Int]) -> Int {
  var count = 0
  for i, entry in permutation { count += permutation[i..].count(later => later < entry) }
  count
}

pub fn complement(permutation: [Int]) -> List<Int> {
  permutation.map(entry => permutation.count(other => other >= entry))
}

// Lists the position of 1, then that of 2, and so on.
pub fn inverse(permutation: [Int]) -> List<Int> {
  List.filled_by(permutation.size, i => i + 1).sorted_by(position => permutation[position - 1])
}

// One of a permutation's eight images, numbered from 0.
pub fn image(permutation: [Int], number: Int) -> List<Int> {
  var moved = if number % 2 == 1 { inverse(permutation) } else { copy permutation }
  if number % 4 >= 2 { moved.reverse() }
  if number >= 4 { complement(moved) } else { moved }
}

pub fn random_permutation(edit rng: random.Rng, length: Int) -> List<Int> {
  var entries = List.filled_by(length, i => i + 1)
  rng.shuffle(edit entries)
  entries
}

// An image of Av(132, 321) or of Av(123, 231), which grow as the square of the length, with one or
// two of its own avoiders forbidden too. Those are three runs, and have up to 14 entries.
pub fn random_small_class(seed: u64) -> PatternSet {
  var rng = random.new(seed)
  is_rising = rng.below(2) == 0
  var patterns: List<List<Int>> = if is_rising {
    [[1, 3, 2], [3, 2, 1]]
  } else {
    [[1, 2, 3], [2, 3, 1]]
  }

  for _ in 0..=rng.below(2) {
    (a, b, c) = (1 + rng.below(10), 1 + rng.below(2), rng.below(3))
    all = List.filled_by(a + b + c, i => i + 1)
    patterns.push(
      if is_rising {
        all[b..a + b] + all[..b] + all[a + b..]
      } else {
        all[b + c..].reversed() + all[..b].reversed() + all[b..b + c].reversed()
      }
    )
  }

  number = rng.below(8)
  PatternSet { patterns: patterns.map(pattern => Pattern(image(pattern, number))) }
}

// A set of up to four patterns, mostly of lengths 3 to 5, since shorter ones leave few avoiders.
pub fn random_set(seed: u64) -> PatternSet {
  var rng = random.new(seed), patterns = List<Pattern>()
  for _ in 0..=rng.below(4) {
    length = if rng.below(10) == 0 { 1 + rng.below(6) } else { 3 + rng.below(3) }
    patterns.push(random_permutation(edit rng, length))
  }

  PatternSet { patterns }
}

// Every set of this many of the patterns.
pub fn sets_of(size: Int, patterns: [List<Int>]) -> List<PatternSet> {
  if size == 0 { return [PatternSet { patterns: [] }] }
  var all = List<PatternSet>()
  for at, pattern in patterns {
    for rest in sets_of(size - 1, patterns[at + 1..]) {
      all.push(PatternSet { patterns: [Pattern(copy pattern)] + rest.patterns })
    }
  }

  all
}

// The statistics of a permutation that a refinement asks about.
pub fn statistics(permutation: [Int], by: Refinement) -> List<Int> {
  match by {
    :length => []
    :descents => [descents(permutation)]
    :inversions => [inversions(permutation)]
    :both => [descents(permutation), inversions(permutation)]
  }
}

// Two sets have the same table at a length exactly when these lists are equal.
pub fn distribution(set: PatternSet, by: Refinement, length: Int) -> List<List<Int>> {
  avoiders(set, length).map(each => statistics(each, by)).sorted()
}

pub fn first_differing_length(a: PatternSet, b: PatternSet, by: Refinement, through: Int) -> Int? {
  for length in 0..=through {
    if distribution(a, by, length) != distribution(b, by, length) { return length }
  }

  none
}

// The smallest length at which a chain is false, and the leftmost link that's false there.
pub fn first_false_link(sets: [PatternSet], by: Refinement, through: Int) -> (Int, Int)? {
  for length in 0..=through {
    found = sets.map(set => distribution(set, by, length))
    for link in 0..sets.size - 1 {
      if found[link] != found[link + 1] { return (length, link) }
    }
  }

  none
}

// Three to six sets. Many are images of the one before, or add a pattern to it, so that the links
// are a mix of proved ones, true ones and ones that fail at different lengths.
pub fn random_chain(seed: u64) -> List<PatternSet> {
  var rng = random.new(seed), sets: List<PatternSet> = [random_set(seed)]
  for link in 0..2 + rng.below(4) {
    before = sets[link].patterns
    patterns: List<Pattern> = match rng.below(4) {
      0 => before.map(pattern => Pattern(complement(pattern)))
      1 => before.map(pattern => Pattern(inverse(pattern)))
      2 => before.map(pattern => Pattern(complement(pattern).reversed()))
      else => before + random_set(u64(rng.below(1_000_000))).patterns[..1]
    }

    sets.push(PatternSet { patterns })
  }

  sets
}

// A row of a table. Only the joint table has more than one for a length, by descents.
pub data Row { length: Int, descents: Int, counts: List<Int> }

// The rows that aren't all zero, from length 1, and without the zeros at their ends.
pub fn rows(set: PatternSet, by: Refinement, through: Int) -> List<Row> {
  var all = List<Row>()
  for length in 1..=through {
    found = distribution(set, by, length)
    for descents in 0..if by is :both { length } else { 1 } {
      in_row = found.filter(each => by is not :both or each[0] == descents)
      columns = in_row.map(each => each.last() else 0)
      last = columns.max() else continue
      all.push(Row {
        length,
        descents,
        counts: List.filled_by(last + 1, i => columns.count(c => c == i)),
      })
    }
  }

  all
}

// The true count for each k, from 0 to the most that any permutation of this length has.
pub fn formula_row(set: PatternSet, by: Refinement, length: Int) -> List<Int> {
  most = permutations(length).map(each => statistics(each, by).last() else 0).max() else 0
  columns = distribution(set, by, length).map(each => each.last() else 0)
  List.filled_by(most + 1, k => columns.count(column => column == k))
}
