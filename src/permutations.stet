// The mathematics that the claims about counts are stated in. None of it is compiled.
part proofs/permutations, proofs/statistics

// Whether the entries are the numbers from 1 to n, in some order.
pub spec fn is_arrangement(entries: [Int]) -> Bool {
  (every i in 0..entries.size { 1 <= entries[i] <= entries.size }) and every j in 0..entries.size {
    every i in 0..j { entries[i] != entries[j] }
  }
}

// How many entries are greater than the next one.
pub spec fn descents(entries: [Int]) -> Int {
  opaque

  range_list(1, entries.size).count(i => entries[i - 1] > entries[i])
}

// How many pairs of entries have the greater one first.
pub spec fn inversions(entries: [Int]) -> Int {
  opaque

  range_list(0, entries.size).sum(j => entries[..j].count(earlier => earlier > entries[j]))
}

pub spec fn inserted(items: [Int], site: Int, item: Int) -> List<Int> {
  opaque

  require 0 <= site <= items.size
  claim result.size == items.size + 1 and result[site] == item
  claim every i in 0..result.size {
    result[i] == if i < site { items[i] } else if i == site { item } else { items[i - 1] }
  }

  items[..site] + [item] + items[site..]
}

// Inserts the next largest entry.
pub spec fn grown(entries: [Int], site: Int) -> List<Int> {
  require 0 <= site <= entries.size
  claim result.size == entries.size + 1

  inserted(entries, site, entries.size + 1)
}

pub spec fn children(entries: [Int]) -> List<List<Int>> {
  range_list(0, entries.size + 1).map(site => grown(entries, site))
}

// A reader needn't trust this recursion, since `lists_each_once` says what it gives.
pub spec fn permutations(length: Int) -> List<List<Int>> {
  opaque

  decreases length

  if length <= 0 {
    [[]]
  } else {
    permutations(length - 1).flat_map(parent => children(parent))
  }
}

pub proof fn lists_each_once(length: Int, entries: [Int]) {
  require length >= 0
  claim permutations(length).count_of(entries)
    == Int(is_arrangement(entries) and entries.size == length)
  decreases length

  if length > 0 {
    lists_only_arrangements(length)
    if is_arrangement(entries) and entries.size == length {
      has_every_value(entries)
      if entries.find(length) is some(site) {
        parent = entries.without(site)
        lists_each_once(length - 1, parent)
        prove every other in permutations(length - 1) {
          children(other).count_of(entries) == Int(other == parent)
        } by {
          has_one_parent(parent, site, other)
        }

        count_among_children(permutations(length - 1), parent, entries)
      }
    }
  }
}
