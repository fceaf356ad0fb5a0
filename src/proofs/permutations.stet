part of permutations

pub proof fn has_every_value(entries: [Int]) {
  require is_arrangement(entries)
  claim every value in 1..=entries.size { entries.has(value) }

  pigeonhole_in_range(entries, entry => entry, 1, entries.size + 1)
}

pub proof fn has_a_parent(entries: [Int], site: Int) {
  require is_arrangement(entries), 0 <= site < entries.size, entries[site] == entries.size
  claim is_arrangement(entries.without(site)) and grown(entries.without(site), site) == entries
}

pub proof fn lists_only_arrangements(length: Int) {
  require length >= 0
  claim every entries in permutations(length) { is_arrangement(entries) and entries.size == length }
  decreases length

  if length > 0 {
    lists_only_arrangements(length - 1)
    children_are_arrangements(permutations(length - 1), length - 1)
  }
}

proof fn children_are_arrangements(parents: [List<Int>], length: Int) {
  require every parent in parents { is_arrangement(parent) and parent.size == length }
  claim every child in parents.flat_map(parent => children(parent)) {
    is_arrangement(child) and child.size == length + 1
  }

  decreases parents.size

  if parents.last() is some(last) {
    children_are_arrangements(parents[..parents.size - 1], length)
    prove every site in 0..=length { is_arrangement(grown(last, site)) }
  }
}

proof fn has_one_parent(parent: [Int], site: Int, other: [Int]) {
  require is_arrangement(parent), is_arrangement(other), other.size == parent.size
  require 0 <= site <= parent.size
  claim children(other).count_of(grown(parent, site)) == Int(other == parent)

  count_only_at(children(other), grown(parent, site), site)
}

proof fn count_only_at<T: Exact>(items: [T], item: T, at: Int) {
  require every i in 0..items.size { i == at or not identical(items[i], item) }
  claim items.count_of(item) == Int(0 <= at < items.size and identical(items[at], item))
  decreases items.size

  if items.size > 0 { count_only_at(items[..items.size - 1], item, at) }
}

proof fn count_among_children(parents: [List<Int>], parent: [Int], child: [Int]) {
  require every other in parents { children(other).count_of(child) == Int(other == parent) }
  claim parents.flat_map(each => children(each)).count_of(child) == parents.count_of(parent)
  decreases parents.size

  if parents.size > 0 {
    count_among_children(parents[..parents.size - 1], parent, child)
  }
}
