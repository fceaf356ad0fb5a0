part of patterns

// A list of n entries that has each of 1 to n has room for nothing else.
pub proof fn is_an_arrangement(pattern: Pattern) {
  claim pattern.size > 0 and is_arrangement(pattern)

  values = range_list(1, pattern.size + 1)

  prove every value in 1..=pattern.size { pattern.has(value) }
  pigeonhole(values, value => value, pattern)
}

spec fn is_redundant(pattern: [Int], all: [List<Int>]) -> Bool {
  any other in all { other.size < pattern.size and has_pattern(pattern, other) }
}

// A chain of ever shorter patterns leads from a dropped one to one that was kept.
proof fn basis_forbids(host: [Int], pattern: [Int], basis: [List<Int>], all: [List<Int>]) {
  require every each in all { basis.has(each) or is_redundant(each, all) }
  require all.has(pattern), avoids(host, basis)
  claim not has_pattern(host, pattern)
  decreases pattern.size

  if all.first_where(other => other.size < pattern.size and has_pattern(pattern, other))
      is some(shorter) {
    basis_forbids(host, shorter, basis, all)
    if has_pattern(host, pattern) { occurrences.is_transitive(host, pattern, shorter) }
  }
}
