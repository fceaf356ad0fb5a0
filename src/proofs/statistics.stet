part of permutations

pub proof fn of_nothing() { claim descents([]) == 0 and inversions([]) == 0 }

proof fn descents_with_last(entries: [Int], last: Int) {
  claim descents(entries + [last])
    == descents(entries) + Int(entries.size > 0 and entries[entries.size - 1] > last)
}

proof fn inversions_with_last(entries: [Int], last: Int) {
  claim inversions(entries + [last]) == inversions(entries) + entries.count(entry => entry > last)

  longer = entries + [last]

  sum_same(
    range_list(0, entries.size),
    j => entries[..j].count(earlier => earlier > entries[j]),
    j => longer[..j].count(earlier => earlier > longer[j]),
  )
}

pub proof fn statistics_are_bounded(entries: [Int]) {
  claim descents(entries) <= max(entries.size - 1, 0)
  claim 2 * inversions(entries) <= entries.size * (entries.size - 1)
  decreases entries.size

  if entries.last() is some(last) {
    start = entries[..entries.size - 1]
    statistics_are_bounded(start)
    inversions_with_last(start, last)
  }
}

proof fn count_inserted(items: [Int], site: Int, item: Int, test: fn(Int) -> Bool) {
  require 0 <= site <= items.size
  claim inserted(items, site, item).count(test) == items.count(test) + Int(test(item))
}

// What inserting an entry that's greater than all the others does to each statistic.
pub proof fn after_inserting(entries: [Int], site: Int, largest: Int) {
  require 0 <= site <= entries.size, every entry in entries { entry < largest }
  claim descents(inserted(entries, site, largest))
    == descents(entries)
      + Int(site < entries.size and (site == 0 or entries[site - 1] <= entries[site]))
  claim inversions(inserted(entries, site, largest)) == inversions(entries) + entries.size - site
  decreases entries.size

  if site == entries.size {
    prove inserted(entries, site, largest) == entries + [largest]
    inversions_with_last(entries, largest)
  } else {
    (start, last) = (entries[..entries.size - 1], entries[entries.size - 1])
    after_inserting(start, site, largest)
    longer = inserted(start, site, largest)
    descents_with_last(start, last)
    descents_with_last(longer, last)
    inversions_with_last(start, last)
    inversions_with_last(longer, last)
    count_inserted(start, site, largest, entry => entry > last)
  }
}
