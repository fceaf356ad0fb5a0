part of comparison

pub proof fn match_only_if_equal(left: Table, right: Table) {
  require left.size == right.size
  claim if agree_below(left, right, left.size) { left == right }

  if agree_below(left, right, left.size) {
    prove every n in 0..left.size { left[n] == right[n] } by {
      tables.is_stored_one_way(left[n], right[n])
    }
  }
}
