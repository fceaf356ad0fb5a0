part of census

spec fn are_grown(tree: Tree, avoiders: [Avoider]) -> Bool {
  every avoider in avoiders { avoider.is_grown_for(tree.basis) }
}

// How much of a place's count comes from a permutation's descendants, and not from itself.
spec fn below(tree: Tree, entries: [Int], place: Place) -> Int {
  if entries.size < place.length { share(entries, tree.basis, place) } else { 0 }
}

// What's still to be counted, for avoiders that have been counted but not visited.
spec fn owed(tree: Tree, pending: [Avoider], place: Place) -> Int {
  pending.sum(avoider => below(tree, avoider.entries, place))
}

// How much of it comes from the children at some of a parent's sites, and their descendants.
spec fn by_way_of(tree: Tree, parent: Avoider, sites: [Int], place: Place) -> Int {
  sites.sum(site => child_share(parent.entries, site, tree.basis, place))
}

proof fn root_has_it_all(tree: Tree, set: PatternSet, place: Place) {
  require every host: Sequence {
    avoids(host.items, tree.basis) == avoids(host.items, set.patterns)
  }

  claim true_count(set.patterns, place)
    == Int(place.length == 0 and place.by.cell(tree.root.statistics) == place.cell)
      + below(tree, tree.root.entries, place)

  counts.all_grow_from_nothing(tree.basis, place)
}

proof fn by_every_open_site(tree: Tree, parent: Avoider, place: Place) {
  require parent.is_grown_for(tree.basis)
  claim by_way_of(tree, parent, parent.open_sites, place) == below(tree, parent.entries, place)

  if parent.entries.size < place.length { counts.open_sites_have_it_all(parent, tree.basis, place) }
}
