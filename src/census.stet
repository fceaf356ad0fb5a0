// Counts a set's avoiders by length, descents and inversions, in one walk of its tree.
part proofs/census

import parallel
import ./counts { Cell, Place, Refinement, child_share, share, true_count }
import ./growth { Avoider, Statistics, Tree }
import ./occurrences { Sequence, avoids }
import ./patterns { PatternSet }
import ./permutations { grown }

// The walk is shared among the cores from the first level of the tree that's this wide.
const parallel_width = 2000
const parallel_parts = 128

// The avoiders of one length.
pub type Tally { pub readonly total: Int = 0, pub readonly counts: Map<Statistics, Int> = Map() }
  // Each permutation in the plain count is under exactly one pair of statistics.
  claim @total == @counts.values().sum()
  claim every _, count in @counts { count > 0 }

// How many of the tallied permutations have statistics that belong in a cell.
pub spec fn belonging(entries: [MapEntry<Statistics, Int>], by: Refinement, cell: Cell) -> Int {
  entries.sum(entry => if by.cell(entry.key) == cell { entry.value } else { 0 })
}

pub spec fn tallied(tallies: [Tally], place: Place) -> Int {
  opaque

  tally = tallies.get(place.length) else return 0
  belonging(tally.counts.entry_list(), place.by, place.cell)
}

fn Tally.add(edit self, statistics: Statistics, count: Int) {
  proved require count > 0
  claim every place: Place {
    belonging(@counts.entry_list(), place.by, place.cell)
      == belonging((old @counts).entry_list(), place.by, place.cell)
        + if place.by.cell(statistics) == place.cell { count } else { 0 }
  }

  @counts.get_or_insert(statistics, 0) += count
  @total += count
}

// Returns a tally for each length from 0 to `through`.
pub fn count(set: PatternSet, through: Size) -> List<Tally> {
  claim result.size == through + 1

  // Each avoider is counted once, under its own length, descents and inversions.
  claim every place: Place {
    if place.length <= through { tallied(result, place) == true_count(set.patterns, place) }
  }

  tree = Tree(set)
  var tallies = no_tallies(through)
  record(edit tallies, 0, tree.root.statistics, 1)

  var level: List<Avoider> = if through > 0 { [tree.root] } else { [] }
  prove every place: Place {
    if place.length <= through {
      tallied(tallies, place) + owed(tree, level, place) == true_count(set.patterns, place)
    }
  } by {
    root_has_it_all(tree, set, place)
  }

  while 0 < level.size < parallel_width {
    invariant are_grown(tree, level) and tallies.size == through + 1
    invariant every place: Place {
      if place.length <= through {
        tallied(tallies, place) + owed(tree, level, place) == true_count(set.patterns, place)
      }
    }

    var children = List<Avoider>()
    for done, parent in level {
      invariant are_grown(tree, children) and tallies.size == through + 1
      invariant every place: Place {
        if place.length <= through {
          tallied(tallies, place) + owed(tree, children, place) + owed(tree, level[done..], place)
            == true_count(set.patterns, place)
        }
      }

      visit(tree, parent, edit tallies, edit children)
    }

    level = children
  }

  count_on_all_cores(tree, level, edit tallies)
  tallies
}

fn no_tallies(through: Size) -> List<Tally> {
  claim result.size == through + 1 and every place: Place { tallied(result, place) == 0 }

  List.filled(through + 1, Tally {})
}

inline fn record(edit tallies: [Tally], length: Size, statistics: Statistics, amount: Int) {
  proved require amount > 0
  claim every place: Place {
    tallied(tallies, place)
      == tallied(old tallies, place)
        + if place.length == length and place.by.cell(statistics) == place.cell {
          amount
        } else {
          0
        }
  }

  tallies[length].add(statistics, amount)
}

fn count_on_all_cores(tree: Tree, level: [Avoider], edit tallies: [Tally]) {
  proved require are_grown(tree, level) and tallies.size > 0
  claim every place: Place {
    if place.length < tallies.size {
      tallied(tallies, place) == tallied(old tallies, place) + owed(tree, level, place)
    }
  }

  through = tallies.size - 1
  chunks = level.chunks(max(level.size.ceil_div(parallel_parts), 1)).list()
  prove every place: Place {
    chunks.sum(chunk => owed(tree, chunk, place)) == owed(tree, level, place)
  } by {
    sum_by_pieces(level, chunks, avoider => below(tree, avoider.entries, place))
  }

  parts = parallel.map(chunks, chunk => count_descendants(tree, chunk, through))
  for done, part in parts {
    invariant every place: Place {
      if place.length <= through {
        tallied(tallies, place)
          == tallied(old tallies, place) + chunks[..done].sum(chunk => owed(tree, chunk, place))
      }
    }

    merge(edit tallies, part)
  }
}

// Goes depth first, so that memory doesn't grow with the counts.
fn count_descendants(tree: Tree, ancestors: [Avoider], through: Size) -> List<Tally> {
  proved require are_grown(tree, ancestors)
  claim result.size == through + 1
  claim every place: Place {
    if place.length <= through { tallied(result, place) == owed(tree, ancestors, place) }
  }

  var tallies = no_tallies(through), pending = copy ancestors
  while pending.pop() is some(parent) {
    invariant every place: Place {
      if place.length <= through {
        tallied(tallies, place) + owed(tree, pending, place) == owed(tree, ancestors, place)
      }
    }

    visit(tree, parent, edit tallies, edit pending)
  }

  tallies
}

// Counts a parent's children, and adds them to `pending` unless they have the last length. Those
// are most of the tree, and are counted without being built.
fn visit(tree: Tree, parent: Avoider, edit tallies: [Tally], edit pending: List<Avoider>) {
  proved require parent.is_grown_for(tree.basis) and are_grown(tree, pending)
  claim are_grown(tree, pending)
  claim every place: Place {
    if place.length < tallies.size {
      tallied(tallies, place) + owed(tree, pending, place)
        == tallied(old tallies, place)
          + owed(tree, old pending, place)
          + below(tree, parent.entries, place)
    }
  }

  length = parent.entries.size + 1
  for done, site in parent.open_sites {
    invariant every place: Place {
      if place.length < tallies.size {
        tallied(tallies, place) + owed(tree, pending, place)
          == tallied(old tallies, place)
            + owed(tree, old pending, place)
            + by_way_of(tree, parent, parent.open_sites[..done], place)
      }
    }

    statistics = parent.statistics_after(site)
    prove every place: Place {
      by_way_of(tree, parent, parent.open_sites[..done + 1], place)
        == by_way_of(tree, parent, parent.open_sites[..done], place)
          + Int(place.length == length and place.by.cell(statistics) == place.cell)
          + below(tree, grown(parent.entries, site), place)
    }

    record(edit tallies, length, statistics, 1)
    if length < tallies.size - 1 { pending.push(tree.child(parent, site)) }
  }

  prove every place: Place {
    by_way_of(tree, parent, parent.open_sites, place) == below(tree, parent.entries, place)
  } by {
    by_every_open_site(tree, parent, place)
  }
}

fn merge(edit sum: [Tally], part: [Tally]) {
  claim every place: Place {
    tallied(sum, place) == tallied(old sum, place) + tallied(part, place)
  }

  for length, tally in part {
    spec before = sum
    entries = tally.counts.entry_list()
    for done, entry in entries {
      invariant every place: Place {
        tallied(sum, place)
          == tallied(before, place)
            + if place.length == length {
              belonging(entries[..done], place.by, place.cell)
            } else {
              0
            }
      }

      record(edit sum, length, entry.key, entry.value)
    }
  }
}
