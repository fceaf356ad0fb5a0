// Counts a set's avoiders by length, descents and inversions, in one walk of its tree.
import parallel
import ./growth { Avoider, Statistics, Tree }
import ./patterns { PatternSet }

// The walk is shared among the cores from the first level of the tree that's this wide.
const parallel_width = 2000
const parallel_parts = 128

// The avoiders of one length.
pub type Tally { pub readonly total: Int = 0, pub readonly counts: Map<Statistics, Int> = Map() }
  // Each permutation in the plain count is under exactly one pair of statistics.
  claim @total == @counts.values().sum()

fn Tally.add(edit self, statistics: Statistics, count: Int) {
  @counts.get_or_insert(statistics, 0) += count
  @total += count
}

spec fn are_grown(tree: Tree, avoiders: [Avoider]) -> Bool {
  every avoider in avoiders { avoider.is_grown_for(tree.basis) }
}

// Returns a tally for each length from 0 to `through`.
pub fn count(set: PatternSet, through: Size) -> List<Tally> {
  claim result.size == through + 1

  tree = Tree(set)
  var tallies = List.filled(through + 1, Tally {})
  tallies[0].add(tree.root.statistics, 1)

  var level: List<Avoider> = if through > 0 { [tree.root] } else { [] }
  while 0 < level.size < parallel_width {
    invariant are_grown(tree, level)

    var children = List<Avoider>()
    for parent in level { visit(tree, parent, edit tallies, edit children) }
    level = children
  }

  below = parallel.fold(
    level.size,
    parallel_parts,
    List.filled(through + 1, Tally {}),
    (edit part, i) => count_descendants(tree, level[i], edit part),
    (edit sum, take part) => merge(edit sum, part),
  )

  merge(edit tallies, below)
  tallies
}

// Goes depth first, so that memory doesn't grow with the counts.
fn count_descendants(tree: Tree, ancestor: Avoider, edit tallies: [Tally]) {
  proved require ancestor.is_grown_for(tree.basis)

  var pending: List<Avoider> = [ancestor]
  while pending.pop() is some(parent) { visit(tree, parent, edit tallies, edit pending) }
}

// Counts a parent's children, and adds them to `pending` unless they have the last length. Those
// are most of the tree, and are counted without being built.
fn visit(tree: Tree, parent: Avoider, edit tallies: [Tally], edit pending: List<Avoider>) {
  proved require parent.is_grown_for(tree.basis) and are_grown(tree, pending)
  claim are_grown(tree, pending)

  length = parent.entries.size + 1
  for site in parent.open_sites {
    tallies[length].add(parent.statistics_after(site), 1)
    if length < tallies.size - 1 { pending.push(tree.child(parent, site)) }
  }
}

fn merge(edit sum: [Tally], part: [Tally]) {
  for length, tally in part {
    for statistics, amount in tally.counts { sum[length].add(statistics, amount) }
  }
}
