// Sorts sets into groups whose tables match.
import ./comparison { Difference, agree_below, first_difference, is_first_difference }
import ./counts { Refinement }
import ./patterns { Pattern, PatternSet }
import ./symmetries { Symmetry }
import ./tables { Breakdown, Table, is_true_table, tabulate }

// Sets that are proved to match at every length, so that only the leader has to be counted.
pub data Family { leader: PatternSet, images: List<Image> = [] }
pub data Image { set: PatternSet, symmetry: Symmetry }

// Families that match as far as they were counted.
pub data Group { table: Table, families: List<Family> }

spec fn is_proved(family: Family, by: Refinement) -> Bool {
  every image in family.images { image.symmetry.proves(family.leader, image.set, by) }
}

spec fn times_listed(families: [Family], set: PatternSet) -> Int {
  families.sum(family => Int(family.leader == set) + family.images.count(image => image.set == set))
}

// Groups, and the families in each, are in the order of their first sets.
pub fn group(sets: [PatternSet], by: Refinement, through: Size) -> List<Group> {
  // Each set is listed as often as it was given, and no group is empty.
  claim every set: PatternSet {
    result.sum(found => times_listed(found.families, set)) == sets.count(given => given == set)
  }

  claim every found in result { found.families.size > 0 }

  // Each set in a group was counted and matches it, or a symmetry ties it to one that was.
  claim every found in result {
    found.table.size == through + 1 and every family in found.families {
      is_proved(family, by) and is_true_table(found.table, family.leader, by)
    }
  }

  // No two groups match.
  claim every j in 0..result.size {
    every i in 0..j {
      not agree_below(result[i].table, result[j].table, through + 1)
    }
  }

  // The comparing grows with the number of sets, and not with the number of pairs.
  claim symmetries.find_proof.calls.size <= sets.size
  claim first_difference.calls.size <= sets.size

  var by_table = Map<Table, List<Family>>()
  all = families_of(sets, by)
  for done, family in all {
    invariant every set: PatternSet {
      by_table.values().sum(alike => times_listed(alike, set)) == times_listed(all[..done], set)
    }

    invariant every table, alike in by_table {
      alike.size > 0 and table.size == through + 1 and every member in alike {
        is_proved(member, by) and is_true_table(table, member.leader, by)
      }
    }

    by_table.get_or_insert(tabulate(family.leader, by, through), []).push(family)
  }

  groups = by_table.map((table, families) => Group { table, families })
  prove every j in 0..groups.size {
    every i in 0..j {
      not agree_below(groups[i].table, groups[j].table, through + 1)
    }
  } by {
    comparison.match_only_if_equal(groups[i].table, groups[j].table)
  }

  groups
}

fn families_of(sets: [PatternSet], by: Refinement) -> List<Family> {
  claim every family in result { is_proved(family, by) }
  claim every set: PatternSet {
    times_listed(result, set) == sets.count(given => given == set)
  }

  var families = List<Family>(), positions = Map<List<Pattern>, Int>()
  for set in sets {
    at = positions.get_or_insert(symmetries.least_image(set, by), families.size)
    if at == families.size {
      families.push(Family { leader: set })
    } else {
      symmetry = symmetries.find_proof(families[at].leader, set, by)
        else panic("a symmetry ties sets that have the same least image")
      families[at].images.push(Image { set, symmetry })
    }
  }

  families
}

pub fn Group.first_set(self) -> PatternSet { @families[0].leader }

// For each group but the first: the earlier one that matches it for longest, and where they part.
pub fn partings(groups: [Group]) -> List<(PatternSet, Difference)?> {
  claim result.size == groups.size
  claim every i in 0..groups.size {
    if result[i] is some((set, found)) {
      any other in groups {
        set == other.first_set() and is_first_difference(groups[i].table, other.table, found)
      }
    }
  }

  closest = closest_earlier(groups)
  List.filled_by(groups.size, i => {
    other = groups[closest[i]]
    some((other.first_set(), try first_difference(groups[i].table, other.table)))
  })
}

// A table's breakdown at one length, and the first group that matches it at all smaller lengths.
data Branch { length: Int, first_so_far: Int, breakdown: Breakdown }

// The position of the first of the earlier groups that match each one for longest. The first group
// gets its own.
fn closest_earlier(groups: [Group]) -> List<Int> {
  var first_to_take = Map<Branch, Int>(), all = List<Int>()
  for position, group in groups {
    var first_so_far = 0, closest = 0
    for length, breakdown in group.table {
      first_so_far =
        first_to_take.get_or_insert(Branch { length, first_so_far, breakdown }, position)
      if first_so_far < position { closest = first_so_far }
    }

    all.push(closest)
  }

  all
}
