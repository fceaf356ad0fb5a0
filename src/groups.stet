// Sorts sets into groups whose tables match.
import ./comparison { Difference, agree_below, first_difference, is_first_difference }
import ./counts { Refinement }
import ./patterns { Pattern, PatternSet }
import ./symmetries { Symmetry }
import ./tables { Table, is_true_table, tabulate }

// Sets that are proved to match at every length, so that only the leader has to be counted.
pub data Family { leader: PatternSet, images: List<Image> = [] }
pub data Image { set: PatternSet, symmetry: Symmetry }

// Families that match as far as they were counted.
pub data Group { table: Table, families: List<Family> }

spec fn is_proved(family: Family, by: Refinement) -> Bool {
  every image in family.images { image.symmetry.proves(family.leader, image.set, by) }
}

spec fn times_listed(families: [Family], set: PatternSet) -> Int {
  families.sum(family => Int(family.leader == set) + family.images.count(image => image.set == set))
}

// Groups, and the families in each, are in the order of their first sets.
pub fn group(sets: [PatternSet], by: Refinement, through: Size) -> List<Group> {
  // Each set is listed as often as it was given, and no group is empty.
  claim every set: PatternSet {
    result.sum(found => times_listed(found.families, set)) == sets.count(given => given == set)
  }

  claim every found in result { found.families.size > 0 }

  // Each set in a group was counted and matches it, or a symmetry ties it to one that was.
  claim every found in result {
    found.table.size == through + 1 and every family in found.families {
      is_proved(family, by) and is_true_table(found.table, family.leader, by)
    }
  }

  // No two groups match.
  claim every j in 0..result.size {
    every i in 0..j {
      not agree_below(result[i].table, result[j].table, through + 1)
    }
  }

  // The comparing grows with the number of sets, and not with the number of pairs.
  claim symmetries.find_proof.calls.size <= sets.size
  claim first_difference.calls.size <= sets.size

  var groups = List<Group>()
  families = families_of(sets, by)
  for done, family in families {
    invariant every set: PatternSet {
      groups.sum(found => times_listed(found.families, set)) == times_listed(families[..done], set)
    }

    table = tabulate(family.leader, by, through)
    if groups.find_where(other => first_difference(other.table, table) is none) is some(at) {
      groups[at].families.push(family)
    } else {
      groups.push(Group { table, families: [family] })
    }
  }

  groups
}

fn families_of(sets: [PatternSet], by: Refinement) -> List<Family> {
  claim every family in result { is_proved(family, by) }
  claim every set: PatternSet {
    times_listed(result, set) == sets.count(given => given == set)
  }

  var families = List<Family>(), positions = Map<List<Pattern>, Int>()
  for set in sets {
    at = positions.get_or_insert(symmetries.least_image(set, by), families.size)
    if at == families.size {
      families.push(Family { leader: set })
    } else {
      symmetry = symmetries.find_proof(families[at].leader, set, by)
        else panic("a symmetry ties sets that have the same least image")
      families[at].images.push(Image { set, symmetry })
    }
  }

  families
}

pub fn Group.first_set(self) -> PatternSet { @families[0].leader }

// Of the other groups, the one that matches this one for longest, and where the two part.
pub fn Group.closest(self, others: [Group]) -> (PatternSet, Difference)? {
  claim if result is some((set, found)) {
    any other in others {
      set == other.first_set() and is_first_difference(@table, other.table, found)
    }
  }

  partings =
    others.filter_map(other => some((other.first_set(), try first_difference(@table, other.table))))
  partings.min_by(((_, difference)) => -difference.length)
}
