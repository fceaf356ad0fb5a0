import ./groups
import ./model

// Does to a permutation what a printed proof says, a word at a time, as a reader would.
fn follow(proof: Str, permutation: [Int]) -> List<Int> {
  var image = copy permutation
  for word in proof.replace(",", "").words() {
    match word {
      "reversal" => image.reverse()
      "complement" => image = model.complement(image)
      "inverse" => image = model.inverse(image)
      else => {}
    }
  }

  image
}

test "the words of a proof describe the symmetry that was found" {
  symmetry = each(Symmetry.all)
  for pattern in model.permutations(4) {
    expect follow(proof_text(symmetry), pattern) == symmetry.apply(pattern)
  }
}

test "thousands of groups are told apart, and each later one says where it parts" {
  found = groups.group(model.sets_of(5, model.permutations(4)), :both, 5)
  expect found.size == 19_778
  expect groups_text(found, :both).count("first differs from") == 19_777
}
