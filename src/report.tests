import random
import ./draft
import ./groups
import ./model
import ./sample_expressions { undefined_parts }

// Does to a permutation what a printed proof says, a word at a time, as a reader would.
fn follow(proof: Str, permutation: [Int]) -> List<Int> {
  var image = copy permutation
  for word in proof.replace(",", "").words() {
    match word {
      "reversal" => image.reverse()
      "complement" => image = model.complement(image)
      "inverse" => image = model.inverse(image)
      else => {}
    }
  }

  image
}

test "the words of a proof describe the symmetry that was found" {
  symmetry = each(Symmetry.all)
  for pattern in model.permutations(4) {
    expect follow(proof_text(symmetry), pattern) == symmetry.apply(pattern)
  }
}

test "thousands of groups are told apart, and each later one says where it parts" {
  found = groups.group(model.sets_of(5, model.permutations(4)), :both, 5)
  expect found.size == 19_778
  expect groups_text(found, :both).count("first differs from") == 19_777
}

// Every place that a part can stand in. Nothing else in them is undefined, and ? is a new letter.
const surroundings: List<Text> = [
  "-(#)", "(#)!", "(#)+1", "1-(#)", "0*(#)", "(#)/2", "1/(#)", "(#)^0", "2^(#)", "binom(#,1)",
  "binom(-1,#)", "a(#,0)", "a(0,#)", "sum(?,#,0,1)", "sum(?,0,#,1)", "sum(?,1,2,#)",
]

fn any_of(edit rng: random.Rng, texts: [Text]) -> Text {
  rng.choice(texts) else panic("the lists aren't empty")
}

test "the reason for an undefined value is that of the part which is undefined" (seed: u64) {
  var rng = random.new(seed)
  for sample in undefined_parts {
    var text = any_of(edit rng, sample.parts)
    for letter in ["p", "q", "r"][..rng.below(4)] {
      text = any_of(edit rng, surroundings).replace("?", letter).replace("#", text)
    }

    // An empty sum's term isn't worked out, so what's wrong with it is no reason.
    unused = any_of(edit rng, undefined_parts.flat_map(other => other.parts))
    claimed =
      draft.parse("Av(12) by descents has a(n,k) = sum(y,1,0,{unused}) + {text} for n >= 3")[0]
    :formula(set, formula) = claimed.statement else panic("a formula")
    verdict = formulas.check(set, claimed.by, formula, 4)
    expect formula_text(set, claimed.by, formula, verdict).cut(':').1
      == " FAILS at length 3 with 0 descents: claimed an undefined value ({sample.wording}), counted 0"
  }
}
