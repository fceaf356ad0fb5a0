// Patterns, sets of forbidden patterns, and how they're written.
part proofs/patterns

import ./containment
import ./occurrences { Sequence, avoids, has_pattern }
import ./permutations { is_arrangement }

// A permutation of 1 to n, where n is at least 1.
pub type Pattern = List<Int> where is_pattern(it)

fn is_pattern(entries: [Int]) -> Bool {
  entries.size > 0 and every value in 1..=entries.size { entries.has(value) }
}

// The patterns are kept as the user listed them, so that she knows the set when it's printed.
pub data PatternSet { patterns: List<Pattern> }

pub data BadSet { reason: Text }

pub PatternSet is Shown {
  fn text(self) -> Text { "Av({@patterns.map(pattern => spell(pattern)).join(", ")})" }
}

fn spell(pattern: Pattern) -> Text {
  pattern.map(entry => "{entry}").join(if pattern.size > 9 { "." } else { "" })
}

// Reads "132,4321" or "Av(132, 4321)". Only "Av()" is the empty set, since a blank is likelier to
// be a slip.
pub fn parse_set(text: Str) -> PatternSet {
  var list = text.trim()
  if list.strip_prefix("Av(") is some(rest) {
    list = rest.strip_suffix(")") else fail BadSet { reason: "\"{list}\" doesn't end with )" }
    if list.is_blank() { return PatternSet { patterns: [] } }
  }

  PatternSet { patterns: list.split(',').map(word => parse_pattern(word.trim())) }
}

fn parse_pattern(word: Str) -> Pattern {
  entries = parse_entries(word) else fail BadSet {
    reason: "\"{word}\" isn't a pattern: write digits, as in 1324, or put dots between the entries",
  }

  Pattern.of(entries)
    else fail BadSet { reason: "\"{word}\" isn't a permutation of 1 to {entries.size}" }
}

fn parse_entries(word: Str) -> List<Int>? {
  if word.is_empty() { return none }
  numerals = if word.has('.') { word.bytes.split('.').list() } else { word.bytes.chunks(1).list() }
  var entries = List<Int>()
  for numeral in numerals { entries.push(try Int.of(try numeral.to_u64())) }
  entries
}

// The patterns that contain no other of the set, sorted and without repeats. They forbid the same
// permutations as the whole set does.
pub fn PatternSet.basis(self) -> List<Pattern> {
  claim every host: Sequence { avoids(host.items, result) == avoids(host.items, @patterns) }

  prove every pattern in @patterns { is_arrangement(pattern) } by { is_an_arrangement(pattern) }
  var basis = @patterns.filter(pattern => {
    not @patterns.any(other => other.size < pattern.size and containment.contains(pattern, other))
  })

  basis.sort()
  basis.dedup()
  prove every pattern in basis { @patterns.has(pattern) }
  prove every pattern in @patterns { basis.has(pattern) or is_redundant(pattern, @patterns) }
  prove every host: Sequence {
    every pattern in @patterns {
      if avoids(host.items, basis) { not has_pattern(host.items, pattern) }
    }
  } by {
    basis_forbids(host.items, pattern, basis, @patterns)
  }

  basis
}
