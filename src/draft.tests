const sample = """
  # Section 2
  Av(132) = 1, 2, ...  # Catalan

  Av(132) = Av(213, 1) by inversions
  Av(132) by descents:
    3: 1 3 1
    # Comments don't end a table.
    2: 1, ...
  Av(132) by descents and inversions:
    3, 1: 0,1,2
  Av(132):
    0: 1
  """

const formula_sample = """
  Av(132) by descents has a(n,k) = sum(i, 0, n-1, a(i,k)*binom(n,i)!)/2^-k for n >= 2
  Av(132) has A(x) = (1-sqrt(1-4*x))/(2*x)^1 for n >= 0
  """

const chain_sample = "Av(132)=Av(21, 1) = Av() = Av(132) by descents"

fn values_of_132(line_number: Int, by: Refinement, rows: List<ClaimedRow>) -> Claim {
  Claim { line_number, by, statement: :values(PatternSet { patterns: [[1, 3, 2]] }, rows) }
}

fn equality_of(line_number: Int, by: Refinement, sets: [List<patterns.Pattern>]) -> Claim {
  Claim { line_number, by, statement: :equality(sets.map(each => PatternSet { patterns: each })) }
}

test "each form of claim is read, also from a file that was saved on Windows" {
  claims = parse(each("{sample}", "\u{FEFF}{sample.replace("\n", "\r\n")}"))
  expect claims == [
    values_of_132(2, :length, [
      ClaimedRow { length: 1, values: ["1"] },
      ClaimedRow { length: 2, values: ["2"] },
    ]),
    equality_of(4, :inversions, [[[1, 3, 2]], [[2, 1, 3], [1]]]),
    values_of_132(5, :descents, [
      ClaimedRow { length: 3, values: ["1", "3", "1"] },
      ClaimedRow { length: 2, values: ["1"], is_partial: true },
    ]),
    values_of_132(9, :both, [ClaimedRow { length: 3, row: 1, values: ["0", "1", "2"] }]),
    values_of_132(11, :length, [ClaimedRow { length: 0, values: ["1"] }]),
  ]
}

test "a chain's sets are read in order, and its \"by\" covers them all" {
  expect parse(chain_sample)
    == [equality_of(1, :descents, [[[1, 3, 2]], [[2, 1], [1]], [], [[1, 3, 2]]])]
}

table Ending          | chars: Str {
  lf                  | "\n"
  cr_lf               | "\r\n"
  cr                  | "\r"
  next_line           | "\u{85}"
  line_separator      | "\u{2028}"
  paragraph_separator | "\u{2029}"
}

table PageBreak | chars: Str {
  form_feed     | "\u{C}"
  vertical_tab  | "\u{B}"
}

// A line has any number of parts that end with a comment and a page break, and then one more.
data WrittenLine { broken: List<BrokenPart>, has_claim: Bool, comment: Text?, ending: Ending }
data BrokenPart { has_claim: Bool, comment: Text, page_break: PageBreak }

fn as_comment(text: Str) -> Text {
  var comment = "#{text}"
  for ending in Ending.all { comment = comment.replace(ending.chars, " ") }
  for page_break in PageBreak.all { comment = comment.replace(page_break.chars, " ") }
  comment
}

// Each claim has a value of its own, so that their order shows.
fn write_claim(edit text: Text, edit claims: List<Claim>, line_number: Int) {
  text += "Av(132) = {claims.size}"
  row = ClaimedRow { length: 1, values: [Numeral("{claims.size}")] }
  claims.push(values_of_132(line_number, :length, [row]))
}

test "every claim is read, under its own line's number, whatever the comments and their ends" (
  lines: List<WrittenLine>,
) {
  var text = "", expected = List<Claim>()
  for index, line in lines {
    for part in line.broken {
      if part.has_claim { write_claim(edit text, edit expected, index + 1) }
      text += as_comment(part.comment) + part.page_break.chars
    }

    if line.has_claim { write_claim(edit text, edit expected, index + 1) } else { text += " " }
    if line.comment is some(comment) { text += as_comment(comment) }
    text += line.ending.chars
  }

  if expected.is_empty() {
    expect refusal(text) == "the draft has no claims"
  } else {
    expect parse(text) == expected
  }
}

test "outside a comment, a form feed is a space and a vertical tab is a mistake" {
  expect parse("\u{C}Av(132) = 1,\u{C}2\u{C}") == parse("Av(132) = 1, 2")
  text = each("\u{B}Av(1) = 0", "Av(1) = 0\u{B}Av(1) = 0", "Av(1) = 0\u{C}Av(1) = 0")
  expect parse(each("", "#\u{C}") + text) fails BadDraft { .. }
}

fn refusal(text: Str) -> Text? {
  _ = parse(text) catch e { return e.reason }
  none
}

test refusal {
  "# Nothing yet\n"       => "the draft has no claims"
  "Av(12):\nAv(21) = 1"   => "line 1: this table has no rows"
  "Av(12) = 1\n2: 1"      => "line 2: expected a claim with = in it, or a heading that ends with :"
  "123 = 321"             => "line 1: expected a set, such as Av(132, 4321)"
  "Av(13) = 1"            => `line 1: "13" isn't a permutation of 1 to 2`
  "Av(12) ="              => "line 1: a count is missing"
  "Av(12) = ..."          => "line 1: a count is missing"
  "Av(12) = 1,, 1"        => "line 1: a count is missing"
  "Av(12) = 1, -1"        => `line 1: "-1" isn't a count`
  "Av(12) = 1, ..., 1"    => `line 1: "..." isn't a count`
  "Av(1342):\n8: 15,485"  => "line 2: a length has only one plain count"
  "Av(12):\n2 1"          => "line 2: expected a row of the form LENGTH: COUNTS"
  "Av(12):\n2x: 1"        => "line 2: expected a row of the form LENGTH: COUNTS"
  "Av(12):\n2, 1: 1"      => "line 2: expected a row of the form LENGTH: COUNTS"
  "Av(12) by both:\n2: 1" => "line 2: expected a row of the form LENGTH, DESCENTS: COUNTS"
}

test "a formula is refused with what's wrong and where" {
  (text, reason) = each(
    ("Av(1) has a(n) = 2n + 1", `expected an operator, such as *, before "n + 1"`),
    ("Av(1) has a(n) = 1 +", "expected a number, a name or (, before the end"),
    ("Av(1) has a(n) = 1 for n >= -1", `expected a length, before "-1"`),
    ("Av(1) has a(n,k) = 1", "a formula for plain counts starts with a(n) = or A(x) ="),
    ("Av(1) by inversions has A(x) = 1", "a formula by inversions starts with a(n,k) ="),
    ("Av(1) has A(x) = n+1", `"n" isn't allowed here in a generating function, before "+1"`),
    ("Av(1) by descents has a(n) = 1", "a formula by descents starts with a(n,k) ="),
    ("Av(1) by both has a(n,k) = 1", "a formula can't be by both descents and inversions"),
  )

  expect refusal("Av(1) = 0\n{text}") == "line 2: {reason}"
}

test "a chain is refused with what's wrong" {
  misplaced_by = `"by" goes after a chain's last set`
  not_a_set = "a chain can have only sets, such as Av(132, 4321)"
  bad_ending = `a set can be followed by "by descents", "by inversions" or "by both"`
  (text, reason) = each(
    ("Av(1) by descents = Av(1) = Av(1)", misplaced_by),
    ("Av(1) = Av(1) by both = Av(1) by both", misplaced_by),
    ("Av(1) by length = Av(1) = Av(1)", misplaced_by),
    ("Av(1) = Av(1) by length = Av(1)", misplaced_by),
    ("= Av(1) = Av(1)", "a set is missing"),
    ("Av(1) == Av(1)", "a set is missing"),
    ("Av(1) = Av(1) = by descents", not_a_set),
    ("Av(1) = 0, 0 = Av(1)", not_a_set),
    ("Av(1) = Av(1) = binom(n, 2)", not_a_set),
    ("Av(1) = Av(1) has a(n) = 0", bad_ending),
    ("Av(1) = Av(1) Av(12) = Av(1)", bad_ending),
    ("Av(1) = Av(1) = Av(1):\n1: 0", bad_ending),
    ("Av(1) has a(n) = 0 = Av(1)", `expected an operator, such as *, before "= Av(1)"`),
    ("Av(1) = Av(1) = Av(13)", `"13" isn't a permutation of 1 to 2`),
  )

  expect refusal("Av(1) = 0\n{text}") == "line 2: {reason}"
}

test "with two sets, only \"by length\" may follow the first" {
  expect parse("Av(1) by length = Av(12) by both") == parse("Av(1) = Av(12) by both")
  expect refusal("Av(1) by both = Av(12)")
    == `line 1: "by" goes after the second set, or in a heading that ends with :`
}

test "what's before a lone = is refused as a set, and not as a part of a chain" {
  expect refusal("{each("", "1, 2")} = Av(1)") == "line 1: expected a set, such as Av(132, 4321)"
}

test "no part of a formula's line is ignored" {
  text = each(
    "has a(n) = 1 for n > 1",
    "has a(n) = 1 for k >= 1",
    "has a(n) = 1 for n >= 1, 2",
    "has a(n) = 1 for n >= 1+1",
    "has a(n) = 1 by descents",
    "has a(n) = 1 = 2",
    "has a(m) = 1",
    "has a(n+1) = 1",
    "has a(n) =",
    "has = 1",
    "hasa(n) = 1",
    "by lengthhas a(n) = 1",
  )
  expect parse("Av(1) {text}") fails BadDraft { .. }
}

test "spaces in a formula's line are optional" {
  expect parse("Av(1)has a(n)=(n)for n>=02") == parse("Av(1)\thas  a ( n ) = n  for n >= 2")
}

test "words that would change a claim's meaning aren't ignored" {
  text = each("Av(1) = Av(1) Av(12)", "Av(1) = Av(1) by peaks", "Av(1) by descents = Av(1)")
  expect parse(text) fails BadDraft { .. }
}

test "a damaged draft is read or refused, without a panic" (position: u16, new_byte: u8?) {
  var input = copy each(sample, formula_sample, chain_sample).bytes
  index = Int(position) % input.size
  if new_byte is some(byte) { input[index] = byte } else { input.truncate(index) }
  _ = refusal(input.utf8_lossy())
}
