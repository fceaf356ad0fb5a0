// Reads a draft's claims. README.md describes how they're written.
import big { Integer }
import scan { Scanner }
import ./comparison { Chain }
import ./counts { Refinement }
import ./expressions { Expression, Kind, name_letters }
import ./formulas { Formula }
import ./generating
import ./patterns { PatternSet }
import ./values { ClaimedRow, Numeral }

pub data Claim { line_number: Int, by: Refinement, statement: Statement }

pub type Statement =
  | equality(Chain)
  | values(PatternSet, List<ClaimedRow>)
  | formula(PatternSet, Formula)

pub data BadDraft { reason: Text }
data BadLine { reason: Text }

// A line that isn't blank, without its comment. A page break ends a comment, and what follows is
// another Line with the same number.
data Line { number: Int, text: Str }

// A set, and the "by" that follows it, if one does.
data Subject { set: PatternSet, written_by: Refinement? }

fn Subject.by(self) -> Refinement { @written_by else :length }

const page_breaks = ascii_set("\u{B}\u{C}")  // a vertical tab and a form feed

pub fn parse(text: Str) -> List<Claim> {
  plain = with_plain_line_endings(text)
  lines = significant_lines(plain)
  if lines.is_empty() { fail BadDraft { reason: "the draft has no claims" } }

  var claims = List<Claim>(), start = 0
  while start < lines.size {
    var end = start + 1
    if lines[start].text.ends_with(":") {
      while end < lines.size and lines[end].text[0].is_digit() { end += 1 }
    }

    claims.push(parse_claim(lines[start], lines[start + 1..end]))
    start = end
  }

  claims
}

// A comment runs to the end of its line, so an ending that wasn't known would hide later claims.
fn with_plain_line_endings(text: Str) -> Text {
  var plain = text.replace("\r\n", "\n")
  for ending in ["\r", "\u{85}", "\u{2028}", "\u{2029}"] { plain = plain.replace(ending, "\n") }
  plain
}

fn significant_lines(text: Str) -> List<Line> {
  var lines = List<Line>()
  for index, line in text.trim_prefix("\u{FEFF}").lines() {
    var unread = line
    loop {
      (before, after) = unread.cut('#')
      content = before.trim()
      if not content.is_empty() { lines.push(Line { number: index + 1, text: content }) }
      comment = after else break
      end = comment.bytes.find_in(page_breaks) else break
      unread = comment[end + 1..]
    }
  }

  lines
}

fn Line.refusal(self, reason: Str) -> BadDraft { BadDraft { reason: "line {@number}: {reason}" } }

fn parse_claim(line: Line, row_lines: [Line]) -> Claim {
  heading = line.text.strip_suffix(":") else {
    (by, statement) = parse_equation(line.text) catch e { fail line.refusal(e.reason) }
    return Claim { line_number: line.number, by, statement }
  }

  subject = parse_subject(heading) catch e { fail line.refusal(e.reason) }
  if row_lines.is_empty() { fail line.refusal("this table has no rows") }
  by = subject.by()
  rows = row_lines.map(row => parse_row(row.text, by) catch e { fail row.refusal(e.reason) })
  Claim { line_number: line.number, by, statement: :values(subject.set, rows) }
}

// Tells apart the claims that take one line: a formula, an equality of sets and plain counts.
fn parse_equation(text: Str) -> (Refinement, Statement) {
  (left, some(right)) = text.cut('=')
    else fail BadLine { reason: "expected a claim with = in it, or a heading that ends with :" }

  if cut_at_has(left) is some((before_has, after_has)) {
    subject = parse_subject(before_has)
    (subject.by(), :formula(subject.set, parse_formula(subject.by(), after_has, right)))
  } else if right.has('=') or right.trim().starts_with("Av") {
    parse_equality(text)
  } else {
    parse_plain_counts(left, right)
  }
}

// Reads two or more sets, as in "Av(132) = Av(213) = Av(231) by descents".
fn parse_equality(text: Str) -> (Refinement, Statement) {
  parts = text.split('=').map(part => part.trim())
  earlier = if parts.size == 2 {
    [parse_left_set(parts[0])]
  } else {
    parts[..parts.size - 1].map(part => parse_early_member(part))
  }

  last = parse_member(parts[parts.size - 1])
  (last.by(), :equality(earlier + [last.set]))
}

// Reads the set before a line's only =. It may have "by length", which changes nothing.
fn parse_left_set(text: Str) -> PatternSet {
  subject = parse_subject(text)
  if subject.by() is not :length {
    fail BadLine { reason: "\"by\" goes after the second set, or in a heading that ends with :" }
  }

  subject.set
}

// Reads a set before the last of three or more. It may not have even "by length".
fn parse_early_member(text: Str) -> PatternSet {
  member = parse_member(text)
  if member.written_by is not none {
    fail BadLine { reason: "\"by\" goes after a chain's last set" }
  }

  member.set
}

// Reads a part of a chain, which has to be a set.
fn parse_member(text: Str) -> Subject {
  if text.is_empty() { fail BadLine { reason: "a set is missing" } }
  if not text.starts_with("Av") {
    fail BadLine { reason: "a chain can have only sets, such as Av(132, 4321)" }
  }

  parse_subject(text)
}

// Reads the two sides of "Av(132) = 1, 2, 5", which starts at length 1.
fn parse_plain_counts(left: Str, right: Str) -> (Refinement, Statement) {
  set = parse_left_set(left)
  (totals, _) = parse_values(right)
  rows = List.filled_by(totals.size, i => ClaimedRow { length: i + 1, values: [totals[i]] })
  (:length, :values(set, rows))
}

// Splits "Av(132) by descents has a(n,k)" around the word "has".
fn cut_at_has(text: Str) -> (Str, Str)? {
  (subject, some(left_side)) = text.cut_text("has") else return none
  is_spaced = (try left_side.get(0)).is_space()
  before = try subject.bytes.last()
  if is_spaced and (before.is_space() or before == ')') { (subject, left_side) } else { none }
}

// Reads the two sides of "a(n) = 2^(n-1) for n >= 2".
fn parse_formula(by: Refinement, left: Str, right: Str) -> Formula {
  kind = parse_left_side(by, left)
  var input = scan.new(right)
  (expression, ending) = read_right_side(edit input, kind) catch e {
    place: Text = if input.rest.is_blank() { "the end" } else { "\"{input.rest.trim()}\"" }
    fail BadLine { reason: "{e.message}, before {place}" }
  }

  if kind is not :generating_function { return Formula { rule: :value_of(expression), ending } }
  series = generating.to_series(expression) catch e { fail BadLine { reason: e.reason } }
  Formula { rule: :coefficient_of(series), ending }
}

fn parse_left_side(by: Refinement, text: Str) -> Kind {
  match (by, text.words().list().join("")[..]) {
    (:both, _) => fail BadLine { reason: "a formula can't be by both descents and inversions" }
    (:length, "a(n)") => :plain_formula
    (:length, "A(x)") => :generating_function
    (:length, _) => fail BadLine {
      reason: "a formula for plain counts starts with a(n) = or A(x) =",
    }
    (_, "a(n,k)") => :refined_formula
    else => fail BadLine { reason: "a formula by {by.name} starts with a(n,k) =" }
  }
}

// Reads the expression, and the N of any ending "for n >= N".
fn read_right_side(edit input: Scanner, kind: Kind) -> (Expression, Integer?) {
  expression = expressions.read(edit input, kind)
  var ending: Integer? = none
  if input.eat_keyword("for", name_letters) {
    input.expect_token("n")
    input.expect_token(">=")
    ending = expressions.read_number(edit input) else fail input.error("expected a length")
    input.expect_end()
  }

  if input.skip_to_token() is not none { fail input.error("expected an operator, such as *") }
  (expression, ending)
}

// Reads "Av(132)" or "Av(132) by descents".
fn parse_subject(text: Str) -> Subject {
  close = text.find(')') else fail BadLine { reason: "expected a set, such as Av(132, 4321)" }
  set = patterns.parse_set(text[..close + 1]) catch e { fail BadLine { reason: e.reason } }
  written_by: Refinement? = match text[close + 1..].words().list() {
    [] => none
    ["by", "length"] => :length
    ["by", "descents"] => :descents
    ["by", "inversions"] => :inversions
    ["by", "both"] | ["by", "descents", "and", "inversions"] => :both
    else => fail BadLine {
      reason: `a set can be followed by "by descents", "by inversions" or "by both"`,
    }
  }

  Subject { set, written_by }
}

// Reads "4: 1 6 6 1", or in a joint table "4, 2: 0 0 0 1", which is for two descents.
fn parse_row(text: Str, by: Refinement) -> ClaimedRow {
  form = if by is :both { "LENGTH, DESCENTS: COUNTS" } else { "LENGTH: COUNTS" }
  misshapen = BadLine { reason: "expected a row of the form {form}" }
  (label, some(rest)) = text.cut(':') else fail misshapen
  (length, descents) = label.cut(',')
  if (descents is not none) != (by is :both) { fail misshapen }

  (counts, is_partial) = parse_values(rest)
  if by is :length and counts.size > 1 {
    fail BadLine { reason: "a length has only one plain count" }
  }

  ClaimedRow {
    length: parse_size(length) else fail misshapen,
    row: if descents is some(word) { parse_size(word) else fail misshapen } else { 0 },
    values: counts,
    is_partial,
  }
}

fn parse_size(text: Str) -> Size? { Size.of(try text.trim().to_u64()) }

// Reads counts with commas or spaces between them, and says whether they end with "...".
fn parse_values(text: Str) -> (List<Numeral>, Bool) {
  before_dots = text.strip_suffix("...")
  list = if before_dots is some(start) { start.trim().trim_suffix(",") } else { text }
  var counts = List<Numeral>()
  for part in list.split(',') {
    if part.is_blank() { fail BadLine { reason: "a count is missing" } }
    for word in part.words() {
      counts.push(Numeral.of(word) else fail BadLine { reason: "\"{word}\" isn't a count" })
    }
  }

  (counts, before_dots is not none)
}
