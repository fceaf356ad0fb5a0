// Reads a draft's claims. README.md describes how they're written.
import ./counts { Refinement }
import ./patterns { PatternSet }
import ./values { ClaimedRow, Numeral }

pub data Claim { line_number: Int, set: PatternSet, by: Refinement, equals: Expected }
pub type Expected = other_set(PatternSet) | rows(List<ClaimedRow>)

pub data BadDraft { reason: Text }
data BadLine { reason: Text }

// A line that isn't blank, without its comment.
data Line { number: Int, text: Str }

pub fn parse(text: Str) -> List<Claim> {
  plain = with_plain_line_endings(text)
  lines = significant_lines(plain)
  if lines.is_empty() { fail BadDraft { reason: "the draft has no claims" } }

  var claims = List<Claim>(), start = 0
  while start < lines.size {
    var end = start + 1
    if lines[start].text.ends_with(":") {
      while end < lines.size and lines[end].text[0].is_digit() { end += 1 }
    }

    claims.push(parse_claim(lines[start], lines[start + 1..end]))
    start = end
  }

  claims
}

// A comment runs to the end of its line, so an ending that wasn't known would hide later claims.
fn with_plain_line_endings(text: Str) -> Text {
  var plain = text.replace("\r\n", "\n")
  for ending in ["\r", "\u{85}", "\u{2028}", "\u{2029}"] { plain = plain.replace(ending, "\n") }
  plain
}

fn significant_lines(text: Str) -> List<Line> {
  var lines = List<Line>()
  for index, line in text.trim_prefix("\u{FEFF}").lines() {
    content = line.cut('#').0.trim()
    if not content.is_empty() { lines.push(Line { number: index + 1, text: content }) }
  }

  lines
}

fn Line.refusal(self, reason: Str) -> BadDraft { BadDraft { reason: "line {@number}: {reason}" } }

fn parse_claim(line: Line, row_lines: [Line]) -> Claim {
  heading = line.text.strip_suffix(":") else {
    return parse_equation(line) catch e { fail line.refusal(e.reason) }
  }

  (set, by) = parse_subject(heading) catch e { fail line.refusal(e.reason) }
  if row_lines.is_empty() { fail line.refusal("this table has no rows") }
  rows = row_lines.map(row => parse_row(row.text, by) catch e { fail row.refusal(e.reason) })
  Claim { line_number: line.number, set, by, equals: :rows(rows) }
}

// Reads "Av(132) = Av(213) by descents", or "Av(132) = 1, 2, 5", which starts at length 1.
fn parse_equation(line: Line) -> Claim {
  (left, some(right)) = line.text.cut('=')
    else fail BadLine { reason: "expected a claim with = in it, or a heading that ends with :" }

  (set, left_by) = parse_subject(left)
  if left_by is not :length {
    fail BadLine { reason: "\"by\" goes after the second set, or in a heading that ends with :" }
  }

  if right.trim().starts_with("Av") {
    (other, by) = parse_subject(right)
    return Claim { line_number: line.number, set, by, equals: :other_set(other) }
  }

  (totals, _) = parse_values(right)
  rows = List.filled_by(totals.size, i => ClaimedRow { length: i + 1, values: [totals[i]] })
  Claim { line_number: line.number, set, by: :length, equals: :rows(rows) }
}

// Reads "Av(132)" or "Av(132) by descents".
fn parse_subject(text: Str) -> (PatternSet, Refinement) {
  close = text.find(')') else fail BadLine { reason: "expected a set, such as Av(132, 4321)" }
  set = patterns.parse_set(text[..close + 1]) catch e { fail BadLine { reason: e.reason } }
  by: Refinement = match text[close + 1..].words().list() {
    [] | ["by", "length"] => :length
    ["by", "descents"] => :descents
    ["by", "inversions"] => :inversions
    ["by", "both"] | ["by", "descents", "and", "inversions"] => :both
    else => fail BadLine {
      reason: `a set can be followed by "by descents", "by inversions" or "by both"`,
    }
  }

  (set, by)
}

// Reads "4: 1 6 6 1", or in a joint table "4, 2: 0 0 0 1", which is for two descents.
fn parse_row(text: Str, by: Refinement) -> ClaimedRow {
  form = if by is :both { "LENGTH, DESCENTS: COUNTS" } else { "LENGTH: COUNTS" }
  misshapen = BadLine { reason: "expected a row of the form {form}" }
  (label, some(rest)) = text.cut(':') else fail misshapen
  (length, descents) = label.cut(',')
  if (descents is not none) != (by is :both) { fail misshapen }

  (counts, is_partial) = parse_values(rest)
  if by is :length and counts.size > 1 {
    fail BadLine { reason: "a length has only one plain count" }
  }

  ClaimedRow {
    length: parse_size(length) else fail misshapen,
    row: if descents is some(word) { parse_size(word) else fail misshapen } else { 0 },
    values: counts,
    is_partial,
  }
}

fn parse_size(text: Str) -> Size? { Size.of(try text.trim().to_u64()) }

// Reads counts with commas or spaces between them, and says whether they end with "...".
fn parse_values(text: Str) -> (List<Numeral>, Bool) {
  before_dots = text.strip_suffix("...")
  list = if before_dots is some(start) { start.trim().trim_suffix(",") } else { text }
  var counts = List<Numeral>()
  for part in list.split(',') {
    if part.is_blank() { fail BadLine { reason: "a count is missing" } }
    for word in part.words() {
      counts.push(Numeral.of(word) else fail BadLine { reason: "\"{word}\" isn't a count" })
    }
  }

  (counts, before_dots is not none)
}
