// The wording and layout of all that the commands print.
import unicode
import ./comparison { Chain, Difference, FalseLink }
import ./counts { Cell, Refinement }
import ./expressions { Undefined }
import ./formulas { Formula }
import ./groups { Group }
import ./patterns { PatternSet }
import ./symmetries { Symmetry }
import ./tables { Table }
import ./values { ClaimedRow }

table qualifier(by: Refinement) -> Str {
  :length     => ""
  :descents   => " by descents"
  :inversions => " by inversions"
  :both       => " by descents and inversions"
}

pub fn table_text(set: PatternSet, by: Refinement, table: Table) -> Text {
  var lines = List<List<Text>>(), width = 0
  for length in 1..table.size {
    breakdown = table[length]
    var labels: List<Text> = ["{length}", "{breakdown.total}"]
    if by is :length or breakdown.total == 0 {
      lines.push(labels)
      continue
    }

    for descents, row in breakdown.rows {
      if row.is_empty() { continue }
      if by is :both { labels.push("{descents}") }
      lines.push(labels + ["|"] + row.map(count => "{count}"))
      width = max(width, row.size)
      labels = ["", ""]  // A length and its total are printed only on its first row.
    }
  }

  var heading: List<Text> = ["length", "total"]
  if by is :both { heading.push("descents") }
  if width > 0 {
    heading += ["|"] + List.filled_by(width, column => "{column}")
  }

  alignments = List.filled(heading.size, unicode.Align.right)
  "{set}{qualifier(by)}\n{unicode.format_table([heading] + lines, alignments).trim_end()}"
}

table proof_text(symmetry: Symmetry) -> Str {
  :identity                    => "as they forbid the same permutations"
  :reversal                    => "by reversal"
  :complement                  => "by complement"
  :inverse                     => "by inverse"
  :reversal_complement         => "by reversal and complement"
  :inverse_reversal            => "by inverse, then reversal"
  :inverse_complement          => "by inverse, then complement"
  :inverse_reversal_complement => "by inverse, reversal and complement"
}

fn place_text(length: Int, by: Refinement, cell: Cell) -> Text {
  inversions = cell.column.with_noun("inversion", "inversions")
  match by {
    :length => "length {length}"
    :descents => "length {length} with {cell.column.with_noun("descent", "descents")}"
    :inversions => "length {length} with {inversions}"
    :both => "length {length} with {cell.row.with_noun("descent", "descents")} and {inversions}"
  }
}

fn difference_text(found: Difference, by: Refinement) -> Text {
  "{place_text(found.length, by, found.cell)}: {found.left} against {found.right}"
}

// With only two sets, it goes without saying whose counts they are.
fn false_link_text(sets: Chain, found: FalseLink, by: Refinement) -> Text {
  FalseLink { link, difference } = found
  if sets.size == 2 { return difference_text(difference, by) }
  place = place_text(difference.length, by, difference.cell)
  "{place}: {difference.left} for {sets[link]} against {difference.right} for {sets[link + 1]}"
}

pub fn equality_text(sets: Chain, by: Refinement, verdict: comparison.Verdict) -> Text {
  finding: Text = match verdict {
    :proved(proofs) =>
      "holds at every length, {proofs.map(symmetry => proof_text(symmetry)).join("; ")}"
    :agrees_through(length) => "agrees through length {length}, and isn't proved beyond it"
    :differs(found) => "FAILS at {false_link_text(sets, found, by)}"
  }

  "{sets.map(set => "{set}").join(" = ")}{qualifier(by)}: {finding}"
}

pub fn values_text(
  set: PatternSet,
  by: Refinement,
  rows: [ClaimedRow],
  verdict: values.Verdict,
) -> Text {
  greatest = rows.map(row => row.length).max() else panic("a draft's tables have rows")
  finding: Text = match verdict {
    :all_right => "the claimed values are right, the last at length {greatest}"
    :unchecked_from(length) => unchecked_text("{length}", "{greatest}")
    :wrong(found) => {
      place = place_text(found.length, by, found.cell)
      "FAILS at {place}: claimed {found.claimed}, counted {found.counted}"
    }
  }

  "{set}{qualifier(by)}: {finding}"
}

table reason_text(why: Undefined) -> Str {
  :zero_divisor        => "division by zero"
  :not_an_integer      => "a fraction where an integer is needed"
  :negative_factorial  => "the factorial of a negative number"
  :length_out_of_range => "a count at a length outside 0 to n-1"
}

pub fn formula_text(
  set: PatternSet,
  by: Refinement,
  formula: Formula,
  verdict: formulas.Verdict,
) -> Text {
  start = "{formula.work_out_start()}"
  finding: Text = match verdict {
    :agrees_through(length) => "agrees with the formula from length {start} through length {length}, and isn't proved beyond it"
    :unchecked => unchecked_text(start, start)
    :wrong(found) => {
      place = place_text(found.length, by, found.cell)
      claimed: Text = match found.claimed {
        :exact(value) => "{value}"
        :undefined(why) => "an undefined value ({reason_text(why)})"
      }

      "FAILS at {place}: claimed {claimed}, counted {found.counted}"
    }
  }

  "{set}{qualifier(by)}: {finding}"
}

fn unchecked_text(first: Str, needed: Str) -> Text {
  "UNCHECKED from length {first}, with no failure before it (needs --through {needed})"
}

pub fn summary_text(claims: Int, failed: Int, unchecked: Int) -> Text {
  "{claims.with_noun("claim", "claims")}: {failed} failed, {unchecked} with unchecked values"
}

pub fn groups_text(all: [Group], by: Refinement) -> Text {
  // Each group is compared with one other, however many there are.
  claim comparison.first_difference.calls.size <= all.size

  partings = groups.partings(all)
  List.filled_by(all.size, i => group_text(all[i], i + 1, partings[i], by)).join("\n\n")
}

fn group_text(
  group: Group,
  number: Int,
  parting: (PatternSet, Difference)?,
  by: Refinement,
) -> Text {
  totals = group.table[1..].map(breakdown => "{breakdown.total}").join(", ")
  var text = "Group {number}{qualifier(by)}, with totals {totals}"
  for index, family in group.families {
    text += "\n  {family.leader}"
    if index > 0 {
      text += " agrees with {group.first_set()} through length {group.table.size - 1}"
    } else if parting is some((other, difference)) {
      text += " first differs from {other} at {difference_text(difference, by)}"
    }

    for image in family.images {
      text += "\n    {family.leader} = {image.set} at every length, {proof_text(image.symmetry)}"
    }
  }

  text
}
