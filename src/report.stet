// The wording and layout of all that the commands print.
import unicode
import ./patterns { PatternSet }
import ./tables { Refinement, Table }

table qualifier(refinement: Refinement) -> Str {
  :length     => ""
  :descents   => " by descents"
  :inversions => " by inversions"
  :both       => " by descents and inversions"
}

pub fn table_text(set: PatternSet, refinement: Refinement, table: Table) -> Text {
  var lines = List<List<Text>>(), width = 0
  for length in 1..table.size {
    breakdown = table[length]
    var labels: List<Text> = ["{length}", "{breakdown.total}"]
    if refinement is :length or breakdown.total == 0 {
      lines.push(labels)
      continue
    }

    for descents, row in breakdown.rows {
      if row.is_empty() { continue }
      if refinement is :both { labels.push("{descents}") }
      lines.push(labels + ["|"] + row.map(count => "{count}"))
      width = max(width, row.size)
      labels = ["", ""]  // A length and its total are printed only on its first row.
    }
  }

  var heading: List<Text> = ["length", "total"]
  if refinement is :both { heading.push("descents") }
  if width > 0 {
    heading += ["|"] + List.filled_by(width, column => "{column}")
  }

  alignments = List.filled(heading.size, unicode.Align.right)
  "{set}{qualifier(refinement)}\n{unicode.format_table([heading] + lines, alignments).trim_end()}"
}
