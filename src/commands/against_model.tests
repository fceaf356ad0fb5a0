// Compares whole commands with the model, from the arguments to the printed text.
import server/scenarios { run_command }
import ../counts { Refinement }
import ../main { on_machine }
import ../model
import ../patterns { PatternSet }

fn numbers(text: Str) -> List<Int> {
  text.words().map(word => word.to_int() else panic("a number"))
}

// Reads a printed table's rows back, and expects each length's to add up to its printed total.
fn read_rows(printed: Str, by: Refinement) -> List<model.Row> {
  var rows = List<model.Row>(), totals = List<Int>()
  for line in printed.lines()[2..] {
    (before_bar, after_bar) = line.cut('|')
    labels = numbers(before_bar)
    if labels.size >= 2 {
      totals.push(labels[1])
      expect labels[0] == totals.size
    }

    counts = if after_bar is some(text) { numbers(text) } else { [labels[1]] }
    if counts == [0] { continue }
    descents = if by is :both { labels[labels.size - 1] } else { 0 }
    rows.push(model.Row { length: totals.size, descents, counts })
  }

  for index, total in totals {
    expect total == rows.filter(row => row.length == index + 1).sum(row => row.counts.sum())
  }

  rows
}

test "table prints the model's counts" (seed: u64, by: Refinement) with scenarios {
  set = model.random_set(seed)
  on_machine(() => {
    ended = run_command("table '{set}' --by {by.name} -n 5")
    expect ended.exit_code == 0 and read_rows(ended.stdout, by) == model.rows(set, by, 5)
  })
}

// Compare, group and check each have to part two sets where the model does.
fn expect_model_parting(left: PatternSet, right: PatternSet, by: Refinement, through: Int) {
  parting = model.first_differing_length(left, right, by, through)
  on_machine(() => {
    compared = run_command("compare '{left}' '{right}' --by {by.name} -n {through}")
    checked = run_command("check - -n {through}", "{left} = {right} by {by.name}")
    grouped = run_command("group '{left}' '{right}' --by {by.name} -n {through}").stdout
    expect checked.stdout.starts_with("line 1: {compared.stdout}")
    expect checked.exit_code == compared.exit_code
    if parting is some(length) {
      expect compared.exit_code == 1 and compared.stdout.contains("FAILS at length {length}")
      expect grouped.contains("{right} first differs from {left} at length {length}")
    } else if compared.stdout.contains("holds at every length") {
      expect compared.exit_code == 0 and model.first_differing_length(left, right, by, 6) is none
      expect grouped.contains("{left} = {right} at every length")
    } else {
      expect compared.exit_code == 0
        and compared.stdout.contains("agrees through length {through},")
      expect grouped.contains("{right} agrees with {left} through length {through}\n")
    }
  })
}

test "two random sets part where the model's do" (a: u64, b: u64, by: Refinement) with scenarios {
  expect_model_parting(model.random_set(a), model.random_set(b), by, 2 + Int(a % 4))
}

// Random sets seldom agree for long, and these often do.
test "two patterns of length 3 part where the model's do" with scenarios {
  sets = model.permutations(3).map(pattern => PatternSet { patterns: [pattern] })
  expect_model_parting(sets[each(0, 1, 3)], sets[each(0..6)], each(Refinement.all), 4)
}

fn finding_in(printed: Str) -> Text { (printed.cut(':').1 else panic("a finding")).trim() }

// What's expected of a chain, from its links' own findings and the model's first failure.
fn chain_finding(sets: [PatternSet], by: Refinement, through: Int, alone: [Text]) -> Text {
  if model.first_false_link(sets, by, through) is some((length, link)) {
    expect alone[link].starts_with("FAILS at length {length}")
    return alone[link].replace(" against", " for {sets[link]} against") + " for {sets[link + 1]}"
  }

  proofs = alone.filter_map(finding => finding.strip_prefix("holds at every length, "))
  if proofs.size == alone.size { return "holds at every length, {proofs.join("; ")}" }
  "agrees through length {through}, and isn't proved beyond it"
}

test "a random chain is judged as its links are" (seed: u64, by: Refinement) with scenarios {
  (sets, through) = (model.random_chain(seed), 3 + Int(seed % 3))
  options = "--by {by.name} -n {through}"
  on_machine(() => {
    links = List.filled_by(
      sets.size - 1,
      i => run_command("compare '{sets[i]}' '{sets[i + 1]}' {options}"),
    )
    alone = links.map(ended => finding_in(ended.stdout))
    compared = run_command("compare {sets.map(set => "'{set}'").join(" ")} {options}")
    expect compared.exit_code == if links.all(ended => ended.exit_code == 0) { 0 } else { 1 }
    expect finding_in(compared.stdout) == chain_finding(sets, by, through, alone)

    checked =
      run_command("check - -n {through}", "{sets.map(set => "{set}").join(" = ")} by {by.name}")
    expect checked.exit_code == compared.exit_code
    expect checked.stdout.starts_with("line 1: {compared.stdout}1 claim: ")
  })
}

// The longest rows come first, since a draft's may be in any order.
fn draft_of(set: PatternSet, by: Refinement, rows: [model.Row]) -> Text {
  var text = "{set} by {by.name}:\n"
  for row in rows.reversed() {
    label: Text = if by is :both { "{row.length}, {row.descents}" } else { "{row.length}" }
    text += "{label}: {row.counts.map(count => "{count}").join(" ")}\n"
  }

  text
}

test "check accepts the model's table, and finds a slip in any cell" (
  seed: u64,
  by: Refinement,
  row: u8,
  column: u8,
) with scenarios {
  set = model.random_set(seed)
  rows = model.rows(set, by, 5)
  if rows.is_empty() { return }  // Av(1) has no rows to write.

  var slipped = copy rows
  edit wrong = slipped[Int(row) % rows.size]
  (length, at) = (wrong.length, Int(column) % wrong.counts.size)
  counted = wrong.counts[at]
  wrong.counts[at] += 1
  on_machine(() => {
    expect run_command("check - -n 5", draft_of(set, by, rows)).exit_code == 0

    ended = run_command("check - -n 5", draft_of(set, by, slipped))
    expect ended.exit_code == 1 and ended.stdout.contains("FAILS at length {length}")
    expect ended.stdout.contains(": claimed {counted + 1}, counted {counted}\n")
  })
}
