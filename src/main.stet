// The command line. Only this module reads input or prints.
import cli
import io
import system
import ./comparison { Chain, chain_agrees_at }
import ./counts { Refinement, agree_at }
import ./draft { Claim }
import ./expansions
import ./formulas { Formula }
import ./groups
import ./patterns { PatternSet }
import ./report
import ./tables
import ./values

// Counts the permutations that avoid sets of patterns. Write a set as 132,4321 or "Av(132, 4321)".
type Command =
  | table(sets: Sets, Options)  // print each set's counts
  | group(sets: Sets, Options)  // group the sets whose counts match
  // find the first length at which two or more sets differ
  | compare(left: Text, right: Text, more: List<Text>, Options)
  // check the claims in a file, or in - for standard input
  | check(draft: cli.FileOrDash, CheckOptions)

data Options {
  through: Length = default_length,  // the greatest length to compute
  by: Refinement = :length,          // what to refine the counts by
}

data CheckOptions {
  through: Length = default_length,  // the greatest length to compute
}

const default_length = 10

type Length = Int where 1 <= it <= 1 << 56  // Any Size but 0.
type Sets = List<Text> where it.size > 0

Command is cli.Cli
Options is cli.Cli { through as "-n --through N", by as "--by" }
CheckOptions is cli.Cli { through as "-n --through N" }

table Outcome | exit_code: u8 {
  passed      | 0
  failed      | 1
  bad_input   | 2
  unchecked   | 3
}

fn parse_sets(texts: [Text]) -> List<PatternSet> { texts.map(text => patterns.parse_set(text)) }

// The next count may take hours, and she may stop it, so nothing is left in the buffer.
fn print_now(text: Str) {
  Console.print(text)
  _ = Stdout.flush()  // If output was lost, the runtime turns an exit code of 0 into 101.
}

fn print_tables(sets: [PatternSet], options: Options) -> Outcome {
  for index, set in sets {
    if index > 0 { print_now("") }
    table = tables.tabulate(set, options.by, options.through)
    print_now(report.table_text(set, options.by, table))
  }

  :passed
}

fn print_groups(sets: [PatternSet], options: Options) -> Outcome {
  print_now(report.groups_text(groups.group(sets, options.by, options.through), options.by))
  :passed
}

spec fn is_true_equality(left: PatternSet, right: PatternSet, options: Options) -> Bool {
  every length in 0..=options.through {
    agree_at(left.patterns, right.patterns, options.by, length)
  }
}

fn judge_equality(sets: Chain, options: Options) -> (Outcome, Text) {
  // An equality passes exactly when it's true through the length that was asked for.
  claim if result.0 is :passed {
    every length in 0..=options.through { chain_agrees_at(sets, options.by, length) }
  } else {
    result.0 is :failed
      and any length in 0..=options.through { not chain_agrees_at(sets, options.by, length) }
  }

  // So a chain passes exactly when each of its links would pass on a line of its own.
  claim (result.0 is :passed)
    == every link in 0..sets.size - 1 { is_true_equality(sets[link], sets[link + 1], options) }

  claim if sets is [left, right] {
    (result.0 is :passed) == is_true_equality(left, right, options)
  }

  verdict = comparison.compare(sets, options.by, options.through)
  outcome: Outcome = match verdict {
    :proved(_) | :agrees_through(_) => :passed
    :differs(_) => :failed
  }

  (outcome, report.equality_text(sets, options.by, verdict))
}

fn judge_values(set: PatternSet, rows: [values.ClaimedRow], options: Options) -> (Outcome, Text) {
  // Values pass exactly when they're all true and within that length, and fail only if one is
  // false.
  claim (result.0 is :passed) == every row in rows {
    row.length <= options.through and values.is_true_of(row, set, options.by)
  }

  claim (result.0 is :failed) == any row in rows {
    row.length <= options.through and not values.is_true_of(row, set, options.by)
  }

  verdict = values.check(set, options.by, rows, options.through)
  outcome: Outcome = match verdict {
    :all_right => :passed
    :unchecked_from(_) => :unchecked
    :wrong(_) => :failed
  }

  (outcome, report.values_text(set, options.by, rows, verdict))
}

fn judge_formula(set: PatternSet, formula: Formula, options: Options) -> (Outcome, Text) {
  // A formula passes exactly when its range starts within that length and it's true through it,
  // and fails exactly when it's false or undefined there.
  spec start = formula.work_out_start().value()
  claim (result.0 is :unchecked) == (start > options.through)
  claim if start <= options.through { result.0 is :passed | :failed }
  claim (result.0 is :failed) == any length in start..=options.through {
    not formulas.holds_at(formula.rule, set, options.by, length)
  }

  // A generating function with no ending never passes unless its constant term is 0 or 1.
  claim if result.0 is :passed
      and formula.ending is none
      and formula.rule is :coefficient_of(series) {
    expansions.coefficient(series, 0).to_whole() is some(0 | 1)
  }

  proof formulas.counts_one_at_zero(formula.rule, set, options.by)
  verdict = formulas.check(set, options.by, formula, options.through)
  outcome: Outcome = match verdict {
    :agrees_through(_) => :passed
    :unchecked => :unchecked
    :wrong(_) => :failed
  }

  (outcome, report.formula_text(set, options.by, formula, verdict))
}

fn print_comparison(sets: Chain, options: Options) -> Outcome {
  (outcome, finding) = judge_equality(sets, options)
  print_now(finding)
  outcome
}

fn print_checks(claims: [Claim], through: Length) -> Outcome {
  var outcomes = List<Outcome>()
  for claimed in claims {
    options = Options { through, by: claimed.by }
    (outcome, finding) = match claimed.statement {
      :equality(sets) => judge_equality(sets, options)
      :values(set, rows) => judge_values(set, rows, options)
      :formula(set, formula) => judge_formula(set, formula, options)
    }

    print_now("line {claimed.line_number}: {finding}")
    outcomes.push(outcome)
  }

  failed = outcomes.count(outcome => outcome is :failed)
  unchecked = outcomes.count(outcome => outcome is :unchecked)
  print_now(report.summary_text(claims.size, failed, unchecked))
  if failed > 0 { :failed } else if unchecked > 0 { :unchecked } else { :passed }
}

fn run(command: Command) -> Outcome {
  match command {
    :table(sets, options) => print_tables(parse_sets(sets), options)
    :group(sets, options) => print_groups(parse_sets(sets), options)
    :compare(left, right, more, options) =>
      print_comparison(parse_sets([left, right] + more), options)
    :check(file, options) => {
      // Bytes that aren't UTF-8 do no harm in a comment, and the parser refuses them anywhere else.
      text = io.reader_or_stdin(file.path()).read_all().utf8_lossy()
      print_checks(draft.parse(text), options.through)
    }
  }
}

fn main() -> u8 {
  command = cli.read<Command>("avoid") catch e { return cli.report(e) }
  outcome = run(command) catch e {
    reason: Text = match e {
      patterns.BadSet(bad) => bad.reason
      draft.BadDraft(bad) => bad.reason
      io.Error(error) => "{error}"
    }

    return io.report(Outcome.bad_input.exit_code, "avoid: {system.unquoted_line(reason)}")
  }

  outcome.exit_code
}
