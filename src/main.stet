// The command line. Only this module reads input or prints.
import cli
import io
import system
import ./comparison { Chain }
import ./counts { Refinement }
import ./draft { Claim }
import ./findings { Outcome }
import ./groups
import ./patterns { PatternSet }
import ./report
import ./tables

// Counts the permutations that avoid sets of patterns. Write a set as 132,4321 or "Av(132, 4321)".
type Command =
  | table(sets: Sets, Options)  // print each set's counts
  | group(sets: Sets, Options)  // group the sets whose counts match
  // find the first length at which two or more sets differ
  | compare(left: Text, right: Text, more: List<Text>, Options)
  // check the claims in a file, or in - for standard input
  | check(draft: cli.FileOrDash, CheckOptions)

data Options {
  through: Length = default_length,  // the greatest length to compute
  by: Refinement = :length,          // what to refine the counts by
}

data CheckOptions {
  through: Length = default_length,  // the greatest length to compute
}

const default_length = 10

type Length = Int where 1 <= it <= 1 << 56  // Any Size but 0.
type Sets = List<Text> where it.size > 0

Command is cli.Cli
Options is cli.Cli { through as "-n --through N", by as "--by" }
CheckOptions is cli.Cli { through as "-n --through N" }

table exit_code(outcome: Outcome) -> u8 {
  :passed    => 0
  :failed    => 1
  :unchecked => 3
}

const bad_input_exit_code = 2

fn parse_sets(texts: [Text]) -> List<PatternSet> { texts.map(text => patterns.parse_set(text)) }

// The next count may take hours, and she may stop it, so nothing is left in the buffer.
fn print_now(text: Str) {
  Console.print(text)
  _ = Stdout.flush()  // If output was lost, the runtime turns an exit code of 0 into 101.
}

fn print_tables(sets: [PatternSet], options: Options) -> Outcome {
  for index, set in sets {
    if index > 0 { print_now("") }
    table = tables.tabulate(set, options.by, options.through)
    print_now(report.table_text(set, options.by, table))
  }

  :passed
}

fn print_groups(sets: [PatternSet], options: Options) -> Outcome {
  print_now(report.groups_text(groups.group(sets, options.by, options.through), options.by))
  :passed
}

fn print_comparison(sets: Chain, options: Options) -> Outcome {
  finding = findings.judge_equality(sets, options.by, options.through)
  print_now(finding.text)
  finding.outcome
}

fn print_checks(claims: [Claim], through: Length) -> Outcome {
  var outcomes = List<Outcome>()
  for claimed in claims {
    finding = match claimed.statement {
      :equality(sets) => findings.judge_equality(sets, claimed.by, through)
      :values(set, rows) => findings.judge_values(set, claimed.by, rows, through)
      :formula(set, formula) => findings.judge_formula(set, claimed.by, formula, through)
    }

    print_now("line {claimed.line_number}: {finding.text}")
    outcomes.push(finding.outcome)
  }

  failed = outcomes.count(outcome => outcome is :failed)
  unchecked = outcomes.count(outcome => outcome is :unchecked)
  print_now(report.summary_text(claims.size, failed, unchecked))
  if failed > 0 { :failed } else if unchecked > 0 { :unchecked } else { :passed }
}

fn run(command: Command) -> Outcome {
  match command {
    :table(sets, options) => print_tables(parse_sets(sets), options)
    :group(sets, options) => print_groups(parse_sets(sets), options)
    :compare(left, right, more, options) =>
      print_comparison(parse_sets([left, right] + more), options)
    :check(file, options) => {
      // Bytes that aren't UTF-8 do no harm in a comment, and the parser refuses them anywhere else.
      text = io.reader_or_stdin(file.path()).read_all().utf8_lossy()
      print_checks(draft.parse(text), options.through)
    }
  }
}

fn main() -> u8 {
  command = cli.read<Command>("avoid") catch e { return cli.report(e) }
  outcome = run(command) catch e {
    reason: Text = match e {
      patterns.BadSet(bad) => bad.reason
      draft.BadDraft(bad) => bad.reason
      io.Error(error) => "{error}"
    }

    return io.report(bad_input_exit_code, "avoid: {system.unquoted_line(reason)}")
  }

  exit_code(outcome)
}
