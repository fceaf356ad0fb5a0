// The command line. Only this module reads input or prints.
import cli
import io
import system
import ./comparison
import ./groups
import ./patterns { PatternSet }
import ./report
import ./tables { Refinement }

// Counts the permutations that avoid sets of patterns. Write a set as 132,4321 or "Av(132, 4321)".
type Command =
  | table(sets: Sets, Options)                 // print each set's counts
  | group(sets: Sets, Options)                 // group the sets whose counts match
  | compare(left: Text, right: Text, Options)  // find the first length at which two sets differ

data Options {
  through: Length = default_length,  // the greatest length to compute
  by: Refinement = :length,          // what to refine the counts by
}

const default_length = 10

type Length = Size where it >= 1
type Sets = List<Text> where it.size > 0

Command is cli.Cli
Options is cli.Cli { through as "-n --through N", by as "--by" }

table Outcome | exit_code: u8 {
  passed      | 0
  failed      | 1
  bad_input   | 2
}

fn parse_sets(texts: [Text]) -> List<PatternSet> { texts.map(text => patterns.parse_set(text)) }

fn print_tables(sets: [PatternSet], options: Options) -> Outcome {
  for index, set in sets {
    if index > 0 { Console.print("") }
    table = tables.tabulate(set, options.by, options.through)
    Console.print(report.table_text(set, options.by, table))
  }

  :passed
}

fn print_groups(sets: [PatternSet], options: Options) -> Outcome {
  Console.print(report.groups_text(groups.group(sets, options.by, options.through), options.by))
  :passed
}

fn print_comparison(left: PatternSet, right: PatternSet, options: Options) -> Outcome {
  verdict = comparison.compare(left, right, options.by, options.through)
  Console.print(report.equality_text(left, right, options.by, verdict))
  if verdict is :differs(_) { :failed } else { :passed }
}

fn run(command: Command) -> Outcome {
  match command {
    :table(sets, options) => print_tables(parse_sets(sets), options)
    :group(sets, options) => print_groups(parse_sets(sets), options)
    :compare(left, right, options) =>
      print_comparison(patterns.parse_set(left), patterns.parse_set(right), options)
  }
}

fn main() -> u8 {
  command = cli.read<Command>("avoid") catch e { return cli.report(e) }
  outcome = run(command) catch e {
    return io.report(Outcome.bad_input.exit_code, "avoid: {system.unquoted_line(e.reason)}")
  }

  outcome.exit_code
}
