// These tests run the real main on a simulated machine.
import server/scenarios { CommandResult, run_command }

fn expect_run(arguments: Str, expected: CommandResult, input: [u8] = []) {
  scenarios.run(main, autostart: false, () => { expect run_command(arguments, input) == expected })
}

fn expect_output(arguments: Str, exit_code: u8, lines: Str) {
  expect_run(arguments, CommandResult { exit_code, stdout: "{lines}\n" })
}

fn expect_refusal(arguments: Str, message: Str, input: [u8] = []) {
  expect_run(arguments, CommandResult { exit_code: 2, stderr: "avoid: {message}\n" }, input)
}

test "table prints each set's plain counts" with scenarios {
  expect_output("table 132 'Av()' -n 3", 0, """
    Av(132)
    length  total
         1      1
         2      2
         3      5

    Av()
    length  total
         1      1
         2      2
         3      6
    """)
}

test "table refines by one statistic, even where no avoiders are left" with scenarios {
  expect_output("table 123,321 --by descents -n 5", 0, """
    Av(123, 321) by descents
    length  total  |  0  1  2
         1      1  |  1
         2      2  |  1  1
         3      4  |  0  4
         4      4  |  0  2  2
         5      0
    """)
}

test "table refines by both statistics" with scenarios {
  expect_output("table 123 --by both -n 3", 0, """
    Av(123) by descents and inversions
    length  total  descents  |  0  1  2  3
         1      1         0  |  1
         2      2         0  |  1
                          1  |  0  1
         3      5         1  |  0  2  2
                          2  |  0  0  0  1
    """)
}

test "compare tells a proof from a computed agreement" with scenarios {
  expect_output("compare 132 231", 0, "Av(132) = Av(231): holds at every length, by reversal")
  expect_output(
    "compare 123 132 -n 7",
    0,
    "Av(123) = Av(132): agrees through length 7, and isn't proved beyond it",
  )
}

test "compare shows the first difference, and exits with 1" with scenarios {
  expect_output("compare 1234 1324", 1, "Av(1234) = Av(1324): FAILS at length 7: 2761 against 2762")
  expect_output(
    "compare 132 231 --by inversions",
    1,
    "Av(132) = Av(231) by inversions: FAILS at length 3 with 1 inversion: 1 against 2",
  )
}

test "group says why each set is where it is" with scenarios {
  expect_output("group 1342 1234 1324 1243 4321 2134 -n 7", 0, """
    Group 1, with totals 1, 2, 6, 23, 103, 512, 2740
      Av(1342)

    Group 2, with totals 1, 2, 6, 23, 103, 513, 2761
      Av(1234) first differs from Av(1342) at length 6: 513 against 512
        Av(1234) = Av(4321) at every length, by reversal
      Av(1243) agrees with Av(1234) through length 7
        Av(1243) = Av(2134) at every length, by reversal and complement

    Group 3, with totals 1, 2, 6, 23, 103, 513, 2762
      Av(1324) first differs from Av(1234) at length 7: 2762 against 2761
    """)
}

test "a bad set is refused before anything is counted" with scenarios {
  expect_refusal("table 132 1224", `"1224" isn't a permutation of 1 to 4`)
}

test "a bad command line exits with 2" with scenarios {
  arguments = each("", "table", "table 132 -n 0", "table 132 -n -1", "table 132 --by peaks")
  scenarios.run(main, autostart: false, () => {
    ended = run_command(arguments)
    expect ended.exit_code == 2 and ended.stdout == ""
  })
}
