// Examples of the compare command.
import server/scenarios
import ../main { expect_output, expect_refusal }

test "compare tells a proof from a computed agreement" with scenarios {
  expect_output("compare 132 231", 0, "Av(132) = Av(231): holds at every length, by reversal")
  expect_output(
    "compare 123 132 -n 7",
    0,
    "Av(123) = Av(132): agrees through length 7, and isn't proved beyond it",
  )
}

test "compare shows the first difference, and exits with 1" with scenarios {
  expect_output("compare 1234 1324", 1, "Av(1234) = Av(1324): FAILS at length 7: 2761 against 2762")
  expect_output(
    "compare 132 231 --by inversions",
    1,
    "Av(132) = Av(231) by inversions: FAILS at length 3 with 1 inversion: 1 against 2",
  )
}

test "compare takes a chain" with scenarios {
  expect_output(
    "compare 132,4321 231,1234 213,4321 -n 8",
    0,
    "Av(132, 4321) = Av(231, 1234) = Av(213, 4321): holds at every length, by reversal; by complement",
  )
  expect_output(
    "compare 1234 4321 1324 -n 6",
    0,
    "Av(1234) = Av(4321) = Av(1324): agrees through length 6, and isn't proved beyond it",
  )
  expect_output(
    "compare 132 231 123 321 --by descents -n 7",
    1,
    "Av(132) = Av(231) = Av(123) = Av(321) by descents: FAILS at length 3 with 0 descents: 1 for Av(231) against 0 for Av(123)",
  )
}

// The first link fails too, but only at length 7.
test "a false chain is shown at the smallest length where it fails" with scenarios {
  expect_output(
    "compare 1324 1234 1342",
    1,
    "Av(1324) = Av(1234) = Av(1342): FAILS at length 6: 513 for Av(1234) against 512 for Av(1342)",
  )
}

test "compare refuses one set" with scenarios {
  expect_refusal(
    "compare 132",
    "too few arguments for LEFT RIGHT [MORE...]: expected at least 2 (see --help)",
  )
}
