// Examples of the group command.
import server/scenarios
import ../main { expect_output }

test "group says why each set is where it is" with scenarios {
  expect_output("group 1342 1234 1324 1243 4321 2134 -n 7", 0, """
    Group 1, with totals 1, 2, 6, 23, 103, 512, 2740
      Av(1342)

    Group 2, with totals 1, 2, 6, 23, 103, 513, 2761
      Av(1234) first differs from Av(1342) at length 6: 513 against 512
        Av(1234) = Av(4321) at every length, by reversal
      Av(1243) agrees with Av(1234) through length 7
        Av(1243) = Av(2134) at every length, by reversal and complement

    Group 3, with totals 1, 2, 6, 23, 103, 513, 2762
      Av(1324) first differs from Av(1234) at length 7: 2762 against 2761
    """)
}

test "group uses the statistic that's asked for" with scenarios {
  expect_output("group 123 132 231 213 --by descents -n 4", 0, """
    Group 1 by descents, with totals 1, 2, 5, 14
      Av(123)

    Group 2 by descents, with totals 1, 2, 5, 14
      Av(132) first differs from Av(123) at length 3 with 0 descents: 1 against 0
        Av(132) = Av(213) at every length, by reversal and complement
      Av(231) agrees with Av(132) through length 4
    """)
  expect_output("group 132 231 312 --by inversions -n 3", 0, """
    Group 1 by inversions, with totals 1, 2, 5
      Av(132)

    Group 2 by inversions, with totals 1, 2, 5
      Av(231) first differs from Av(132) at length 3 with 1 inversion: 2 against 1
        Av(231) = Av(312) at every length, by inverse
    """)
}

test "group takes sets of several patterns, and a class that runs out" with scenarios {
  expect_output("group 123,132 132,213 123,231 132,321 231,312 123,321 -n 6", 0, """
    Group 1, with totals 1, 2, 4, 8, 16, 32
      Av(123, 132)
      Av(132, 213) agrees with Av(123, 132) through length 6
        Av(132, 213) = Av(231, 312) at every length, by reversal

    Group 2, with totals 1, 2, 4, 7, 11, 16
      Av(123, 231) first differs from Av(123, 132) at length 4: 7 against 8
        Av(123, 231) = Av(132, 321) at every length, by reversal

    Group 3, with totals 1, 2, 4, 4, 0, 0
      Av(123, 321) first differs from Av(123, 132) at length 4: 4 against 8
    """)
}
