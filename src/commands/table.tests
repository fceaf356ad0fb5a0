// Examples of the table command.
import server/scenarios
import ../main { expect_output, expect_refusal }

test "table prints each set's plain counts" with scenarios {
  expect_output("table 132 'Av()' -n 3", 0, """
    Av(132)
    length  total
         1      1
         2      2
         3      5

    Av()
    length  total
         1      1
         2      2
         3      6
    """)
}

test "table refines by one statistic, even where no avoiders are left" with scenarios {
  expect_output("table 123,321 --by descents -n 5", 0, """
    Av(123, 321) by descents
    length  total  |  0  1  2
         1      1  |  1
         2      2  |  1  1
         3      4  |  0  4
         4      4  |  0  2  2
         5      0
    """)
}

test "table refines by both statistics" with scenarios {
  expect_output("table 123 --by both -n 3", 0, """
    Av(123) by descents and inversions
    length  total  descents  |  0  1  2  3
         1      1         0  |  1
         2      2         0  |  1
                          1  |  0  1
         3      5         1  |  0  2  2
                          2  |  0  0  0  1
    """)
}

test "table refines each of several sets" with scenarios {
  expect_output("table 132 231 --by inversions -n 4", 0, """
    Av(132) by inversions
    length  total  |  0  1  2  3  4  5  6
         1      1  |  1
         2      2  |  1  1
         3      5  |  1  1  2  1
         4     14  |  1  1  2  3  3  3  1

    Av(231) by inversions
    length  total  |  0  1  2  3  4  5  6
         1      1  |  1
         2      2  |  1  1
         3      5  |  1  2  1  1
         4     14  |  1  3  3  3  2  1  1
    """)
}

test "a joint table leaves out the rows that are all zero" with scenarios {
  expect_output("table 123,321 --by both -n 5", 0, """
    Av(123, 321) by descents and inversions
    length  total  descents  |  0  1  2  3  4
         1      1         0  |  1
         2      2         0  |  1
                          1  |  0  1
         3      4         1  |  0  2  2
         4      4         1  |  0  0  0  1  1
                          2  |  0  0  1  1
         5      0
    """)
}

test "a bad set is refused before anything is counted" with scenarios {
  expect_refusal("table 132 1224", `"1224" isn't a permutation of 1 to 4`)
  expect_refusal(
    "table 132 1-32",
    `"1-32" isn't a pattern: write digits, as in 1324, or put dots between the entries`,
  )
}
