// Examples of the check command on equalities and chains.
import server/scenarios
import ../main { expect_findings, expect_refusal }

test "check gives each true chain one finding" with scenarios {
  claims = """
    # Wilf classes
    Av(132) = Av(231) = Av(213)
    Av(123) = Av(321) = Av(132) = Av(231) = Av(213) = Av(312)
    Av(1234)=Av(1243)=Av(2143)  # West
    Av(132) = Av(213) = Av(132, 1432) by descents
    Av(132) = Av(213) = Av(231) = Av(312) by descents
    Av(231) = Av(312) = Av(231) by inversions
    Av(1342) = Av(2413)
    """

  expect_findings("check - -n 8", claims, 0, """
    line 2: Av(132) = Av(231) = Av(213): holds at every length, by reversal; by complement
    line 3: Av(123) = Av(321) = Av(132) = Av(231) = Av(213) = Av(312): agrees through length 8, and isn't proved beyond it
    line 4: Av(1234) = Av(1243) = Av(2143): agrees through length 8, and isn't proved beyond it
    line 5: Av(132) = Av(213) = Av(132, 1432) by descents: holds at every length, by reversal and complement; by reversal and complement
    line 6: Av(132) = Av(213) = Av(231) = Av(312) by descents: agrees through length 8, and isn't proved beyond it
    line 7: Av(231) = Av(312) = Av(231) by inversions: holds at every length, by inverse; by inverse
    line 8: Av(1342) = Av(2413): agrees through length 8, and isn't proved beyond it
    7 claims: 0 failed, 0 with unchecked values
    """)
}

test "check names the two sets of a chain's false link" with scenarios {
  claims = """
    Av(1234) = Av(4321) = Av(1324)
    Av(1234) = Av(1342) = Av(1243)
    Av(1342) = Av(2413) = Av(1234) = Av(4321)
    Av(132) = Av(213) = Av(231) by inversions
    Av(132) = Av(213) = Av(123) by both
    Av(1234) = Av(1324)
    Av(132) = 1, 2, 5
    """

  expect_findings("check - -n 8", claims, 1, """
    line 1: Av(1234) = Av(4321) = Av(1324): FAILS at length 7: 2761 for Av(4321) against 2762 for Av(1324)
    line 2: Av(1234) = Av(1342) = Av(1243): FAILS at length 6: 513 for Av(1234) against 512 for Av(1342)
    line 3: Av(1342) = Av(2413) = Av(1234) = Av(4321): FAILS at length 6: 512 for Av(2413) against 513 for Av(1234)
    line 4: Av(132) = Av(213) = Av(231) by inversions: FAILS at length 3 with 1 inversion: 1 for Av(213) against 2 for Av(231)
    line 5: Av(132) = Av(213) = Av(123) by descents and inversions: FAILS at length 3 with 0 descents and 0 inversions: 1 for Av(213) against 0 for Av(123)
    line 6: Av(1234) = Av(1324): FAILS at length 7: 2761 against 2762
    line 7: Av(132): the claimed values are right, the last at length 3
    7 claims: 6 failed, 0 with unchecked values
    """)
}

test "a mistake in a chain is refused, with its line" with scenarios {
  expect_refusal(
    "check -",
    `line 2: "by" goes after a chain's last set`,
    "Av(123) = Av(321) = Av(132)\nAv(132) = Av(213) by descents = Av(231)\n",
  )
  expect_refusal(
    "check -",
    "line 3: a chain can have only sets, such as Av(132, 4321)",
    "Av(123) = Av(321) = Av(132)\n\nAv(123) = Av(132) = 1, 2, 5\n",
  )
  expect_refusal(
    "check -",
    "line 2: a set is missing",
    "Av(123) = Av(321) = Av(132)\nAv(123) = Av(132) =\n",
  )
}

test "a pair and a longer chain each have their own rule for an early \"by\"" with scenarios {
  expect_refusal(
    "check -",
    `line 2: "by" goes after the second set, or in a heading that ends with :`,
    "Av(132) = 1, 2, 5\nAv(132) by descents = Av(213)\n",
  )
  expect_refusal(
    "check -",
    `line 2: "by" goes after a chain's last set`,
    "Av(132) by length = Av(213)\nAv(132) by length = Av(213) = Av(231)\n",
  )
}
