// Examples of the check command. Those for chains and for formulas have files of their own.
import server/scenarios
import ../main { expect_findings, expect_findings_in_file, expect_refusal }

const readme: [u8] = embed "../../README.md"

fn is_shown_in_readme(lines: Str) -> Bool {
  readme.contains("\n\n    {lines.replace("\n", "\n    ")}\n\n")
}

test "the first draft in README.md runs as shown" with scenarios {
  claims = """
    Av(132) = 1, 2, 5, 14, 42
    Av(132) = Av(231)
    Av(132) has a(n) = binom(2*n,n)/(n+1)
    Av(1234) = Av(1324)
    """

  findings = """
    line 1: Av(132): the claimed values are right, the last at length 5
    line 2: Av(132) = Av(231): holds at every length, by reversal
    line 3: Av(132): agrees with the formula from length 1 through length 8, and isn't proved beyond it
    line 4: Av(1234) = Av(1324): FAILS at length 7: 2761 against 2762
    4 claims: 1 failed, 0 with unchecked values
    """

  arguments = "check draft.txt -n 8"
  expect [claims, "out/avoid {arguments}", findings].all(lines => is_shown_in_readme(lines))
  expect_findings_in_file(arguments, claims, 1, findings)
}

const example_draft: [u8] = embed "../../examples/draft.txt"

test "check gives a finding for each claim in the example draft" with scenarios {
  expect_findings_in_file("check draft.txt -n 8", example_draft, 1, """
    line 2: Av(132): the claimed values are right, the last at length 7
    line 3: Av(1324): FAILS at length 7: claimed 2761, counted 2762
    line 6: Av(132) = Av(213) by descents: holds at every length, by reversal and complement
    line 7: Av(1342) = Av(2413): agrees through length 8, and isn't proved beyond it
    line 8: Av(1234) = Av(1342): FAILS at length 6: 513 against 512
    line 11: Av(132) by descents: FAILS at length 4 with 1 descent: claimed 5, counted 6
    line 15: Av(1324) by inversions: UNCHECKED from length 12, with no failure before it (needs --through 12)
    line 20: Av(123) by descents and inversions: the claimed values are right, the last at length 3
    8 claims: 3 failed, 1 with unchecked values
    """)
}

test "check takes equalities and tables together, with their rows in any order" with scenarios {
  claims = """
    Av(231,2341) by length = Av(312) by inversions
    Av(1342) = Av(1423) by descents
    Av(123) by both:
      4, 2: 0 0 1 3 4 3
      0, 0: 1
    Av(1324) by inversions:
      9: 1 2 5 ...
      6: 1, 2, 5, 10, 20, 32, ...
      7: 1 2 5 ...
    """

  expect_findings_in_file("check draft.txt -n 6", claims, 3, """
    line 1: Av(231, 2341) = Av(312) by inversions: holds at every length, by inverse
    line 2: Av(1342) = Av(1423) by descents: agrees through length 6, and isn't proved beyond it
    line 3: Av(123) by descents and inversions: the claimed values are right, the last at length 4
    line 6: Av(1324) by inversions: UNCHECKED from length 7, with no failure before it (needs --through 9)
    4 claims: 0 failed, 1 with unchecked values
    """)
}

test "check exits with 3 until it has counted far enough" with scenarios {
  claims = "Av(132) = 1, 2, 5, 14"
  expect_findings("check - -n 3", claims, 3, """
    line 1: Av(132): UNCHECKED from length 4, with no failure before it (needs --through 4)
    1 claim: 0 failed, 1 with unchecked values
    """)
  expect_findings("check - -n 4", claims, 0, """
    line 1: Av(132): the claimed values are right, the last at length 4
    1 claim: 0 failed, 0 with unchecked values
    """)
}

test "check asks for the length that would cover every unchecked row" with scenarios {
  claims = "Av(132):\n5: 42\n6: 132\n4: 14\n2: 2"
  expect_findings("check - -n 3", claims, 3, """
    line 1: Av(132): UNCHECKED from length 4, with no failure before it (needs --through 6)
    1 claim: 0 failed, 1 with unchecked values
    """)
  expect_findings("check - --through 6", claims, 0, """
    line 1: Av(132): the claimed values are right, the last at length 6
    1 claim: 0 failed, 0 with unchecked values
    """)
}

test "check names both statistics of a wrong cell in a joint table" with scenarios {
  expect_findings("check -", "Av(123) by both:\n3, 1: 0 2 3", 1, """
    line 1: Av(123) by descents and inversions: FAILS at length 3 with 1 descent and 2 inversions: claimed 3, counted 2
    1 claim: 1 failed, 0 with unchecked values
    """)
}

test "a comment doesn't hide the false claim on the next line" with scenarios {
  claims = "Av(132) = 1, 2, 5  # Catalan{each("\r", "\u{2028}")}Av(123) = Av(12)"
  expect_findings("check -", claims, 1, """
    line 1: Av(132): the claimed values are right, the last at length 3
    line 2: Av(123) = Av(12): FAILS at length 2: 2 against 1
    2 claims: 1 failed, 0 with unchecked values
    """)
}

test "a form feed or a vertical tab ends a comment, and changes no line's number" with scenarios {
  claims = """
    Av(132) = 1, 2, 5
    # page 2\u{C}Av(132) = 1, 2, 6
    Av(123) = 1, 2, 5  # Knuth\u{B}Av(123) = Av(321)  # clear\u{C}# page 3\u{C}
    Av(132) by descents:
      3: 1 3 1  # page 4\u{C}  4: 1 5 7 1
    \u{C}Av(132) = 1, 2,\u{C} 5, 14
    """

  expect_findings("check -", claims, 1, """
    line 1: Av(132): the claimed values are right, the last at length 3
    line 2: Av(132): FAILS at length 3: claimed 6, counted 5
    line 3: Av(123): the claimed values are right, the last at length 3
    line 3: Av(123) = Av(321): holds at every length, by reversal
    line 4: Av(132) by descents: FAILS at length 4 with 1 descent: claimed 5, counted 6
    line 6: Av(132): the claimed values are right, the last at length 4
    6 claims: 2 failed, 0 with unchecked values
    """)
}

test "a mistake after a comment and a page break is refused, with its line" with scenarios {
  expect_refusal(
    "check -",
    "line 2: expected a claim with = in it, or a heading that ends with :",
    "Av(132) = 1, 2, 5  # page 1\u{C}\n# page 2\u{C}Theorem 3\nAv(123) = Av(321)\n",
  )
}

fn dotted(entries: [Int]) -> Text { entries.map(entry => "{entry}").join(".") }

test "long patterns are compared at once, and a redundant one is dropped whatever -n is"
    with scenarios {
  rising = List.filled_by(34, i => i + 1)
  swapped = rising[..15] + [17, 16]
  set = "Av({dotted(swapped)}, {dotted(rising)})"
  reverse_set = "Av({dotted(swapped.reversed())}, {dotted(rising.reversed())})"
  claims = "{set} = 1, 2, 6\n{set} = {reverse_set}\nAv(123, 12345) = Av(321)"
  expect_findings("check - -n 3", claims, 0, """
    line 1: {set}: the claimed values are right, the last at length 3
    line 2: {set} = {reverse_set}: holds at every length, by reversal
    line 3: Av(123, 12345) = Av(321): holds at every length, by reversal
    3 claims: 0 failed, 0 with unchecked values
    """)
}

test "check reaches long lengths in small classes" with scenarios {
  claims = """
    Av(132,321,234561) has a(n) = 4*n-9 for n >= 4
    Av(132,321,2345671):
      100: 487
    Av(123,231,654312):
      100: 391
    """

  expect_findings("check - -n 100", claims, 1, """
    line 1: Av(132, 321, 234561): agrees with the formula from length 4 through length 100, and isn't proved beyond it
    line 2: Av(132, 321, 2345671): FAILS at length 100: claimed 487, counted 486
    line 4: Av(123, 231, 654312): the claimed values are right, the last at length 100
    3 claims: 1 failed, 0 with unchecked values
    """)
}

test "a draft that can't be read is refused before any claim is checked" with scenarios {
  expect_refusal("check -", `line 2: "x" isn't a count`, "Av(12) = 1\nAv(21) = x")
}

test "whatever follows a lone = is read as counts, unless it starts with Av" with scenarios {
  expect_refusal(
    "check -",
    `line 3: "binom(n" isn't a count`,
    "Av(132) = Av(213)\nAv(132) = 213\nAv(132) = binom(n, 2)\n",
  )
}

test "a missing draft is refused" with scenarios {
  expect_refusal("check missing.txt", `"missing.txt": no such file or folder`)
}
