// These tests run the real main on a simulated machine.
import server/scenarios { CommandResult, run_command }
import ./model

// Takes the steps on a new machine that has the program.
fn on_machine(steps: fn()) { scenarios.run(main, autostart: false, steps) }

fn expect_output(arguments: Str, exit_code: u8, lines: Str) {
  expect_findings(arguments, "", exit_code, lines)
}

// The claims are given on standard input.
fn expect_findings(arguments: Str, claims: Str, exit_code: u8, lines: Str) {
  expect_run(arguments, CommandResult { exit_code, stdout: "{lines}\n" }, claims)
}

// The claims are in draft.txt.
fn expect_findings_in_file(arguments: Str, claims: [u8], exit_code: u8, lines: Str) {
  scenarios.run(main, autostart: false, files: [("draft.txt", claims)], () => {
    expect run_command(arguments) == CommandResult { exit_code, stdout: "{lines}\n" }
  })
}

fn expect_refusal(arguments: Str, message: Str, input: [u8] = []) {
  expect_run(arguments, CommandResult { exit_code: 2, stderr: "avoid: {message}\n" }, input)
}

fn expect_run(arguments: Str, expected: CommandResult, input: [u8]) {
  on_machine(() => { expect run_command(arguments, input) == expected })
}

test "table prints each set's plain counts" with scenarios {
  expect_output("table 132 'Av()' -n 3", 0, """
    Av(132)
    length  total
         1      1
         2      2
         3      5

    Av()
    length  total
         1      1
         2      2
         3      6
    """)
}

test "table refines by one statistic, even where no avoiders are left" with scenarios {
  expect_output("table 123,321 --by descents -n 5", 0, """
    Av(123, 321) by descents
    length  total  |  0  1  2
         1      1  |  1
         2      2  |  1  1
         3      4  |  0  4
         4      4  |  0  2  2
         5      0
    """)
}

test "table refines by both statistics" with scenarios {
  expect_output("table 123 --by both -n 3", 0, """
    Av(123) by descents and inversions
    length  total  descents  |  0  1  2  3
         1      1         0  |  1
         2      2         0  |  1
                          1  |  0  1
         3      5         1  |  0  2  2
                          2  |  0  0  0  1
    """)
}

test "compare tells a proof from a computed agreement" with scenarios {
  expect_output("compare 132 231", 0, "Av(132) = Av(231): holds at every length, by reversal")
  expect_output(
    "compare 123 132 -n 7",
    0,
    "Av(123) = Av(132): agrees through length 7, and isn't proved beyond it",
  )
}

test "compare shows the first difference, and exits with 1" with scenarios {
  expect_output("compare 1234 1324", 1, "Av(1234) = Av(1324): FAILS at length 7: 2761 against 2762")
  expect_output(
    "compare 132 231 --by inversions",
    1,
    "Av(132) = Av(231) by inversions: FAILS at length 3 with 1 inversion: 1 against 2",
  )
}

test "compare takes a chain" with scenarios {
  expect_output(
    "compare 132,4321 231,1234 213,4321 -n 8",
    0,
    "Av(132, 4321) = Av(231, 1234) = Av(213, 4321): holds at every length, by reversal; by complement",
  )
  expect_output(
    "compare 1234 4321 1324 -n 6",
    0,
    "Av(1234) = Av(4321) = Av(1324): agrees through length 6, and isn't proved beyond it",
  )
  expect_output(
    "compare 132 231 123 321 --by descents -n 7",
    1,
    "Av(132) = Av(231) = Av(123) = Av(321) by descents: FAILS at length 3 with 0 descents: 1 for Av(231) against 0 for Av(123)",
  )
}

// The first link fails too, but only at length 7.
test "a false chain is shown at the smallest length where it fails" with scenarios {
  expect_output(
    "compare 1324 1234 1342",
    1,
    "Av(1324) = Av(1234) = Av(1342): FAILS at length 6: 513 for Av(1234) against 512 for Av(1342)",
  )
}

test "compare refuses one set" with scenarios {
  expect_refusal(
    "compare 132",
    "too few arguments for LEFT RIGHT [MORE...]: expected at least 2 (see --help)",
  )
}

test "group says why each set is where it is" with scenarios {
  expect_output("group 1342 1234 1324 1243 4321 2134 -n 7", 0, """
    Group 1, with totals 1, 2, 6, 23, 103, 512, 2740
      Av(1342)

    Group 2, with totals 1, 2, 6, 23, 103, 513, 2761
      Av(1234) first differs from Av(1342) at length 6: 513 against 512
        Av(1234) = Av(4321) at every length, by reversal
      Av(1243) agrees with Av(1234) through length 7
        Av(1243) = Av(2134) at every length, by reversal and complement

    Group 3, with totals 1, 2, 6, 23, 103, 513, 2762
      Av(1324) first differs from Av(1234) at length 7: 2762 against 2761
    """)
}

test "group uses the statistic that's asked for" with scenarios {
  expect_output("group 123 132 231 213 --by descents -n 4", 0, """
    Group 1 by descents, with totals 1, 2, 5, 14
      Av(123)

    Group 2 by descents, with totals 1, 2, 5, 14
      Av(132) first differs from Av(123) at length 3 with 0 descents: 1 against 0
        Av(132) = Av(213) at every length, by reversal and complement
      Av(231) agrees with Av(132) through length 4
    """)
  expect_output("group 132 231 312 --by inversions -n 3", 0, """
    Group 1 by inversions, with totals 1, 2, 5
      Av(132)

    Group 2 by inversions, with totals 1, 2, 5
      Av(231) first differs from Av(132) at length 3 with 1 inversion: 2 against 1
        Av(231) = Av(312) at every length, by inverse
    """)
}

const example_draft: [u8] = embed "../examples/draft.txt"

test "check gives a finding for each claim in the example draft" with scenarios {
  expect_findings_in_file("check draft.txt -n 8", example_draft, 1, """
    line 2: Av(132): the claimed values are right, the last at length 7
    line 3: Av(1324): FAILS at length 7: claimed 2761, counted 2762
    line 6: Av(132) = Av(213) by descents: holds at every length, by reversal and complement
    line 7: Av(1342) = Av(2413): agrees through length 8, and isn't proved beyond it
    line 8: Av(1234) = Av(1342): FAILS at length 6: 513 against 512
    line 11: Av(132) by descents: FAILS at length 4 with 1 descent: claimed 5, counted 6
    line 15: Av(1324) by inversions: UNCHECKED from length 12, with no failure before it (needs --through 12)
    line 20: Av(123) by descents and inversions: the claimed values are right, the last at length 3
    8 claims: 3 failed, 1 with unchecked values
    """)
}

test "check exits with 3 until it has counted far enough" with scenarios {
  claims = "Av(132) = 1, 2, 5, 14"
  expect_findings("check - -n 3", claims, 3, """
    line 1: Av(132): UNCHECKED from length 4, with no failure before it (needs --through 4)
    1 claim: 0 failed, 1 with unchecked values
    """)
  expect_findings("check - -n 4", claims, 0, """
    line 1: Av(132): the claimed values are right, the last at length 4
    1 claim: 0 failed, 0 with unchecked values
    """)
}

test "check asks for the length that would cover every unchecked row" with scenarios {
  claims = "Av(132):\n5: 42\n6: 132\n4: 14\n2: 2"
  expect_findings("check - -n 3", claims, 3, """
    line 1: Av(132): UNCHECKED from length 4, with no failure before it (needs --through 6)
    1 claim: 0 failed, 1 with unchecked values
    """)
  expect_findings("check - --through 6", claims, 0, """
    line 1: Av(132): the claimed values are right, the last at length 6
    1 claim: 0 failed, 0 with unchecked values
    """)
}

test "check names both statistics of a wrong cell in a joint table" with scenarios {
  expect_findings("check -", "Av(123) by both:\n3, 1: 0 2 3", 1, """
    line 1: Av(123) by descents and inversions: FAILS at length 3 with 1 descent and 2 inversions: claimed 3, counted 2
    1 claim: 1 failed, 0 with unchecked values
    """)
}

test "a comment doesn't hide the false claim on the next line" with scenarios {
  claims = "Av(132) = 1, 2, 5  # Catalan{each("\r", "\u{2028}")}Av(123) = Av(12)"
  expect_findings("check -", claims, 1, """
    line 1: Av(132): the claimed values are right, the last at length 3
    line 2: Av(123) = Av(12): FAILS at length 2: 2 against 1
    2 claims: 1 failed, 0 with unchecked values
    """)
}

test "a form feed or a vertical tab ends a comment, and changes no line's number" with scenarios {
  claims = """
    Av(132) = 1, 2, 5
    # page 2\u{C}Av(132) = 1, 2, 6
    Av(123) = 1, 2, 5  # Knuth\u{B}Av(123) = Av(321)  # clear\u{C}# page 3\u{C}
    Av(132) by descents:
      3: 1 3 1  # page 4\u{C}  4: 1 5 7 1
    \u{C}Av(132) = 1, 2,\u{C} 5, 14
    """

  expect_findings("check -", claims, 1, """
    line 1: Av(132): the claimed values are right, the last at length 3
    line 2: Av(132): FAILS at length 3: claimed 6, counted 5
    line 3: Av(123): the claimed values are right, the last at length 3
    line 3: Av(123) = Av(321): holds at every length, by reversal
    line 4: Av(132) by descents: FAILS at length 4 with 1 descent: claimed 5, counted 6
    line 6: Av(132): the claimed values are right, the last at length 4
    6 claims: 2 failed, 0 with unchecked values
    """)
}

test "a mistake after a comment and a page break is refused, with its line" with scenarios {
  expect_refusal(
    "check -",
    "line 2: expected a claim with = in it, or a heading that ends with :",
    "Av(132) = 1, 2, 5  # page 1\u{C}\n# page 2\u{C}Theorem 3\nAv(123) = Av(321)\n",
  )
}

test "check gives each true chain one finding" with scenarios {
  claims = """
    # Wilf classes
    Av(132) = Av(231) = Av(213)
    Av(123) = Av(321) = Av(132) = Av(231) = Av(213) = Av(312)
    Av(1234)=Av(1243)=Av(2143)  # West
    Av(132) = Av(213) = Av(132, 1432) by descents
    Av(132) = Av(213) = Av(231) = Av(312) by descents
    Av(231) = Av(312) = Av(231) by inversions
    Av(1342) = Av(2413)
    """

  expect_findings("check - -n 8", claims, 0, """
    line 2: Av(132) = Av(231) = Av(213): holds at every length, by reversal; by complement
    line 3: Av(123) = Av(321) = Av(132) = Av(231) = Av(213) = Av(312): agrees through length 8, and isn't proved beyond it
    line 4: Av(1234) = Av(1243) = Av(2143): agrees through length 8, and isn't proved beyond it
    line 5: Av(132) = Av(213) = Av(132, 1432) by descents: holds at every length, by reversal and complement; by reversal and complement
    line 6: Av(132) = Av(213) = Av(231) = Av(312) by descents: agrees through length 8, and isn't proved beyond it
    line 7: Av(231) = Av(312) = Av(231) by inversions: holds at every length, by inverse; by inverse
    line 8: Av(1342) = Av(2413): agrees through length 8, and isn't proved beyond it
    7 claims: 0 failed, 0 with unchecked values
    """)
}

test "check names the two sets of a chain's false link" with scenarios {
  claims = """
    Av(1234) = Av(4321) = Av(1324)
    Av(1234) = Av(1342) = Av(1243)
    Av(1342) = Av(2413) = Av(1234) = Av(4321)
    Av(132) = Av(213) = Av(231) by inversions
    Av(132) = Av(213) = Av(123) by both
    Av(1234) = Av(1324)
    Av(132) = 1, 2, 5
    """

  expect_findings("check - -n 8", claims, 1, """
    line 1: Av(1234) = Av(4321) = Av(1324): FAILS at length 7: 2761 for Av(4321) against 2762 for Av(1324)
    line 2: Av(1234) = Av(1342) = Av(1243): FAILS at length 6: 513 for Av(1234) against 512 for Av(1342)
    line 3: Av(1342) = Av(2413) = Av(1234) = Av(4321): FAILS at length 6: 512 for Av(2413) against 513 for Av(1234)
    line 4: Av(132) = Av(213) = Av(231) by inversions: FAILS at length 3 with 1 inversion: 1 for Av(213) against 2 for Av(231)
    line 5: Av(132) = Av(213) = Av(123) by descents and inversions: FAILS at length 3 with 0 descents and 0 inversions: 1 for Av(213) against 0 for Av(123)
    line 6: Av(1234) = Av(1324): FAILS at length 7: 2761 against 2762
    line 7: Av(132): the claimed values are right, the last at length 3
    7 claims: 6 failed, 0 with unchecked values
    """)
}

test "a mistake in a chain is refused, with its line" with scenarios {
  expect_refusal(
    "check -",
    `line 2: "by" goes after a chain's last set`,
    "Av(123) = Av(321) = Av(132)\nAv(132) = Av(213) by descents = Av(231)\n",
  )
  expect_refusal(
    "check -",
    "line 3: a chain can have only sets, such as Av(132, 4321)",
    "Av(123) = Av(321) = Av(132)\n\nAv(123) = Av(132) = 1, 2, 5\n",
  )
  expect_refusal(
    "check -",
    "line 2: a set is missing",
    "Av(123) = Av(321) = Av(132)\nAv(123) = Av(132) =\n",
  )
}

test "check confirms true formulas, sums and recurrences" with scenarios {
  claims = """
    # Theorems 1 to 6
    Av(132) has a(n) = binom(2*n, n)/(n+1) for n >= 0
    Av(123,2143) has a(n) = 3*a(n-1) - a(n-2) for n >= 3
    Av(132) has a(n) = sum(i, 0, n-1, a(i)*a(n-1-i))  # by the place of n
    Av(1234) has a(n) = sum(k, 0, n, binom(2*k,k)*binom(n+1,k+1)*binom(n+2,k+1))/((n+1)^2*(n+2))
    Av(1342) has a(n) = (-1)^(n-1)*(7*n^2-3*n-2)/2 + 3*sum(i, 2, n, (-1)^(n-i)*2^(i+1)*(2*i-4)!/(i!*(i-2)!)*binom(n-i+2, 2))
    Av(132, 231) has a(n) = sum(i, 0, n-1, sum(j, 1, binom(n-1, i), 1))
    Av(132) = 1, 2, 5
    """

  expect_findings("check - -n 8", claims, 0, """
    line 2: Av(132): agrees with the formula from length 0 through length 8, and isn't proved beyond it
    line 3: Av(123, 2143): agrees with the formula from length 3 through length 8, and isn't proved beyond it
    line 4: Av(132): agrees with the formula from length 1 through length 8, and isn't proved beyond it
    line 5: Av(1234): agrees with the formula from length 1 through length 8, and isn't proved beyond it
    line 6: Av(1342): agrees with the formula from length 1 through length 8, and isn't proved beyond it
    line 7: Av(132, 231): agrees with the formula from length 1 through length 8, and isn't proved beyond it
    line 8: Av(132): the claimed values are right, the last at length 3
    7 claims: 0 failed, 0 with unchecked values
    """)
}

test "check shows where a formula is first false or undefined" with scenarios {
  claims = """
    Av(1324) has a(n) = sum(k,0,n,binom(2*k,k)*binom(n+1,k+1)*binom(n+2,k+1))/((n+1)^2*(n+2))
    Av(132) has a(n) = binom(2*n,n)/(n+2) for n >= 4
    Av(123, 2143) has a(n) = 3*a(n-1) - a(n-2)
    Av(132) has a(n) = a(n)
    Av(12) has a(n) = 1 + 0*(1/(n-5))
    Av(12) has a(n) = 1 + 0*binom(n, n/2) for n >= 2
    Av(132, 231) has a(n) = 2^(n-1) for n >= 0
    Av(12) has a(n) = -2^2 + 2^3^2*8/4/2 - 2^3!*2^-1 - 0^0*500
    Av(132) has a(n) = 0 for n >= 12
    """

  expect_findings("check -", claims, 1, """
    line 1: Av(1324): FAILS at length 7: claimed 2761, counted 2762
    line 2: Av(132): FAILS at length 4: claimed 35/3, counted 14
    line 3: Av(123, 2143): FAILS at length 1: claimed an undefined value (a count at a length outside 0 to n-1), counted 1
    line 4: Av(132): FAILS at length 1: claimed an undefined value (a count at a length outside 0 to n-1), counted 1
    line 5: Av(12): FAILS at length 5: claimed an undefined value (division by zero), counted 1
    line 6: Av(12): FAILS at length 3: claimed an undefined value (a fraction where an integer is needed), counted 1
    line 7: Av(132, 231): FAILS at length 0: claimed 1/2, counted 1
    line 8: Av(12): FAILS at length 1: claimed -24, counted 1
    line 9: Av(132): UNCHECKED from length 12, with no failure before it (needs --through 12)
    9 claims: 8 failed, 1 with unchecked values
    """)
}

test "check says why a value is undefined" with scenarios {
  claims = """
    Av(132) has a(n) = (-1)^n*2^(2*n+1)*binom(1/2,n+1)
    Av(132,231) has a(n) = 4^((n-1)/2)
    Av(12) has a(n) = sum(i,1,n/2,1)
    Av(132,321) has a(n) = n!/(2*(n-2)!) + 1
    Av(12) has a(n) = (n-3)*(n-3)^-1
    Av(12) has a(n) = 1 + 0*sum(i,1,n,1/(i-4))
    Av(132) has a(n) = sum(i,0,n,a(i)*a(n-i))
    Av(132) by descents has a(n,k) = binom(n-1,k)*binom(n,k+1)/(n-k) + 0/(k-2)
    Av() by descents has a(n,k) = (k+1)*a(n-1,k) + (n-k)*a(n-1,k-1) for n >= 0
    """

  expect_findings("check - -n 7", claims, 1, """
    line 1: Av(132): FAILS at length 1: claimed an undefined value (a fraction where an integer is needed), counted 1
    line 2: Av(132, 231): FAILS at length 2: claimed an undefined value (a fraction where an integer is needed), counted 2
    line 3: Av(12): FAILS at length 1: claimed an undefined value (a fraction where an integer is needed), counted 1
    line 4: Av(132, 321): FAILS at length 1: claimed an undefined value (the factorial of a negative number), counted 1
    line 5: Av(12): FAILS at length 3: claimed an undefined value (division by zero), counted 1
    line 6: Av(12): FAILS at length 4: claimed an undefined value (division by zero), counted 1
    line 7: Av(132): FAILS at length 1: claimed an undefined value (a count at a length outside 0 to n-1), counted 1
    line 8: Av(132) by descents: FAILS at length 3 with 2 descents: claimed an undefined value (division by zero), counted 1
    line 9: Av() by descents: FAILS at length 0 with 0 descents: claimed an undefined value (a count at a length outside 0 to n-1), counted 1
    9 claims: 9 failed, 0 with unchecked values
    """)
}

test "check tries a refined formula for every k" with scenarios {
  claims = """
    Av(132) by descents has a(n,k) = binom(n,k)*binom(n,k+1)/n
    Av() by descents has a(n, k) = (k+1)*a(n-1, k) + (n-k)*a(n-1, k-1)
    Av(132, 231) by inversions has a(n,k) = a(n-1,k) + a(n-1,k-n+1) for n >= 2
    Av(123) by descents has a(n,k) = binom(n,k)*binom(n,k+1)/n
    Av(321) by inversions has a(n,k) = sum(i, 0, n-1, a(n-1, k-i))
    """

  expect_findings("check - -n 7", claims, 1, """
    line 1: Av(132) by descents: agrees with the formula from length 1 through length 7, and isn't proved beyond it
    line 2: Av() by descents: agrees with the formula from length 1 through length 7, and isn't proved beyond it
    line 3: Av(132, 231) by inversions: agrees with the formula from length 2 through length 7, and isn't proved beyond it
    line 4: Av(123) by descents: FAILS at length 3 with 0 descents: claimed 1, counted 0
    line 5: Av(321) by inversions: FAILS at length 3 with 3 inversions: claimed 1, counted 0
    5 claims: 2 failed, 0 with unchecked values
    """)
}

test "check compares a generating function's coefficients" with scenarios {
  claims = """
    Av(132) has A(x) = (1 - sqrt(1-4*x))/(2*x)
    Av(132) has A(x) = 1/(2*x) - sqrt(1-4*x)*x^-1/2 for n >= 0
    Av(1342) has A(x) = 32*x/(1 + 20*x - 8*x^2 - sqrt(1-8*x)^3) for n >= 0
    Av(2413, 3142) has A(x) = (1 - x - sqrt(1 - 6*x + x^2))/2
    Av(2413, 3142) has A(x) = (1 - x - sqrt(1 - 6*x + x^2))/2 for n >= 0
    Av(123, 2143) has A(x) = (1-2*x)/(1 - 3*x + x^2) + x^6/3
    Av(12) has A(x) = x^40/((1 + x^40 - x^41) - 1)
    """

  expect_findings("check - -n 8", claims, 1, """
    line 1: Av(132): agrees with the formula from length 1 through length 8, and isn't proved beyond it
    line 2: Av(132): agrees with the formula from length 0 through length 8, and isn't proved beyond it
    line 3: Av(1342): agrees with the formula from length 0 through length 8, and isn't proved beyond it
    line 4: Av(2413, 3142): agrees with the formula from length 1 through length 8, and isn't proved beyond it
    line 5: Av(2413, 3142): FAILS at length 0: claimed 0, counted 1
    line 6: Av(123, 2143): FAILS at length 6: claimed 268/3, counted 89
    line 7: Av(12): agrees with the formula from length 1 through length 8, and isn't proved beyond it
    7 claims: 2 failed, 0 with unchecked values
    """)
}

test "with no ending, a generating function's constant term has to be 0 or 1" with scenarios {
  claims = """
    Av(132) has A(x) = (1-sqrt(1-4*x))/(2*x) + 7
    Av(132) has A(x) = (1-sqrt(1-4*x))/(2*x)
    Av(132) has A(x) = (1-sqrt(1-4*x))/(2*x) - 1
    Av(132) has A(x) = (1-sqrt(1-4*x))/(2*x) + 1
    Av(132) has A(x) = (1-sqrt(1-4*x))/(2*x) - 1/2
    Av(132) has A(x) = (1-sqrt(1-4*x))/(2*x) - 2 + x^3
    Av(132) has A(x) = (1-sqrt(1-4*x))/(2*x) - 1 + x^3
    Av(132) has A(x) = (1-sqrt(1-4*x))/(2*x) + 7 for n >= 1
    Av(132) has A(x) = (1-sqrt(1-4*x))/(2*x) - 1 for n >= 0
    Av(132) has A(x) = (1-sqrt(1-4*x))/(2*x) + 7 for n >= 12
    Av(132,231) has a(n) = 2^(n-1)
    """

  expect_findings("check - -n 8", claims, 1, """
    line 1: Av(132): FAILS at length 0: claimed 8, counted 1
    line 2: Av(132): agrees with the formula from length 1 through length 8, and isn't proved beyond it
    line 3: Av(132): agrees with the formula from length 1 through length 8, and isn't proved beyond it
    line 4: Av(132): FAILS at length 0: claimed 2, counted 1
    line 5: Av(132): FAILS at length 0: claimed 1/2, counted 1
    line 6: Av(132): FAILS at length 0: claimed -1, counted 1
    line 7: Av(132): FAILS at length 3: claimed 6, counted 5
    line 8: Av(132): agrees with the formula from length 1 through length 8, and isn't proved beyond it
    line 9: Av(132): FAILS at length 0: claimed 0, counted 1
    line 10: Av(132): UNCHECKED from length 12, with no failure before it (needs --through 12)
    line 11: Av(132, 231): agrees with the formula from length 1 through length 8, and isn't proved beyond it
    11 claims: 6 failed, 1 with unchecked values
    """)
}

test "check rounds and wraps nothing in a formula" with scenarios {
  claims = """
    Av(132, 321) has a(n) = n!/(2*(n-2)!) + 1 for n >= 2
    Av(12) has a(n) = 1 + binom(n, 30)*2^128
    Av(12) has A(x) = 1/(1-x) + x^35/10^20
    Av(1324) has a(n) = n!
    """

  expect_findings("check - -n 40", claims, 1, """
    line 1: Av(132, 321): agrees with the formula from length 2 through length 40, and isn't proved beyond it
    line 2: Av(12): FAILS at length 30: claimed 340282366920938463463374607431768211457, counted 1
    line 3: Av(12): FAILS at length 35: claimed 100000000000000000001/100000000000000000000, counted 1
    line 4: Av(1324): FAILS at length 4: claimed 24, counted 23
    4 claims: 3 failed, 0 with unchecked values
    """)
}

test "a generating function is refused whatever -n is, even outside its range" with scenarios {
  command = "check - -n {each(1, 10, 200)}"
  expect_refusal(
    command,
    "line 3: the generating function has negative powers of x",
    """
      Av(132) = 1, 2, 6
      Av(132) has a(n) = binom(2*n,n)/(n+1)
      Av(132) has A(x) = (1 + sqrt(1-4*x))/(2*x) for n >= 20
      """,
  )
  expect_refusal(
    command,
    "line 2: a divisor is zero, or has no nonzero term through x^100",
    """
      Av(132) has A(x) = 2/(1 + sqrt(1-4*x))
      Av(132) has A(x) = x/(sqrt(1-4*x)^2 - 1 + 4*x)
      """,
  )
}

test "a formula that starts beyond -n is unchecked" with scenarios {
  claims = """
    Av(123, 321) has a(n) = 0 for n >= 5
    Av(123, 321) has a(n) = 0 for n >= 6
    """

  expect_findings("check - -n 5", claims, 3, """
    line 1: Av(123, 321): agrees with the formula from length 5 through length 5, and isn't proved beyond it
    line 2: Av(123, 321): UNCHECKED from length 6, with no failure before it (needs --through 6)
    2 claims: 0 failed, 1 with unchecked values
    """)
}

fn dotted(entries: [Int]) -> Text { entries.map(entry => "{entry}").join(".") }

test "long patterns are compared at once, and a redundant one is dropped whatever -n is"
    with scenarios {
  rising = List.filled_by(34, i => i + 1)
  swapped = rising[..15] + [17, 16]
  set = "Av({dotted(swapped)}, {dotted(rising)})"
  reverse_set = "Av({dotted(swapped.reversed())}, {dotted(rising.reversed())})"
  claims = "{set} = 1, 2, 6\n{set} = {reverse_set}\nAv(123, 12345) = Av(321)"
  expect_findings("check - -n 3", claims, 0, """
    line 1: {set}: the claimed values are right, the last at length 3
    line 2: {set} = {reverse_set}: holds at every length, by reversal
    line 3: Av(123, 12345) = Av(321): holds at every length, by reversal
    3 claims: 0 failed, 0 with unchecked values
    """)
}

test "check reaches long lengths in small classes" with scenarios {
  claims = """
    Av(132,321,234561) has a(n) = 4*n-9 for n >= 4
    Av(132,321,2345671):
      100: 487
    Av(123,231,654312):
      100: 391
    """

  expect_findings("check - -n 100", claims, 1, """
    line 1: Av(132, 321, 234561): agrees with the formula from length 4 through length 100, and isn't proved beyond it
    line 2: Av(132, 321, 2345671): FAILS at length 100: claimed 487, counted 486
    line 4: Av(123, 231, 654312): the claimed values are right, the last at length 100
    3 claims: 1 failed, 0 with unchecked values
    """)
}

test "a draft that can't be read is refused before any claim is checked" with scenarios {
  expect_refusal("check -", `line 2: "x" isn't a count`, "Av(12) = 1\nAv(21) = x")
}

test "a missing draft is refused" with scenarios {
  expect_refusal("check missing.txt", `"missing.txt": no such file or folder`)
}

test "a bad set is refused before anything is counted" with scenarios {
  expect_refusal("table 132 1224", `"1224" isn't a permutation of 1 to 4`)
}

test "a bad command line exits with 2" with scenarios {
  arguments = each("", "table", "table 132 -n 0", "table 132 -n -1", "table 132 --by peaks")
  on_machine(() => {
    ended = run_command(arguments)
    expect ended.exit_code == 2 and ended.stdout == ""
  })
}

// The rest compare whole commands with the model, from the arguments to the printed text.

fn numbers(text: Str) -> List<Int> {
  text.words().map(word => word.to_int() else panic("a number"))
}

// Reads a printed table's rows back, and expects each length's to add up to its printed total.
fn read_rows(printed: Str, by: Refinement) -> List<model.Row> {
  var rows = List<model.Row>(), totals = List<Int>()
  for line in printed.lines()[2..] {
    (before_bar, after_bar) = line.cut('|')
    labels = numbers(before_bar)
    if labels.size >= 2 {
      totals.push(labels[1])
      expect labels[0] == totals.size
    }

    counts = if after_bar is some(text) { numbers(text) } else { [labels[1]] }
    if counts == [0] { continue }
    descents = if by is :both { labels[labels.size - 1] } else { 0 }
    rows.push(model.Row { length: totals.size, descents, counts })
  }

  for index, total in totals {
    expect total == rows.filter(row => row.length == index + 1).sum(row => row.counts.sum())
  }

  rows
}

test "table prints the model's counts" (seed: u64, by: Refinement) with scenarios {
  set = model.random_set(seed)
  on_machine(() => {
    ended = run_command("table '{set}' --by {by.name} -n 5")
    expect ended.exit_code == 0 and read_rows(ended.stdout, by) == model.rows(set, by, 5)
  })
}

// Compare, group and check each have to part two sets where the model does.
fn expect_model_parting(left: PatternSet, right: PatternSet, by: Refinement, through: Int) {
  parting = model.first_differing_length(left, right, by, through)
  on_machine(() => {
    compared = run_command("compare '{left}' '{right}' --by {by.name} -n {through}")
    checked = run_command("check - -n {through}", "{left} = {right} by {by.name}")
    grouped = run_command("group '{left}' '{right}' --by {by.name} -n {through}").stdout
    expect checked.stdout.starts_with("line 1: {compared.stdout}")
    expect checked.exit_code == compared.exit_code
    if parting is some(length) {
      expect compared.exit_code == 1 and compared.stdout.contains("FAILS at length {length}")
      expect grouped.contains("{right} first differs from {left} at length {length}")
    } else if compared.stdout.contains("holds at every length") {
      expect compared.exit_code == 0 and model.first_differing_length(left, right, by, 6) is none
      expect grouped.contains("{left} = {right} at every length")
    } else {
      expect compared.exit_code == 0
        and compared.stdout.contains("agrees through length {through},")
      expect grouped.contains("{right} agrees with {left} through length {through}\n")
    }
  })
}

test "two random sets part where the model's do" (a: u64, b: u64, by: Refinement) with scenarios {
  expect_model_parting(model.random_set(a), model.random_set(b), by, 2 + Int(a % 4))
}

// Random sets seldom agree for long, and these often do.
test "two patterns of length 3 part where the model's do" with scenarios {
  sets = model.permutations(3).map(pattern => PatternSet { patterns: [pattern] })
  expect_model_parting(sets[each(0, 1, 3)], sets[each(0..6)], each(Refinement.all), 4)
}

fn finding_in(printed: Str) -> Text { (printed.cut(':').1 else panic("a finding")).trim() }

// What's expected of a chain, from its links' own findings and the model's first failure.
fn chain_finding(sets: [PatternSet], by: Refinement, through: Int, alone: [Text]) -> Text {
  if model.first_false_link(sets, by, through) is some((length, link)) {
    expect alone[link].starts_with("FAILS at length {length}")
    return alone[link].replace(" against", " for {sets[link]} against") + " for {sets[link + 1]}"
  }

  proofs = alone.filter_map(finding => finding.strip_prefix("holds at every length, "))
  if proofs.size == alone.size { return "holds at every length, {proofs.join("; ")}" }
  "agrees through length {through}, and isn't proved beyond it"
}

test "a random chain is judged as its links are" (seed: u64, by: Refinement) with scenarios {
  (sets, through) = (model.random_chain(seed), 3 + Int(seed % 3))
  options = "--by {by.name} -n {through}"
  on_machine(() => {
    links = List.filled_by(
      sets.size - 1,
      i => run_command("compare '{sets[i]}' '{sets[i + 1]}' {options}"),
    )
    alone = links.map(ended => finding_in(ended.stdout))
    compared = run_command("compare {sets.map(set => "'{set}'").join(" ")} {options}")
    expect compared.exit_code == if links.all(ended => ended.exit_code == 0) { 0 } else { 1 }
    expect finding_in(compared.stdout) == chain_finding(sets, by, through, alone)

    checked =
      run_command("check - -n {through}", "{sets.map(set => "{set}").join(" = ")} by {by.name}")
    expect checked.exit_code == compared.exit_code
    expect checked.stdout.starts_with("line 1: {compared.stdout}1 claim: ")
  })
}

// The longest rows come first, since a draft's may be in any order.
fn draft_of(set: PatternSet, by: Refinement, rows: [model.Row]) -> Text {
  var text = "{set} by {by.name}:\n"
  for row in rows.reversed() {
    label: Text = if by is :both { "{row.length}, {row.descents}" } else { "{row.length}" }
    text += "{label}: {row.counts.map(count => "{count}").join(" ")}\n"
  }

  text
}

test "check accepts the model's table, and finds a slip in any cell" (
  seed: u64,
  by: Refinement,
  row: u8,
  column: u8,
) with scenarios {
  set = model.random_set(seed)
  rows = model.rows(set, by, 5)
  if rows.is_empty() { return }  // Av(1) has no rows to write.

  var slipped = copy rows
  edit wrong = slipped[Int(row) % rows.size]
  (length, at) = (wrong.length, Int(column) % wrong.counts.size)
  counted = wrong.counts[at]
  wrong.counts[at] += 1
  on_machine(() => {
    expect run_command("check - -n 5", draft_of(set, by, rows)).exit_code == 0

    ended = run_command("check - -n 5", draft_of(set, by, slipped))
    expect ended.exit_code == 1 and ended.stdout.contains("FAILS at length {length}")
    expect ended.stdout.contains(": claimed {counted + 1}, counted {counted}\n")
  })
}
