// Examples of the check command on formulas, recurrences and generating functions.
import server/scenarios
import ../main { expect_findings, expect_refusal }

test "check confirms true formulas, sums and recurrences" with scenarios {
  claims = """
    # Theorems 1 to 6
    Av(132) has a(n) = binom(2*n, n)/(n+1) for n >= 0
    Av(123,2143) has a(n) = 3*a(n-1) - a(n-2) for n >= 3
    Av(132) has a(n) = sum(i, 0, n-1, a(i)*a(n-1-i))  # by the place of n
    Av(1234) has a(n) = sum(k, 0, n, binom(2*k,k)*binom(n+1,k+1)*binom(n+2,k+1))/((n+1)^2*(n+2))
    Av(1342) has a(n) = (-1)^(n-1)*(7*n^2-3*n-2)/2 + 3*sum(i, 2, n, (-1)^(n-i)*2^(i+1)*(2*i-4)!/(i!*(i-2)!)*binom(n-i+2, 2))
    Av(132, 231) has a(n) = sum(i, 0, n-1, sum(j, 1, binom(n-1, i), 1))
    Av(132) = 1, 2, 5
    """

  expect_findings("check - -n 8", claims, 0, """
    line 2: Av(132): agrees with the formula from length 0 through length 8, and isn't proved beyond it
    line 3: Av(123, 2143): agrees with the formula from length 3 through length 8, and isn't proved beyond it
    line 4: Av(132): agrees with the formula from length 1 through length 8, and isn't proved beyond it
    line 5: Av(1234): agrees with the formula from length 1 through length 8, and isn't proved beyond it
    line 6: Av(1342): agrees with the formula from length 1 through length 8, and isn't proved beyond it
    line 7: Av(132, 231): agrees with the formula from length 1 through length 8, and isn't proved beyond it
    line 8: Av(132): the claimed values are right, the last at length 3
    7 claims: 0 failed, 0 with unchecked values
    """)
}

test "check shows where a formula is first false or undefined" with scenarios {
  claims = """
    Av(1324) has a(n) = sum(k,0,n,binom(2*k,k)*binom(n+1,k+1)*binom(n+2,k+1))/((n+1)^2*(n+2))
    Av(132) has a(n) = binom(2*n,n)/(n+2) for n >= 4
    Av(123, 2143) has a(n) = 3*a(n-1) - a(n-2)
    Av(132) has a(n) = a(n)
    Av(12) has a(n) = 1 + 0*(1/(n-5))
    Av(12) has a(n) = 1 + 0*binom(n, n/2) for n >= 2
    Av(132, 231) has a(n) = 2^(n-1) for n >= 0
    Av(12) has a(n) = -2^2 + 2^3^2*8/4/2 - 2^3!*2^-1 - 0^0*500
    Av(132) has a(n) = 0 for n >= 12
    """

  expect_findings("check -", claims, 1, """
    line 1: Av(1324): FAILS at length 7: claimed 2761, counted 2762
    line 2: Av(132): FAILS at length 4: claimed 35/3, counted 14
    line 3: Av(123, 2143): FAILS at length 1: claimed an undefined value (a count at a length outside 0 to n-1), counted 1
    line 4: Av(132): FAILS at length 1: claimed an undefined value (a count at a length outside 0 to n-1), counted 1
    line 5: Av(12): FAILS at length 5: claimed an undefined value (division by zero), counted 1
    line 6: Av(12): FAILS at length 3: claimed an undefined value (a fraction where an integer is needed), counted 1
    line 7: Av(132, 231): FAILS at length 0: claimed 1/2, counted 1
    line 8: Av(12): FAILS at length 1: claimed -24, counted 1
    line 9: Av(132): UNCHECKED from length 12, with no failure before it (needs --through 12)
    9 claims: 8 failed, 1 with unchecked values
    """)
}

test "check says why a value is undefined" with scenarios {
  claims = """
    Av(132) has a(n) = (-1)^n*2^(2*n+1)*binom(1/2,n+1)
    Av(132,231) has a(n) = 4^((n-1)/2)
    Av(12) has a(n) = sum(i,1,n/2,1)
    Av(132,321) has a(n) = n!/(2*(n-2)!) + 1
    Av(12) has a(n) = (n-3)*(n-3)^-1
    Av(12) has a(n) = 1 + 0*sum(i,1,n,1/(i-4))
    Av(132) has a(n) = sum(i,0,n,a(i)*a(n-i))
    Av(132) by descents has a(n,k) = binom(n-1,k)*binom(n,k+1)/(n-k) + 0/(k-2)
    Av() by descents has a(n,k) = (k+1)*a(n-1,k) + (n-k)*a(n-1,k-1) for n >= 0
    """

  expect_findings("check - -n 7", claims, 1, """
    line 1: Av(132): FAILS at length 1: claimed an undefined value (a fraction where an integer is needed), counted 1
    line 2: Av(132, 231): FAILS at length 2: claimed an undefined value (a fraction where an integer is needed), counted 2
    line 3: Av(12): FAILS at length 1: claimed an undefined value (a fraction where an integer is needed), counted 1
    line 4: Av(132, 321): FAILS at length 1: claimed an undefined value (the factorial of a negative number), counted 1
    line 5: Av(12): FAILS at length 3: claimed an undefined value (division by zero), counted 1
    line 6: Av(12): FAILS at length 4: claimed an undefined value (division by zero), counted 1
    line 7: Av(132): FAILS at length 1: claimed an undefined value (a count at a length outside 0 to n-1), counted 1
    line 8: Av(132) by descents: FAILS at length 3 with 2 descents: claimed an undefined value (division by zero), counted 1
    line 9: Av() by descents: FAILS at length 0 with 0 descents: claimed an undefined value (a count at a length outside 0 to n-1), counted 1
    9 claims: 9 failed, 0 with unchecked values
    """)
}

test "check tries a refined formula for every k" with scenarios {
  claims = """
    Av(132) by descents has a(n,k) = binom(n,k)*binom(n,k+1)/n
    Av() by descents has a(n, k) = (k+1)*a(n-1, k) + (n-k)*a(n-1, k-1)
    Av(132, 231) by inversions has a(n,k) = a(n-1,k) + a(n-1,k-n+1) for n >= 2
    Av(123) by descents has a(n,k) = binom(n,k)*binom(n,k+1)/n
    Av(321) by inversions has a(n,k) = sum(i, 0, n-1, a(n-1, k-i))
    """

  expect_findings("check - -n 7", claims, 1, """
    line 1: Av(132) by descents: agrees with the formula from length 1 through length 7, and isn't proved beyond it
    line 2: Av() by descents: agrees with the formula from length 1 through length 7, and isn't proved beyond it
    line 3: Av(132, 231) by inversions: agrees with the formula from length 2 through length 7, and isn't proved beyond it
    line 4: Av(123) by descents: FAILS at length 3 with 0 descents: claimed 1, counted 0
    line 5: Av(321) by inversions: FAILS at length 3 with 3 inversions: claimed 1, counted 0
    5 claims: 2 failed, 0 with unchecked values
    """)
}

test "check compares a generating function's coefficients" with scenarios {
  claims = """
    Av(132) has A(x) = (1 - sqrt(1-4*x))/(2*x)
    Av(132) has A(x) = 1/(2*x) - sqrt(1-4*x)*x^-1/2 for n >= 0
    Av(1342) has A(x) = 32*x/(1 + 20*x - 8*x^2 - sqrt(1-8*x)^3) for n >= 0
    Av(2413, 3142) has A(x) = (1 - x - sqrt(1 - 6*x + x^2))/2
    Av(2413, 3142) has A(x) = (1 - x - sqrt(1 - 6*x + x^2))/2 for n >= 0
    Av(123, 2143) has A(x) = (1-2*x)/(1 - 3*x + x^2) + x^6/3
    Av(12) has A(x) = x^40/((1 + x^40 - x^41) - 1)
    """

  expect_findings("check - -n 8", claims, 1, """
    line 1: Av(132): agrees with the formula from length 1 through length 8, and isn't proved beyond it
    line 2: Av(132): agrees with the formula from length 0 through length 8, and isn't proved beyond it
    line 3: Av(1342): agrees with the formula from length 0 through length 8, and isn't proved beyond it
    line 4: Av(2413, 3142): agrees with the formula from length 1 through length 8, and isn't proved beyond it
    line 5: Av(2413, 3142): FAILS at length 0: claimed 0, counted 1
    line 6: Av(123, 2143): FAILS at length 6: claimed 268/3, counted 89
    line 7: Av(12): agrees with the formula from length 1 through length 8, and isn't proved beyond it
    7 claims: 2 failed, 0 with unchecked values
    """)
}

test "with no ending, a generating function's constant term has to be 0 or 1" with scenarios {
  claims = """
    Av(132) has A(x) = (1-sqrt(1-4*x))/(2*x) + 7
    Av(132) has A(x) = (1-sqrt(1-4*x))/(2*x)
    Av(132) has A(x) = (1-sqrt(1-4*x))/(2*x) - 1
    Av(132) has A(x) = (1-sqrt(1-4*x))/(2*x) + 1
    Av(132) has A(x) = (1-sqrt(1-4*x))/(2*x) - 1/2
    Av(132) has A(x) = (1-sqrt(1-4*x))/(2*x) - 2 + x^3
    Av(132) has A(x) = (1-sqrt(1-4*x))/(2*x) - 1 + x^3
    Av(132) has A(x) = (1-sqrt(1-4*x))/(2*x) + 7 for n >= 1
    Av(132) has A(x) = (1-sqrt(1-4*x))/(2*x) - 1 for n >= 0
    Av(132) has A(x) = (1-sqrt(1-4*x))/(2*x) + 7 for n >= 12
    Av(132,231) has a(n) = 2^(n-1)
    """

  expect_findings("check - -n 8", claims, 1, """
    line 1: Av(132): FAILS at length 0: claimed 8, counted 1
    line 2: Av(132): agrees with the formula from length 1 through length 8, and isn't proved beyond it
    line 3: Av(132): agrees with the formula from length 1 through length 8, and isn't proved beyond it
    line 4: Av(132): FAILS at length 0: claimed 2, counted 1
    line 5: Av(132): FAILS at length 0: claimed 1/2, counted 1
    line 6: Av(132): FAILS at length 0: claimed -1, counted 1
    line 7: Av(132): FAILS at length 3: claimed 6, counted 5
    line 8: Av(132): agrees with the formula from length 1 through length 8, and isn't proved beyond it
    line 9: Av(132): FAILS at length 0: claimed 0, counted 1
    line 10: Av(132): UNCHECKED from length 12, with no failure before it (needs --through 12)
    line 11: Av(132, 231): agrees with the formula from length 1 through length 8, and isn't proved beyond it
    11 claims: 6 failed, 1 with unchecked values
    """)
}

test "check rounds and wraps nothing in a formula" with scenarios {
  claims = """
    Av(132, 321) has a(n) = n!/(2*(n-2)!) + 1 for n >= 2
    Av(12) has a(n) = 1 + binom(n, 30)*2^128
    Av(12) has A(x) = 1/(1-x) + x^35/10^20
    Av(1324) has a(n) = n!
    """

  expect_findings("check - -n 40", claims, 1, """
    line 1: Av(132, 321): agrees with the formula from length 2 through length 40, and isn't proved beyond it
    line 2: Av(12): FAILS at length 30: claimed 340282366920938463463374607431768211457, counted 1
    line 3: Av(12): FAILS at length 35: claimed 100000000000000000001/100000000000000000000, counted 1
    line 4: Av(1324): FAILS at length 4: claimed 24, counted 23
    4 claims: 3 failed, 0 with unchecked values
    """)
}

test "a generating function is refused whatever -n is, even outside its range" with scenarios {
  command = "check - -n {each(1, 10, 200)}"
  expect_refusal(
    command,
    "line 3: the generating function has negative powers of x",
    """
      Av(132) = 1, 2, 6
      Av(132) has a(n) = binom(2*n,n)/(n+1)
      Av(132) has A(x) = (1 + sqrt(1-4*x))/(2*x) for n >= 20
      """,
  )
  expect_refusal(
    command,
    "line 2: a divisor is zero, or has no nonzero term through x^100",
    """
      Av(132) has A(x) = 2/(1 + sqrt(1-4*x))
      Av(132) has A(x) = x/(sqrt(1-4*x)^2 - 1 + 4*x)
      """,
  )
}

test "a formula that starts beyond -n is unchecked" with scenarios {
  claims = """
    Av(123, 321) has a(n) = 0 for n >= 5
    Av(123, 321) has a(n) = 0 for n >= 6
    """

  expect_findings("check - -n 5", claims, 3, """
    line 1: Av(123, 321): agrees with the formula from length 5 through length 5, and isn't proved beyond it
    line 2: Av(123, 321): UNCHECKED from length 6, with no failure before it (needs --through 6)
    2 claims: 0 failed, 1 with unchecked values
    """)
}
