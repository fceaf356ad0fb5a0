import ./sample_expressions { read_expression }

test "operators bind as usual" {
  (bare, bracketed) = each(
    ("-2^2", "-(2^2)"),
    ("2^3^2", "2^(3^2)"),
    ("8/4/2", "(8/4)/2"),
    ("8/4*2", "(8/4)*2"),
    ("1-2-3+4", "((1-2)-3)+4"),
    ("1+2*3^4", "1+(2*(3^4))"),
    ("2^-1/2", "(2^(-1))/2"),
    ("2^-3^2", "2^(-(3^2))"),
    ("2*-3--4", "(2*(-3))-(-4)"),
    ("-n!^3!", "-((n!)^(3!))"),
    (" + binom ( n ,\t2 ) ! ", "(binom(n,2))!"),
  )

  expect read_expression(bare) == read_expression(bracketed)
}

test "a sum's letter comes after those that are in use" {
  expect read_expression("sum(i, n, k, sum(x, i, i, x))", :refined_formula)
    == :sum(:letter(0), :letter(1), :sum(:letter(2), :letter(2), :letter(3)))
}

test "a number may be of any length" {
  expect read_expression("1" + "0".repeat(6000)) == :number(Integer.from_int(10).pow(6000))
}

fn refusal(text: Str, kind: Kind) -> Text? {
  _ = read_expression(text, kind) catch e { return e.message }
  none
}

test refusal {
  "(n!)!", :plain_formula                                => none
  "n!!", :plain_formula                                  => "the double factorial !! isn't allowed"
  "n! !", :plain_formula                                 => "the double factorial !! isn't allowed"
  "1 +", :plain_formula                                  => "expected a number, a name or ("
  "2**3", :plain_formula                                 => "expected a number, a name or ("
  "k", :plain_formula                                    => `"k" isn't allowed here in a formula for a(n)`
  "N", :plain_formula                                    => `"N" isn't allowed here in a formula for a(n)`
  "sqrt(1)", :plain_formula                              => `"sqrt" isn't allowed here in a formula for a(n)`
  "nk", :refined_formula                                 => `"nk" isn't allowed here in a formula for a(n,k)`
  "sum(i,0,i,1)", :plain_formula                         => `"i" isn't allowed here in a formula for a(n)`
  "sum(i,0,1,1)+i", :plain_formula                       => `"i" isn't allowed here in a formula for a(n)`
  "sum(k,0,sum(k,0,n,k),k)+sum(k,0,n,k)", :plain_formula => none
  "sum(k,0,n,k)", :refined_formula                       => "a sum's letter can't be k, which is already in use"
  "sum(n,0,1,1)", :plain_formula                         => "a sum's letter can't be n, which is already in use"
  "sum(a,0,1,1)", :plain_formula                         => "a sum's letter can't be a, which is already in use"
  "sum(i,0,1,sum(i,0,1,1))", :plain_formula              => "a sum's letter can't be i, which is already in use"
}

test "bad syntax is refused" {
  text = each(
    "",
    "2n",
    "2(n)",
    "n(2)",
    "1 2",
    "1.5",
    "(1",
    "1)",
    "()",
    "!",
    "binom(1)",
    "binom",
    "binom(1,2,3)",
    "a(1,2)",
    "sum(I,0,1,1)",
    "sum(ij,0,1,1)",
    "sum(1,0,1,1)",
    "sum(i,0,1)",
    "2−1",
  )
  expect refusal(text, :plain_formula) is not none
}

expect refusal("a(n-1)", :refined_formula) is not none

test "a generating function has its own names, and none in an exponent" {
  text = each(
    "n",
    "a(1)",
    "binom(2,1)",
    "sum(i,0,1,x)",
    "3!",
    "x^3!",
    "2^x",
    "x^(0*x)",
    "x^sqrt(1)",
    "x^-2^x",
  )
  expect refusal(text, :generating_function)?.contains("isn't allowed here") == true
}
