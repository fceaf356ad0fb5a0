import ./patterns
import ./sample_expressions { read_expression }

// The value at n = 4 and k = 1, for Av(132) by descents, whose earlier rows are 1; 1; 1 1; 1 3 1.
fn value(text: Str) -> Text? {
  expression = read_expression(text, :refined_formula)
  earlier = tables.tabulate(patterns.parse_set("132"), :descents, 3)
  letters = [Integer.from_int(4), Integer.from_int(1)]
  found = evaluate(expression, letters, earlier) catch _ { return none }
  "{found}"
}

test value {
  "-2^2"                               => "-4"
  "2^3^2"                              => "512"
  "8/4/2"                              => "1"
  "2^-1"                               => "1/2"
  "0^0"                                => "1"
  "(n-k)^3/(k-3)"                      => "-27/2"
  "(2^64+1)-2^64"                      => "1"
  "(-1)^(10^30+1)"                     => "-1"
  "2^(6/2)*(6/2)!"                     => "48"
  "binom(n,2)"                         => "6"
  "binom(-1,0)+binom(n,-1)+binom(n,5)" => "0"
  "sum(i,k,n,1/i)"                     => "25/12"
  "sum(i,-2,n,sum(j,i,0,j))"           => "-4"
  "sum(i,n,k,1/0)"                     => "0"
  "sum(i,10^30,10^30+1,i-10^30)"       => "1"
  "a(n-1,k)"                           => "3"
  "a(0,0)"                             => "1"
  "a(3,-1)+a(3,3)+a(3,2^64+1)"         => "0"
}

test "one undefined part makes the whole undefined" {
  part = each(
    "1/0",
    "0^-1",
    "(-1)!",
    "(1/2)!",
    "4^(1/2)",
    "1^(1/2)",
    "binom(1/2,-1)",
    "binom(-1,1/2)",
    "sum(i,1/2,0,1)",
    "sum(i,1,1/2,1)",
    "sum(i,0,n,1/(n-i))",
    "a(n,0)",
    "a(n,-1)",
    "a(-1,0)",
    "a(2^64,0)",
    "a(1/2,0)",
    "a(1,-1/2)",
  )
  expect value(each("#", "0*#", "(#)^0", "binom(-1,#)").replace("#", part)) is none
}
