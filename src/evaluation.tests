import ./patterns
import ./sample_expressions { read_expression, undefined_parts }

// `a` stands for the counts of Av(132) by descents, whose first rows are 1; 1; 1 1; 1 3 1.
fn evaluate_at(text: Str, n: Size, k: Size) -> Fraction {
  earlier = tables.tabulate(patterns.parse_set("132"), :descents, n - 1)
  letters = [Integer.from_int(n), Integer.from_int(k)]
  evaluate(read_expression(text, :refined_formula), letters, earlier)
}

fn value(text: Str) -> Text { "{evaluate_at(text, n: 4, k: 1)}" }

test value {
  "-2^2"                               => "-4"
  "2^3^2"                              => "512"
  "8/4/2"                              => "1"
  "2^-1"                               => "1/2"
  "0^0"                                => "1"
  "(n-k)^3/(k-3)"                      => "-27/2"
  "(2^64+1)-2^64"                      => "1"
  "(-1)^(10^30+1)"                     => "-1"
  "2^(6/2)*(6/2)!"                     => "48"
  "binom(n,2)"                         => "6"
  "binom(-1,0)+binom(n,-1)+binom(n,5)" => "0"
  "sum(i,k,n,1/i)"                     => "25/12"
  "sum(i,-2,n,sum(j,i,0,j))"           => "-4"
  "sum(i,n,k,1/0)"                     => "0"
  "sum(i,10^30,10^30+1,i-10^30)"       => "1"
  "a(n-1,k)"                           => "3"
  "a(0,0)"                             => "1"
  "a(3,-1)+a(3,3)+a(3,2^64+1)"         => "0"
}

test "one undefined part makes the whole undefined, for that part's reason" {
  sample = each(undefined_parts)
  text = each("#", "0*#", "(#)^0", "binom(-1,#)").replace("#", each(sample.parts))
  expect evaluate_at(text, n: 3, k: 0) fails Undefined(why) and why == sample.why
}
