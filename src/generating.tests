import random
import ./sample_expressions { read_expression }

fn series_of(text: Str) -> Series { to_series(read_expression(text, :generating_function)) }

// The coefficients through x^4, or the reason for a refusal.
fn expansion(text: Str) -> Text {
  found = series_of(text) catch BadFunction(bad) { return bad.reason }
  found.coefficients(5).map(term => "{term}").join(" ")
}

test expansion {
  "(1-sqrt(1-4*x))/(2*x)"             => "1 1 2 5 14"
  "1/(2*x) - sqrt(1-4*x)*x^-1/2"      => "1 1 2 5 14"
  "sqrt((1-sqrt(1-4*x))/(2*x))^2"     => "1 1 2 5 14"
  "sqrt(1-4*x)^-1"                    => "1 2 6 20 70"
  "(1/x-1)^-2"                        => "0 0 1 2 3"
  "(1/x+1)^3*x^3"                     => "1 3 3 1 0"
  "x^(2^-1*4) + (x-x)^0 + 0^2"        => "1 0 1 0 0"
  "x^100/x^100"                       => "1 0 0 0 0"
  "x^101/(1/(1-x) - (1-x^100)/(1-x))" => "0 1 -1 0 0"
  "x^200*x^-200"                      => "1 0 0 0 0"
  "((1+x^300)-1)*x^-299"              => "0 1 0 0 0"
  "1/(((1+x^300)-1)*x^-200)*x^100"    => "1 0 0 0 0"
  "1 + x^10^30 + x^10^30*x^(1-10^30)" => "1 1 0 0 0"
  "(1/x + 1 - 1/x)^10^30"             => "1 0 0 0 0"
}

test "a divisor with no term through x^100 is zero, wherever it is" {
  part = each(
    "1/0",
    "0^-1",
    "0/(x-x)",
    "x^101/x^101",
    "x^101*(x^101)^-1",
    "x/(sqrt(1-4*x)^2-1+4*x)",
    "x^101/(1/(1-x) - (1-x^101)/(1-x))",
  )
  expect expansion(each("#", "0*(#)", "(#)^0", "1+x^500*(#)").replace("#", part))
    == "a divisor is zero, or has no nonzero term through x^100"
}

test "a root needs a power series with constant term 1" {
  expect expansion("0*sqrt({each("4", "0", "-1", "x", "x^2", "1+1/x", "x^-2", "1+x^-500")})")
    == "what's under sqrt must be a power series with constant term 1"
}

test "the whole has no negative powers" {
  expect expansion(each("1/x", "(1+sqrt(1-4*x))/(2*x)", "x^-10^30", "((1+x^300)-1)*x^-301"))
    == "the generating function has negative powers of x"
}

test "an exponent is an integer" {
  expect expansion(each("(1-4*x)^(1/2)", "1^2^-1", "x^(1/0)"))
    == "an exponent is undefined, or isn't an integer"
}

// A part that may have negative powers, and whose terms often cancel.
fn random_part(edit rng: random.Rng, depth: Int) -> Text {
  if depth == 0 {
    return "({rng.below(3)}+{1 + rng.below(2)}*x^{rng.below(5) - 2})"
  }

  (left, right) = (random_part(edit rng, depth - 1), random_part(edit rng, depth - 1))
  match rng.below(6) {
    0 => "({left}+{right})"
    1 => "({left}*{right})"
    2 => "({left}/{right})"
    3 => "({left}^{rng.below(5) - 2})"
    4 => "({left}+{right}-{left})"
    else => "sqrt(1+x/(1+x^-1*{right}^2))"
  }
}

test "the laws of algebra hold, however the terms cancel" (seed: u64) {
  var rng = random.new(seed)
  (f, g) = (random_part(edit rng, 2), random_part(edit rng, 2))
  for law in ["{f}*{g}/{g}/{f}", "({f}+{g})^2-{f}^2-{g}*{g}-2*{f}*{g}+1", "{f}^-3*{f}*{f}^2"] {
    expect expansion("({law})/(1-x)") == "1 1 1 1 1"
  }
}

test "a coefficient doesn't depend on how many are asked for" (seed: u64) {
  var rng = random.new(seed)
  found = series_of("1/(1+x^-1*{random_part(edit rng, 3)}^2)")
  longest = found.coefficients(9)
  for count in 0..9 { expect found.coefficients(count) == longest[..count] }
}
