// What the tests of several modules need to make expressions.
import scan
import ./expressions { Expression, Kind, Undefined }

// Fails unless all of the text is an expression of this kind.
pub fn read_expression(text: Str, kind: Kind = :plain_formula) -> Expression {
  var input = scan.new(text)
  expression = expressions.read(edit input, kind)
  input.expect_end()
  expression
}

// Parts of a formula for a(n,k) that are undefined at n = 3 and k = 0, for this reason alone.
pub data UndefinedParts { why: Undefined, wording: Text, parts: List<Text> }

pub const undefined_parts: List<UndefinedParts> = [
  UndefinedParts {
    why: :zero_divisor,
    wording: "division by zero",
    parts: ["1/0", "1/k", "k/(n-3)", "0^-1", "k^-1", "k^(-2^64)", "sum(z,0,n,1/(n-z))"],
  },
  UndefinedParts {
    why: :negative_factorial,
    wording: "the factorial of a negative number",
    parts: ["(-1)!", "(2-n)!", "(-2^64)!", "sum(z,0,4,(n-z)!)"],
  },
  UndefinedParts {
    why: :length_out_of_range,
    wording: "a count at a length outside 0 to n-1",
    parts: ["a(n,0)", "a(n,-1)", "a(-1,0)", "a(-1,k)", "a(2^64,0)", "a(2^64,k)"],
  },
  UndefinedParts {
    why: :not_an_integer,
    wording: "a fraction where an integer is needed",
    parts: [
      "(1/2)!", "(n/2)!", "4^(1/2)", "4^(n/2)", "1^(1/2)", "k^(1/2)", "2^(-1/2)", "binom(1/2,-1)",
      "binom(-1,1/2)", "sum(z,1/2,0,1)", "sum(z,1,1/2,1)", "a(1/2,0)", "a(1/2,k)", "a(1,-1/2)",
    ],
  },
]
