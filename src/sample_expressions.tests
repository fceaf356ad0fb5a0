// What the tests of several modules need to make expressions.
import scan
import ./expressions { Expression, Kind }

// Fails unless all of the text is an expression of this kind.
pub fn read_expression(text: Str, kind: Kind = :plain_formula) -> Expression {
  var input = scan.new(text)
  expression = expressions.read(edit input, kind)
  input.expect_end()
  expression
}
