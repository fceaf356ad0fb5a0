// The expressions in a draft's formulas, and how they're written.
import big { Integer }
import scan { Scanner }

pub type Expression =
  | number(Integer)
  | letter(Size)  // by its position among the letters that are in use there
  | negation(Expression)
  | binary(Operator, Expression, Expression)
  | factorial(Expression)
  | root(Expression)
  | sum(from: Expression, to: Expression, term: Expression)  // The term has one more letter.
  | count(length: Expression, column: Expression)            // A plain count is in column 0.

pub type Operator = plus | minus | times | over | power | binomial

// Why an expression has no value.
pub type Undefined = zero_divisor | not_an_integer | negative_factorial | length_out_of_range

// What an expression is for decides which names it may use.
pub table Kind        | letters: Str | functions: Str | description: Str {
  plain_formula       | "n"          | "a binom sum"  | "a formula for a(n)"
  refined_formula     | "nk"         | "a binom sum"  | "a formula for a(n,k)"
  generating_function | "x"          | "sqrt"         | "a generating function"
  generating_exponent | ""           | ""             | "a generating function's exponent"
}

fn Kind.is_formula(self) -> Bool { self is :plain_formula | :refined_formula }

fn Kind.refusal(self, name: Str) -> Text { "\"{name}\" isn't allowed here in {@description}" }

// The letters are the kind's own, and then those of the sums around this part.
data Scope { kind: Kind, letters: Text }

fn outermost(kind: Kind) -> Scope { Scope { kind, letters: kind.letters } }

const digits = ascii_set("0123456789")
pub const name_letters = ascii_set_where(byte => byte.is_letter())

// Reads as much as makes an expression, and leaves the rest.
pub fn read(edit input: Scanner, kind: Kind) -> Expression {
  read_terms(edit input, outermost(kind))
}

pub fn read_number(edit input: Scanner) -> Integer? {
  numeral = input.eat_word(digits)
  Integer.parse_decimal(numeral, numeral.size)
}

fn read_terms(edit input: Scanner, scope: Scope) -> Expression {
  var left = read_factors(edit input, scope)
  loop {
    operator: Operator = if input.eat_token("+") {
      :plus
    } else if input.eat_token("-") {
      :minus
    } else {
      return left
    }

    left = :binary(operator, left, read_factors(edit input, scope))
  }
}

fn read_factors(edit input: Scanner, scope: Scope) -> Expression {
  var left = read_factor(edit input, scope)
  loop {
    operator: Operator = if input.eat_token("*") {
      :times
    } else if input.eat_token("/") {
      :over
    } else {
      return left
    }

    left = :binary(operator, left, read_factor(edit input, scope))
  }
}

// A sign takes in the whole of a power, and an exponent may have a sign and powers of its own.
fn read_factor(edit input: Scanner, scope: Scope) -> Expression {
  if input.eat_token("-") { return :negation(read_factor(edit input, scope)) }
  if input.eat_token("+") { return read_factor(edit input, scope) }

  var base = read_operand(edit input, scope)
  if input.eat_token("!") {
    if input.eat_token("!") { fail input.error("the double factorial !! isn't allowed") }
    if not scope.kind.is_formula() { fail input.error(scope.kind.refusal("!")) }
    base = :factorial(base)
  }

  if not input.eat_token("^") { return base }
  above = if scope.kind.is_formula() { copy scope } else { outermost(:generating_exponent) }
  :binary(:power, base, read_factor(edit input, above))
}

fn read_operand(edit input: Scanner, scope: Scope) -> Expression {
  if read_number(edit input) is some(number) { return :number(number) }
  if input.eat_token("(") { return read_until(edit input, ")", scope) }

  name = input.eat_word(name_letters)
  if name.is_empty() { fail input.error("expected a number, a name or (") }
  if name.size == 1 and scope.letters.find(name[0]) is some(position) { return :letter(position) }
  if not scope.kind.functions.words().has(name) { fail input.error(scope.kind.refusal(name)) }

  input.expect_token("(")
  read_call(edit input, name, scope)
}

// Reads what follows a function's opening parenthesis.
fn read_call(edit input: Scanner, name: Str, scope: Scope) -> Expression {
  match name {
    "sum" => read_sum(edit input, scope)
    "sqrt" => :root(read_until(edit input, ")", scope))
    "binom" =>
      :binary(:binomial, read_until(edit input, ",", scope), read_until(edit input, ")", scope))
    "a" if scope.kind is :refined_formula =>
      :count(read_until(edit input, ",", scope), read_until(edit input, ")", scope))
    "a" => :count(read_until(edit input, ")", scope), :number(Integer.from_int(0)))
    else => panic("a kind lists only the functions that can be read")
  }
}

fn read_sum(edit input: Scanner, scope: Scope) -> Expression {
  letter = input.eat_word(name_letters)
  if letter.size != 1 or letter[0] is not 'a'..='z' {
    fail input.error("a sum starts with one lower-case letter, as in sum(i, 0, n, i^2)")
  }

  if letter == "a" or scope.letters.contains(letter) {
    fail input.error("a sum's letter can't be {letter}, which is already in use")
  }

  input.expect_token(",")
  from = read_until(edit input, ",", scope)
  to = read_until(edit input, ",", scope)
  :sum(from, to, read_until(edit input, ")", Scope { ..scope, letters: scope.letters + letter }))
}

fn read_until(edit input: Scanner, end: Str, scope: Scope) -> Expression {
  expression = read_terms(edit input, scope)
  input.expect_token(end)
  expression
}
