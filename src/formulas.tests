import ./draft
import ./model

fn verdict(line: Str, through: Size) -> Verdict {
  claimed = draft.parse(line)[0]
  :formula(set, formula) = claimed.statement else panic("a formula")
  check(set, claimed.by, formula, through)
}

fn wrong(length: Size, column: Size, claimed: Int, counted: Int) -> Verdict {
  value = Fraction.from_int(claimed)
  :wrong(Mismatch { length, cell: Cell { column }, claimed: :exact(value), counted })
}

fn undefined(length: Size, column: Size, why: Undefined, counted: Int) -> Verdict {
  :wrong(Mismatch { length, cell: Cell { column }, claimed: :undefined(why), counted })
}

// An expression that's 1 at this length and column, and 0 everywhere else.
fn only_at(by: Refinement, length: Int, column: Int) -> Text {
  if by is :length { "0^(n-{length})^2" } else { "0^((n-{length})^2+(k-{column})^2)" }
}

data Slip { length: Length, column: Column, is_undefined: Bool }
type Length = Int where 0 <= it <= 5
type Column = Int where 0 <= it <= 11

test "a formula for the model's table first fails at its first slip that's in range" (
  seed: u64,
  by: Refinement,
  slips: [Slip; 4],
  start: Length,
  through: Length,
) {
  if by is :both { return }  // A draft's formula can't be by both.

  set = model.random_set(seed)
  var terms = List<Text>(), failures = List<Verdict>()
  for length in 0..=5 {
    for column, count in model.formula_row(set, by, length) {
      terms.push("{count}*{only_at(by, length, column)}")
      here =
        slips.filter(slip => slip.length == length and (by is :length or slip.column == column))
      if here.is_empty() or not (start <= length <= through) { continue }
      failures.push(
        if here.any(slip => slip.is_undefined) {
          undefined(length, column, :zero_divisor, count)
        } else {
          wrong(length, column, count - here.size, count)
        }
      )
    }
  }

  for slip in slips {
    spot = only_at(by, slip.length, slip.column)
    terms.push(if slip.is_undefined { "0/(1-{spot})" } else { "-{spot}" })
  }

  left = if by is :length { "a(n)" } else { "a(n,k)" }
  line = "{set} by {by.name} has {left} = {terms.join(" + ")} for n >= {start}"
  passing: Verdict = if start > through { :unchecked } else { :agrees_through(through) }
  expect verdict(line, through) == (failures.first() else passing)
}

test "k goes as far as any permutation's statistic, and no further" {
  (by, length) = (each(Refinement.descents, Refinement.inversions), each(0..=5))
  last = model.formula_row(PatternSet { patterns: [] }, by, length).size - 1
  start = "Av(21) by {by.name} has a(n,k) = 0^k + 0/(1-"
  expect verdict("{start}{only_at(by, length, last)}) for n >= 0", 6)
    == undefined(length, last, :zero_divisor, Int(last == 0))
  expect verdict("{start}{only_at(by, length, last + 1)}) for n >= 0", 6) == :agrees_through(6)
}

test "a recurrence reads the true counts, and can't read ahead in a longer table" {
  expect verdict("Av(132) has a(n) = 2*a(n-1) for n >= 4", 9) == wrong(4, 0, 10, 14)
  expect verdict("Av(12) has a(n) = a(n - 1 + 0^(n-33)^2)", 50)
    == undefined(33, 0, :length_out_of_range, 1)
}

test "longer steps neither skip a slip nor pass the last length" {
  slip = each(15..=40)
  line = "Av(12) has " + each("a(n) = 1 + {only_at(:length, slip, 0)}", "A(x) = 1/(1-x) + x^{slip}")
  expect verdict(line, 100) == wrong(slip, 0, 2, 1)
  expect verdict(line, slip - 1) == :agrees_through(slip - 1)
}

test "an early failure is found at once, however far she asks to go" {
  expect verdict("Av(1324) has a(n) = n!", 1 << 56) == wrong(4, 0, 24, 23)
  expect verdict("Av(1324) has A(x) = 2/(1+sqrt(1-4*x))", 1 << 56) == wrong(3, 0, 5, 6)
}

test "a start that's too large for an Int doesn't wrap around" {
  expect verdict("Av(12) has a(n) = 1 for n >= 18446744073709551617", 10) == :unchecked
}
