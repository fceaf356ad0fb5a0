# Forbidden Pattern Tables

`avoid` is a command for a mathematician who wants to check a paper on permutation patterns before submitting it. You copy the paper's counts, tables, formulas and conjectured equalities into a text file, called a draft. `avoid` counts the permutations itself, and shows each false claim at the smallest length where it fails. It can also print tables of counts, and group the sets whose counts match.

A permutation contains a pattern when some of its entries, read left to right, have the same relative order as the pattern. Otherwise it avoids the pattern. So 3142 contains 132, in its entries 1, 4 and 2, and it avoids 123. `Av(132, 4321)` stands for the permutations that avoid both of those patterns. Their counts can be refined by descents, which are entries that are greater than the next one, and by inversions, which are pairs of entries that have the greater one first.

## Checking a draft

Build the program from the top of this project. That also proves and tests it, which takes a few minutes.

    stet release -o out/avoid

Save these four claims as draft.txt. The last one is false.

    Av(132) = 1, 2, 5, 14, 42
    Av(132) = Av(231)
    Av(132) has a(n) = binom(2*n,n)/(n+1)
    Av(1234) = Av(1324)

Then check them through length 8:

    out/avoid check draft.txt -n 8

It prints a finding for each claim, and exits with 1 because one of them fails:

    line 1: Av(132): the claimed values are right, the last at length 5
    line 2: Av(132) = Av(231): holds at every length, by reversal
    line 3: Av(132): agrees with the formula from length 1 through length 8, and isn't proved beyond it
    line 4: Av(1234) = Av(1324): FAILS at length 7: 2761 against 2762
    4 claims: 1 failed, 0 with unchecked values

`-n`, or `--through`, is the greatest length to compute, and is 10 by default. To read the draft from standard input, give `-` as its name.

examples/draft.txt is a longer draft, with refined tables. **Three of its claims are false on purpose,** so `out/avoid check examples/draft.txt -n 12` reports three failures.

## The other commands

    out/avoid table 132,4321 -n 8              # counts by length
    out/avoid table 132 --by descents          # or by inversions, or by both
    out/avoid group 1234 4321 1243 1324 1342   # which sets have matching counts
    out/avoid compare 1234 1324                # the first length at which two or more sets differ

On the command line a set is written `132,4321` or `"Av(132, 4321)"`, and `"Av()"` forbids nothing. Here and in a draft, a pattern of ten or more entries has dots between them, as in `10.1.2.3.4.5.6.7.8.9`. All three commands take `-n` and `--by`.

## Writing a draft's claims

A claim gives a set's counts, says that sets have equal counts, or gives a formula. These are the ways to write the first two.

    Av(132) = 1, 2, 5, 14            # plain counts, from length 1
    Av(1342) = Av(2413)              # an equality
    Av(132) = Av(213) by descents    # a refined equality
    Av(1234) = Av(1243) = Av(2143)   # a chain, which is one claim

    Av(1324):                        # plain counts at chosen lengths
      10: 591950

    Av(132) by inversions:           # a length, then the counts for 0, 1, 2, ... inversions
      3: 1 1 2 1
      4: 1 1 2 ...                   # without the dots, the rest of the row is claimed to be zero

    Av(123) by both:                 # a length and a number of descents, then counts by inversions
      3, 1: 0 2 2

A comment starts at `#`. It ends with its line, or at a form feed or a vertical tab, as text from a PDF has between pages. What follows one of those is read as a line of its own, under the same line number.

A chain has only sets. Its `by` goes after the last one, and covers them all.

Only the rows that you write are checked. Commas separate counts, so leave them out of thousands. A value at a length beyond `-n` is reported as UNCHECKED.

## Equalities and chains

An equality, in a draft or given to `compare`, gets one of three answers:

    Av(132) = Av(231): holds at every length, by reversal
    Av(1342) = Av(2413): agrees through length 10, and isn't proved beyond it
    Av(1234) = Av(1324): FAILS at length 7: 2761 against 2762

An equality may be a chain of any number of sets, as in `compare 132 231 213`. Each set and the next make a link, and the chain gets one finding:

    Av(132) = Av(231) = Av(213): holds at every length, by reversal; by complement
    Av(123) = Av(321) = Av(132): agrees through length 10, and isn't proved beyond it
    Av(1234) = Av(4321) = Av(1324): FAILS at length 7: 2761 for Av(4321) against 2762 for Av(1324)

It holds at every length if a symmetry proves each link. A false chain is shown at the smallest length where any link fails, with the leftmost link that fails there.

Any combination of reversal, complement and inverse can prove that plain counts agree. For inversions, reversal and complement have to be used together or not at all. For descents the same holds, and the inverse can't be used.

## Formulas, recurrences and generating functions

A draft may give a set's counts by a formula, a recurrence or a generating function.

    Av(132) has a(n) = binom(2*n,n)/(n+1)
    Av(123,2143) has a(n) = 3*a(n-1)-a(n-2) for n >= 3
    Av(132) by descents has a(n,k) = binom(n,k)*binom(n,k+1)/n
    Av(132) has A(x) = (1-sqrt(1-4*x))/(2*x)

Each is checked from length 1 through `-n`. An ending `for n >= N` starts it at N instead, which may be 0. With no ending, a generating function's constant term may be 1 or 0, since authors count the empty permutation or leave it out, and any other fails at length 0. The findings look like these, and the last is for an N beyond `-n`:

    agrees with the formula from length 1 through length 10, and isn't proved beyond it
    FAILS at length 4 with 1 descent: claimed -27/2, counted 6
    FAILS at length 1 with 0 descents: claimed an undefined value (division by zero), counted 1
    UNCHECKED from length 12, with no failure before it (needs --through 12)

Expressions have whole numbers, parentheses and `+-*/^`, with the usual precedence: `-2^2` is -4, `2^3^2` is 512 and `8/4/2` is 1. A product needs its `*`. Exponents are integers, as in `2^-1`, and `0^0` is 1. Arithmetic is exact, in fractions of any size.

A formula may also use:
- `n`, and the factorial `m!`, which binds tightest. `!!` is refused.
- `binom(m,j)`, which is 0 unless 0 <= j <= m.
- `sum(i,FROM,TO,TERM)`, with both ends included, and 0 if empty. Its letter is any lower-case one that isn't in use there, so not `n` or `a`. Sums may nest.
- `a(m)`, the true count at a length from 0 to n-1.

By descents or inversions, but not by both, the formula is for `a(n,k)`. It's checked for each k from 0 to the most that any permutation of length n has. It may use `k`, and in place of `a(m)` the true count `a(m,j)`, which is 0 for a negative j.

A value is undefined, and the claim fails there, if any part of it is. The finding gives one of these reasons, and any one of them if several apply:
- `division by zero`, which covers a negative power of zero.
- `a fraction where an integer is needed`, as an exponent, a sum's end or an argument of `!`, `binom` or `a`. A true formula with `binom(1/2,n)` in it has to be rewritten.
- `the factorial of a negative number`.
- `a count at a length outside 0 to n-1`.

A generating function's coefficient of x^n is the claimed plain count. It may use `x` and `sqrt`, but neither in an exponent. It may not use `n`, `a`, `!`, `binom` or `sum`, even on constants, as in `x^3/3!`. It's refused, whatever `-n` is, unless it keeps these rules:
- What's under `sqrt` is a power series with constant term 1, as its root is.
- The whole has no negative powers of x, though its parts may.
- It doesn't divide by zero. **A divisor with no nonzero term through x^100 is taken for zero,** and so is such a base of a negative power. So `1/x^101` is refused, but `x^-101` isn't a division by zero, since its base is x.

## Exit codes

The exit code is 1 if a claim or a comparison fails, 3 if none fails but some values or formulas are unchecked, 2 for input that can't be read, and otherwise 0. A run that breaks down exits with 102 if memory ran out, or else 101, as does one that would have passed but couldn't write its output.

## Speed and limits

Every avoider is counted one by one, so the time grows with the counts: the 1.2 billion of Av(1324) at length 14 take about 10 seconds on four cores. `compare` and `check` stop counting for a claim soon after it fails, however large `-n` is. `check` then goes on to the next claim.

**One `-n` covers a whole draft.** If you raise it to reach an UNCHECKED row of a small class, the other claims may be counted that far too, which for a large class could take years. Claims are checked in order, so move that row's claim above them, or to a file of its own.

**Each claim counts its set afresh.** Eight claims about one set take about eight times as long as one.

A class with a few hundred avoiders of each length usually takes a second or less, even with long patterns. Two kinds stay slow:
- A class in which some avoider can take the next entry almost anywhere, at lengths in the hundreds. Doubling `-n` then takes about 16 times as long. `table 132,312,1234,2134 -n 400` takes about 20 seconds, though it ends with only 798.
- A set with two very long patterns that each have many short runs, such as 60 and 200 entries in falling runs of up to four. Whatever `-n` is, it can take long to find out whether one contains the other.

`compare` and `check` count a class again as they go further, so at long lengths they take about six times as long as `table`.

In a generating function, terms that cancel across tens of thousands of powers, as in `x^-100000 - x^-100000`, are slow.

## What's proved, and what's tested

The statements in the next four lists are proved, for every set of patterns and every length. The claims that say when yours pass or fail are in src/findings.stet.

Tables and groups:
- Each count is the number of permutations of that length that avoid every pattern, and have that cell's descents or inversions. None is missed or counted twice.
- Every refined table adds up exactly to its plain count.
- `group` lists each set as often as you gave it. The sets in a group have the same true counts through `-n`, and no two groups do. Where two groups are said to first differ, they do.

Equalities and chains:
- An equality passes exactly when it's true through `-n`. A chain passes exactly when each of its links would pass alone.
- "Agrees through length N" means that N is your `-n`, and that all of the sets' true counts match in every cell up to it.
- "Holds at every length" is true, and comes with a symmetry for each link, in order. That symmetry turns one set's avoiders into exactly the other's, and keeps the statistic that you asked about.
- A failure is shown at the smallest length where any link fails, with the leftmost link that fails there and its true counts.

Values and formulas:
- Your values pass exactly when they're all true and within `-n`, and fail exactly when one within `-n` is false. Otherwise they're unchecked.
- A failure shows your value beside the true count, and all your values at smaller lengths are right.
- A formula agrees exactly when it starts within `-n`, and its exact value is the true count at every length from there through `-n`. For `a(n,k)`, that covers every k that any avoider has.
- A false or undefined formula is shown at the smallest length in its range where it fails, and the smallest k there, with its exact value, if it has one, and the true count.
- The reason for an undefined value is true of some part of your formula, at the length and the k that are shown. It never comes from an empty sum's term.
- A generating function is judged in the same way, by the coefficients that the program works out for it. Their arithmetic is exact, and `-n` doesn't change them. **That they really are your function's coefficients is only tested.**
- With no `for` ending, a generating function never passes unless the constant term that's worked out for it is 0 or 1. Its range starts at length 1 if so, and otherwise at 0.

Stopping early:
- If a claim fails at length n, counting for that claim stops by length n + n/16.

Where the proofs stop:
- They start after your input has been read, and end before the answer is put into words.
- They're about runs that finish, and put no limit on time or memory.
- They rely on a few definitions being the right ones. To check those, read `true_count` in src/counts.stet, `has_pattern` in src/occurrences.stet, `descents` and `inversions` in src/permutations.stet, and `Symmetry.image` in src/symmetries.stet. For formulas, read `meaning` and `is_reason` in src/meanings.stet, `expansion` in src/expansions.stet, `is_covered` in src/formulas.stet and the arithmetic in src/ratios.stet. `true_count` goes through a list of a length's permutations, which is proved to have each just once.

The rest is only tested:
- Sets, drafts and options are read rightly, and passed to the proved code.
- A generating function is turned into the right power series, or refused, without looking at `-n`. The recurrences used for a series' powers, quotients and square roots are the right ones.
- The exit codes and the printed text are right, including each symmetry's name and each reason's wording, and fractions are in lowest terms. Each command's output is compared with a brute-force model on short permutations.
- A symmetry is found whenever one applies. If one were missed, the equality would just be said to agree through `-n`.
- Small classes are counted quickly. That's tried on random ones and a few chosen ones, under every symmetry.
- The groups come in the right order, and each later one is compared with the right earlier one.

As a check on the definitions, the counts are also compared with that model through length 7 or 8, along single branches to length 12, for small classes through length 20, and with published counts.

Two things are checked at run time. Counts are 64-bit, and an overflow stops the program. So would a remainder in reducing a fraction or working out `binom`.

## Finding your way in the code

Each file in src/ begins by saying what it's for. src/main.stet is the command line. It has draft.stet read the claims and findings.stet judge them, and report.stet puts the answers into words. The counts come from census.stet, which walks the tree of avoiders that growth.stet grows, and containment.stet chooses between the two searches for a pattern.

The lemmas that serve a module's proofs are in src/proofs/. A lemma that's left among compiled code is a promise in its own right.

A module's tests are beside it, and those of whole commands are in src/commands/. The brute-force model is src/model.tests, and the scripts in test/ run the built program on large inputs. While you work, run `stet test`. Before you finish, run `stet prove --thorough` and `stet test --thorough --scripts`. NOTES.md has the rules that must always hold, and the smaller ones that this page leaves out.
