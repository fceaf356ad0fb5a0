# Reviews

## 2027-01-09, at e060b1c
One bug, which is about time. I saw no wrong count, finding or exit code.

### Bug: a long pattern takes minutes on a class of a few hundred permutations

    avoid table 132,321,2.3.4.5.6.7.8.9.10.11.12.1 -n 35

- **Right:** a table that ends with 296 at length 35, within a second or so. No length has more avoiders than that, and README.md says that the time grows with the counts. It warns of long patterns only "at lengths of 40 or more". A ten-line Python script counts the same class in 0.6 s, and `table 132,321 -n 39`, a larger class, takes under 0.1 s.
- **Seen:** the right table, after 150 s with nothing printed. It takes 15 s at `-n 30`, and 47 s at `-n 32`. With the pattern `2.3.4.5.6.7.8.9.10.11.12.13.14.15.1` it takes 54 s at `-n 30`.
- **Also at a tiny `-n`,** on less likely input. This takes 100 s to print 1, 2, 6, though neither pattern fits in a permutation of length 3:

      avoid table "$(seq -s . 15).17.16,$(seq -s . 34)" -n 3

### For the owner to decide
Each of these follows README.md or NOTES.md, but could hurt a user.
1. **A joint table with a row left out passes.** `Av(132) by both:` with just the row `3, 1: 0 1 2` gets "the claimed values are right, the last at length 3", and exits with 0. The rows for 0 and 2 descents are missing, and nothing says so. A count left off the end of a row does fail.
2. **A false chain isn't always shown at its first false link,** as the ticket asks. `Av(1324) = Av(1234) = Av(1342)` shows the second link, at length 6. That keeps SPEC.md's rule, and is the open question in NOTES.md.
3. **One huge value stops the whole draft.** `Av(12) has a(n) = 2^10^30` panics with exit code 101. The message doesn't name the draft's line, and later claims aren't checked.
4. **A form feed doesn't end a comment.** Text taken from a PDF has one between pages. With `# page 2`, a form feed and `Av(132) = 1, 2, 6` on one line, the false claim is skipped, and the draft can pass.
5. **A large `-n` is costly even where the counts are small.** `table 132,321 -n 700` took 2.1 GB and 34 s.
6. **Far-off powers of x.** `Av(12) has A(x) = x^101/(x^101-x^102)` is true, but is refused for its divisor. `x^-100000 - x^-100000 + 1/(1-x)` was still running when I stopped it at 40 s.

### What I tried
- **Random input against a separate model in Python,** through length 7, with no difference: 4,000 chains and 150 `group` runs under all four refinements, 20,000 formulas with numbers of hundreds of digits or more, and 4,000 generating functions with negative powers, roots and terms that cancel.
- **Published results:** formulas or generating functions for Av(1234), Av(1342) and the separable permutations, the Eulerian and Mahonian numbers, the 91 Wilf classes of length 6, and the 38 and 242 of two and three patterns of length 4.
- **Odd input:** about 80 command lines and drafts, with misplaced `by`, `=` and `has`, wrapped lines, repeated options, byte order marks, UTF-16 and bad UTF-8. Also the example draft cut short at every byte, a draft reached through a link, the program's output as a draft, and a full output device.
- **Large input:** Av(1324) at length 14, 20,000 claims, a continued fraction 500 deep, 5,000 nested parentheses, and a failing `compare` at the largest `-n`.

## 2027-01-09, a second look, at 2d952d5
The code is the same as above. One bug, which widens the one above. I saw no wrong count, finding or exit code.

### Bug: a short pattern takes minutes too, on a class of a few hundred permutations

    avoid table 132,321,234561 -n 200

- **Right:** a table that ends with 791 at length 200, within a second or so. No length has more avoiders than that. README.md says that the time grows with the counts, and warns only of "a long pattern", but the longest here has six entries. A ten-line Python script counts the class in 0.8 s, and `table 132,321 -n 200`, which has 19,901 at that length, takes 0.2 s.
- **Seen:** the right count, after more than five minutes with nothing printed. It takes 0.4 s at `-n 50`, and 12 s at `-n 100`.
- **Also:** `table 132,321,2345671 -n 100` takes about three minutes to reach 486, where the script takes 0.3 s. `table 123,231,654312 -n 100` takes about 40 s to reach 391.

So a fix for the first bug should be tried on these as well.

### For the owner to decide
Each of these follows README.md, but could hurt a user. The six above still stand.
1. **A generating function's constant term isn't checked,** unless the claim ends with `for n >= 0`. `Av(132) has A(x) = (1-sqrt(1-4*x))/(2*x) + 7` agrees "from length 1", and exits with 0.
2. **One `-n` covers the whole draft, so its advice can't always be followed.** Take `Av(1342) = Av(2413)`, and then a table for `Av(132,321)` with the false row `20: 192`. The row is UNCHECKED and "needs --through 20". With that, the equality has about 10^14 avoiders to count first. I stopped it at 20 s, with nothing printed. The row has to be moved above it, or to a file of its own.
3. **Each claim counts its set afresh.** One claim on Av(1324) at length 14 took 14 s, and eight of them took 124 s.
4. **Some true formulas are said to FAIL,** with "an undefined value", because they use a fraction where an integer is needed. Two are `Av(132) has a(n) = (-1)^n*2^(2*n+1)*binom(1/2,n+1)` and `Av(132,231) has a(n) = 4^((n-1)/2)`. The finding doesn't say which part is undefined.

### What I tried
Most of this was on the release, built as README.md says.
- **Printed tables and claimed values against a separate model in Python,** with no difference: 1,040 tables, each number read by the column that it stands under, and 20,800 claimed tables. They covered all four refinements, lengths up to 18, patterns of ten or more entries, rows that are partial, repeated or out of order, and four kinds of line ending.
- **Typing slips against a separate grammar,** with no difference and no panic: 60,000 drafts with one to three slips, comparing whether each is refused, and the lines that are named. The 129 that were refused by a generating function's rules weren't compared.
- **Odd input:** about 70 drafts and command lines, with Latin-1 and cut-off characters at the end of a comment, NULs, leading zeros and numbers past 2^64.
- **The surroundings:** one, two and four cores, closed and non-blocking input and output, a slow pipe, a draft that's replaced during the run or has the output appended to it, a file name that isn't UTF-8, and three signals.
- **Large input:** a set of 40,320 patterns, sums of 100,000 terms, a claimed value of a million digits, and lengths of 30,000 and 3,000,000 on tiny classes. A generating function with 400 nested layers that each cancel a term can take over 30 s, which I don't count, since no draft would have one.
