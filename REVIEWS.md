# Reviews

## 2027-01-09, at e060b1c
One bug, which is about time. I saw no wrong count, finding or exit code.

### Bug: a long pattern takes minutes on a class of a few hundred permutations

    avoid table 132,321,2.3.4.5.6.7.8.9.10.11.12.1 -n 35

- **Right:** a table that ends with 296 at length 35, within a second or so. No length has more avoiders than that, and README.md says that the time grows with the counts. It warns of long patterns only "at lengths of 40 or more". A ten-line Python script counts the same class in 0.6 s, and `table 132,321 -n 39`, a larger class, takes under 0.1 s.
- **Seen:** the right table, after 150 s with nothing printed. It takes 15 s at `-n 30`, and 47 s at `-n 32`. With the pattern `2.3.4.5.6.7.8.9.10.11.12.13.14.15.1` it takes 54 s at `-n 30`.
- **Also at a tiny `-n`,** on less likely input. This takes 100 s to print 1, 2, 6, though neither pattern fits in a permutation of length 3:

      avoid table "$(seq -s . 15).17.16,$(seq -s . 34)" -n 3

### For the owner to decide
Each of these follows README.md or NOTES.md, but could hurt a user.
1. **A joint table with a row left out passes.** `Av(132) by both:` with just the row `3, 1: 0 1 2` gets "the claimed values are right, the last at length 3", and exits with 0. The rows for 0 and 2 descents are missing, and nothing says so. A count left off the end of a row does fail.
2. **A false chain isn't always shown at its first false link,** as the ticket asks. `Av(1324) = Av(1234) = Av(1342)` shows the second link, at length 6. That keeps SPEC.md's rule, and is the open question in NOTES.md.
3. **One huge value stops the whole draft.** `Av(12) has a(n) = 2^10^30` panics with exit code 101. The message doesn't name the draft's line, and later claims aren't checked.
4. **A form feed doesn't end a comment.** Text taken from a PDF has one between pages. With `# page 2`, a form feed and `Av(132) = 1, 2, 6` on one line, the false claim is skipped, and the draft can pass.
5. **A large `-n` is costly even where the counts are small.** `table 132,321 -n 700` took 2.1 GB and 34 s.
6. **Far-off powers of x.** `Av(12) has A(x) = x^101/(x^101-x^102)` is true, but is refused for its divisor. `x^-100000 - x^-100000 + 1/(1-x)` was still running when I stopped it at 40 s.

### What I tried
- **Random input against a separate model in Python,** through length 7, with no difference: 4,000 chains and 150 `group` runs under all four refinements, 20,000 formulas with numbers of hundreds of digits or more, and 4,000 generating functions with negative powers, roots and terms that cancel.
- **Published results:** formulas or generating functions for Av(1234), Av(1342) and the separable permutations, the Eulerian and Mahonian numbers, the 91 Wilf classes of length 6, and the 38 and 242 of two and three patterns of length 4.
- **Odd input:** about 80 command lines and drafts, with misplaced `by`, `=` and `has`, wrapped lines, repeated options, byte order marks, UTF-16 and bad UTF-8. Also the example draft cut short at every byte, a draft reached through a link, the program's output as a draft, and a full output device.
- **Large input:** Av(1324) at length 14, 20,000 claims, a continued fraction 500 deep, 5,000 nested parentheses, and a failing `compare` at the largest `-n`.
