# Notes

## Open questions
None.

## Rules that must always hold
1. A count is the number of permutations that avoid every one of my patterns. None is missed, counted twice, or put under the wrong descents or inversions.
2. Every refined table adds up exactly to its plain count.
3. I'm told that two sets agree only through the length that was computed, unless a symmetry proves it.
4. A symmetry is offered as a proof only if it turns one set into the other and keeps the statistic that I asked about.
5. A failed claim is shown at the smallest length where it fails.
6. A value of mine is never called right unless it was computed and matches.
7. A formula is said to agree only at lengths where its exact value was worked out and equals the true count. Nothing is rounded, wrapped or skipped.
8. A false or undefined formula is shown at the smallest length in its range where it fails.
9. Changing `-n` never changes a generating function's coefficient, or whether it's refused.
10. A chain passes exactly when each of its links would pass on a line of its own.
11. Chains change no word of the answer to an equality of two sets.
12. A generating function with no `for` ending never passes unless its constant term is 0 or 1.
13. A comment never hides what follows a line ending, a form feed or a vertical tab.
14. The reason given for an undefined value is true of my formula at the place that's shown.

## Other rules that a user would notice
- A proof by symmetry first drops any pattern that contains another of its set, so Av(123, 1234) = Av(321) is reported as proved.
- `-n` has no upper limit, and memory grows with it even where the counts are small: `table 132,321 -n 700` takes 2 GB.
- Only classical patterns are read. One with dashes, such as 1-32, is refused, since it would mean a vincular pattern.
- Tables are printed from length 1, without the zeros at the end of a row, or a joint table's rows that are all zero. A draft may still have a row for length 0, where the empty permutation is counted.
- A draft's line, and so a comment, ends at LF, CR LF, a bare CR, or Unicode's next line, line separator or paragraph separator.
- Outside a comment, a form feed is read as a space, and a vertical tab isn't. Neither ends the line there.
- A mistake anywhere in a draft, or a draft with no claims, is refused before anything is counted.
- Each finding or table is written as soon as it's ready, even to a file or a pipe, so stopping a long run loses none of the earlier ones.
- An equality, or a chain's link, that a symmetry proves isn't counted at all.
- In a chain of three or more sets, even `by length` is refused before the last set. With two sets it's allowed after the first, and changes nothing.
- Two sets whose avoiders both run out are still said to agree only through the computed length.
- Groups are in the order of their first sets. Each later group says where it first differs from the earlier one that it matches longest.
- A sign may come before any operand, as in `2*-3` or `+1`.
- `n! !` is refused as a double factorial, and `(n!)!` is allowed.
- A sum's letter is in use only in its term, and not in its ends. An empty sum's term isn't worked out, so it can't make the value undefined. Every other part is, so `0*(1/0)` is undefined.
- `a` can't be a sum's letter, even in a formula that never calls it. `x` can, and so can `k` in a formula for plain counts.
- By descents or inversions, length 0 has just k = 0. `a(m,j)` is 0 for a j that no permutation reaches, but is undefined for a wrong m whatever j is.
- A generating function may not use `!`, `binom` or `sum`, even on constants, as in `x^3/3!`.
- The divisor of a negative power is its base, so `x^-101` is allowed, though `1/x^101` is refused.
- A generating function is refused for breaking its rules even if its range is beyond `-n`.
- Numbers and nesting have no limit. A value that's too large to hold, such as `2^10^30`, ends the run as a breakdown, and is never called undefined. So does nesting that's tens of thousands deep.
