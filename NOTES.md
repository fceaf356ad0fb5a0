# Notes

## Rules that must always hold
1. A count is the number of permutations that avoid every one of my patterns. None is missed, counted twice, or put under the wrong descents or inversions.
2. Every refined table adds up exactly to its plain count.
3. I'm told that two sets agree only through the length that was computed, even if their avoiders have run out, unless a symmetry proves it. That symmetry has to turn one set into the other, and keep the statistic that I asked about.
4. A chain passes exactly when each of its links would pass on a line of its own.
5. A value or a formula of mine is called right only at lengths where the true count was computed, and equals its exact value. Nothing is rounded, wrapped or skipped.
6. A claim that's false, or a formula that's undefined, is shown at the smallest length in its range where it fails.
7. The reason given for an undefined value is true of my formula at the place that's shown.
8. Changing `-n` never changes a generating function's coefficient, or whether it's refused, even if its range is beyond `-n`.
9. A generating function with no `for` ending never passes unless its constant term is 0 or 1.
10. A comment never hides what follows a line ending, a form feed or a vertical tab.

## Other rules that a user would notice
Sets, tables and groups:
- Only classical patterns are read. One with dashes, such as 1-32, is refused, since it would mean a vincular pattern.
- `-n` has no upper limit, and memory grows with it even where the counts are small: `table 132,321 -n 700` takes 2 GB.
- Tables are printed from length 1, without the zeros at the end of a row, or a joint table's rows that are all zero. A draft may still have a row for length 0, where the empty permutation is counted.
- Groups are in the order of their first sets. Each later group says where it first differs from the earlier one that it matches longest.
- Each finding or table is written as soon as it's ready, even to a file or a pipe, so stopping a long run loses none of the earlier ones.

Drafts and equalities:
- A draft's line ends at LF, CR LF, a bare CR, or Unicode's next line, line separator or paragraph separator.
- Outside a comment, a form feed is read as a space, and a vertical tab isn't. Neither ends the line there.
- A mistake anywhere in a draft, or a draft with no claims, is refused before anything is counted.
- In a chain of three or more sets, even `by length` is refused before the last set. With two sets it's allowed after the first, and changes nothing.
- A proof by symmetry first drops any pattern that contains another of its set, so Av(123, 1234) = Av(321) is reported as proved.
- An equality, or a chain's link, that a symmetry proves isn't counted at all.

Formulas:
- A sign may come before any operand, as in `2*-3` or `+1`.
- `n! !` is refused as a double factorial, and `(n!)!` is allowed.
- A sum's letter is in use only in its term, and not in its ends. `a` is in use even in a formula that never calls it. `x` isn't, and nor is `k` in a formula for plain counts.
- An empty sum's term isn't worked out, so it can't make the value undefined. Every other part is, so `0*(1/0)` is undefined.
- `a(m,j)` is 0 for a j that no permutation reaches, but is undefined for a wrong m whatever j is.
- Numbers and nesting have no limit. A value that's too large to hold, such as `2^10^30`, ends the run as a breakdown, and is never called undefined. So does nesting that's tens of thousands deep.
