# Notes

## Open questions
- Does "by length, descents and inversions" ask for a table for each statistic, or for one joint table? Both are offered.
- "Inversion" in "reversal, complement or inversion" is read as taking a permutation's inverse, and combinations of the three count as proofs too.
- May a proof by symmetry first drop a pattern that contains another of its set? It does, since such a pattern forbids nothing more. So Av(123, 1234) = Av(321) is reported as proved.

## Rules that must always hold
1. A count is the number of permutations that avoid every one of my patterns. None is missed, counted twice, or put under the wrong descents or inversions.
2. Every refined table adds up exactly to its plain count.
3. I'm told that two sets agree only through the length that was computed, unless a symmetry proves it.
4. A symmetry is offered as a proof only if it turns one set into the other and keeps the statistic that I asked about.
5. A failed claim is shown at the smallest length where it fails.
6. A value of mine is never called right unless it was computed and matches.

## Other rules that a user would notice
- Only classical patterns are read. One with dashes, such as 1-32, is refused, since it would mean a vincular pattern.
- Tables are printed from length 1, without the zeros at the end of a row, or a joint table's rows that are all zero. A draft may still have a row for length 0, where the empty permutation is counted.
- A draft's line, and so a comment, ends at LF, CR LF, a bare CR, or Unicode's next line, line separator or paragraph separator.
- A mistake anywhere in a draft, or a draft with no claims, is refused before anything is counted.
- Each finding or table is written as soon as it's ready, even to a file or a pipe, so stopping a long run loses none of the earlier ones.
- An equality that a symmetry proves isn't counted at all.
- Two sets whose avoiders both run out are still said to agree only through the computed length.
- Groups are in the order of their first sets. Each later group says where it first differs from the earlier one that it matches longest.
- `-n` has no upper limit. `table` and `group` set aside memory for every length up to it, so one in the millions can run out of memory.
