# Notes

## Open questions
- Does "by length, descents and inversions" ask for a table for each statistic, or for one joint table? Both are offered.
- "Inversion" in "reversal, complement or inversion" is read as taking a permutation's inverse, and combinations of the three count as proofs too.
- May a proof by symmetry first drop a pattern that contains another of its set? It does, since such a pattern forbids nothing more. So Av(123, 1234) = Av(321) is reported as proved.
- Should a draft's joint table have to give every row of a length that it mentions? It needn't, so `Av(123) by both:` with only `3, 1: 0 2 2` is called right, though it covers 4 of the 5 avoiders. The alternative is to read a missing row as zeros, as a row's missing end is read, which would fail a table that's an excerpt.
- Should a count with a thousands separator be refused? `2,740` or `2 740` is read as two counts, so a true sequence fails with "claimed 2, counted 2740". Refusing it would also refuse a list such as `1,42,132`.
- Should `-n` have an upper limit? It has none, and memory grows with it even where the counts are small: `table 132,321 -n 700` takes 2 GB, and `table 123,321 -n 1000000000` runs out at once. Any fixed limit would refuse some runs that work.
- Do long patterns matter at lengths far past 20? The search for a pattern tries its entries one by one, so `table 132,321,23456781 -n 60` takes a minute for a few hundred avoiders of each length. It would take another kind of search to do better.

## Rules that must always hold
1. A count is the number of permutations that avoid every one of my patterns. None is missed, counted twice, or put under the wrong descents or inversions.
2. Every refined table adds up exactly to its plain count.
3. I'm told that two sets agree only through the length that was computed, unless a symmetry proves it.
4. A symmetry is offered as a proof only if it turns one set into the other and keeps the statistic that I asked about.
5. A failed claim is shown at the smallest length where it fails.
6. A value of mine is never called right unless it was computed and matches.

## Other rules that a user would notice
- Only classical patterns are read. One with dashes, such as 1-32, is refused, since it would mean a vincular pattern.
- Tables are printed from length 1, without the zeros at the end of a row, or a joint table's rows that are all zero. A draft may still have a row for length 0, where the empty permutation is counted.
- A draft's line, and so a comment, ends at LF, CR LF, a bare CR, or Unicode's next line, line separator or paragraph separator.
- A mistake anywhere in a draft, or a draft with no claims, is refused before anything is counted.
- Each finding or table is written as soon as it's ready, even to a file or a pipe, so stopping a long run loses none of the earlier ones.
- An equality that a symmetry proves isn't counted at all.
- Two sets whose avoiders both run out are still said to agree only through the computed length.
- Groups are in the order of their first sets. Each later group says where it first differs from the earlier one that it matches longest.
