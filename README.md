# Forbidden Pattern Tables

`avoid` counts the permutations that avoid given patterns, refines the counts by descents and inversions, and checks the tables and conjectured equalities in a draft.

Build it with `stet release -o out/avoid`.

    out/avoid table 132,4321 -n 8              # counts by length
    out/avoid table 132 --by descents          # or by inversions, or by both
    out/avoid group 1234 4321 1243 1324 1342   # which sets have matching counts
    out/avoid compare 1234 1324                # the first length at which two sets differ
    out/avoid check examples/draft.txt -n 12   # every claim in a file

A set is written `132,4321` or `"Av(132, 4321)"`, and `"Av()"` forbids nothing. A pattern of ten or more entries has dots between them, as in `10.1.2.3.4.5.6.7.8.9`. `group` and `compare` take `--by` too.

`-n` is the greatest length to compute, and is 10 by default. Every avoider is counted one by one, so the time grows with the counts: the 1.2 billion of Av(1324) at length 14 take about 10 seconds on four cores.

An equality gets one of three answers:

    Av(132) = Av(231): holds at every length, by reversal
    Av(1342) = Av(2413): agrees through length 10, and isn't proved beyond it
    Av(1234) = Av(1324): FAILS at length 7: 2761 against 2762

Any combination of reversal, complement and inverse can prove that plain counts agree. For inversions, reversal and complement have to be used together or not at all. For descents the same holds, and the inverse can't be used.

## Writing a draft's claims

    Av(132) = 1, 2, 5, 14            # plain counts, from length 1
    Av(1342) = Av(2413)              # an equality
    Av(132) = Av(213) by descents    # a refined equality

    Av(1324):                        # plain counts at chosen lengths
      10: 591950

    Av(132) by inversions:           # a length, then the counts for 0, 1, 2, ... inversions
      3: 1 1 2 1
      4: 1 1 2 ...                   # without the dots, the rest of the row is claimed to be zero

    Av(123) by both:                 # a length and a number of descents, then counts by inversions
      3, 1: 0 2 2

Only the rows that you write are checked. Commas separate counts, so leave them out of thousands. A value at a length beyond `-n` is reported as UNCHECKED.

The exit code is 1 if a claim or a comparison fails, 3 if none fails but some values are unchecked, 2 for input that can't be read, and otherwise 0.

## What's proved, and what's tested

Proved, for every input:
- The search for a pattern in a permutation finds one exactly when there is one.
- Every refined table adds up exactly to its plain count.
- When two sets are said to agree through a length, their tables were computed that far and match in every cell. In `group`, a set that a symmetry ties to another shares that one's table, and no two groups match.
- Agreement at every length is reported only with a symmetry that passed two checks: that it turns one set into the other, and that it keeps the statistic. The two checks themselves are only tested.
- A failed equality or value does differ from the computed table, and nothing claimed for a smaller length does.
- Claimed values are called right only if all of them are in the computed table and match it.

Only tested:
- That the growth reaches each avoider once, with the right descents and inversions, and that these choose the right cell. It's compared with a brute-force model through length 7 or 8, and with published counts beyond that.
- That the symmetries map avoiders to avoiders, that dropping redundant patterns changes nothing, and that `group` lists each set once.
- Reading sets and drafts, choosing how far to count for claimed values, the printed text and the exit codes.

Counts are 64-bit, and overflow is checked at run time.
