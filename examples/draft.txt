# Plain counts, starting at length 1.
Av(132) = 1, 2, 5, 14, 42, 132, 429, ...
Av(1324) = 1, 2, 6, 23, 103, 513, 2761, 15767  # False on purpose.

# Conjectured equalities, which may be refined.
Av(132) = Av(213) by descents
Av(1342) = Av(2413)
Av(1234) = Av(1342)  # False on purpose.

# Tables. A row is a length, and then the counts for 0, 1, 2, ... descents or inversions.
Av(132) by descents:
  3: 1 3 1
  4: 1 5 7 1  # False on purpose.

Av(1324) by inversions:
  7: 1 2 5 10 20 ...  # Without the dots, a row says that the rest is zero.
  12: 1 2 5 10 20 36 65 ...

# A joint table's row is a length and a number of descents, and then the counts by inversions.
Av(123) by descents and inversions:
  3, 1: 0 2 2
  3, 2: 0 0 0 1
