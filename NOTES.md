# Notes

## Open questions
None.

## Rules that must always hold
1. Every component of a translation is in [0, 24), whether it was parsed, composed, inverted or reduced.
2. Text is refused if its matrix's determinant isn't 1 or -1, or its translation isn't a multiple of 1/24.
3. An operation composed with its inverse is the identity, with zero translation.
4. An operation that's printed and then parsed comes back the same.
5. Composing, inverting and reducing never allocate or free memory.
6. An answer is exact, or it's refused: no entry or translation wraps or is rounded, and no input causes a crash.
7. A number that only white space parts from a letter is never read as its coefficient. The text is refused, wherever in it that occurs.
8. Every group has the identity, and each product and inverse of its operations.
9. An atom's multiplicity times the number of operations in its site symmetry is the number in the group, for every point and tolerance that's accepted.
10. Making, searching and comparing groups, and expanding atoms, never allocate or free memory, and never crash.
11. A refusal leaves the caller's records as they were.

## Other rules
- A matrix and its inverse are limited to entries within ±32,767. So every operation has an inverse, but composing can fail.
- Every operation is always reduced. `reduce` takes a matrix and a translation of any size, and gives the operation.
- A rounded decimal such as `0.3333` is refused as a bad translation.
- Each number has to be a multiple of 1/24, and not only a row's sum, so `x+1/48+1/48` is refused.
- Terms that repeat are added up, so `x+x` is `2x` and `x+1/2+1/4` is `x+3/4`.
- A row's coefficients are added from left to right, and each sum on the way has to fit in an Int. A whole number or a decimal may have any number of digits.
- A denominator of 0 is refused as a bad translation.
- A coefficient is written as a whole number before its letter. `x/2`, `1.0x` and `x*2` are bad syntax.
- Quotes, two signs in a row, and signs or spaces from outside ASCII are bad syntax.
- White space is spaces, tabs, line feeds and carriage returns. It may stand anywhere but inside a run of digits or a decimal, or between a coefficient and its letter if they have no `*`.
- If text has several faults, the first one in its syntax or numbers is reported before any in its matrix. A term's form is judged before its numbers, and their size before their value. A matrix with an entry over the limit is too large, whatever its determinant.
- `apply` doesn't check its point. One coordinate that's NaN or infinite spoils all three of the result's.
- A row is printed with its terms in the order x, y, z and then the translation, in lower case, without spaces or `*`, as in `-x+2y+5/6`.
- A group has 1 to 192 different operations, whose positions count from 0. Two groups can be compared without regard to order.
- A group from generators has the identity first, then the generators in their order, each once, and then the rest in an order that's always the same. It's refused if it would have more than 192 operations, or if a product is too large. Where both are so, either reason may be given.
- A group from a list keeps its order, and adds nothing. It's refused for the first of these: it's empty, it has more than 192 entries, an operation repeats an earlier one (the lowest such position), or doing j and then i isn't in it (the lowest i, and then the lowest j). A product that's too large isn't in it.
- An operation holds an atom if it moves it by no more than the tolerance along each axis, ignoring whole cells. Rounding may decide a distance that's within 0.000000001 of the tolerance.
- An atom's site symmetry is the smallest group with all the operations that hold it, in the whole group's order.
- Doing an operation of the site symmetry and then g gives the same site as g. Each site is the point's image under the first operation that gives it, and sites come in that order. The atom isn't shifted onto the special position.
- A point may be any distance outside the cell. A site's coordinates are in [0, 1), and right to two billionths. One within a billionth of 1 is 0, and none is negative zero.
- A point with a NaN or infinite coordinate is refused. Failing that, so is a tolerance that isn't from 0.000001 to 0.1 inclusive.
