# Notes

## Open questions
There are none.

## Rules that must always hold
1. Every component of a translation is in [0, 24), whether it was parsed, composed, inverted or reduced.
2. Text is refused if its matrix's determinant isn't 1 or -1, or its translation isn't a multiple of 1/24.
3. An operation composed with its inverse is the identity, with zero translation.
4. An operation that's printed and then parsed comes back the same.
5. Composing, inverting and reducing never allocate or free memory.
6. An answer is exact, or it's refused: no entry or translation wraps or is rounded, and no input causes a crash.
7. A number that only white space parts from a letter is never read as its coefficient. The text is refused, wherever in it that occurs.
8. Every group has the identity, and each product and inverse of its operations.
9. An atom's multiplicity times the number of operations in its site symmetry is the number in the group, for every point and tolerance that's accepted.
10. Making, centring, searching and comparing groups, and expanding atoms, never allocate or free memory, and never crash.
11. A refusal leaves the caller's records as they were.
12. Centring keeps every old operation at its position.
13. Centring a centred group again with the same letter changes nothing.
14. An operation holds an atom if it moves it by no more than the tolerance plus half a billionth along each axis, and never does beyond the tolerance plus a billionth.
15. Whenever a letter adds operations, the result's pure translations are just that letter's vectors.
16. No site symmetry has a pure translation.
17. A list that's a group gets the same operations, in the same order, whether the letter comes with it or afterwards.

## Other rules
- A matrix and its inverse are limited to entries within ±32,767. So every operation has an inverse, but composing can fail.
- Every operation is always reduced. `reduce` takes a matrix and a translation of any size, and gives the operation.
- A rounded decimal such as `0.3333` is refused as a bad translation.
- Each number has to be a multiple of 1/24, and not only a row's sum, so `x+1/48+1/48` is refused.
- Terms that repeat are added up, so `x+x` is `2x` and `x+1/2+1/4` is `x+3/4`.
- A row's coefficients are added from left to right, and each sum on the way has to fit in an Int. A whole number or a decimal may have any number of digits.
- A denominator of 0 is refused as a bad translation.
- A coefficient is written as a whole number before its letter. `x/2`, `1.0x` and `x*2` are bad syntax.
- Quotes, two signs in a row, and signs or spaces from outside ASCII are bad syntax.
- White space is spaces, tabs, line feeds and carriage returns. It may stand anywhere but inside a run of digits or a decimal, or between a coefficient and its letter if they have no `*`.
- If text has several faults, the first one in its syntax or numbers is reported before any in its matrix. A term's form is judged before its numbers, and their size before their value. A matrix with an entry over the limit is too large, whatever its determinant.
- `apply` doesn't check its point. One coordinate that's NaN or infinite spoils all three of the result's.
- A row is printed with its terms in the order x, y, z and then the translation, in lower case, without spaces or `*`, as in `-x+2y+5/6`.
- In a group from a list, the identity may be anywhere. The first site is always the image under position 0, so it needn't be the point itself.
- A coordinate of the point that's within a billionth of 1 is only given as 0 in the answer. Operations are applied to its true value.
- A short list's repeats count towards its whole list's 192 entries, so it may be refused as too many before it's refused for a repeat.
- A short list needn't have the identity, if centring adds it.
- Operations, making a group, centring one and atoms each have their own type of problem. A list that's given with a letter fails with a `GroupProblem`, as other lists do.
