# Notes

## Rules that must always hold
1. An answer is exact, or it's refused: no entry or translation wraps or is rounded, and no input causes a crash. Composing, inverting and reducing never allocate or free memory, and nor does making, centring, searching or comparing groups, or expanding atoms.
2. A refusal leaves the caller's records as they were.
3. Every component of a translation is in [0, 24), whether it was parsed, composed, inverted or reduced.
4. An operation composed with its inverse is the identity, with zero translation.
5. Text is refused if its matrix's determinant isn't 1 or -1, or its translation isn't a multiple of 1/24. It's also refused if, anywhere in it, only white space parts a number from a letter, so such a number is never read as a coefficient.
6. An operation that's printed and then parsed comes back the same.
7. Every group has the identity, and each product and inverse of its operations.
8. Centring keeps every old operation at its position, and centring again with the same letter changes nothing.
9. Whenever a letter adds operations, the result's pure translations are just that letter's vectors.
10. A list that's a group gets the same operations, in the same order, whether the letter comes with it or afterwards.
11. An operation holds an atom if it moves it by no more than the tolerance plus half a billionth along each axis, and never does beyond the tolerance plus a billionth.
12. An atom's multiplicity times the number of operations in its site symmetry is the number in the group, for every point and tolerance that's accepted.
13. No site symmetry has a pure translation.

## Other rules
- Terms that repeat are added up, so `x+x` is `2x` and `x+1/2+1/4` is `x+3/4`. A row's coefficients are added from left to right, and each sum on the way has to fit in an Int.
- A whole number or a decimal may have any number of digits.
- A denominator of 0 is refused as a bad translation.
- A coefficient is written as a whole number before its letter. `x/2`, `1.0x` and `x*2` are bad syntax.
- Quotes, two signs in a row, and signs or spaces from outside ASCII are bad syntax.
- White space is spaces, tabs, line feeds and carriage returns. It can't stand inside a run of digits or a decimal.
- If text has several faults in its syntax or numbers, the first is reported. A term's form is judged before its numbers, and their size before their value. A matrix with an entry over the limit is too large, whatever its determinant.
- A row is printed with its terms in the order x, y, z and then the translation, in lower case, without spaces or `*`, as in `-x+2y+5/6`.
- `apply` doesn't check its point. One coordinate that's NaN or infinite spoils all three of the result's.
- In a group from a list, the identity may be anywhere. The first site is always the image under position 0, so it needn't be the point itself.
- A coordinate of the point that's within a billionth of 1 is only given as 0 in the answer. Operations are applied to its true value.
