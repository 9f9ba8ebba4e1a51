# Notes

## Open questions
- **How large may a matrix's entries be?** SPEC.md gives no limit. But the powers of a matrix such as that of `2x+y,x+y,z` grow without end, and a record that never allocates can't hold them all. For now a record has a fixed limit, and what is over it is refused.
- **What is there to reduce, if every operation is already reduced?** For now no operation can hold an unreduced translation. `reduce` takes a rotation and a translation of any size, and gives the operation.

## Rules that must always hold
1. Every component of a translation is in [0, 24), whether it was parsed, composed, inverted or reduced.
2. Text is refused if its matrix's determinant isn't 1 or -1, or its translation isn't a multiple of 1/24.
3. An operation composed with its inverse is the identity, with zero translation.
4. An operation that's printed and then parsed comes back the same.
5. Composing, inverting and reducing never allocate or free memory.
6. An answer is exact, or it's refused: no number wraps or is rounded, and no input causes a crash.
