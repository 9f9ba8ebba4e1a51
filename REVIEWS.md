# Reviews

## 2027-01-07, at cef9bdb
**No bug was found.**

### What was tried
A program that imports the package was compared with a new model in exact numbers, and every answer agreed.
- 200,000 damaged texts, and 24,000 each of composing, inverting and reducing, with entries up to the limit and translations at the ends of an Int.
- 611 cubic and hexagonal subgroups with random translations, shuffled, some in settings with large entries. Each was centred by all seven letters, and then again. Every character below U+0500 but the line feed was tried as a letter.
- 9,700 atoms on, near and far from special positions, with coordinates up to 1.7e308. The worst coordinate was off by 0.9 billionths.
- Assigning a result over its own argument, and reading a group or an atom after a refusal.

Texts of 20 MB and a million generators each took under a second. One group was centred from several tasks at once. The README's examples print what it says, and the tests also pass as JavaScript.

### For the owner to decide
Each of these follows the tickets or NOTES.md as they're written.
1. **Some tables' short lists can't be centred, since they aren't groups until they're centred.** Fdd2's list is `x,y,z`; `-x,-y,z`; `x+1/4,-y+1/4,z+1/4`; `-x+1/4,y+1/4,z+1/4`. `from_list` refuses it as not closed, at i = 1 and j = 2, so the caller has no group to centre. `from_generators` and then `centred("F")` gives the right 16 operations, but 10 aren't at the tables' positions, and nothing says so: position 4 is `-x+3/4,y+3/4,z+1/4`, and not `x,y+1/2,z+1/2`. It's the same for I4₁/a and Fddd in their second origins. These users still have to add the vectors by hand, which the ticket set out to end. Should a list and a letter make a group in one call?
2. **A group that has another centring gets both, with no warning.** `-y,x-y,z` and `x+1/3,y+2/3,z+1/3` make R3 in the reverse setting, with 9 operations. `centred("R")` makes them 27, with `x,y,z+1/3` among them, so a general atom gets three times its sites. A caller who centres every file by its symbol's letter would meet this. Case 4 of the ticket wants C and then F to be accepted, so a refusal would need a narrower rule.
3. **A letter that doesn't suit the group is refused,** which is the open question in NOTES.md. A real input is R3 on rhombohedral axes, `x,y,z`; `z,x,y`; `y,z,x`, with `R`. The refusal seems right there, since that cell needs `P`.
4. **The demo can print a coordinate as 1.0000.** With the argument `-x,-y,-z+2/3`, silicon's second site is `0.5303 0.0000 1.0000`. The package's own answer is in [0, 1), and the demo rounds it to four places, as the README's example does.
