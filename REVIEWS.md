# Reviews

## 2027-01-07, at cef9bdb
**No bug was found.**

### What was tried
A program that imports the package was compared with a new model in exact numbers, and every answer agreed.
- 200,000 damaged texts, and 24,000 each of composing, inverting and reducing, with entries up to the limit and translations at the ends of an Int.
- 611 cubic and hexagonal subgroups with random translations, shuffled, some in settings with large entries. Each was centred by all seven letters, and then again. Every character below U+0500 but the line feed was tried as a letter.
- 9,700 atoms on, near and far from special positions, with coordinates up to 1.7e308. The worst coordinate was off by 0.9 billionths.
- Assigning a result over its own argument, and reading a group or an atom after a refusal.

Texts of 20 MB and a million generators each took under a second. One group was centred from several tasks at once. The README's examples print what it says, and the tests also pass as JavaScript.

### For the owner to decide
Each of these follows the tickets or NOTES.md as they're written.
1. **Some tables' short lists can't be centred, since they aren't groups until they're centred.** Fdd2's list is `x,y,z`; `-x,-y,z`; `x+1/4,-y+1/4,z+1/4`; `-x+1/4,y+1/4,z+1/4`. `from_list` refuses it as not closed, at i = 1 and j = 2, so the caller has no group to centre. `from_generators` and then `centred("F")` gives the right 16 operations, but 10 aren't at the tables' positions, and nothing says so: position 4 is `-x+3/4,y+3/4,z+1/4`, and not `x,y+1/2,z+1/2`. It's the same for I4₁/a and Fddd in their second origins. These users still have to add the vectors by hand, which the ticket set out to end. Should a list and a letter make a group in one call?
2. **A group that has another centring gets both, with no warning.** `-y,x-y,z` and `x+1/3,y+2/3,z+1/3` make R3 in the reverse setting, with 9 operations. `centred("R")` makes them 27, with `x,y,z+1/3` among them, so a general atom gets three times its sites. A caller who centres every file by its symbol's letter would meet this. Case 4 of the ticket wants C and then F to be accepted, so a refusal would need a narrower rule.
3. **A letter that doesn't suit the group is refused,** which is the open question in NOTES.md. A real input is R3 on rhombohedral axes, `x,y,z`; `z,x,y`; `y,z,x`, with `R`. The refusal seems right there, since that cell needs `P`.
4. **The demo can print a coordinate as 1.0000.** With the argument `-x,-y,-z+2/3`, silicon's second site is `0.5303 0.0000 1.0000`. The package's own answer is in [0, 1), and the demo rounds it to four places, as the README's example does.

## 2027-01-07, at 30285cc
**No bug was found.** This review looked at how the package is built and used, and at real crystals. It didn't check README.md's list of what's proved.

### What was tried
- One importing program, with 200,000 products and 920,000 sites, gave the same bits as a development, plain, `--min`, `--no-avx512` and release build, as JavaScript and as Wasm. Valgrind reported nothing. It builds for ARM and RISC-V, but wasn't run there. This machine can't build for a Mac or Windows.
- Operations, groups and atoms as constants. A C library around the package, on four threads with stacks of 128 KB. An importer can't forge an operation, or edit what a group or an atom lends it.
- Eleven small programs were released under `must not panic`, each with only a few calls. Eight passed, and item 4 has the rest. The importer from before groups still releases against a published copy, and the old calls are as fast as they were then.
- Garnet, spinel, faujasite, corundum, pyrite, rutile, zircon, apatite, magnesium and quartz, starting from every image of each atom, at seven tolerances. The multiplicities were the known ones, apart from items 1 and 2.
- A million similar operations in a Set took a quarter of a second. The slowest atom, with subnormal coordinates, took 27 µs. The README's way round for Fdd2 works, and the demo reads back its own operations.

### For the owner to decide
Each of these follows the tickets or README.md as they're written. Items 1 to 3 were also worked out in exact fractions.
1. **Coordinates with three places can triple an atom's sites, at the tolerance that every example uses.** In the README's group for magnesium, (0.333, 0.667, 0.25) with 0.001 gets 6 sites and not 2, and nothing says so. The threefold axis moves it by exactly 0.001, so exact numbers give 2, but the ticket lets rounding decide a tie. With 0.0011 it gets 2. Apatite's calcium at (0.333, 0.667, 0.001) likewise gets 12 and not 4. Should a tie hold the atom, or should the README say to use twice the file's last place?
2. **A large tolerance can merge a whole cell into one site.** `-x+3/4,-y+1/4,z+1/2`, `z,x,y`, `y+3/4,x+1/4,-z+1/2` and `-x,-y,-z`, centred by `F`, make Fd-3m. There faujasite's silicon, (0.9469, 0.1251, 0.0364), has 192 sites at 0.07, 96 at 0.08, and 1 at 0.09 or 0.1. Four operations besides the identity hold it, and they generate the whole group, centring and all. No position in Fd-3m has fewer than 8 sites. A site symmetry gained a pure translation for 4% of random points in that group at 0.1, and for none at 0.08 or less in any group tried. A caller who takes 0.1 for ångströms would meet this. Should such a site symmetry be refused?
3. **On hexagonal axes, two sites of one atom can have different multiplicities.** In quartz's group, (0.4697, 0.0008, 0.6667) with 0.001 gets 6 sites. Expanding the one from position 3, about (0.5311, 0.5303, 0), gives 3. There's no tie: measured along the axes, one twofold axis moves the first point by 0.0016, and another moves the second by 0.0008. So two files for one structure can give different contents, if an atom is that near a special position.
4. **A program that says `must not panic` can't look up a site's operation as the README does.** With that line, the example for magnesium isn't released, since `group.operations()[site.position]` isn't proved to be in range. `atom.sites()[0]` and dividing by the size of the site symmetry are refused too. The calls themselves are accepted, as the README says, and so is `group.operations().get(site.position)`.
5. **`stet publish` passes, but prints three `malformed-claim` errors,** at groups.stet:19, sites.stet:119 and subgroups.stet:77. It says that programs which trust the package will have to prove its claims again. One that did was still released, in about 20 seconds. The gate doesn't publish, so it doesn't show this.
