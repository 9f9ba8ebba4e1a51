# seitz

This is a Stet package for programs that work with crystal structures. Its main job is to take a space group's symmetry operations, written like `x-y,-y,z+1/2`, and find all the sites that an atom has in the unit cell. You can also use it to parse, compose, invert, reduce and print single operations, to check that a list of them is a group, and to centre a group by its lattice letter.

The arithmetic on operations is exact, and only atoms' coordinates are floats. Most of the package's rules are proved for every input, and [a later section](#whats-proved-and-whats-only-tested) says which are only tested.

## Getting started
In an empty folder, make a program and add the package to it. Put the path of the folder that has this README in place of `PATH_TO_SEITZ`.
```sh
stet new . tool empty
stet add PATH_TO_SEITZ crystal/seitz
```

Replace src/main.stet with this program. It makes magnesium's space group from three operations, and lists the sites of two atoms.
```stet
import crystal/seitz { Expansion, Group }

fn main() {
  // Magnesium's group. If a file lists all the operations, use Group.from_list.
  generators = ["-x,-y,-z", "x-y,x,z+1/2", "y,x,-z"].map(text => seitz.parse(text))
  group = Group.from_generators(generators)
  Console.print("{group.operations().size} operations")  // 24 operations

  // One record is reused for every atom, so expanding doesn't touch the heap.
  var atom = Expansion.new()
  for (name, point) in [("Mg", [0.3333, 0.6667, 0.25]), ("H", [0.0, 0.0, 0.0])] {
    atom.expand(group, point, 0.0002)  // The tolerance is twice the last decimal place.
    Console.print("{name}: {atom.sites().size} sites, symmetry of {atom.site_symmetry().size}")
    for site in atom.sites() {
      coordinates = site.point.map(n => n.to_fixed(4)).join(" ")
      Console.print("  {coordinates} from {group.operations()[site.position]}")
    }
  }
}
```

Run it with `stet run`, and it prints this:
```text
24 operations
Mg: 2 sites, symmetry of 12
  0.3333 0.6667 0.2500 from x,y,z
  0.6667 0.3333 0.7500 from -x,-y,-z
H: 2 sites, symmetry of 12
  0.0000 0.0000 0.0000 from x,y,z
  0.0000 0.0000 0.5000 from x-y,x,z+1/2
```

So each atom has two sites in the cell, and 12 of the group's 24 operations leave it where it is.

A program that says `must not panic` has to look up a site's operation by `group.operations().get(site.position)`, since the index isn't proved to be in range. Rounding a site's coordinate for printing can give 1.0000, although the coordinate itself is below 1.

The next sections describe [operations](#operations), [groups](#groups) and [atoms](#atoms) in turn. Their times are the best that bench/main.stet measured on a Xeon with AVX2. A call that's refused leaves your records as they were. [NOTES.md](NOTES.md) has the finer points that aren't here.

## Operations
An `Operation` is an integer matrix and a translation in twenty-fourths of a cell edge. Whole lattice translations are dropped, so each component is in [0, 24), and two operations are `==` when they differ only by those. It's a plain value of 32 bytes, and can be the key of a Set or a Map.
```stet
import crystal/seitz

fn main() {
  screw = seitz.parse("-y, x-y, 2/3+z")
  twofold = seitz.parse("y,x,-z")

  Console.print("{screw.compose(twofold)}")  // -x,-x+y,-z+2/3
  Console.print("{screw.inverse()}")  // -x+y,-x,z+1/3
  Console.print("{screw.translated([0, -6, 32])}")  // -y,x-y+3/4,z
  Console.print("{twofold.apply([0.5, 0.25, 0.125])}")  // [0.25, 0.5, -0.125]

  // Assigning a result overwrites the record where it is, so this loop doesn't touch the heap.
  var powers = [seitz.identity(); 4]
  for i in 1..4 { powers[i] = screw.compose(powers[i - 1]) }
  Console.print("{powers[3] == seitz.identity()}")  // true

  _ = seitz.parse("x+1/5,y,z") catch problem {
    Console.print("{problem}")  // the number at byte 2 isn't a multiple of 1/24
  }
}
```

| Call | What it gives | Time |
|-|-|-:|
| `parse(text)` | The operation that the text describes | 115 ns |
| `reduce(matrix, translation)` | An operation from a matrix's rows and any translation in twenty-fourths | 17 ns |
| `identity()` | `x,y,z` | |
| `a.compose(b)` | The operation that does `b` and then `a` | 5 ns |
| `a.inverse()` | The operation that undoes `a` | 10 ns |
| `a.translated(shift)` | `a` and then a shift in twenty-fourths, reduced | 10 ns |
| `a.apply(point)` | The image of a point in fractional coordinates, which may be outside the cell | 1.3 ns |
| `a.rotation()`, `a.translation()` | The matrix's rows, and the translation in twenty-fourths | |
| `a.text()`, `"{a}"` | The conventional form, with fractions in lowest terms | 70 ns |

If a matrix has an entry beyond ±6, composing takes about 35 ns, and inverting is slower too.

### The text that `parse` accepts
Text has three rows with commas between them. A row is a sum of terms in any order, such as `x`, `-Y`, `2z`, `2*z`, `1/2`, `0.25` and `3`. White space may stand around a term, a sign, a `*` or a `/`.

A coefficient either touches its letter, as in `3x`, or has a `*` between them, as in `3*x` or `3 * x`. A whole number followed by white space and then a letter is bad syntax, at the byte of that letter. So the numbered CIF line `3 x-y,x,z+1/6` is refused at byte 2.

That rule doesn't catch every serial number. A number before a sign is still a translation, so `2 -x,-y,z` is read as `-x,-y,z`. Take serial numbers and quotes off a line before you parse it.

### When an operation is refused
Of the calls on operations, only `parse`, `reduce` and `compose` can fail. Each fails with a `Problem`.

| Problem | Why |
|-|-|
| `:bad_syntax(at)` | The text goes wrong at that byte, counting from 0. |
| `:bad_translation(at)` | That number isn't exactly a multiple of 1/24. Write `1/3`, since `0.3333` isn't one. |
| `:number_too_large(at)` | A coefficient, a sum of coefficients, a numerator or a denominator doesn't fit in an Int. |
| `:bad_determinant(n)` | The matrix's determinant isn't 1 or -1. |
| `:too_large` | The matrix or its inverse has an entry beyond ±32,767. This is the only way that `compose` fails. |

## Groups
A `Group` has 1 to 192 different operations, which are closed under composing, and whose positions count from 0. It's a plain value of 43 KB, since it keeps its table of products, so make it once and use it for every atom.

| Call | What it gives | Time, with 192 operations |
|-|-|-:|
| `Group.from_generators(operations)` | The identity, then each generator once in the order given, then the other products in an order that's always the same | 5 ms |
| `Group.from_list(operations)` | Just those operations, in that order | 5 ms |
| `Group.from_short_list(operations, letter)` | Those operations and then a lattice letter's centring, as described [below](#a-short-list-and-its-letter) | 6 ms |
| `group.centred(letter)` | The group with a lattice letter's centring, as described [below](#centring-a-group) | 6 ms |
| `group.operations()` | The operations in order | |
| `group.position_of(operation)` | Its position, or none if it's absent | 110 ns |
| `group.has_same_operations(other)` | Whether they have the same operations, in whatever order | |

### From generators
`from_generators` fails with a `GroupProblem`. If both of these apply, it may give either.

| Problem | Why |
|-|-|
| `:too_many` | The generators make more than 192 operations. |
| `:product_too_large` | A product's matrix or its inverse has an entry beyond ±32,767. |

### From a complete list
`from_list` fails with a `GroupProblem`, the first here that applies.

| Problem | Why |
|-|-|
| `:empty` | The list is empty. |
| `:too_many` | The list has more than 192 entries. |
| `:repeated(at)` | That's the lowest position whose operation repeats an earlier one. |
| `:not_closed(i, j)` | Doing j and then i isn't in the list, for the lowest i and then the lowest j. A product that's too large isn't in it. |

### Centring a group
Tables often list a few operations, and leave the rest to a lattice letter, such as the C of C2/c.
```stet
import crystal/seitz { Group }

fn main() {
  listed = ["x,y,z", "-x,y,-z+1/2", "-x,-y,-z", "x,-y,z+1/2"].map(text => seitz.parse(text))
  group = Group.from_list(listed).centred("C")
  for position, operation in group.operations() { Console.print("{position}  {operation}") }
}
```
```text
0  x,y,z
1  -x,y,-z+1/2
2  -x,-y,-z
3  x,-y,z+1/2
4  x+1/2,y+1/2,z
5  -x+1/2,y+1/2,-z+1/2
6  -x+1/2,-y+1/2,-z
7  x+1/2,-y+1/2,z+1/2
```

The old operations keep their positions. Then, for each of the letter's vectors in turn, come the old operations again with that vector added. One that's already there is left out, and nothing else is added. The letter may be in upper or lower case.

| Letter | Vectors |
|-|-|
| P | none |
| A | (0, 1/2, 1/2) |
| B | (1/2, 0, 1/2) |
| C | (1/2, 1/2, 0) |
| I | (1/2, 1/2, 1/2) |
| R | (2/3, 1/3, 1/3), (1/3, 2/3, 2/3) |
| F | (0, 1/2, 1/2), (1/2, 0, 1/2), (1/2, 1/2, 0) |

`centred` fails with a `CentringProblem`, the first here that applies. A *pure translation* is an operation, other than the identity, whose matrix is the identity's.

| Problem | Why |
|-|-|
| `:unknown_letter` | The text is anything but one of those letters, even a letter with spaces around it. |
| `:too_many` | The result would have more than 192 operations. |
| `:not_closed` | The letter doesn't suit the group's rotations, so the result wouldn't be a group. For example, `y,x,z` turns A's vector into B's, so `x,y,z`; `y,x,z` can't be centred by A. |
| `:centred_otherwise` | The letter would add operations, but the group has a pure translation that isn't one of the letter's vectors, so it would get a second centring. For example, R3 in the reverse setting has `x+1/3,y+2/3,z+1/3`, and can't be centred by R. A letter that adds nothing is always accepted. |

### A short list and its letter
Some tables' short lists, such as Fdd2's, aren't groups until they're centred. So give the list and the letter together.
```stet
import crystal/seitz { Group }

fn main() {
  texts = ["x,y,z", "-x,-y,z", "x+1/4,-y+1/4,z+1/4", "-x+1/4,y+1/4,z+1/4"]
  group = Group.from_short_list(texts.map(text => seitz.parse(text)), "F")
  Console.print("{group.operations().size} operations")  // 16 operations
  Console.print("{group.operations()[4]}")  // x,y+1/2,z+1/2
}
```

The *whole list* is the one given, followed by what centring adds, in the order above. Only the whole list has to be closed. A list that's already a group gets the same operations, in the same order, as from `from_list` and then `centred`. The short list needn't have the identity, if centring adds it.

`from_short_list` fails with a `GroupProblem`, the first here that applies. Positions are counted in the whole list.

| Problem | Why |
|-|-|
| `:unknown_letter` | The text is anything but one of P, A, B, C, I, R and F, in upper or lower case. |
| `:empty` | The list is empty. |
| `:too_many` | The whole list has more than 192 entries, counting any repeats in the short one. |
| `:repeated(at)` | That's the lowest position whose operation repeats an earlier one. |
| `:not_closed(i, j)` | Doing j and then i isn't in the whole list, for the lowest i and then the lowest j. A product that's too large isn't in it. |
| `:centred_otherwise` | The letter would add operations, but the list as given has a pure translation that isn't one of the letter's vectors. |

## Atoms
An `Expansion` has one atom's sites and site symmetry. It's a plain value of 12 KB, which you can reuse for the next atom, as [the first program](#getting-started) does.

| Call | What it gives | Time, with 192 operations |
|-|-|-:|
| `Expansion.new()` | An empty record | |
| `atom.expand(group, point, tolerance)` | Overwrites the record with that atom | 3 µs |
| `atom.sites()` | Each site's `point`, and the `position` of the first operation that gives it. Their number is the multiplicity | |
| `atom.site_symmetry()` | The site symmetry's operations, in the whole group's order | |

The point is in fractional coordinates, and may be any distance outside the cell.
- An operation *holds* the atom if it moves it by no more than the tolerance along each axis, ignoring whole cells. Rounding never decides a tie: an operation always holds the atom up to half a billionth over the tolerance, and never does beyond a billionth over.
- The *site symmetry* is the smallest group with all the operations that hold the atom, so it may have some that move it further. It never has a pure translation, since that would move every point.
- Doing an operation of the site symmetry and then g gives the same site as g. Each site is the point's image under the first operation that gives it, and sites come in that order. The atom isn't shifted onto the exact special position.
- Each coordinate of a site is in [0, 1), and is right to two billionths, ignoring whole cells. One within a billionth of 1 is given as 0, and none is negative zero.

### Choosing a tolerance
The tolerance is a fraction of a cell edge, not ångströms. Twice the file's last decimal place is a good choice, such as 0.002 for coordinates like 0.333. The input can't show which tolerance is right, so a wrong one isn't always refused.
- A large one can still merge different sites. Faujasite's silicon has 192 sites with 0.07, but gets 96 with 0.08, and is only refused as too coarse with 0.09.
- An atom that's about the tolerance from a special position may get either multiplicity. On hexagonal axes, that can depend on which of its sites is given.

### When an atom is refused
`expand` fails with an `AtomProblem`, the first here that applies.

| Problem | Why |
|-|-|
| `:bad_point` | A coordinate is NaN or infinite. |
| `:bad_tolerance` | The tolerance isn't from 0.000001 to 0.1 inclusive. |
| `:too_coarse` | The site symmetry would have a pure translation, so the tolerance is too coarse for this atom. |

## What's proved and what's only tested
Under each subject, the list is of what's proved, and the paragraph after it says what's only tested. The proofs assume the claims of Stet's standard library, and are for the code's own limits on a matrix's entries and a group's size. It's only tested that those limits are as high as 32,767 and 192. The wording of each problem is only tested too.

### Arithmetic
- Every operation has a determinant of 1 or -1, and each component of its translation is in [0, 24).
- Two operations are `==` exactly when their matrices and translations are.
- `reduce` accepts exactly the matrices that have a determinant of 1 or -1 and are within the limit on entries. It keeps the matrix, and drops only whole lattice translations, as does `translated`. If it refuses a determinant, it reports the true one.
- `compose` gives the exact Seitz product whenever that's within the limit, and otherwise fails. The product moves a point whose coordinates are in twenty-fourths as the two operations do in turn, up to a lattice translation.
- Composing any operation with its inverse, in either order, succeeds and gives the identity with zero translation.

**Only tested:** The results of `apply`, which are floats, are only off by rounding.

### Reading and printing text
- `parse` accepts text exactly when it's written as above, its numbers fit, its translations are multiples of 1/24, and `reduce` would accept its matrix. It gives the operation that the text means, as notation.stet defines that.
- Text is refused if any fraction or decimal in it isn't a multiple of 1/24, or if any number in it is followed by white space and then a letter.
- `parse` blames the matrix only if nothing else is wrong with the text, and then gives the same problem as `reduce`.
- Parsing any operation's printed text succeeds, and gives the same operation.

**Only tested:** Bad text gets the right one of `:bad_syntax`, `:bad_translation` and `:number_too_large`, at the right byte. The printed form is the conventional one.

### Making and searching groups
- Every group has 1 to 192 different operations, among them the identity, and each product and inverse of its operations.
- `from_list` accepts exactly the lists that are such a group, and keeps their order. Otherwise it gives the first problem that applies, at the lowest positions.
- `from_generators` gives the smallest group with all the generators, beginning with the identity and then each generator once, in order. It refuses them only if no group within the limits has them all.
- `position_of` finds an operation exactly when the group has it, and `has_same_operations` is true exactly when each group has all of the other's.

**Only tested:** Refused generators get the right one of `:too_many` and `:product_too_large`. The products that follow the generators are always in the same order. A refused list or set of generators leaves a group's record as it was.

### Centring and short lists
- `centred` keeps every old operation at its position, and then gives just those that the letter's vectors make of them, in the order above. It refuses a known letter exactly when the result would have too many operations or wouldn't be closed, or the group is centred otherwise, and says which.
- `from_short_list` gives the whole list, in the order above, or else the first problem that applies, at the lowest positions. If the list is a group, it's accepted just when `centred` would accept that group, and gets the same operations in the same order.
- Whenever a letter adds operations, to a group or to a short list, the result's pure translations are just that letter's vectors.
- Centring a centred group again with the same letter succeeds, and changes nothing.

**Only tested:** The lattice letters are just those in the table above, and each stands for the vectors that it gives, in that order. A refused letter or short list leaves a group's record as it was.

### Expanding atoms
- `expand` refuses exactly the points and tolerances above, for the reason given there, and then leaves its record as it was. Whether a tolerance is too coarse is judged from the operations that were found to hold the atom.
- No site symmetry has a pure translation.
- An atom's multiplicity times the number of operations in its site symmetry is the number in the group, whatever rounding does.
- The site symmetry is the smallest group with all the operations that were found to hold the atom, in the whole group's order.
- Given that site symmetry, each site is listed once, in order, with the position of the first operation that gives it.
- A site's coordinates are in [0, 1). That's checked on every call: one that's still outside after whole cells are dropped is given as 0.

**Only tested:** The operations that are found to hold an atom are the right ones. The site symmetry, the multiplicity and `:too_coarse` all depend on that. A site's coordinates are right to two billionths, one near 1 is given as 0, and none is negative zero.

### Memory and crashes
- `compose`, `inverse`, `reduce`, `translated` and `apply` never allocate or free memory, and nor does making, centring, searching or comparing groups, or expanding an atom. The compiler checks that in this package's own native build. To have it checked in your program, put `claim never allocates` and `claim never frees` on the function that calls them. It isn't checked for JavaScript builds.
- No call panics or runs forever, unless printing runs out of memory. So a program that says `must not panic` and `must terminate` can make any of them.

**Only tested:** A program that imports the package has to prove those things again, and two that between them make every call can do so.

## Working on the package
Run `stet prove` to check the proofs, and `stet test --scripts` to run the tests.

| Subject | Code | Tests |
|-|-|-|
| Arithmetic | seitz.stet is the public face, cells.stet is the storage, and matrix.stet handles entries of any size. | seitz.tests |
| Text | reader.stet parses, writer.stet prints, and notation.stet defines what text means. | tests/parsing.tests, tests/reading.tests and tests/printing.tests |
| Groups | groups.stet has the record, and members.stet its list. listing.stet and generating.stet each make one. | tests/groups.tests and tests/space_groups.tests |
| Centring | centring.stet has the letters and both calls. | tests/centring.tests and tests/short_lists.tests |
| Atoms | sites.stet expands one, and subgroups.stet works out which images are the same site. | tests/sites.tests and tests/expanding.tests |

Each call's claims are at the top of its body, and the lemmas behind them are mostly in algebra.stet and proofs/. The laws that involve several calls are in proved.stet, which a user's own proofs can't import. Both it and seitz.stet say `must be proved`, so no claim of the package can be left to tests.

The tests compare the package with three plain models, in the files of tests/ whose names end in `_model`. Those call none of the package's code, and have to stay separate from it.
- The arithmetic is compared on random operations, whose entries may be up to the limit.
- `parse` is compared in what it accepts, and in where and why it refuses. That's done on every short run of pieces of the notation, on numbers at the limits, and on damaged text.
- Groups, their centring, short lists and sites are compared in exact numbers. That's done in shuffled groups, in settings with large entries, at points on, near and far from special positions, and with tolerances that tie.

The tests also generate five known space groups, and expand the atoms of real crystals. test/importer.sh and test/groups_importer.sh add the package to programs that between them make every call, and release those. slow/publish.sh checks that publishing prints no errors, and that programs which trust the package can assume its claims. It takes two minutes, so run it by hand before you publish.

demo/main.stet lists a group's operations and the sites of quartz's atoms. Build it with `stet build demo/main.stet -o tmp/demo`, and run `tmp/demo` for quartz's own group, or give it generators, as in `tmp/demo -x,y+1/2,-z+1/2 -x,-y,-z`.
