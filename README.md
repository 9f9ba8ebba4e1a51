# seitz

Parses, composes, inverts, reduces and prints crystallographic symmetry operations, such as `x-y,-y,z+1/2`. It also makes space groups of them, centres those by a lattice letter, and expands atoms to their sites in the cell. The arithmetic is exact: an operation is an integer matrix and a translation in twenty-fourths of a cell edge, each component of which is in [0, 24).

Add the package to your program with `stet add PATH_TO_THIS_FOLDER crystal/seitz`.

```stet
import crystal/seitz

fn main() {
  screw = seitz.parse("-y, x-y, 2/3+z")
  twofold = seitz.parse("y,x,-z")

  Console.print("{screw.compose(twofold)}")  // -x,-x+y,-z+2/3
  Console.print("{screw.inverse()}")  // -x+y,-x,z+1/3
  Console.print("{screw.translated([0, -6, 32])}")  // -y,x-y+3/4,z
  Console.print("{twofold.apply([0.5, 0.25, 0.125])}")  // [0.25, 0.5, -0.125]

  // Assigning a result overwrites the record where it is, so this loop doesn't touch the heap.
  var powers = [seitz.identity(); 4]
  for i in 1..4 { powers[i] = screw.compose(powers[i - 1]) }
  Console.print("{powers[3] == seitz.identity()}")  // true

  _ = seitz.parse("x+1/5,y,z") catch problem {
    Console.print("{problem}")  // the number at byte 2 isn't a multiple of 1/24
  }
}
```

An `Operation` is a plain value of 32 bytes. Two are `==` when they differ only by whole lattice translations, and one can be the key of a Set or a Map.

| Call | What it gives | Time |
|-|-|-:|
| `parse(text)` | The operation that the text describes | 115 ns |
| `reduce(matrix, translation)` | An operation from a matrix's rows and any translation in twenty-fourths | 17 ns |
| `identity()` | `x,y,z` | |
| `a.compose(b)` | The operation that does `b` and then `a` | 5 ns |
| `a.inverse()` | The operation that undoes `a` | 10 ns |
| `a.translated(shift)` | `a` and then a shift in twenty-fourths, reduced | 10 ns |
| `a.apply(point)` | The image of a point in fractional coordinates, which may be outside the cell | 1.3 ns |
| `a.rotation()`, `a.translation()` | The matrix's rows, and the translation in twenty-fourths | |
| `a.text()`, `"{a}"` | The conventional form, with fractions in lowest terms | 70 ns |

The times are the best that bench/main.stet measured on a Xeon with AVX2. If a matrix has an entry beyond ±6, composing takes about 35 ns, and inverting is slower too.

## From a space group to the contents of the cell
```stet
import crystal/seitz { Expansion, Group }

fn main() {
  // Magnesium's group. If a file lists all the operations, use Group.from_list.
  generators = ["-x,-y,-z", "x-y,x,z+1/2", "y,x,-z"].map(text => seitz.parse(text))
  group = Group.from_generators(generators)
  Console.print("{group.operations().size} operations")  // 24 operations

  // One record is reused for every atom, so expanding doesn't touch the heap.
  var atom = Expansion.new()
  for (name, point) in [("Mg", [0.3333, 0.6667, 0.25]), ("H", [0.0, 0.0, 0.0])] {
    atom.expand(group, point, 0.0002)  // The tolerance is twice the last decimal place.
    Console.print("{name}: {atom.sites().size} sites, symmetry of {atom.site_symmetry().size}")
    for site in atom.sites() {
      coordinates = site.point.map(n => n.to_fixed(4)).join(" ")
      Console.print("  {coordinates} from {group.operations()[site.position]}")
    }
  }
}
```
```text
24 operations
Mg: 2 sites, symmetry of 12
  0.3333 0.6667 0.2500 from x,y,z
  0.6667 0.3333 0.7500 from -x,-y,-z
H: 2 sites, symmetry of 12
  0.0000 0.0000 0.0000 from x,y,z
  0.0000 0.0000 0.5000 from x-y,x,z+1/2
```

A `Group` has 1 to 192 different operations, closed under composing, whose positions count from 0. It's a plain value of 43 KB, since it keeps its table of products, so make it once and use it for every atom. An `Expansion` is a plain value of 12 KB.

| Call | What it gives | Time, with 192 operations |
|-|-|-:|
| `Group.from_generators(operations)` | The identity, then each generator once in the order given, then the other products in an order that's always the same | 5 ms |
| `Group.from_list(operations)` | Just those operations, in that order | 5 ms |
| `Group.from_short_list(operations, letter)` | Those operations and then a lattice letter's centring, as described [below](#a-short-list-and-its-letter) | 6 ms |
| `group.centred(letter)` | The group with a lattice letter's centring, as described [below](#centring-a-group) | 6 ms |
| `group.operations()` | The operations in order | |
| `group.position_of(operation)` | Its position, or none if it's absent | 110 ns |
| `group.has_same_operations(other)` | Whether they have the same operations, in whatever order | |
| `Expansion.new()` | An empty record | |
| `atom.expand(group, point, tolerance)` | Overwrites the record with that atom | 3 µs |
| `atom.sites()` | Each site's `point`, and the `position` of the first operation that gives it. Their number is the multiplicity | |
| `atom.site_symmetry()` | The site symmetry's operations, in the whole group's order | |

The point is in fractional coordinates, and may be any distance outside the cell.
- An operation *holds* the atom if it moves it by no more than the tolerance along each axis, ignoring whole cells. Rounding never decides a tie: an operation always holds the atom up to half a billionth over the tolerance, and never does beyond a billionth over.
- The *site symmetry* is the smallest group with all the operations that hold the atom, so it may have some that move it further. It never has a *pure translation*, which is an operation, other than the identity, whose matrix is the identity's.
- Doing an operation of the site symmetry and then g gives the same site as g. Each site is the point's image under the first operation that gives it, and sites come in that order. The atom isn't shifted onto the exact special position.
- Each coordinate of a site is in [0, 1), and is right to two billionths, ignoring whole cells. One within a billionth of 1 is given as 0, and none is negative zero.

**Choosing a tolerance.** It's a fraction of a cell edge, not ångströms. Twice the file's last decimal place is a good choice, such as 0.002 for coordinates like 0.333. The input can't show which tolerance is right, so a wrong one isn't always refused.
- A large one can still merge different sites. Faujasite's silicon has 192 sites with 0.07, but gets 96 with 0.08, and is only refused as too coarse with 0.09.
- An atom that's about the tolerance from a special position may get either multiplicity. On hexagonal axes, that can depend on which of its sites is given.

Making a group fails with a `GroupProblem`, and `expand` with an `AtomProblem`. A refusal leaves your records as they were. `from_list` and `expand` give the first of their problems here that applies, and `from_generators` may give either of its two if both do.

| Problem | From | Why |
|-|-|-|
| `:empty` | `from_list` | The list is empty. |
| `:too_many` | `from_list`, `from_generators` | The list has more than 192 entries, or the generators make more than 192 operations. |
| `:repeated(at)` | `from_list` | That's the lowest position whose operation repeats an earlier one. |
| `:not_closed(i, j)` | `from_list` | Doing j and then i isn't in the list, for the lowest i and then the lowest j. A product that's too large isn't in it. |
| `:product_too_large` | `from_generators` | A product's matrix or its inverse has an entry beyond ±32,767. |
| `:bad_point` | `expand` | A coordinate is NaN or infinite. |
| `:bad_tolerance` | `expand` | It isn't from 0.000001 to 0.1 inclusive. |
| `:too_coarse` | `expand` | The site symmetry would have a pure translation, so the tolerance is too coarse for this atom. |

demo/main.stet lists a group's operations and the sites of quartz's atoms. Build it with `stet build demo/main.stet -o tmp/demo`, and run `tmp/demo` for quartz's own group, or give it generators, as in `tmp/demo -x,y+1/2,-z+1/2 -x,-y,-z`.

## Centring a group
Tables often list a few operations, and leave the rest to a lattice letter, such as the C of C2/c.
```stet
import crystal/seitz { Group }

fn main() {
  listed = ["x,y,z", "-x,y,-z+1/2", "-x,-y,-z", "x,-y,z+1/2"].map(text => seitz.parse(text))
  group = Group.from_list(listed).centred("C")
  for position, operation in group.operations() { Console.print("{position}  {operation}") }
}
```
```text
0  x,y,z
1  -x,y,-z+1/2
2  -x,-y,-z
3  x,-y,z+1/2
4  x+1/2,y+1/2,z
5  -x+1/2,y+1/2,-z+1/2
6  -x+1/2,-y+1/2,-z
7  x+1/2,-y+1/2,z+1/2
```

The old operations keep their positions. Then, for each of the letter's vectors in turn, come the old operations again with that vector added. One that's already there is left out, and nothing else is added. The letter may be in upper or lower case.

| Letter | Vectors |
|-|-|
| P | none |
| A | (0, 1/2, 1/2) |
| B | (1/2, 0, 1/2) |
| C | (1/2, 1/2, 0) |
| I | (1/2, 1/2, 1/2) |
| R | (2/3, 1/3, 1/3), (1/3, 2/3, 2/3) |
| F | (0, 1/2, 1/2), (1/2, 0, 1/2), (1/2, 1/2, 0) |

`centred` fails with a `CentringProblem`, the first here that applies.

| Problem | Why |
|-|-|
| `:unknown_letter` | The text is anything but one of those letters, even a letter with spaces around it. |
| `:too_many` | The result would have more than 192 operations. |
| `:not_closed` | The letter doesn't suit the group's rotations, so the result wouldn't be a group. For example, `y,x,z` turns A's vector into B's, so `x,y,z`; `y,x,z` can't be centred by A. |
| `:centred_otherwise` | The letter would add operations, but the group has a pure translation that isn't one of the letter's vectors, so it would get a second centring. For example, R3 in the reverse setting has `x+1/3,y+2/3,z+1/3`, and can't be centred by R. A letter that adds nothing is always accepted. |

### A short list and its letter
Some tables' short lists, such as Fdd2's, aren't groups until they're centred. So give the list and the letter together.
```stet
import crystal/seitz { Group }

fn main() {
  texts = ["x,y,z", "-x,-y,z", "x+1/4,-y+1/4,z+1/4", "-x+1/4,y+1/4,z+1/4"]
  group = Group.from_short_list(texts.map(text => seitz.parse(text)), "F")
  Console.print("{group.operations().size} operations")  // 16 operations
  Console.print("{group.operations()[4]}")  // x,y+1/2,z+1/2
}
```

The *whole list* is the one given, followed by what centring adds, in the order above. Only the whole list has to be closed. A list that's already a group gets the same operations, in the same order, as from `from_list` and then `centred`.

`from_short_list` fails with a `GroupProblem`, the first here that applies.

| Problem | Why |
|-|-|
| `:unknown_letter` | The text isn't one of the letters. |
| `:empty`, `:too_many`, `:repeated(at)`, `:not_closed(i, j)` | `from_list` refuses the whole list, and positions are counted in that. |
| `:centred_otherwise` | The letter would add operations, but the list as given has a pure translation that isn't one of the letter's vectors. |

## What's accepted
Text has three rows with commas between them. A row is a sum of terms in any order, such as `x`, `-Y`, `2z`, `2*z`, `1/2`, `0.25` and `3`. White space may stand around a term, a sign, a `*` or a `/`.

A coefficient either touches its letter, as in `3x`, or has a `*` between them, as in `3*x` or `3 * x`. A whole number followed by white space and then a letter is bad syntax, at the byte of that letter. So the numbered CIF line `3 x-y,x,z+1/6` is refused at byte 2.

That rule doesn't catch every serial number. A number before a sign is still a translation, so `2 -x,-y,z` is read as `-x,-y,z`. Take serial numbers and quotes off a line before you parse it.

Of the calls on operations, only `parse`, `reduce` and `compose` can fail, each with a `Problem`:

| Problem | Why |
|-|-|
| `:bad_syntax(at)` | The text goes wrong at that byte, counting from 0. |
| `:bad_translation(at)` | That number isn't exactly a multiple of 1/24. Write `1/3`, since `0.3333` isn't one. |
| `:number_too_large(at)` | A coefficient, a sum of coefficients, a numerator or a denominator doesn't fit in an Int. |
| `:bad_determinant(n)` | The matrix's determinant isn't 1 or -1. |
| `:too_large` | The matrix or its inverse has an entry beyond ±32,767. This is the only way that `compose` fails. |

## What's proved
These rules are proved for the code's own limits on a matrix's entries and a group's size. It's only tested that those limits are as high as 32,767 and 192.

- Every operation has a determinant of 1 or -1, and each component of its translation is in [0, 24).
- `reduce` accepts exactly the matrices that have such a determinant and are within the limit on entries. It keeps the matrix, and drops only whole lattice translations, as does `translated`. If it refuses a determinant, it reports the true one.
- `parse` accepts text exactly when it's written as above, its numbers fit, its translations are multiples of 1/24, and `reduce` would accept its matrix. It gives the operation that the text means, as notation.stet defines that.
- Text is refused if any fraction or decimal in it isn't a multiple of 1/24, or if any number in it is followed by white space and then a letter.
- `parse` blames the matrix only if nothing else is wrong with the text, and then gives the same problem as `reduce`.
- `compose` gives the exact Seitz product whenever that's within the limit, and otherwise fails. The product moves a point whose coordinates are in twenty-fourths as the two operations do in turn, up to a lattice translation.
- Composing any operation with its inverse, in either order, succeeds and gives the identity with zero translation.
- Parsing any operation's printed text succeeds, and gives the same operation.
- Two operations are `==` exactly when their matrices and translations are.
- Every group has 1 to 192 different operations, among them the identity, and each product and inverse of its operations.
- `from_list` accepts exactly the lists that are such a group, and keeps their order. Otherwise it gives the first problem that applies, at the lowest positions.
- `from_generators` gives the smallest group with all the generators, beginning with the identity and then each generator once, in order. It refuses them only if no group within the limits has them all.
- `centred` keeps every old operation at its position, and then gives just those that the letter's vectors make of them, in the order above. It refuses a known letter exactly when the result would have too many operations or wouldn't be closed, or the group is centred otherwise, and says which. Which letters it knows, and their vectors, are only tested.
- `from_short_list` gives the whole list, in the order above, or else the first problem that applies, at the lowest positions. If the list is a group, it's accepted just when `centred` would accept that group, and gets the same operations in the same order.
- Whenever a letter adds operations, to a group or to a short list, the result's pure translations are just that letter's vectors.
- Centring a centred group again with the same letter succeeds, and changes nothing.
- `position_of` finds an operation exactly when the group has it, and `has_same_operations` is true exactly when each group has all of the other's.
- `expand` refuses exactly the points and tolerances above, for the reason given there, and then leaves its record as it was. Whether a tolerance is too coarse is judged from the operations that were found to hold the atom, and finding them is only tested.
- No site symmetry has a pure translation.
- An atom's multiplicity times the number of operations in its site symmetry is the number in the group, whatever rounding does.
- The site symmetry is the smallest group with all the operations that were found to hold the atom, in the whole group's order. Finding them is only tested, and the multiplicity depends on that too.
- Given that site symmetry, each site is listed once, in order, with the position of the first operation that gives it. That its coordinates are the right ones is only tested.
- A site's coordinates are in [0, 1). That's checked on every call: one that's still outside after whole cells are dropped is given as 0.
- `compose`, `inverse`, `reduce`, `translated` and `apply` never allocate or free memory, and nor does making, centring, searching or comparing groups, or expanding an atom. The compiler checks that in this package's own native build. To have it checked in your program, put `claim never allocates` and `claim never frees` on the function that calls them. It isn't checked for JavaScript builds.
- No call panics or runs forever, unless printing runs out of memory. So a program that says `must not panic` and `must terminate` can make any of them.

The laws that involve several calls are in proved.stet, which your own proofs can't import. Both it and seitz.stet say `must be proved`, so no claim of the package can be left to tests. The proofs assume the claims of Stet's standard library.

## What's only tested
- Which of `:bad_syntax`, `:bad_translation` and `:number_too_large` is reported, at which byte, and the wording of each problem.
- That the printed form is the conventional one.
- That the results of `apply`, which are floats, are only off by rounding.
- Which operations hold an atom, that a site's coordinates are right to two billionths, that one near 1 is given as 0, and that none is negative zero.
- Which texts are lattice letters, and which vectors each stands for, in what order.
- Which of `:too_many` and `:product_too_large` is given for generators, and the order of the products that follow them.

The tests compare the arithmetic with a plain model, and generate five known space groups. They also compare `parse` with a plain model of reading, in what it accepts and in where and why it refuses. That's done on every short run of pieces of the notation, on numbers at the limits, and on damaged text. Groups, their centring, short lists and sites are compared with a model in exact numbers, in shuffled groups, in settings with large entries, at points on, near and far from special positions, and with tolerances that tie. test/importer.sh and test/groups_importer.sh add the package to programs that between them make every call, and release those. slow/publish.sh checks that publishing prints no errors, and that programs which trust the package can assume its claims. It takes two minutes, so run it by hand before you publish.
