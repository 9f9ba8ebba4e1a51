# seitz

Parses, composes, inverts, reduces and prints crystallographic symmetry operations, such as `x-y,-y,z+1/2`. The arithmetic is exact: an operation is an integer matrix and a translation in twenty-fourths of a cell edge, each component of which is in [0, 24).

Add the package to your program with `stet add PATH_TO_THIS_FOLDER crystal/seitz`.

```stet
import crystal/seitz

fn main() {
  screw = seitz.parse("-y, x-y, 2/3+z")
  twofold = seitz.parse("y,x,-z")

  Console.print("{screw.compose(twofold)}")  // -x,-x+y,-z+2/3
  Console.print("{screw.inverse()}")  // -x+y,-x,z+1/3
  Console.print("{screw.translated([0, -6, 32])}")  // -y,x-y+3/4,z
  Console.print("{twofold.apply([0.5, 0.25, 0.125])}")  // [0.25, 0.5, -0.125]

  // Assigning a result overwrites the record where it is, so this loop doesn't touch the heap.
  var powers = [seitz.identity(); 4]
  for i in 1..4 { powers[i] = screw.compose(powers[i - 1]) }
  Console.print("{powers[3] == seitz.identity()}")  // true

  _ = seitz.parse("x+1/5,y,z") catch problem {
    Console.print("{problem}")  // the number at byte 2 isn't a multiple of 1/24
  }
}
```

An `Operation` is a plain value of 32 bytes. Two are `==` when they differ only by whole lattice translations, and one can be the key of a Set or a Map.

| Call | What it gives | Time |
|-|-|-:|
| `parse(text)` | The operation that the text describes | 115 ns |
| `reduce(matrix, translation)` | An operation from a matrix's rows and any translation in twenty-fourths | 17 ns |
| `identity()` | `x,y,z` | |
| `a.compose(b)` | The operation that does `b` and then `a` | 5 ns |
| `a.inverse()` | The operation that undoes `a` | 10 ns |
| `a.translated(shift)` | `a` and then a shift in twenty-fourths, reduced | 10 ns |
| `a.apply(point)` | The image of a point in fractional coordinates, which may be outside the cell | 1.3 ns |
| `a.rotation()`, `a.translation()` | The matrix's rows, and the translation in twenty-fourths | |
| `a.text()`, `"{a}"` | The conventional form, with fractions in lowest terms | 70 ns |

The times are the best that bench/main.stet measured on a Xeon with AVX2. If a matrix has an entry beyond ±6, composing takes about 35 ns, and inverting is slower too.

demo/main.stet generates a space group in a fixed table, and expands an atom. Build it with `stet build demo/main.stet -o tmp/demo`, and run `tmp/demo` for quartz, or give it generators, as in `tmp/demo -x,y+1/2,-z+1/2 -x,-y,-z`.

## What's accepted
Text has three rows with commas between them. A row is a sum of terms in any order, such as `x`, `-Y`, `2z`, `2*z`, `1/2`, `0.25` and `3`. White space may stand around a term, a sign, a `*` or a `/`.

A coefficient either touches its letter, as in `3x`, or has a `*` between them, as in `3*x` or `3 * x`. A whole number followed by white space and then a letter is bad syntax, at the byte of that letter. So the numbered CIF line `3 x-y,x,z+1/6` is refused at byte 2.

That rule doesn't catch every serial number. A number before a sign is still a translation, so `2 -x,-y,z` is read as `-x,-y,z`. Take serial numbers and quotes off a line before you parse it.

Only `parse`, `reduce` and `compose` can fail, each with a `Problem`:

| Problem | Why |
|-|-|
| `:bad_syntax(at)` | The text goes wrong at that byte, counting from 0. |
| `:bad_translation(at)` | That number isn't exactly a multiple of 1/24. Write `1/3`, since `0.3333` isn't one. |
| `:number_too_large(at)` | A coefficient, a sum of coefficients, a numerator or a denominator doesn't fit in an Int. |
| `:bad_determinant(n)` | The matrix's determinant isn't 1 or -1. |
| `:too_large` | The matrix or its inverse has an entry beyond ±32,767. This is the only way that `compose` fails. |

## What's proved
- Every operation has a determinant of 1 or -1, and each component of its translation is in [0, 24).
- `reduce` accepts exactly the matrices that have such a determinant and are within the limit. It keeps the matrix, and drops only whole lattice translations, as does `translated`. If it refuses a determinant, it reports the true one.
- `parse` accepts exactly the text that's written as above, whose numbers fit and whose translations are multiples of 1/24, and whose matrix `reduce` would accept. It gives that matrix and that translation, less whole lattice translations. notation.stet defines what text means, in exact numbers and without the reader's code.
- Text is refused if it has a fraction or a decimal anywhere in it that isn't a multiple of 1/24. It's also refused if, anywhere in it, only white space parts a number from a letter that follows it. Both are proved apart from that definition, as a check on it.
- `parse` blames the matrix only if nothing else is wrong with the text, and then gives the same problem as `reduce`.
- `compose` gives the exact Seitz product whenever that's within the limit, and otherwise fails. The product moves a point whose coordinates are in twenty-fourths as the two operations do in turn, up to a lattice translation.
- Composing any operation with its inverse, in either order, succeeds and gives the identity with zero translation.
- Parsing any operation's printed text succeeds, and gives the same operation.
- Two operations are `==` exactly when their matrices and translations are.
- `compose`, `inverse`, `reduce`, `translated` and `apply` never allocate or free memory. The compiler checks that in this package's own native build. To have it checked in your program, put `claim never allocates` and `claim never frees` on the function that calls them. It isn't checked for JavaScript builds.
- No call panics or runs forever, unless printing runs out of memory. So a program that says `must not panic` and `must terminate` can make any of them.

The laws that involve several calls are in proved.stet, which your own proofs can't import. Both it and seitz.stet say `must be proved`, so no claim of the package can be left to tests. The proofs assume the claims of Stet's standard library. None of these rules rests on a check at run time.

## What's only tested
- Which of `:bad_syntax`, `:bad_translation` and `:number_too_large` is reported, at which byte, and the wording of each problem.
- That the limit on a matrix's entries is 32,767. The proofs take it from the same constant as the code.
- That the printed form is the conventional one.
- That the results of `apply`, which are floats, are only off by rounding.

The tests compare the arithmetic with a plain model, and generate five known space groups. They also compare `parse` with a plain model of reading, in what it accepts and in where and why it refuses. That's done on every short run of pieces of the notation, on numbers at the limits, and on damaged text. test/importer.sh adds the package to a program that makes every call, and releases it.
