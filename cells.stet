// How an operation is stored: as the 16 cells of a 4 by 4 Seitz matrix, which fill one vector
// register. No other file knows which cell holds what.
//
// The vector arithmetic here is for operations whose entries are small, as those of space groups
// are in every standard setting. Each of its loops is over the lanes of a vector.

import ./matrix {
  Matrix, Vector, cofactor, exact_determinant, exact_dot, is_product, is_unimodular,
}

// Cell k is in row k / 4 and column k % 4. The last column is the translation.
pub type Cells = [i16; 16]

// A product of such matrices has entries of up to 3 * 6^2, and cofactors of up to twice the square
// of that. With 7, those cofactors might not fit in 16 bits, and would have to be checked.
const max_small = 6

// A multiple of 24 that lifts any translation here above 0, since an unsigned remainder is cheaper.
const lift = 24 * 256

// Keeps the entries of a row, and clears its translation.
const entry_mask: [u16; 4] = [0xffff, 0xffff, 0xffff, 0]

pub inline fn rotation_in(c: Cells) -> Matrix {
  [[c[0], c[1], c[2]], [c[4], c[5], c[6]], [c[8], c[9], c[10]]]
}

pub inline fn translation_in(c: Cells) -> Vector { [c[3], c[7], c[11]] }

// The three entries of a row, and then its translation.
pub inline fn row_in(c: Cells, i: Size) -> [Int; 4] {
  proved require i < 3

  [c[4 * i], c[4 * i + 1], c[4 * i + 2], c[4 * i + 3]]
}

// Stores a matrix and a translation of any size, which it reduces.
pub inline fn cells_of(m: Matrix, t: Vector) -> Cells {
  proved require matrix.entries_fit(m)

  [
    i16(m[0][0]),
    i16(m[0][1]),
    i16(m[0][2]),
    i16(t[0].floor_mod(24)),
    i16(m[1][0]),
    i16(m[1][1]),
    i16(m[1][2]),
    i16(t[1].floor_mod(24)),
    i16(m[2][0]),
    i16(m[2][1]),
    i16(m[2][2]),
    i16(t[2].floor_mod(24)),
    0,
    0,
    0,
    0,
  ]
}

// Adds a shift of any size to the translation, and reduces the sum.
pub inline fn shifted(c: Cells, shift: Vector) -> Cells {
  proved require is_reduced(c)

  var moved = c
  for i in 0..3 {
    // The shift is reduced first, since adding it as it is could overflow.
    sum = c[4 * i + 3] + shift[i].floor_mod(24)
    moved[4 * i + 3] = i16(sum - 24 * Int(sum >= 24))
  }

  moved
}

// This stands for rotation_in in a `proved require`. If one of those calls ordinary code, an
// importer can only assume that the call returns, and then can't prove that `inverse` and `text`
// never panic.
spec fn matrix_in(c: Cells) -> Matrix {
  [[c[0], c[1], c[2]], [c[4], c[5], c[6]], [c[8], c[9], c[10]]]
}

// The last row is never needed, and is kept at 0 so that `==` works.
pub spec fn is_reduced(c: Cells) -> Bool {
  (every i in 0..3 { 0 <= c[4 * i + 3] < 24 }) and every k in 12..16 { c[k] == 0 }
}

pub spec fn is_small(c: Cells) -> Bool {
  every k in 0..16 { k % 4 == 3 or -max_small <= c[k] <= max_small }
}

pub inline fn are_small(a: Cells, b: Cells) -> Bool {
  claim result == (is_small(a) and is_small(b))

  var x = [u16(0); 16], y = [u16(0); 16], largest: u16 = 0
  for k in 0..16 { x[k] = u16.wrap(a[k] +% max_small) }
  for k in 0..16 { y[k] = u16.wrap(b[k] +% max_small) }
  for k in 0..16 { largest = max(largest, max(x[k], y[k]) & entry_mask[k % 4]) }
  largest <= 2 * max_small
}

pub inline fn small_product(a: Cells, b: Cells) -> Cells {
  proved require is_small(a), is_small(b), is_reduced(a), is_reduced(b)
  claim is_reduced(result)
  claim is_product(rotation_in(a), rotation_in(b), rotation_in(result))
  claim every i in 0..3 {
    translation_in(result)[i]
      == (exact_dot(rotation_in(a)[i], translation_in(b)) + translation_in(a)[i]).floor_mod(24)
  }

  var sum = [i16(0); 16]
  for k in 0..16 {
    row = k / 4 * 4
    sum[k] = dot(a[row], b[k % 4], a[row + 1], b[4 + k % 4], a[row + 2], b[8 + k % 4])
  }

  for k in 0..16 {
    sum[k] = if k % 4 == 3 { reduced(sum[k] +% a[k]) } else { sum[k] }
  }

  sum
}

pub proof fn small_product_fits(a: Cells, b: Cells, m: Matrix) {
  require is_small(a), is_small(b), is_product(rotation_in(a), rotation_in(b), m)
  claim matrix.entries_fit(m), matrix.cofactors_fit(m)

  prove every i in 0..3 {
    every j in 0..3 { -108 <= m[i][j] <= 108 }
  }
}

pub inline fn small_inverse(a: Cells) -> Cells {
  proved require is_small(a), is_reduced(a), is_unimodular(matrix_in(a))
  claim is_reduced(result)
  claim every i in 0..3 {
    every j in 0..3 {
      rotation_in(result)[i][j]
        == cofactor(rotation_in(a), j, i) * exact_determinant(rotation_in(a))
    }
  }

  claim every i in 0..3 {
    translation_in(result)[i]
      == (-exact_dot(rotation_in(result)[i], translation_in(a))).floor_mod(24)
  }

  with_translation_undone(divided_by_determinant(adjugate_of(a), a), a)
}

inline fn adjugate_of(a: Cells) -> Cells {
  proved require is_small(a), is_reduced(a)
  claim is_adjugate(result, a)

  var adjugate = [i16(0); 16]
  for k in 0..16 {
    adjugate[k] =
      minor(a[across(k, 1, 1)], a[across(k, 2, 2)], a[across(k, 1, 2)], a[across(k, 2, 1)])
  }

  adjugate
}

spec fn is_adjugate(n: Cells, a: Cells) -> Bool {
  every k in 0..16 {
    -72 <= n[k] <= 72
      and n[k] == if k % 4 == 3 or k >= 12 { 0 } else { cofactor(matrix_in(a), k % 4, k / 4) }
  }
}

inline fn divided_by_determinant(adjugate: Cells, a: Cells) -> Cells {
  proved require is_small(a), is_reduced(a), is_adjugate(adjugate, a), is_unimodular(matrix_in(a))
  claim every k in 0..16 {
    result[k]
      == if exact_determinant(rotation_in(a)) == 1 { Int(adjugate[k]) } else { -Int(adjugate[k]) }
  }

  // Each row of the adjugate, times that column of the matrix, is the determinant.
  var terms = [i16(0); 16], divided = [i16(0); 16]
  for k in 0..16 { terms[k] = times(adjugate[k], a[across(k, 0, 0)]) }
  prove every i in 0..3 {
    terms[4 * i] + terms[4 * i + 1] + terms[4 * i + 2] == exact_determinant(rotation_in(a))
  } by {
    // These two steps name the textbook identity, which the prover would take a minute to find.
    prove every j in 0..3 {
      terms[4 * i + j] == cofactor(rotation_in(a), j, i) * rotation_in(a)[j][i]
    }

    matrix.laplace_expansion(rotation_in(a), i, i)
  }

  for k in 0..16 {
    row = k / 4 * 4
    divided[k] = times(adjugate[k], terms[row] +% terms[row + 1] +% terms[row + 2])
  }

  divided
}

inline fn with_translation_undone(n: Cells, a: Cells) -> Cells {
  proved require every k in 0..16 { -72 <= n[k] <= 72 and (k < 12 or n[k] == 0) }
  proved require is_reduced(a)
  claim is_reduced(result), rotation_in(result) == rotation_in(n)
  claim every i in 0..3 {
    translation_in(result)[i] == (-exact_dot(rotation_in(n)[i], translation_in(a))).floor_mod(24)
  }

  var turned = [i16(0); 16]
  for k in 0..16 {
    row = k / 4 * 4
    turned[k] = dot(n[row], a[3], n[row + 1], a[7], n[row + 2], a[11])
  }

  for k in 0..16 {
    turned[k] = if k % 4 == 3 { reduced(0 -% turned[k]) } else { n[k] }
  }

  turned
}

// The cell that's some steps down and right from the transpose of cell k, going round the 3 by 3
// matrix. If k is outside that, it's a cell of the last row, which holds 0.
inline fn across(k: Size, down: Size, right: Size) -> Size {
  if k % 4 == 3 or k >= 12 { 12 } else { (k % 4 + down) % 3 * 4 + (k / 4 + right) % 3 }
}

// The rest is the arithmetic of one lane. It's written with wrapping operators so that it has no
// guards, and its claims say that nothing wraps.

inline fn times(a: i16, b: i16) -> i16 {
  proved require -72 <= a <= 72, -24 <= b <= 24
  claim result == a * b, -1728 <= result <= 1728

  a *% b
}

inline fn dot(a: i16, x: i16, b: i16, y: i16, c: i16, z: i16) -> i16 {
  proved require -72 <= a <= 72, -72 <= b <= 72, -72 <= c <= 72
  proved require -24 <= x <= 24, -24 <= y <= 24, -24 <= z <= 24
  claim result == a * x + b * y + c * z, -5184 <= result <= 5184

  times(a, x) +% times(b, y) +% times(c, z)
}

inline fn minor(a: i16, d: i16, b: i16, c: i16) -> i16 {
  proved require -6 <= a <= 6, -6 <= b <= 6, -6 <= c <= 6, -6 <= d <= 6
  claim result == a * d - b * c, -72 <= result <= 72

  times(a, d) -% times(b, c)
}

inline fn reduced(translation: i16) -> i16 {
  proved require -lift <= translation <= lift
  claim result == Int(translation).floor_mod(24)

  i16.wrap(u16.wrap(translation +% lift) % 24)
}
