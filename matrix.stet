// Integer matrices of three rows and three columns.

// An operation stores each entry in 16 bits. The range is symmetric so that any entry can be
// negated.
pub const max_entry = 32_767

pub type Vector = [Int; 3]

// A matrix is indexed by row, and then by column.
pub type Matrix = [Vector; 3]

pub spec fn is_entry(n: Int) -> Bool { -max_entry <= n <= max_entry }

spec fn are_entries(v: Vector) -> Bool { is_entry(v[0]) and is_entry(v[1]) and is_entry(v[2]) }

// The determinant as a textbook gives it, by the rule of Sarrus.
pub spec fn exact_determinant(m: Matrix) -> Int {
  m[0][0] * m[1][1] * m[2][2]
    + m[0][1] * m[1][2] * m[2][0]
    + m[0][2] * m[1][0] * m[2][1]
    - m[0][2] * m[1][1] * m[2][0]
    - m[0][1] * m[1][0] * m[2][2]
    - m[0][0] * m[1][2] * m[2][1]
}

pub spec fn is_unimodular(m: Matrix) -> Bool {
  exact_determinant(m) == 1 or exact_determinant(m) == -1
}

// The signed minor of an entry. Taking the other rows and columns in cyclic order supplies the
// sign.
pub spec fn cofactor(m: Matrix, i: Int, j: Int) -> Int {
  require 0 <= i < 3, 0 <= j < 3

  m[(i + 1) % 3][(j + 1) % 3] * m[(i + 2) % 3][(j + 2) % 3]
    - m[(i + 1) % 3][(j + 2) % 3] * m[(i + 2) % 3][(j + 1) % 3]
}

pub spec fn entries_fit(m: Matrix) -> Bool {
  every i in 0..3 {
    every j in 0..3 { is_entry(m[i][j]) }
  }
}

// If m is unimodular, its cofactors are the entries of its inverse, apart from order and sign.
pub spec fn cofactors_fit(m: Matrix) -> Bool {
  every i in 0..3 {
    every j in 0..3 { is_entry(cofactor(m, i, j)) }
  }
}

pub inline fn fits(m: Matrix) -> Bool {
  claim result == entries_fit(m)

  row_fits(m[0]) and row_fits(m[1]) and row_fits(m[2])
}

inline fn row_fits(row: Vector) -> Bool {
  -max_entry <= row[0] <= max_entry
    and -max_entry <= row[1] <= max_entry
    and -max_entry <= row[2] <= max_entry
}

pub inline fn cofactors(m: Matrix) -> Matrix {
  proved require entries_fit(m)
  claim every i in 0..3 {
    every j in 0..3 { result[i][j] == cofactor(m, i, j) }
  }

  [cross(m[1], m[2]), cross(m[2], m[0]), cross(m[0], m[1])]
}

pub inline fn determinant(m: Matrix) -> Int {
  proved require entries_fit(m)
  claim result == exact_determinant(m)

  minors = cross(m[1], m[2])
  m[0][0] * minors[0] + m[0][1] * minors[1] + m[0][2] * minors[2]
}

inline fn cross(a: Vector, b: Vector) -> Vector {
  proved require are_entries(a), are_entries(b)

  [a[1] * b[2] - a[2] * b[1], a[2] * b[0] - a[0] * b[2], a[0] * b[1] - a[1] * b[0]]
}

pub spec fn product_entry(a: Matrix, b: Matrix, i: Int, j: Int) -> Int {
  require 0 <= i < 3, 0 <= j < 3

  a[i][0] * b[0][j] + a[i][1] * b[1][j] + a[i][2] * b[2][j]
}

pub spec fn is_product(a: Matrix, b: Matrix, m: Matrix) -> Bool {
  every i in 0..3 {
    every j in 0..3 { m[i][j] == product_entry(a, b, i, j) }
  }
}

pub spec fn exact_dot(a: Vector, b: Vector) -> Int { a[0] * b[0] + a[1] * b[1] + a[2] * b[2] }

pub inline fn product(a: Matrix, b: Matrix) -> Matrix {
  proved require entries_fit(a), entries_fit(b)
  claim is_product(a, b, result)

  columns = transposed(b)
  [times_vector(columns, a[0]), times_vector(columns, a[1]), times_vector(columns, a[2])]
}

pub inline fn times_vector(m: Matrix, v: Vector) -> Vector {
  proved require entries_fit(m), are_entries(v)

  [dot(m[0], v), dot(m[1], v), dot(m[2], v)]
}

inline fn dot(a: Vector, b: Vector) -> Int {
  proved require are_entries(a), are_entries(b)

  a[0] * b[0] + a[1] * b[1] + a[2] * b[2]
}

inline fn transposed(m: Matrix) -> Matrix {
  [[m[0][0], m[1][0], m[2][0]], [m[0][1], m[1][1], m[2][1]], [m[0][2], m[1][2], m[2][2]]]
}

pub proof fn determinants_multiply(a: Matrix, b: Matrix, m: Matrix) {
  require is_product(a, b, m)
  claim exact_determinant(m) == exact_determinant(a) * exact_determinant(b)
}

pub const unit: Matrix = [[1, 0, 0], [0, 1, 0], [0, 0, 1]]

// The adjugate divided by the determinant. Dividing by 1 or -1 is the same as multiplying by it.
pub inline fn inverse(m: Matrix) -> Matrix {
  proved require entries_fit(m), cofactors_fit(m), is_unimodular(m)
  claim is_product(m, result, unit), is_product(result, m, unit)
  claim every i in 0..3 {
    every j in 0..3 { result[i][j] == cofactor(m, j, i) * exact_determinant(m) }
  }

  claim entries_fit(result), cofactors_fit(result), is_unimodular(result)

  adjugate = transposed(cofactors(m))
  sign = determinant(m)
  inverted = [scaled(adjugate[0], sign), scaled(adjugate[1], sign), scaled(adjugate[2], sign)]
  proof adjugate_inverts(m, inverted, sign)
  proof determinants_multiply(m, inverted, unit)
  proof cofactors_of_inverse(m, inverted)
  inverted
}

inline fn scaled(v: Vector, sign: Int) -> Vector {
  proved require are_entries(v), -1 <= sign <= 1

  [v[0] * sign, v[1] * sign, v[2] * sign]
}

proof fn adjugate_inverts(m: Matrix, n: Matrix, sign: Int) {
  require sign == exact_determinant(m), sign == 1 or sign == -1
  require every i in 0..3 {
    every j in 0..3 { n[i][j] == cofactor(m, j, i) * sign }
  }

  claim is_product(m, n, unit), is_product(n, m, unit)

  prove every i in 0..3 {
    every j in 0..3 {
      product_entry(m, n, i, j) == unit[i][j] and product_entry(n, m, i, j) == unit[i][j]
    }
  } by {
    laplace_expansion(m, i, j)
    cases sign == 1
  }
}

// A row times the cofactors of a row is the determinant if they're the same row, and otherwise 0.
// So it is with columns.
pub proof fn laplace_expansion(m: Matrix, i: Int, j: Int) {
  require 0 <= i < 3, 0 <= j < 3

  spec expected = if i == j { exact_determinant(m) } else { 0 }
  claim m[i][0] * cofactor(m, j, 0) + m[i][1] * cofactor(m, j, 1) + m[i][2] * cofactor(m, j, 2)
      == expected by {
    cases i
  }

  claim cofactor(m, 0, i) * m[0][j] + cofactor(m, 1, i) * m[1][j] + cofactor(m, 2, i) * m[2][j]
    == expected
}

proof fn cofactors_of_inverse(m: Matrix, n: Matrix) {
  require is_unimodular(m)
  require every i in 0..3 {
    every j in 0..3 { n[i][j] == cofactor(m, j, i) * exact_determinant(m) }
  }

  claim every i in 0..3 {
    every j in 0..3 { cofactor(n, i, j) == m[j][i] * exact_determinant(m) }
  } by {
    cofactor_of_cofactors(m, j, i)
  }
}

proof fn cofactor_of_cofactors(m: Matrix, i: Int, j: Int) {
  require 0 <= i < 3, 0 <= j < 3
  claim cofactor(m, (i + 1) % 3, (j + 1) % 3) * cofactor(m, (i + 2) % 3, (j + 2) % 3)
      - cofactor(m, (i + 1) % 3, (j + 2) % 3) * cofactor(m, (i + 2) % 3, (j + 1) % 3)
    == m[i][j] * exact_determinant(m)
}
