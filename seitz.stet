// Exact arithmetic on crystallographic symmetry operations, such as x-y,-y,z+1/2.
//
// An operation is an integer matrix and a translation, which is counted in twenty-fourths of a cell
// edge. Whole lattice translations are dropped, so each component is in [0, 24).

pub module

must be proved
must not panic
must terminate

import ./algebra
import ./cells {
  Cells, are_small, cells_of, is_reduced, rotation_in, row_in, shifted, small_inverse,
  small_product, translation_in,
}
import ./groups
import ./matrix {
  cofactors_fit, entries_fit, exact_determinant, exact_dot, is_product, is_unimodular,
}
import ./notation { text_meaning }
import ./problem
import ./reader
import ./sites
import ./writer

// The number of units of translation in one cell edge.
pub const denominator = 24

// No entry of an operation's matrix, or of its inverse, is further from 0 than this.
pub const max_entry = matrix.max_entry

pub type Vector = matrix.Vector

// A matrix is indexed by row, and then by column.
pub type Matrix = matrix.Matrix

pub type Problem = problem.Problem

// No group has more operations than this.
pub const max_order = groups.max_order

// A fixed record of different operations that are closed under composing.
pub type Group = groups.Group

// Where an operation is in its group, counting from 0.
pub type Position = groups.Position

pub type GroupProblem = problem.GroupProblem

pub type CentringProblem = problem.CentringProblem

// A fixed record of one atom's sites and site symmetry, which can be reused for the next atom.
pub type Expansion = sites.Expansion

pub type Site = sites.Site

pub type AtomProblem = problem.AtomProblem

// A symmetry operation, modulo whole lattice translations. It's a plain value of 32 bytes, so
// assigning one overwrites a record where it is.
pub type Operation { cells: Cells }
  claim is_rotation(rotation_in(@cells))
  claim is_reduced(@cells)

Operation is Equal

// Whether an operation may have this matrix. Limiting the inverse too means that every operation
// has one.
pub spec fn is_rotation(m: Matrix) -> Bool {
  entries_fit(m) and cofactors_fit(m) and is_unimodular(m)
}

// The operation x,y,z.
pub fn identity() -> Operation {
  claim result.rotation() == [[1, 0, 0], [0, 1, 0], [0, 0, 1]]
  claim result.translation() == [0, 0, 0]

  pack(matrix.unit, [0, 0, 0])
}

// Makes an operation from a matrix and any translation in twenty-fourths, which it reduces modulo
// whole lattice translations.
pub fn reduce(rotation: Matrix, translation: Vector) -> Operation fails Problem {
  claim succeeds == is_rotation(rotation)
  claim if entries_fit(rotation) and not is_unimodular(rotation) {
    fails :bad_determinant(found) and found == exact_determinant(rotation)
  } else if fails {
    fails :too_large
  }

  claim if succeeds { result.rotation() == rotation }
  claim if succeeds {
    every i in 0..3 { result.translation()[i] == translation[i].floor_mod(24) }
  }

  claim never allocates
  claim never frees

  if not matrix.fits(rotation) { fail :too_large }
  determinant = matrix.determinant(rotation)
  if determinant != 1 and determinant != -1 { fail :bad_determinant(determinant) }
  if not matrix.fits(matrix.cofactors(rotation)) { fail :too_large }
  pack(rotation, translation)
}

// Reads text such as "x-y,-y,z+1/2" or "1/2 + X, 0.25 - Y, 2*x + z", and reduces its translation.
pub fn parse(text: Str) -> Operation fails Problem {
  claim if reader.read_rows(text) returns rows { succeeds == is_rotation(matrix_of(rows)) }
  claim if text_meaning(text) is some(sums) and is_rotation(coefficients(sums)) {
    succeeds
      and result.rotation() == coefficients(sums)
      and every i in 0..3 { result.translation()[i] == sums[i].translation.floor_mod(24) }
  } else {
    fails
  }

  // The matrix is blamed only if nothing else is wrong, and then just as `reduce` blames it.
  claim if fails problem {
    if text_meaning(text) is some(sums) {
      reduce(coefficients(sums), [0, 0, 0]) fails reason and reason == problem
    } else {
      problem is :bad_syntax(_) | :bad_translation(_) | :number_too_large(_)
    }
  }

  proof reader.rows_agree(text)
  rows = reader.read_rows(text)
  reduce(matrix_of(rows), [rows[0][3], rows[1][3], rows[2][3]])
}

// Prints the conventional form, such as -x+y,-x,z+2/3.
Operation is Shown {
  fn text(self) -> Text { writer.write_rows(@rows()) }
}

pub inline fn Operation.rotation(self) -> Matrix {
  claim is_rotation(result)

  rotation_in(@cells)
}

// The translation, in twenty-fourths of a cell edge.
pub inline fn Operation.translation(self) -> Vector {
  claim every i in 0..3 { 0 <= result[i] < 24 }

  translation_in(@cells)
}

// Returns the operation that does `first` and then this one. It fails only with :too_large, if the
// product's matrix or its inverse doesn't fit.
pub simd fn Operation.compose(self, first: Operation) -> Operation fails Problem {
  claim if product_fits(self, first) {
    succeeds and is_composition(self, first, result)
  } else {
    fails :too_large
  }

  claim never allocates
  claim never frees
  claim never panics
  claim terminates

  if not are_small(@cells, first.cells) { return compose_large(self, first) }
  product = small_product(@cells, first.cells)
  proof cells.small_product_fits(@cells, first.cells, rotation_in(product))
  proof matrix.determinants_multiply(@rotation(), first.rotation(), rotation_in(product))
  prove rotation_in(product) == matrix.product(@rotation(), first.rotation())
  Operation { cells: product }
}

// Returns the operation that undoes this one.
pub simd fn Operation.inverse(self) -> Operation {
  claim is_inverse(self, result)
  claim never allocates
  claim never frees
  claim never panics
  claim terminates

  if not are_small(@cells, @cells) { return invert_large(self) }
  inverse = small_inverse(@cells)
  prove rotation_in(inverse) == matrix.inverse(@rotation())
  Operation { cells: inverse }
}

// Adds any translation in twenty-fourths, and reduces the sum. Unlike `reduce`, it has no matrix to
// check, so it can't fail. To centre a group, give its lattice letter to `Group.centred` instead.
pub inline fn Operation.translated(self, shift: Vector) -> Operation {
  claim result.rotation() == @rotation()
  claim every i in 0..3 {
    result.translation()[i] == (@translation()[i] + shift[i]).floor_mod(24)
  }

  claim never allocates
  claim never frees

  Operation { cells: shifted(@cells, shift) }
}

// Moves a point that's given in fractional coordinates. The result may lie outside the unit cell.
pub inline fn Operation.apply(self, point: [F64; 3]) -> [F64; 3] {
  claim never allocates
  claim never frees

  var moved = [0.0; 3]
  for i in 0..3 {
    [x, y, z, shift] = row_in(@cells, i)
    turned = F64(x) * point[0] + F64(y) * point[1] + F64(z) * point[2]
    moved[i] = turned + F64(shift) / F64(denominator)
  }

  moved
}

// This and invert_large handle entries of any size, one at a time.
fn compose_large(second: Operation, first: Operation) -> Operation fails Problem {
  claim if product_fits(second, first) {
    succeeds and is_composition(second, first, result)
  } else {
    fails :too_large
  }

  rotation = matrix.product(second.rotation(), first.rotation())
  if not matrix.fits(rotation) or not matrix.fits(matrix.cofactors(rotation)) { fail :too_large }
  proof matrix.determinants_multiply(second.rotation(), first.rotation(), rotation)
  turned = matrix.times_vector(second.rotation(), first.translation())
  own = second.translation()
  pack(rotation, [turned[0] + own[0], turned[1] + own[1], turned[2] + own[2]])
}

fn invert_large(operation: Operation) -> Operation {
  claim is_inverse(operation, result)

  rotation = matrix.inverse(operation.rotation())
  turned = matrix.times_vector(rotation, operation.translation())
  pack(rotation, [-turned[0], -turned[1], -turned[2]])
}

internal inline fn Operation.is_pure_translation(self) -> Bool {
  claim result == algebra.is_pure_translation(self)

  @rotation() == matrix.unit and @translation() != [0, 0, 0]
}

internal fn Operation.rows(self) -> [reader.Row; 3] {
  claim every row in result { writer.is_printable(row) }

  [row_in(@cells, 0), row_in(@cells, 1), row_in(@cells, 2)]
}

fn matrix_of(rows: [reader.Row; 3]) -> Matrix {
  [x, y, z] = rows
  [[x[0], x[1], x[2]], [y[0], y[1], y[2]], [z[0], z[1], z[2]]]
}

// Stores a matrix that's known to be valid, and reduces the translation.
inline fn pack(m: Matrix, t: Vector) -> Operation {
  proved require is_rotation(m)
  claim result.rotation() == m
  claim every i in 0..3 { result.translation()[i] == t[i].floor_mod(24) }

  Operation { cells: cells_of(m, t) }
}

// The claims above are written in terms of these definitions, which are never compiled.

// What one row of text means. It's only for proofs, and has to be public because `coefficients`,
// which the claims on `parse` use, takes it.
pub type Sum = notation.Sum

pub spec fn coefficients(rows: [Sum; 3]) -> Matrix {
  [x, y, z] = rows
  [[x.x, x.y, x.z], [y.x, y.y, y.z], [z.x, z.y, z.z]]
}

// The Seitz product, {A|a}{B|b} = {AB|Ab+a}.
pub spec fn is_composition(a: Operation, b: Operation, product: Operation) -> Bool {
  is_product(a.rotation(), b.rotation(), product.rotation()) and every i in 0..3 {
    product.translation()[i]
      == (exact_dot(a.rotation()[i], b.translation()) + a.translation()[i]).floor_mod(24)
  }
}

pub spec fn product_fits(a: Operation, b: Operation) -> Bool {
  product = matrix.product(a.rotation(), b.rotation())
  entries_fit(product) and cofactors_fit(product)
}

// The inverse of {A|a} is {B|-Ba}, where B is the inverse of A.
pub spec fn is_inverse(a: Operation, b: Operation) -> Bool {
  is_product(a.rotation(), b.rotation(), matrix.unit)
    and is_product(b.rotation(), a.rotation(), matrix.unit)
    and every i in 0..3 {
      b.translation()[i] == (-exact_dot(b.rotation()[i], a.translation())).floor_mod(24)
    }
}
