// Laws that involve several calls. This file has no "pub module" line, so the package's users can't
// import it.

must be proved

import ./matrix { Matrix, Vector, exact_dot, is_product }
import ./notation { is_bad_translation_at, is_parted_from_letter_at }
import ./reader
import ./seitz { Operation, identity, is_composition, parse }

// In either order, composing an operation with its inverse succeeds, and gives the identity.
pub proof fn inverse_undoes(operation: Operation) {
  claim operation.compose(operation.inverse()) == identity()
  claim operation.inverse().compose(operation) == identity()

  inverse = operation.inverse()
  inverses_cancel(operation, inverse)

  // The identity meets the definition of each product, and only one operation can.
  is_the_product(operation, inverse, identity())
  is_the_product(inverse, operation, identity())
}

pub proof fn identity_changes_nothing(operation: Operation) {
  claim operation.compose(identity()) == operation
  claim identity().compose(operation) == operation

  is_the_product(operation, identity(), operation)
  is_the_product(identity(), operation, operation)
}

// Parsing what was printed succeeds, and gives the same operation.
pub proof fn parsing_undoes_printing(operation: Operation) {
  claim parse(operation.text()) == operation

  reader.rows_read_back(operation.text(), operation.rows())
}

// No translation is rounded or ignored: one bad number anywhere in the text gets it refused.
pub proof fn bad_translation_is_refused(text: Str, at: Size) {
  require is_bad_translation_at(text, at)
  claim parse(text) fails

  reader.rows_refuse(text, at)
}

// A serial number never becomes a coefficient: text is refused if, anywhere in it, only white space
// parts a number from a letter.
pub proof fn number_parted_from_letter_is_refused(text: Str, at: Size) {
  require is_parted_from_letter_at(text, at)
  claim parse(text) fails

  reader.rows_refuse(text, at)
}

// No hidden state can make a closed set of operations look open.
pub proof fn equality_is_by_meaning(a: Operation, b: Operation) {
  claim (a == b) == (a.rotation() == b.rotation() and a.translation() == b.translation())
}

// No atom is misplaced: the product puts it where the two operations would, one after the other, up
// to a whole lattice translation.
pub proof fn product_moves_points_in_turn(second: Operation, first: Operation, p: Vector, i: Int) {
  require 0 <= i < 3

  spec x = moved(first, 0, p[0], p[1], p[2])
  spec y = moved(first, 1, p[0], p[1], p[2])
  spec z = moved(first, 2, p[0], p[1], p[2])

  claim if second.compose(first) returns both {
    (moved(both, i, p[0], p[1], p[2]) - moved(second, i, x, y, z)).floor_mod(24) == 0
  }

  a = second.rotation()
  product_associates(a, first.rotation(), matrix.product(a, first.rotation()), p, i)
}

// Coordinate i of the image of a point, all in twenty-fourths.
spec fn moved(operation: Operation, i: Int, x: Int, y: Int, z: Int) -> Int {
  require 0 <= i < 3

  row = operation.rotation()[i]
  row[0] * x + row[1] * y + row[2] * z + operation.translation()[i]
}

proof fn is_the_product(a: Operation, b: Operation, product: Operation) {
  require is_composition(a, b, product)
  claim a.compose(b) == product

  prove matrix.product(a.rotation(), b.rotation()) == product.rotation()
  prove seitz.product_fits(a, b)
  prove a.compose(b).rotation() == product.rotation()

  equality_is_by_meaning(a.compose(b), product)
}

proof fn inverses_cancel(a: Operation, b: Operation) {
  require seitz.is_inverse(a, b)
  claim is_composition(a, b, identity()), is_composition(b, a, identity())

  prove every i in 0..3 {
    (exact_dot(a.rotation()[i], b.translation()) + a.translation()[i]).floor_mod(24) == 0
  } by {
    translations_cancel(a.rotation(), b.rotation(), a.translation(), b.translation(), i)
  }
}

proof fn translations_cancel(m: Matrix, n: Matrix, t: Vector, u: Vector, i: Int) {
  require 0 <= i < 3, is_product(m, n, matrix.unit)
  require every k in 0..3 { u[k] == (-exact_dot(n[k], t)).floor_mod(24) }
  claim (exact_dot(m[i], u) + t[i]).floor_mod(24) == 0

  product_associates(m, n, matrix.unit, t, i)
}

proof fn product_associates(a: Matrix, b: Matrix, m: Matrix, v: Vector, i: Int) {
  require 0 <= i < 3, is_product(a, b, m)
  claim exact_dot(m[i], v)
    == a[i][0] * exact_dot(b[0], v) + a[i][1] * exact_dot(b[1], v) + a[i][2] * exact_dot(b[2], v)
}
