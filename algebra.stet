// The algebra of composing, which the laws in proved.stet and the proofs about groups both use.

import ./matrix { Matrix, Vector, exact_dot, is_product }
import ./seitz { Operation, identity, is_composition }

// Doing b and then a gives the product. Proofs about groups use the lemmas below, and needn't look
// at the arithmetic.
pub spec fn gives(a: Operation, b: Operation, product: Operation) -> Bool {
  opaque

  is_composition(a, b, product)
}

pub spec fn is_pure_translation(operation: Operation) -> Bool {
  operation != identity() and operation.rotation() == identity().rotation()
}

// No hidden state can make a closed set of operations look open.
pub proof fn equality_is_by_meaning(a: Operation, b: Operation) {
  claim (a == b) == (a.rotation() == b.rotation() and a.translation() == b.translation())
}

pub proof fn compose_gives(a: Operation, b: Operation) {
  claim if a.compose(b) returns product { gives(a, b, product) }
  claim every product: Operation {
    if gives(a, b, product) { a.compose(b) == product }
  } by {
    if gives(a, b, product) { is_the_product(a, b, product) }
  }
}

pub proof fn only_one_product(a: Operation, b: Operation, p: Operation, q: Operation) {
  require gives(a, b, p), gives(a, b, q)
  claim p == q

  prove p.rotation() == q.rotation()
  prove p.translation() == q.translation()
}

pub proof fn inverse_gives(a: Operation) {
  claim gives(a, a.inverse(), identity()), gives(a.inverse(), a, identity())

  inverses_cancel(a, a.inverse())
}

// (ab)c is a(bc), wherever those products fit.
pub proof fn composing_associates(
  a: Operation,
  b: Operation,
  c: Operation,
  ab: Operation,
  bc: Operation,
  abc: Operation,
) {
  require gives(a, b, ab), gives(b, c, bc), gives(ab, c, abc)
  claim gives(a, bc, abc)

  prove is_composition(a, b, ab) and is_composition(b, c, bc) and is_composition(ab, c, abc)
  prove is_product(a.rotation(), bc.rotation(), abc.rotation()) by {
    matrices_associate(
      a.rotation(),
      b.rotation(),
      c.rotation(),
      ab.rotation(),
      bc.rotation(),
      abc.rotation(),
    )
  }

  prove every i in 0..3 {
    abc.translation()[i]
      == (exact_dot(a.rotation()[i], bc.translation()) + a.translation()[i]).floor_mod(24)
  } by {
    translations_associate(
      a.rotation(),
      b.rotation(),
      ab.rotation(),
      a.translation()[i],
      b.translation(),
      c.translation(),
      bc.translation(),
      i,
    )
  }
}

pub proof fn composing_cancels(a: Operation, b: Operation, c: Operation, product: Operation) {
  require gives(a, b, product), gives(a, c, product)
  claim b == c

  // Undoing a after the product leaves b, and it also leaves c.
  inverse_gives(a)
  composing_associates(a.inverse(), a, b, identity(), product, b)
  composing_associates(a.inverse(), a, c, identity(), product, c)
  only_one_product(a.inverse(), product, b, c)
}

proof fn matrices_associate(a: Matrix, b: Matrix, c: Matrix, ab: Matrix, bc: Matrix, abc: Matrix) {
  require is_product(a, b, ab), is_product(b, c, bc), is_product(ab, c, abc)
  claim is_product(a, bc, abc)
}

proof fn translations_associate(
  a: Matrix,
  b: Matrix,
  ab: Matrix,
  s: Int,
  t: Vector,
  u: Vector,
  tu: Vector,
  i: Int,
) {
  require 0 <= i < 3, is_product(a, b, ab)
  require every k in 0..3 { tu[k] == (exact_dot(b[k], u) + t[k]).floor_mod(24) }
  claim (exact_dot(ab[i], u) + (exact_dot(a[i], t) + s).floor_mod(24)).floor_mod(24)
    == (exact_dot(a[i], tu) + s).floor_mod(24)

  product_associates(a, b, ab, u, i)
}

pub proof fn is_the_product(a: Operation, b: Operation, product: Operation) {
  require is_composition(a, b, product)
  claim a.compose(b) == product

  prove matrix.product(a.rotation(), b.rotation()) == product.rotation()

  only_one_product(a, b, a.compose(b), product)
}

pub proof fn inverses_cancel(a: Operation, b: Operation) {
  require seitz.is_inverse(a, b)
  claim is_composition(a, b, identity()), is_composition(b, a, identity())

  prove every i in 0..3 {
    (exact_dot(a.rotation()[i], b.translation()) + a.translation()[i]).floor_mod(24) == 0
  } by {
    translations_cancel(a.rotation(), b.rotation(), a.translation(), b.translation(), i)
  }
}

proof fn translations_cancel(m: Matrix, n: Matrix, t: Vector, u: Vector, i: Int) {
  require 0 <= i < 3, is_product(m, n, matrix.unit)
  require every k in 0..3 { u[k] == (-exact_dot(n[k], t)).floor_mod(24) }
  claim (exact_dot(m[i], u) + t[i]).floor_mod(24) == 0

  product_associates(m, n, matrix.unit, t, i)
}

pub proof fn product_associates(a: Matrix, b: Matrix, m: Matrix, v: Vector, i: Int) {
  require 0 <= i < 3, is_product(a, b, m)
  claim exact_dot(m[i], v)
    == a[i][0] * exact_dot(b[0], v) + a[i][1] * exact_dot(b[1], v) + a[i][2] * exact_dot(b[2], v)
}
