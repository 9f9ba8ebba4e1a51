// Laws that involve several calls. This file has no "pub module" line, so the package's users can't
// import it.

must be proved

import ./algebra { inverses_cancel, is_pure_translation, is_the_product, product_associates }
import ./groups { Group, centring_vectors }
import ./matrix { Vector }
import ./memory { fits_in_memory }
import ./notation { is_bad_translation_at, is_parted_from_letter_at }
import ./reader
import ./seitz { Operation, identity, parse }

// These laws are about the arithmetic of operations. The one on `==` is `equality_is_by_meaning`,
// which is in algebra.stet because the proofs about centring use it.

pub proof fn identity_changes_nothing(operation: Operation) {
  claim operation.compose(identity()) == operation
  claim identity().compose(operation) == operation

  is_the_product(operation, identity(), operation)
  is_the_product(identity(), operation, operation)
}

// In either order, composing an operation with its inverse succeeds, and gives the identity.
pub proof fn inverse_undoes(operation: Operation) {
  claim operation.compose(operation.inverse()) == identity()
  claim operation.inverse().compose(operation) == identity()

  inverse = operation.inverse()
  inverses_cancel(operation, inverse)

  // The identity meets the definition of each product, and only one operation can.
  is_the_product(operation, inverse, identity())
  is_the_product(inverse, operation, identity())
}

// No atom is misplaced: the product puts it where the two operations would, one after the other, up
// to a whole lattice translation.
pub proof fn product_moves_points_in_turn(second: Operation, first: Operation, p: Vector, i: Int) {
  require 0 <= i < 3

  spec x = moved(first, 0, p[0], p[1], p[2])
  spec y = moved(first, 1, p[0], p[1], p[2])
  spec z = moved(first, 2, p[0], p[1], p[2])

  claim if second.compose(first) returns both {
    (moved(both, i, p[0], p[1], p[2]) - moved(second, i, x, y, z)).floor_mod(24) == 0
  }

  a = second.rotation()
  product_associates(a, first.rotation(), matrix.product(a, first.rotation()), p, i)
}

// Coordinate i of the image of a point, all in twenty-fourths.
spec fn moved(operation: Operation, i: Int, x: Int, y: Int, z: Int) -> Int {
  require 0 <= i < 3

  row = operation.rotation()[i]
  row[0] * x + row[1] * y + row[2] * z + operation.translation()[i]
}

// These laws are about text.

// Parsing what was printed succeeds, and gives the same operation.
pub proof fn parsing_undoes_printing(operation: Operation) {
  claim parse(operation.text()) == operation

  reader.rows_read_back(operation.text(), operation.rows())
}

// No translation is rounded or ignored: one bad number anywhere in the text gets it refused.
pub proof fn bad_translation_is_refused(text: Str, at: Size) {
  require fits_in_memory(text)
  require is_bad_translation_at(text, at)
  claim parse(text) fails

  reader.rows_refuse(text, at)
}

// A serial number never becomes a coefficient: text is refused if, anywhere in it, only white space
// parts a number from a letter.
pub proof fn number_parted_from_letter_is_refused(text: Str, at: Size) {
  require fits_in_memory(text)
  require is_parted_from_letter_at(text, at)
  claim parse(text) fails

  reader.rows_refuse(text, at)
}

// These laws are about groups and their centring.

// Every group has the identity, and each product and inverse of its operations.
pub proof fn every_group_is_complete(group: Group, a: Operation, b: Operation) {
  spec operations = group.operations()
  claim operations.has(identity())
  claim if operations.has(a) { operations.has(a.inverse()) }
  claim if operations.has(a) and operations.has(b) { operations.has(a.compose(b)) }

  algebra.compose_gives(a, b)
  groups.has_identity(group)
  if operations.has(a) { groups.has_each_inverse(group, a) }
  if operations.has(a) and operations.has(b) { groups.has_each_product(group, a, b) }
}

// Centring a centred group with the same letter succeeds, and changes nothing.
pub proof fn centring_again_changes_nothing(group: Group, letter: Str) {
  require fits_in_memory(letter)
  claim if group.centred(letter) returns once {
    once.centred(letter).operations() == once.operations()
  }

  if centring_vectors(letter) is some(vectors) {
    groups.centring_settles(group.operations(), vectors)
  }
}

// No symmetry is lost or made up: a centred group has just the old operations, and those that one
// of the letter's vectors makes of them.
pub proof fn centring_adds_just_the_vectors(group: Group, letter: Str, operation: Operation) {
  require fits_in_memory(letter)

  spec before = group.operations()
  claim if group.centred(letter) returns after and centring_vectors(letter) is some(vectors) {
    after.operations().has(operation)
      == (before.has(operation) or any vector in vectors {
        any old_one in before { old_one.translated(vector) == operation }
      })
  }

  if centring_vectors(letter) is some(vectors) { groups.centring_has(before, vectors, operation) }
}

// A list that's a group gets the same answer, whether the letter comes with it or afterwards.
pub proof fn letter_may_come_afterwards(list: [Operation], letter: Str) {
  require fits_in_memory(list), fits_in_memory(letter)
  claim if Group.from_list(list) returns group {
    if Group.from_short_list(list, letter) returns together {
      group.centred(letter) returns afterwards and afterwards.operations() == together.operations()
    } else {
      group.centred(letter) fails
    }
  }
}

// No list gets a second centring: if its letter adds operations, the result's pure translations are
// just that letter's vectors.
pub proof fn short_list_gives_the_letters_lattice(list: [Operation], letter: Str, shift: Vector) {
  require fits_in_memory(list), fits_in_memory(letter)
  claim if Group.from_short_list(list, letter) returns group
      and centring_vectors(letter) is some(vectors) {
    group.operations() == list or vectors.has(shift) == has_pure_translation_by(group, shift)
  }

  if Group.from_short_list(list, letter) returns group
      and centring_vectors(letter) is some(vectors)
      and group.operations() != list {
    groups.has_identity(group)
    groups.centring_translations(list, vectors, shift)
  }
}

// Nor does a group, which is centred just as the list of its operations is.
pub proof fn centring_gives_the_letters_lattice(group: Group, letter: Str, shift: Vector) {
  require fits_in_memory(letter)
  claim if group.centred(letter) returns after and centring_vectors(letter) is some(vectors) {
    after.operations() == group.operations()
      or vectors.has(shift) == has_pure_translation_by(after, shift)
  }

  short_list_gives_the_letters_lattice(group.operations(), letter, shift)
}

spec fn has_pure_translation_by(group: Group, shift: Vector) -> Bool {
  any operation in group.operations() {
    is_pure_translation(operation) and operation.translation() == shift
  }
}
