// Groups of symmetry operations, in fixed records.
//
// This file has the record, its table of products and the calls that read them. Each way to make a
// group is in a part: listing.stet, generating.stet and centring.stet.

part listing, generating, centring
part proofs/groups, proofs/generating, proofs/centring

import ./algebra { gives, is_pure_translation }
import ./matrix { Vector }
import ./members { Members, with_member }
import ./problem { CentringProblem, GroupProblem }
import ./seitz { Operation, identity }
import ./subgroups { is_subgroup }

// No space group has more operations than this in its conventional cell.
pub const max_order = 192

pub type Position = Int where 0 <= it < max_order

// Different operations that are closed under composing.
pub type Group { members: Members, products: Products }
  claim @members.size > 0, are_different(@members.list())
  claim is_filled(@members.list(), @products, @members.size)

// Row i and column j hold the position of the operation that does j and then i. Making a group
// has to find each of these anyway, and keeping them saves every atom from searching for them.
type Products = [[StoredPosition; max_order]; max_order]

// A position in one byte. With the range in its type, an importer's proof that `expand` never
// panics doesn't depend on what's in the table.
type StoredPosition = u8 where it < max_order

pub inline fn Group.operations(self) -> [Operation] {
  claim 1 <= result.size <= 192, are_different(result), is_closed(result)
  claim never allocates
  claim never frees

  @members.list()
}

// Returns none if the group doesn't have the operation.
pub fn Group.position_of(self, operation: Operation) -> Position? {
  claim (result is not none) == @operations().has(operation)
  claim if result is some(position) {
    position < @operations().size and @operations()[position] == operation
  }

  claim never allocates
  claim never frees

  position = try @operations().find(operation)
  position
}

// Whether the two groups have the same operations, in whatever order.
pub fn Group.has_same_operations(self, other: Group) -> Bool {
  claim result
    == (has_all(@operations(), other.operations()) and has_all(other.operations(), @operations()))
  claim never allocates
  claim never frees

  proof sizes_compare(@operations(), other.operations())
  proof sizes_compare(other.operations(), @operations())
  @operations().size == other.operations().size
    and @operations().all(operation => other.operations().has(operation))
}

// This reads the slot, so that an importer's proof that `expand` never panics needn't know that the
// position is in the group.
internal inline fn Group.operation_at(self, position: Position) -> Operation {
  claim if position < @operations().size { result == @operations()[position] }

  @members.slots[position]
}

// The position of the operation that does the one at j and then the one at i.
internal inline fn Group.product_at(self, i: Position, j: Position) -> Position {
  proved require i < @operations().size, j < @operations().size
  claim result == @table_at(i, j)

  @products[i][j]
}

// Returns none if the product is too large.
fn product_of(second: Operation, first: Operation) -> Operation? {
  claim if result is some(product) { gives(second, first, product) }
  claim every product: Operation {
    if gives(second, first, product) { result == product }
  }

  proof algebra.compose_gives(second, first)
  second.compose(first) catch _ { return none }
}

// The claims here and in the parts are written in terms of these definitions, which are never
// compiled. Those that a type's claim or a `proved require` uses can't be in proofs/, since a
// program that trusts the package isn't given that folder.

pub spec fn are_different(list: [Operation]) -> Bool {
  every i in 0..list.size {
    every j in 0..i { list[i] != list[j] }
  }
}

pub spec fn has_all(list: [Operation], wanted: [Operation]) -> Bool {
  every operation in wanted { list.has(operation) }
}

// Whether doing the operation at j and then the one at i is in the list.
pub spec fn has_product(list: [Operation], i: Int, j: Int) -> Bool {
  0 <= i < list.size
    and 0 <= j < list.size
    and any product in list { gives(list[i], list[j], product) }
}

pub spec fn is_closed(list: [Operation]) -> Bool {
  every i in 0..list.size {
    every j in 0..list.size { has_product(list, i, j) }
  }
}

// Whether the table is right at row i and column j.
spec fn records_product(list: [Operation], products: Products, i: Int, j: Int) -> Bool {
  0 <= i < list.size <= max_order
    and 0 <= j < list.size
    and products[i][j] < list.size
    and gives(list[i], list[j], list[products[i][j]])
}

// Whether the table is right in its first `count` rows and columns.
spec fn is_filled(list: [Operation], products: Products, count: Int) -> Bool {
  every i in 0..count {
    every j in 0..count { records_product(list, products, i, j) }
  }
}

// What the table holds at row i and column j. This is `product_at`, for any two numbers.
internal spec fn Group.table_at(self, i: Int, j: Int) -> Int {
  if 0 <= i < max_order and 0 <= j < max_order { @products[i][j] } else { 0 }
}
