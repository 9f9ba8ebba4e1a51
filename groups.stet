// Groups of symmetry operations, in fixed records.

part generating, centring
part proofs/groups, proofs/generating, proofs/centring

import ./algebra { gives, is_pure_translation }
import ./matrix { Vector }
import ./members { Members, with_member }
import ./problem { CentringProblem, GroupProblem }
import ./seitz { Operation, identity }

// No space group has more operations than this in its conventional cell.
pub const max_order = 192

pub type Position = Int where 0 <= it < max_order

// Different operations that are closed under composing.
pub type Group { members: Members, products: Products }
  claim @members.size > 0, are_different(@members.list())
  claim is_filled(@members.list(), @products, @members.size)

// Row i and column j hold the position of the operation that does j and then i. Making a group
// has to find each of these anyway, and keeping them saves every atom from searching for them.
type Products = [[StoredPosition; max_order]; max_order]

// A position in one byte. With the range in its type, an importer's proof that `expand` never
// panics doesn't depend on what's in the table.
type StoredPosition = u8 where it < max_order

// Makes a group from all of its operations, and keeps their order.
pub fn Group.from_list(operations: [Operation]) -> Group fails GroupProblem {
  claim if succeeds { result.operations() == operations }
  claim if operations.is_empty() {
    fails :empty
  } else if operations.size > max_order {
    fails :too_many
  } else if not are_different(operations) {
    fails :repeated(at) and is_first_repeat(operations, at)
  } else if not is_closed(operations) {
    fails :not_closed(i, j) and is_first_gap(operations, i, j)
  } else {
    succeeds
  }

  claim never allocates
  claim never frees

  if operations.is_empty() { fail :empty }
  if operations.size > max_order { fail :too_many }
  var members = Members.new()
  for at, operation in operations {
    invariant members.list() == operations[..at], are_different(members.list())

    if members.include(operation) != at { fail :repeated(at) }
  }

  var products = [[StoredPosition(0); max_order]; max_order]
  for i, second in operations {
    for j, first in operations {
      invariant every a in 0..i {
        every b in 0..operations.size { records_product(operations, products, a, b) }
      }

      proof gap_is_first(operations, products, i, j)
      product = product_of(second, first) else fail :not_closed(i, j)
      position = operations.find(product) else fail :not_closed(i, j)
      products[i][j] = StoredPosition(position)
    }
  }

  Group { members, products }
}

pub inline fn Group.operations(self) -> [Operation] {
  claim 1 <= result.size <= 192, are_different(result), is_closed(result)
  claim never allocates
  claim never frees

  @members.list()
}

// Returns none if the group doesn't have the operation.
pub fn Group.position_of(self, operation: Operation) -> Position? {
  claim (result is not none) == @operations().has(operation)
  claim if result is some(position) {
    position < @operations().size and @operations()[position] == operation
  }

  claim never allocates
  claim never frees

  position = try @operations().find(operation)
  position
}

// Whether the two groups have the same operations, in whatever order.
pub fn Group.has_same_operations(self, other: Group) -> Bool {
  claim result
    == (has_all(@operations(), other.operations()) and has_all(other.operations(), @operations()))
  claim never allocates
  claim never frees

  proof sizes_compare(@operations(), other.operations())
  proof sizes_compare(other.operations(), @operations())
  @operations().size == other.operations().size
    and @operations().all(operation => other.operations().has(operation))
}

// This reads the slot, so that an importer's proof that `expand` never panics needn't know that the
// position is in the group.
internal inline fn Group.operation_at(self, position: Position) -> Operation {
  claim if position < @operations().size { result == @operations()[position] }

  @members.slots[position]
}

// The position of the operation that does the one at j and then the one at i.
internal inline fn Group.product_at(self, i: Position, j: Position) -> Position {
  proved require i < @operations().size, j < @operations().size
  claim result == @table_at(i, j)

  @products[i][j]
}

// Returns none if the product is too large.
fn product_of(second: Operation, first: Operation) -> Operation? {
  claim if result is some(product) { gives(second, first, product) }
  claim every product: Operation {
    if gives(second, first, product) { result == product }
  }

  proof algebra.compose_gives(second, first)
  second.compose(first) catch _ { return none }
}

// The claims above are written in terms of these definitions, which are never compiled. Those
// that a type's claim or a `proved require` uses can't be in proofs/, since a program that trusts
// the package isn't given that folder.

pub spec fn are_different(list: [Operation]) -> Bool {
  every i in 0..list.size {
    every j in 0..i { list[i] != list[j] }
  }
}

pub spec fn has_all(list: [Operation], wanted: [Operation]) -> Bool {
  every operation in wanted { list.has(operation) }
}

// Whether doing the operation at j and then the one at i is in the list.
pub spec fn has_product(list: [Operation], i: Int, j: Int) -> Bool {
  0 <= i < list.size
    and 0 <= j < list.size
    and any product in list { gives(list[i], list[j], product) }
}

pub spec fn is_closed(list: [Operation]) -> Bool {
  every i in 0..list.size {
    every j in 0..list.size { has_product(list, i, j) }
  }
}

// Whether the table is right at row i and column j.
spec fn records_product(list: [Operation], products: Products, i: Int, j: Int) -> Bool {
  0 <= i < list.size <= max_order
    and 0 <= j < list.size
    and products[i][j] < list.size
    and gives(list[i], list[j], list[products[i][j]])
}

// Whether the table is right in its first `count` rows and columns.
spec fn is_filled(list: [Operation], products: Products, count: Int) -> Bool {
  every i in 0..count {
    every j in 0..count { records_product(list, products, i, j) }
  }
}

// What the table holds at row i and column j. This is `product_at`, for any two numbers.
internal spec fn Group.table_at(self, i: Int, j: Int) -> Int {
  if 0 <= i < max_order and 0 <= j < max_order { @products[i][j] } else { 0 }
}

// Different positions in the group, whose operations are closed under composing.
pub spec fn is_subgroup(group: Group, positions: [Int]) -> Bool {
  positions.size > 0
    and positions.all_distinct(p => p)
    and (every p in positions { 0 <= p < group.operations().size })
    and every i in positions {
      every j in positions { positions.has(group.table_at(i, j)) }
    }
}

pub spec fn is_first_repeat(list: [Operation], at: Int) -> Bool {
  0 <= at < list.size and list[..at].has(list[at]) and are_different(list[..at])
}

pub spec fn is_first_gap(list: [Operation], i: Int, j: Int) -> Bool {
  0 <= i < list.size
    and 0 <= j < list.size
    and not has_product(list, i, j)
    and (every b in 0..j { has_product(list, i, b) })
    and every a in 0..i {
      every b in 0..list.size { has_product(list, a, b) }
    }
}
