// Groups of symmetry operations, in fixed records.

import ./problem { GroupProblem }
import ./seitz { Operation, identity }

// No space group has more operations than this in its conventional cell.
pub const max_order = 192

pub type Position = Int where 0 <= it < max_order

// Different operations that are closed under composing.
pub type Group { members: Members, products: Products }

// Row i and column j hold the position of the operation that does j and then i. Making a group
// has to find each of these anyway, and keeping them saves every atom from searching for them.
type Products = [[u8; max_order]; max_order]

// A list that doesn't use the heap.
type Members { slots: [Operation; max_order], size: Size } where size <= max_order

// Makes the smallest group that has the generators. The identity comes first, then the generators
// in their order, and then the other products.
pub fn Group.from_generators(generators: [Operation]) -> Group fails GroupProblem {
  claim never allocates
  claim never frees

  var members = Members.new()
  _ = members.include(identity())
  for generator in generators { _ = members.include(generator) }

  // Each operation in turn is composed with itself and the earlier ones, in both orders.
  var products = [[u8(0); max_order]; max_order], done = 0
  while done < members.size {
    decreases max_order - done

    for other in 0..done + 1 {
      products[done][other] = u8(members.include_product(done, other))
      products[other][done] = u8(members.include_product(other, done))
    }

    done += 1
  }

  Group { members, products }
}

// Makes a group from all of its operations, and keeps their order.
pub fn Group.from_list(operations: [Operation]) -> Group fails GroupProblem {
  claim never allocates
  claim never frees

  if operations.is_empty() { fail :empty }
  if operations.size > max_order { fail :too_many }
  var members = Members.new()
  for at, operation in operations {
    if members.include(operation) != at { fail :repeated(at) }
  }

  var products = [[u8(0); max_order]; max_order]
  for i, second in operations {
    for j, first in operations {
      product = second.compose(first) catch _ { fail :not_closed(i, j) }
      position = operations.find(product) else fail :not_closed(i, j)
      products[i][j] = u8(position)
    }
  }

  Group { members, products }
}

pub inline fn Group.operations(self) -> [Operation] {
  claim never allocates
  claim never frees

  @members.list()
}

// Returns none if the group doesn't have the operation.
pub fn Group.position_of(self, operation: Operation) -> Position? {
  claim never allocates
  claim never frees

  position = try @operations().find(operation)
  position
}

// Whether the two groups have the same operations, in whatever order.
pub fn Group.has_same_operations(self, other: Group) -> Bool {
  claim never allocates
  claim never frees

  @operations().size == other.operations().size
    and @operations().all(operation => other.operations().has(operation))
}

// The position of the operation that does the one at j and then the one at i.
internal inline fn Group.product_at(self, i: Position, j: Position) -> Position { @products[i][j] }

fn Members.new() -> Members { Members { slots: [identity(); max_order], size: 0 } }

inline fn Members.list(self) -> [Operation] { @slots[..@size] }

// Returns the operation's position, after adding it at the end if it's new.
fn Members.include(edit self, operation: Operation) -> Position fails GroupProblem {
  if @list().find(operation) is some(position) { return position }
  if @size == max_order { fail :too_many }
  @slots[@size] = operation
  @size += 1
  @size - 1
}

// Includes the operation that does the one at j and then the one at i.
fn Members.include_product(edit self, i: Position, j: Position) -> Position fails GroupProblem {
  product = @slots[i].compose(@slots[j]) catch _ { fail :product_too_large }
  @include(product)
}
