// The list that a group is built in, which has a fixed size so that it doesn't use the heap.

import ./groups { Position, max_order }
import ./problem { GroupProblem }
import ./seitz { Operation, identity }

// This may have repeats, since `of` keeps them. It's `Group` that claims that its own has none.
pub type Members { pub readonly slots: [Operation; max_order], pub readonly size: Size }
  where size <= max_order

pub fn Members.new() -> Members { Members { slots: [identity(); max_order], size: 0 } }

// Copies the operations as they are, with any repeats. Returns none if there are too many.
pub fn Members.of(operations: [Operation]) -> Members? {
  claim (result is none) == (operations.size > max_order)
  claim if result is some(members) { members.list() == operations }

  if operations.size > max_order { return none }
  var members = Members.new()
  for at, operation in operations { members.slots[at] = operation }
  members.size = operations.size
  members
}

pub inline fn Members.list(self) -> [Operation] { @slots[..@size] }

// Returns the operation's position, after adding it at the end if it's new. So this adds no
// repeat, though it leaves any that were there.
pub fn Members.include(edit self, operation: Operation) -> Position fails GroupProblem {
  claim fails == (old @size == max_order and not (old self).list().has(operation))
  claim if fails { fails :too_many and identical(self, old self) }
  claim if succeeds {
    @list() == with_member((old self).list(), operation)
      and result < @size
      and @list()[result] == operation
  }

  if @list().find(operation) is some(position) { return position }
  if @size == max_order { fail :too_many }
  @slots[@size] = operation
  @size += 1
  @size - 1
}

// What `include` makes of a list. This is for claims, and is never compiled.
pub spec fn with_member(list: [Operation], operation: Operation) -> [Operation] {
  if list.has(operation) { list } else { list + [operation] }
}
