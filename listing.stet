// Makes a group from a complete list, or finds the first thing that's wrong with the list.
part of groups

// Makes a group from all of its operations, and keeps their order.
pub fn Group.from_list(operations: [Operation]) -> Group fails GroupProblem {
  claim if succeeds { result.operations() == operations }
  claim if operations.is_empty() {
    fails :empty
  } else if operations.size > max_order {
    fails :too_many
  } else if not are_different(operations) {
    fails :repeated(at) and is_first_repeat(operations, at)
  } else if not is_closed(operations) {
    fails :not_closed(i, j) and is_first_gap(operations, i, j)
  } else {
    succeeds
  }

  claim never allocates
  claim never frees

  if operations.is_empty() { fail :empty }
  if operations.size > max_order { fail :too_many }
  var members = Members.new()
  for at, operation in operations {
    invariant members.list() == operations[..at], are_different(members.list())

    if members.include(operation) != at { fail :repeated(at) }
  }

  var products = [[StoredPosition(0); max_order]; max_order]
  for i, second in operations {
    for j, first in operations {
      invariant every a in 0..i {
        every b in 0..operations.size { records_product(operations, products, a, b) }
      }

      proof gap_is_first(operations, products, i, j)
      product = product_of(second, first) else fail :not_closed(i, j)
      position = operations.find(product) else fail :not_closed(i, j)
      products[i][j] = StoredPosition(position)
    }
  }

  Group { members, products }
}

// The claims above are written in terms of these definitions, which are never compiled.

pub spec fn is_first_repeat(list: [Operation], at: Int) -> Bool {
  0 <= at < list.size and list[..at].has(list[at]) and are_different(list[..at])
}

// Whether the product at i and j is missing, and none is for a lower i, or that i and a lower j.
pub spec fn is_first_gap(list: [Operation], i: Int, j: Int) -> Bool {
  0 <= i < list.size
    and 0 <= j < list.size
    and not has_product(list, i, j)
    and (every b in 0..j { has_product(list, i, b) })
    and every a in 0..i {
      every b in 0..list.size { has_product(list, a, b) }
    }
}
