// The proofs that generating adds only the operations that every group with the generators has.
part of groups

// Whether every group that has the generators has all of the list.
spec fn is_needed(list: [Operation], generators: [Operation]) -> Bool {
  every other: Group {
    if has_all(other.operations(), generators) { has_all(other.operations(), list) }
  }
}

// Adding this operation keeps the list inside every group that has the generators, so if there is
// such a group, it fits.
spec fn may_add(list: [Operation], generators: [Operation], operation: Operation) -> Bool {
  is_needed(with_member(list, operation), generators) and every other: Group {
    if has_all(other.operations(), generators) { with_member(list, operation).size <= max_order }
  }
}

proof fn needed_fits(list: [Operation], generators: [Operation], operation: Operation) {
  require are_different(list), is_needed(list, generators), is_needed([operation], generators)
  claim may_add(list, generators, operation)

  longer = with_member(list, operation)
  prove every other: Group {
    if has_all(other.operations(), generators) { longer.size <= max_order }
  } by {
    sizes_compare(longer, other.operations())
  }
}

proof fn generator_is_needed(list: [Operation], generators: [Operation], at: Int) {
  require are_different(list), is_needed(list, generators), 0 <= at < generators.size
  claim may_add(list, generators, generators[at])

  needed_fits(list, generators, generators[at])
}

proof fn product_is_needed(list: [Operation], generators: [Operation], i: Int, j: Int) {
  require are_different(list), is_needed(list, generators), 0 <= i < list.size, 0 <= j < list.size
  claim every product: Operation {
    if gives(list[i], list[j], product) { may_add(list, generators, product) }
  } by {
    prove every other: Group {
      if has_all(other.operations(), generators) { other.operations().has(product) }
    } by {
      has_this_product(other, list[i], list[j], product)
    }

    needed_fits(list, generators, product)
  }

  claim every other: Group {
    if has_all(other.operations(), generators) {
      any product in other.operations() { gives(list[i], list[j], product) }
    }
  } by {
    has_each_product(other, list[i], list[j])
  }
}
