// Makes a group from its generators. The proofs are in proofs/generating.stet.
part of groups

// Makes the smallest group that has the generators. The identity comes first, then the generators
// in their order, and then the other products.
pub fn Group.from_generators(generators: [Operation]) -> Group fails GroupProblem {
  claim if succeeds { first_members(generators).is_prefix_of(result.operations()) }
  claim if succeeds { has_all(result.operations(), generators) }
  claim if fails problem { problem is :too_many | :product_too_large }

  // Nothing is added that needn't be, and generators are refused only if no group has them all.
  claim every other: Group {
    if has_all(other.operations(), generators) {
      succeeds and has_all(other.operations(), result.operations())
    }
  }

  claim never allocates
  claim never frees

  var members = Members.new()
  _ = members.include(identity())
  prove every other: Group { other.operations().has(identity()) } by { has_identity(other) }
  for at, generator in generators {
    invariant members.list() == first_members(generators[..at]), are_different(members.list())

    proof generator_is_needed(members.list(), generators, at)
    _ = members.include(generator)
  }

  // Each operation in turn is composed with itself and the earlier ones, in both orders.
  var products = [[StoredPosition(0); max_order]; max_order], done = 0
  while done < members.size {
    invariant first_members(generators).is_prefix_of(members.list())
    invariant is_needed(members.list(), generators), are_different(members.list())
    invariant is_filled(members.list(), products, done)
    decreases max_order - done

    for other in 0..done + 1 {
      invariant done < members.size and is_filled(members.list(), products, done)
      invariant every k in 0..other {
        records_product(members.list(), products, done, k)
          and records_product(members.list(), products, k, done)
      }

      proof product_is_needed(members.list(), generators, done, other)
      products[done][other] = StoredPosition(include_product(edit members, done, other))
      proof product_is_needed(members.list(), generators, other, done)
      products[other][done] = StoredPosition(include_product(edit members, other, done))
    }

    done += 1
  }

  Group { members, products }
}

// Includes the operation that does the one at j and then the one at i.
fn include_product(edit members: Members, i: Position, j: Position) -> Position fails GroupProblem {
  spec before = (old members).list()

  proved require i < members.size, j < members.size
  claim if fails problem { problem is :too_many | :product_too_large }
  claim every product: Operation {
    if gives(before[i], before[j], product) {
      fails == (with_member(before, product).size > max_order)
        and if succeeds { members.list()[result] == product }
    }
  }

  claim if succeeds {
    result < members.size
      and gives(members.list()[i], members.list()[j], members.list()[result])
      and members.list() == with_member(before, members.list()[result])
  }

  members.include(product_of(members.slots[i], members.slots[j]) else fail :product_too_large)
}

// The claims above are written in terms of these definitions, which are never compiled.

// The identity and then the generators, each only once.
pub spec fn first_members(generators: [Operation]) -> [Operation] {
  claim result.size > 0, has_all(result, generators)

  last = generators.last() else return [identity()]
  with_member(first_members(generators[..generators.size - 1]), last)
}
