// The proofs about the list that centring makes.
part of groups

// The list never shrinks, so if it's too long on the way, it's too long at the end.
proof fn centring_grows(operations: [Operation], vectors: [Vector], v: Int, at: Int) {
  spec start = with_centring(operations, vectors[..v])

  require 0 <= v < vectors.size, 0 <= at < operations.size

  claim with_shifted(start, operations[..at + 1], vectors[v]).size
    <= with_centring(operations, vectors).size

  more_operations_give_more(start, operations, vectors[v], at + 1)
}

proof fn more_operations_give_more(list: [Operation], operations: [Operation], v: Vector, n: Int) {
  require 0 <= n <= operations.size
  claim with_shifted(list, operations[..n], v).size <= with_shifted(list, operations, v).size

  if n < operations.size {
    more_operations_give_more(list, operations[..operations.size - 1], v, n)
  }
}

proof fn shifted_has(list: [Operation], operations: [Operation], v: Vector, wanted: Operation) {
  claim with_shifted(list, operations, v).has(wanted)
    == (list.has(wanted) or any operation in operations { operation.translated(v) == wanted })

  if not operations.is_empty() {
    shifted_has(list, operations[..operations.size - 1], v, wanted)
  }
}

pub proof fn centring_has(operations: [Operation], vectors: [Vector], wanted: Operation) {
  claim with_centring(operations, vectors).has(wanted)
    == (operations.has(wanted) or any v in vectors {
      any operation in operations { operation.translated(v) == wanted }
    })

  if vectors.last() is some(last) {
    earlier = vectors[..vectors.size - 1]
    centring_has(operations, earlier, wanted)
    shifted_has(with_centring(operations, earlier), operations, last, wanted)
  }
}

// Two of the vectors add up to a third or to nothing, so a second pass finds nothing new.
pub proof fn centring_settles(operations: [Operation], vectors: [Vector]) {
  spec once = with_centring(operations, vectors)

  require has_each_sum(vectors)

  claim with_centring(once, vectors) == once

  prove every v in vectors {
    every operation in once { once.has(operation.translated(v)) }
  } by {
    shift_stays_inside(operations, vectors, operation, v)
  }

  centring_adds_nothing(once, vectors)
}

proof fn shift_stays_inside(
  operations: [Operation],
  vectors: [Vector],
  member: Operation,
  v: Vector,
) {
  require has_each_sum(vectors), vectors.has(v), with_centring(operations, vectors).has(member)
  claim with_centring(operations, vectors).has(member.translated(v))

  centring_has(operations, vectors, member)
  if vectors.first_where(u => operations.any(a => a.translated(u) == member)) is some(u)
      and operations.first_where(a => a.translated(u) == member) is some(origin) {
    if vectors.first_where(w => is_vector_sum(u, v, w)) is some(w) {
      // Adding u and then v gives what w made of the same old operation.
      shifts_add(origin, u, v, w)
    } else {
      shifts_add(origin, u, v, [0, 0, 0])
      algebra.equality_is_by_meaning(origin.translated([0, 0, 0]), origin)
    }
  }
}

// The pure translations of a centred list are just the vectors, if it had no others before.
pub proof fn centring_translations(operations: [Operation], vectors: [Vector], shift: Vector) {
  spec whole = with_centring(operations, vectors)

  require are_inside_cell(vectors), has_each_sum(vectors)
  require has_only_translations(operations, vectors),
    with_centring(operations, vectors).has(identity())

  claim vectors.has(shift) == any operation in whole {
    is_pure_translation(operation) and operation.translation() == shift
  }

  prove every member in whole {
    if is_pure_translation(member) { vectors.has(member.translation()) }
  } by {
    if is_pure_translation(member) { translation_is_a_vector(operations, vectors, member) }
  }

  if vectors.has(shift) { shift_stays_inside(operations, vectors, identity(), shift) }
}

proof fn translation_is_a_vector(operations: [Operation], vectors: [Vector], member: Operation) {
  require are_inside_cell(vectors),
    has_each_sum(vectors),
    has_only_translations(operations, vectors)
  require with_centring(operations, vectors).has(member), is_pure_translation(member)
  claim vectors.has(member.translation())

  centring_has(operations, vectors, member)
  if vectors.first_where(v => operations.any(a => a.translated(v) == member)) is some(v)
      and operations.first_where(a => a.translated(v) == member) is some(origin) {
    if origin == identity() {
      prove member.translation() == v
    } else if vectors.first_where(w => is_vector_sum(origin.translation(), v, w)) is some(w) {
      prove member.translation() == w
    } else {
      prove vectors.has(origin.translation())
      prove is_vector_sum(origin.translation(), v, [0, 0, 0])
      algebra.equality_is_by_meaning(member, identity())
    }
  }
}

proof fn shifts_add(operation: Operation, u: Vector, v: Vector, sum: Vector) {
  require is_vector_sum(u, v, sum)
  claim operation.translated(u).translated(v) == operation.translated(sum)

  algebra.equality_is_by_meaning(operation.translated(u).translated(v), operation.translated(sum))
}

proof fn centring_adds_nothing(list: [Operation], vectors: [Vector]) {
  require every v in vectors {
    every operation in list { list.has(operation.translated(v)) }
  }

  claim with_centring(list, vectors) == list

  if vectors.last() is some(last) {
    centring_adds_nothing(list, vectors[..vectors.size - 1])
    shifting_adds_nothing(list, list, last)
  }
}

proof fn shifting_adds_nothing(list: [Operation], operations: [Operation], v: Vector) {
  require every operation in operations { list.has(operation.translated(v)) }
  claim with_shifted(list, operations, v) == list

  if not operations.is_empty() {
    shifting_adds_nothing(list, operations[..operations.size - 1], v)
  }
}
