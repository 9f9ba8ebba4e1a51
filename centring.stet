// Centres a short list or a group by its lattice letter. The proofs are in proofs/centring.stet.
part of groups

// These are in twenty-fourths of a cell edge. Their order numbers a centred group's operations.
const primitive: [Vector] = []
const a_face: [Vector] = [[0, 12, 12]]
const b_face: [Vector] = [[12, 0, 12]]
const c_face: [Vector] = [[12, 12, 0]]
const body: [Vector] = [[12, 12, 12]]
const rhombohedral: [Vector] = [[16, 8, 8], [8, 16, 16]]
const all_faces: [Vector] = [[0, 12, 12], [12, 0, 12], [12, 12, 0]]

// Returns none if the text is anything but one lattice letter.
pub fn centring_vectors(letter: Str) -> [Vector]? {
  claim if result is some(vectors) { are_inside_cell(vectors) and has_each_sum(vectors) }

  match letter {
    "P" | "p" => primitive
    "A" | "a" => a_face
    "B" | "b" => b_face
    "C" | "c" => c_face
    "I" | "i" => body
    "R" | "r" => rhombohedral
    "F" | "f" => all_faces
    else => none
  }
}

// Makes a group from a table's short list and its lattice letter, such as the F of Fdd2. The list
// comes first, and then it comes again with each of the letter's vectors added, leaving out what's
// already there. Only that whole list has to be closed, and a problem's positions are in it.
pub fn Group.from_short_list(operations: [Operation], letter: Str) -> Group fails GroupProblem {
  claim if centring_vectors(letter) is some(vectors) {
    whole = with_centring(operations, vectors)
    if operations.is_empty() {
      fails :empty
    } else if whole.size > max_order {
      fails :too_many
    } else if not are_different(whole) {
      fails :repeated(at) and is_first_repeat(whole, at)
    } else if not is_closed(whole) {
      fails :not_closed(i, j) and is_first_gap(whole, i, j)
    } else if is_centred_otherwise(operations, vectors) {
      fails :centred_otherwise
    } else {
      succeeds and result.operations() == whole
    }
  } else {
    fails :unknown_letter
  }

  claim never allocates
  claim never frees

  vectors = centring_vectors(letter) else fail :unknown_letter

  // The list's own repeats are kept, so that `from_list` will report them. Centring adds none.
  var members = Members.of(operations) else fail :too_many
  for v, vector in vectors {
    invariant members.list() == with_centring(operations, vectors[..v])

    for at, operation in operations {
      invariant members.list()
        == with_shifted(with_centring(operations, vectors[..v]), operations[..at], vector)

      proof centring_grows(operations, vectors, v, at)
      _ = members.include(operation.translated(vector))
    }
  }

  group = Group.from_list(members.list())
  if members.size > operations.size and has_other_translation(operations, vectors) {
    fail :centred_otherwise
  }

  group
}

// Returns the group with a lattice letter's centring, such as the C of C2/c. The old operations
// come first, and then they come again with each of the letter's vectors added, without repeats.
pub fn Group.centred(self, letter: Str) -> Group fails CentringProblem {
  claim if succeeds { @operations().is_prefix_of(result.operations()) }
  claim if centring_vectors(letter) is some(vectors) {
    if with_centring(@operations(), vectors).size > max_order {
      fails :too_many
    } else if not is_closed(with_centring(@operations(), vectors)) {
      fails :not_closed
    } else if is_centred_otherwise(@operations(), vectors) {
      fails :centred_otherwise
    } else {
      succeeds and result.operations() == with_centring(@operations(), vectors)
    }
  } else {
    fails :unknown_letter
  }

  claim never allocates
  claim never frees

  Group.from_short_list(@operations(), letter) catch problem {
    match problem {
      :unknown_letter => fail :unknown_letter
      :too_many => fail :too_many
      :centred_otherwise => fail :centred_otherwise
      // A group isn't empty and has no repeats, so this is all that's left.
      else => fail :not_closed
    }
  }
}

// Whether one of the operations is a pure translation that isn't among the vectors.
fn has_other_translation(operations: [Operation], vectors: [Vector]) -> Bool {
  claim result == not has_only_translations(operations, vectors)

  operations.any(each => each.is_pure_translation() and not vectors.has(each.translation()))
}

// The claims above are written in terms of these definitions, which are never compiled.

// The operations, and then for each vector in turn, the new ones that adding it to them gives.
pub spec fn with_centring(operations: [Operation], vectors: [Vector]) -> [Operation] {
  claim operations.is_prefix_of(result)
  claim if are_different(operations) { are_different(result) }
  claim if operations.is_empty() { result.is_empty() }

  last = vectors.last() else return operations
  with_shifted(with_centring(operations, vectors[..vectors.size - 1]), operations, last)
}

// The list, and then the new operations that adding v to each of `operations` gives.
pub spec fn with_shifted(list: [Operation], operations: [Operation], v: Vector) -> [Operation] {
  claim list.is_prefix_of(result)
  claim if are_different(list) { are_different(result) }

  last = operations.last() else return list
  with_member(with_shifted(list, operations[..operations.size - 1], v), last.translated(v))
}

// Whether the vectors would add operations to a list that has some other pure translation.
pub spec fn is_centred_otherwise(operations: [Operation], vectors: [Vector]) -> Bool {
  with_centring(operations, vectors) != operations
    and not has_only_translations(operations, vectors)
}

pub spec fn has_only_translations(operations: [Operation], vectors: [Vector]) -> Bool {
  every operation in operations {
    if is_pure_translation(operation) { vectors.has(operation.translation()) }
  }
}

// Whether each vector is reduced, and isn't zero.
pub spec fn are_inside_cell(vectors: [Vector]) -> Bool {
  every v in vectors {
    v != [0, 0, 0] and every i in 0..3 { 0 <= v[i] < 24 }
  }
}

// Whether any two of the vectors add up to one of them or to nothing, ignoring whole cells.
pub spec fn has_each_sum(vectors: [Vector]) -> Bool {
  every u in vectors {
    every v in vectors {
      is_vector_sum(u, v, [0, 0, 0]) or any w in vectors { is_vector_sum(u, v, w) }
    }
  }
}

pub spec fn is_vector_sum(u: Vector, v: Vector, sum: Vector) -> Bool {
  every i in 0..3 { (u[i] + v[i]).floor_mod(24) == sum[i] }
}
