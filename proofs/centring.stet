// The proofs about the list that centring makes.
part of groups

// The list never shrinks, so if it's too long on the way, it's too long at the end.
proof fn centring_grows(operations: [Operation], vectors: [Vector], v: Int, at: Int) {
  spec start = with_centring(operations, vectors[..v])

  require 0 <= v < vectors.size, 0 <= at < operations.size

  claim with_shifted(start, operations[..at + 1], vectors[v]).size
    <= with_centring(operations, vectors).size

  more_operations_give_more(start, operations, vectors[v], at + 1)
  more_vectors_give_more(operations, vectors, v + 1)
}

proof fn more_operations_give_more(list: [Operation], operations: [Operation], v: Vector, n: Int) {
  require 0 <= n <= operations.size
  claim with_shifted(list, operations[..n], v).size <= with_shifted(list, operations, v).size

  if n < operations.size {
    more_operations_give_more(list, operations[..operations.size - 1], v, n)
  }
}

proof fn more_vectors_give_more(operations: [Operation], vectors: [Vector], n: Int) {
  require 0 <= n <= vectors.size
  claim with_centring(operations, vectors[..n]).size <= with_centring(operations, vectors).size

  if n < vectors.size {
    more_vectors_give_more(operations, vectors[..vectors.size - 1], n)
  }
}
