// The limit that lemmas put on what they pass to ordinary code.

// Every text and list that a program can hold is within this limit, so a lemma loses nothing by
// requiring it. The prover would infer it, but then programs that trust the package couldn't assume
// any of its claims.
pub spec fn fits_in_memory<T: Exact>(items: [T]) -> Bool { items.size <= 1 << 48 }
