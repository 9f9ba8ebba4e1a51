// The proof that a group's table holds its products.
part of groups

// Whether the table is right at row i and column j.
spec fn is_entry(list: [Operation], products: Products, i: Int, j: Int) -> Bool {
  0 <= i < list.size <= max_order
    and 0 <= j < list.size
    and products[i][j] < list.size
    and gives(list[i], list[j], list[products[i][j]])
}

// Whether the table is right in its first `count` rows and columns.
spec fn is_filled(list: [Operation], products: Products, count: Int) -> Bool {
  every i in 0..count {
    every j in 0..count { is_entry(list, products, i, j) }
  }
}

// `product_at`, for any two numbers.
internal spec fn Group.times(self, i: Int, j: Int) -> Int {
  if 0 <= i < max_order and 0 <= j < max_order { @products[i][j] } else { 0 }
}

proof fn sizes_compare(part: [Operation], whole: [Operation]) {
  require are_different(part)
  claim if has_all(whole, part) { part.size <= whole.size }
  claim if has_all(whole, part) and part.size == whole.size { has_all(part, whole) }

  if has_all(whole, part) { pigeonhole(part, operation => operation, whole) }
}

proof fn gap_is_first(list: [Operation], products: Products, i: Int, j: Int) {
  require 0 <= i < list.size, 0 <= j < list.size
  require every a in 0..i {
    every b in 0..list.size { is_entry(list, products, a, b) }
  }

  require every b in 0..j { is_entry(list, products, i, b) }
  claim if not has_product(list, i, j) { is_first_gap(list, i, j) and not is_closed(list) }
}
