// The proofs that a group's table holds its products, and that it obeys the laws of a group.
part of groups

proof fn sizes_compare(part: [Operation], whole: [Operation]) {
  require are_different(part)
  claim if has_all(whole, part) { part.size <= whole.size }
  claim if has_all(whole, part) and part.size == whole.size { has_all(part, whole) }

  if has_all(whole, part) { pigeonhole(part, operation => operation, whole) }
}

proof fn gap_is_first(list: [Operation], products: Products, i: Int, j: Int) {
  require 0 <= i < list.size, 0 <= j < list.size
  require every a in 0..i {
    every b in 0..list.size { records_product(list, products, a, b) }
  }

  require every b in 0..j { records_product(list, products, i, b) }
  claim if not has_product(list, i, j) { is_first_gap(list, i, j) and not is_closed(list) }
}

pub proof fn table_gives(group: Group, i: Int, j: Int) {
  spec list = group.operations()

  require 0 <= i < group.operations().size, 0 <= j < group.operations().size

  claim 0 <= group.table_at(i, j) < list.size
    and gives(list[i], list[j], list[group.table_at(i, j)])
}

pub proof fn table_associates(group: Group, i: Int, j: Int, k: Int) {
  require 0 <= i < group.operations().size,
    0 <= j < group.operations().size,
    0 <= k < group.operations().size
  claim group.table_at(group.table_at(i, j), k) == group.table_at(i, group.table_at(j, k))

  list = group.operations()
  ij = group.table_at(i, j)
  jk = group.table_at(j, k)
  table_gives(group, i, j)
  algebra.composing_associates(
    list[i],
    list[j],
    list[k],
    list[ij],
    list[jk],
    list[group.table_at(ij, k)],
  )
  algebra.only_one_product(
    list[i],
    list[jk],
    list[group.table_at(ij, k)],
    list[group.table_at(i, jk)],
  )
}

pub proof fn table_cancels(group: Group, i: Int, j: Int, k: Int) {
  require 0 <= i < group.operations().size,
    0 <= j < group.operations().size,
    0 <= k < group.operations().size
  claim if group.table_at(i, j) == group.table_at(i, k) { j == k }

  list = group.operations()
  table_gives(group, i, k)
  if group.table_at(i, j) == group.table_at(i, k) {
    algebra.composing_cancels(list[i], list[j], list[k], list[group.table_at(i, j)])
  }
}

// Composing one operation with each of a subgroup's gives different ones.
pub proof fn coset_is_distinct(group: Group, positions: [Int], g: Int) {
  require is_subgroup(group, positions), 0 <= g < group.operations().size
  claim positions.all_distinct(h => group.table_at(g, h))

  prove every i in 0..positions.size {
    every j in 0..i {
      group.table_at(g, positions[i]) != group.table_at(g, positions[j])
    }
  } by {
    table_cancels(group, g, positions[i], positions[j])
  }
}

// A row of a subgroup's table has no repeats, and so it has every member.
pub proof fn row_is_complete(group: Group, positions: [Int], a: Int, b: Int) {
  require is_subgroup(group, positions), positions.has(a), positions.has(b)
  claim any x in positions { group.table_at(a, x) == b }

  coset_is_distinct(group, positions, a)
  pigeonhole(positions, x => group.table_at(a, x), positions)
}

pub proof fn subgroup_has_identity(group: Group, positions: [Int]) {
  require is_subgroup(group, positions)
  claim any p in positions { group.operations()[p] == identity() }

  list = group.operations()
  a = positions[0]
  row_is_complete(group, positions, a, a)
  if positions.first_where(x => group.table_at(a, x) == a) is some(x) {
    table_gives(group, a, x)
    algebra.composing_cancels(list[a], list[x], identity(), list[a])
  }
}

proof fn whole_is_subgroup(group: Group) {
  claim is_subgroup(group, range_list(0, group.operations().size))

  all = range_list(0, group.operations().size)
  prove every i in all {
    every j in all { all.has(group.table_at(i, j)) }
  } by {
    prove all[group.table_at(i, j)] == group.table_at(i, j)
  }
}

pub proof fn has_identity(group: Group) {
  claim group.operations().has(identity())

  whole_is_subgroup(group)
  subgroup_has_identity(group, range_list(0, group.operations().size))
}

pub proof fn has_each_product(group: Group, a: Operation, b: Operation) {
  require group.operations().has(a), group.operations().has(b)
  claim any product in group.operations() { gives(a, b, product) }
}

pub proof fn has_this_product(group: Group, a: Operation, b: Operation, product: Operation) {
  require group.operations().has(a), group.operations().has(b), gives(a, b, product)
  claim group.operations().has(product)

  if group.operations().first_where(found => gives(a, b, found)) is some(found) {
    algebra.only_one_product(a, b, found, product)
  }
}

pub proof fn has_each_inverse(group: Group, a: Operation) {
  require group.operations().has(a)
  claim group.operations().has(a.inverse())

  list = group.operations()
  all = range_list(0, list.size)
  has_identity(group)
  whole_is_subgroup(group)
  if list.find(a) is some(i) and list.find(identity()) is some(e) {
    row_is_complete(group, all, i, e)
    if all.first_where(x => group.table_at(i, x) == e) is some(x) {
      table_gives(group, i, x)
      algebra.inverse_gives(a)
      algebra.composing_cancels(a, list[x], a.inverse(), identity())
    }
  }
}
