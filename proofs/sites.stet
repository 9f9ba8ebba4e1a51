// The proof that the work on positions gives the site symmetry and the sites that the claims on
// `expand` describe.
part of sites

// Whether these are the positions below `end` of the identity and the operations that hold the
// atom.
spec fn are_seeds(group: Group, seeds: [Int], end: Int, atom: [F64; 3], tolerance: F64) -> Bool {
  list = group.operations()
  end <= list.size and (every p in seeds { 0 <= p < end }) and every p in 0..end {
    seeds.has(p) == (list[p] == identity() or holds(list[p], atom, tolerance))
  }
}

spec fn is_smallest_holder(group: Group, subgroup: [Int], atom: [F64; 3], tolerance: F64) -> Bool {
  is_subgroup(group, subgroup)
    and (every p, operation in group.operations() {
      if holds(operation, atom, tolerance) { subgroup.has(p) }
    })
    and every other: Group {
      if has_holders(other.operations(), group, atom, tolerance) {
        has_operations_at(other, group, subgroup)
      }
    }
}

proof fn closure_is_smallest(
  group: Group,
  seeds: [Int],
  subgroup: [Int],
  atom: [F64; 3],
  tolerance: F64,
) {
  require are_seeds(group, seeds, group.operations().size, atom, tolerance)
  require is_subgroup(group, subgroup),
    seeds.is_prefix_of(subgroup),
    subgroups.follows_from(group, subgroup, seeds)
  claim is_smallest_holder(group, subgroup, atom, tolerance)

  prove every other: Group {
    if has_holders(other.operations(), group, atom, tolerance) {
      has_operations_at(other, group, seeds)
    }
  } by {
    groups.has_identity(other)
  }
}

// The subgroup's operations that are below `end`, in the group's order.
spec fn subgroup_operations(group: Group, subgroup: [Int], end: Int) -> [Operation] {
  if not (0 < end <= group.operations().size) { return [] }
  before = subgroup_operations(group, subgroup, end - 1)
  if subgroup.has(end - 1) { before + [group.operations()[end - 1]] } else { before }
}

// The positions below `end` that are the first of their cosets.
spec fn coset_starts(group: Group, subgroup: [Int], end: Int) -> [Int] {
  range_list(0, end).filter(g => starts_coset(group, subgroup, g))
}

// Whether the list has just the operations at the subgroup's positions below `end`.
spec fn has_just_operations_at(list: [Operation], group: Group, subgroup: [Int], end: Int) -> Bool {
  has_all(group.operations(), list) and every p, operation in group.operations() {
    list.has(operation) == (p < end and subgroup.has(p))
  }
}

proof fn subgroup_operations_has(group: Group, subgroup: [Int], end: Int) {
  require 0 <= end <= group.operations().size
  claim has_just_operations_at(subgroup_operations(group, subgroup, end), group, subgroup, end)
  claim subgroup_operations(group, subgroup, end).size
    == range_list(0, end).count(p => subgroup.has(p))
  decreases end

  if end > 0 { subgroup_operations_has(group, subgroup, end - 1) }
}

proof fn subgroup_operations_keep_order(
  list: [Operation],
  group: Group,
  subgroup: [Int],
  end: Int,
) {
  require 0 <= end <= group.operations().size,
    has_just_operations_at(list, group, subgroup, group.operations().size)
  claim subgroup_operations(group, subgroup, end)
    == group.operations()[..end].filter(operation => list.has(operation))
  decreases end

  if end > 0 {
    subgroup_operations_keep_order(list, group, subgroup, end - 1)
  }
}

proof fn subgroup_is_closed(list: [Operation], group: Group, subgroup: [Int], i: Int, j: Int) {
  require is_subgroup(group, subgroup),
    has_just_operations_at(list, group, subgroup, group.operations().size)
  require 0 <= i < list.size, 0 <= j < list.size
  claim groups.has_product(list, i, j)

  all = group.operations()
  if all.find(list[i]) is some(a) and all.find(list[j]) is some(b) {
    groups.table_gives(group, a, b)
  }
}

proof fn symmetry_agrees(
  group: Group,
  subgroup: [Int],
  list: [Operation],
  atom: [F64; 3],
  tolerance: F64,
) {
  require is_smallest_holder(group, subgroup, atom, tolerance)
  require list == subgroup_operations(group, subgroup, group.operations().size)
  claim is_site_symmetry(list, group, atom, tolerance)

  order = group.operations().size
  subgroup_operations_has(group, subgroup, order)
  subgroup_operations_keep_order(list, group, subgroup, order)
  groups.subgroup_has_identity(group, subgroup)
  prove every i in 0..list.size {
    every j in 0..list.size { groups.has_product(list, i, j) }
  } by {
    subgroup_is_closed(list, group, subgroup, i, j)
  }
}

proof fn first_is_new_site(group: Group, subgroup: [Int], list: [Operation], g: Int) {
  require is_subgroup(group, subgroup),
    has_just_operations_at(list, group, subgroup, group.operations().size)
  require 0 <= g < group.operations().size
  claim starts_coset(group, subgroup, g) == not repeats_site(group.operations(), list, g)

  all = group.operations()
  if subgroup.first_where(h => group.table_at(g, h) < g) is some(h) {
    groups.table_gives(group, g, h)
  } else {
    prove every h in list {
      every earlier in 0..g { not gives(all[g], h, all[earlier]) }
    } by {
      if all.find(h) is some(p) and gives(all[g], h, all[earlier]) {
        algebra.only_one_product(all[g], h, all[earlier], all[group.table_at(g, p)])
        prove subgroup.has(p)
      }
    }
  }
}

proof fn sites_agree(group: Group, subgroup: [Int], list: [Operation]) {
  require is_subgroup(group, subgroup),
    list == subgroup_operations(group, subgroup, group.operations().size)

  spec order = group.operations().size
  claim coset_starts(group, subgroup, order) == site_positions(group.operations(), list)
  claim coset_starts(group, subgroup, order).size * list.size == order

  subgroup_operations_has(group, subgroup, order)
  subgroups.count_members(subgroup, order)
  subgroups.lagrange(group, subgroup)
  prove every g in range_list(0, order) {
    starts_coset(group, subgroup, g) == not repeats_site(group.operations(), list, g)
  } by {
    first_is_new_site(group, subgroup, list, g)
  }
}
