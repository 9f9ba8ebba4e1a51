// The proofs that closing a set gives a subgroup, and that its cosets share out the whole group
// equally, which is Lagrange's theorem.
part of subgroups

spec fn has_product_position(group: Group, positions: [Int], i: Int, j: Int) -> Bool {
  0 <= i < positions.size
    and 0 <= j < positions.size
    and positions.has(group.table_at(positions[i], positions[j]))
}

// Whether the list has each product of its first `count` items.
spec fn has_product_positions(group: Group, positions: [Int], count: Int) -> Bool {
  every i in 0..count {
    every j in 0..count { has_product_position(group, positions, i, j) }
  }
}

proof fn product_follows(group: Group, positions: [Int], seeds: [Int], i: Int, j: Int) {
  require follows_from(group, positions, seeds), 0 <= i < positions.size, 0 <= j < positions.size
  claim follows_from(group, positions + [group.table_at(positions[i], positions[j])], seeds)

  list = group.operations()
  a = positions[i]
  b = positions[j]
  groups.table_gives(group, a, b)
  prove every other: Group {
    if has_operations_at(other, group, seeds) { other.operations().has(list[group.table_at(a, b)]) }
  } by {
    groups.has_this_product(other, list[a], list[b], list[group.table_at(a, b)])
  }
}

// The lowest position among the products of g with the subgroup's operations.
spec fn first_in_coset(group: Group, subgroup: [Int], g: Int) -> Int {
  claim every h in subgroup { result <= group.table_at(g, h) }
  claim subgroup.size == 0 or any h in subgroup { result == group.table_at(g, h) }

  last = subgroup.last() else return 0
  if subgroup.size == 1 { return group.table_at(g, last) }
  min(first_in_coset(group, subgroup[..subgroup.size - 1], g), group.table_at(g, last))
}

spec fn is_in_coset(group: Group, subgroup: [Int], g: Int, x: Int) -> Bool {
  any h in subgroup { group.table_at(g, h) == x }
}

proof fn in_own_coset(group: Group, subgroup: [Int], g: Int) {
  require is_subgroup(group, subgroup), 0 <= g < group.operations().size
  claim is_in_coset(group, subgroup, g, g)

  list = group.operations()
  groups.subgroup_has_identity(group, subgroup)
  if subgroup.first_where(p => list[p] == seitz.identity()) is some(e) {
    groups.table_gives(group, g, e)
    algebra.only_one_product(list[g], list[e], list[g], list[group.table_at(g, e)])
  }
}

// Any member of a coset has that same coset.
proof fn cosets_agree(group: Group, subgroup: [Int], g: Int, x: Int, y: Int) {
  require is_subgroup(group, subgroup), 0 <= g < group.operations().size
  require is_in_coset(group, subgroup, g, x)
  claim 0 <= x < group.operations().size
  claim is_in_coset(group, subgroup, g, y) == is_in_coset(group, subgroup, x, y)

  if subgroup.first_where(h => group.table_at(g, h) == x) is some(h) {
    if subgroup.first_where(k => group.table_at(x, k) == y) is some(k) {
      groups.table_associates(group, g, h, k)
    }

    if subgroup.first_where(k => group.table_at(g, k) == y) is some(k) {
      groups.row_is_complete(group, subgroup, h, k)
      if subgroup.first_where(m => group.table_at(h, m) == k) is some(m) {
        groups.table_associates(group, g, h, m)
      }
    }
  }
}

proof fn first_is_shared(group: Group, subgroup: [Int], g: Int, x: Int) {
  require is_subgroup(group, subgroup),
    0 <= g < group.operations().size,
    0 <= x < group.operations().size
  claim 0 <= first_in_coset(group, subgroup, x) < group.operations().size
  claim (first_in_coset(group, subgroup, x) == g)
    == (starts_coset(group, subgroup, g) and is_in_coset(group, subgroup, g, x))

  first = first_in_coset(group, subgroup, x)
  in_own_coset(group, subgroup, g)
  in_own_coset(group, subgroup, x)
  cosets_agree(group, subgroup, x, first, x)
  prove every h in subgroup { group.table_at(first, h) >= first } by {
    cosets_agree(group, subgroup, x, first, group.table_at(first, h))
  }

  if is_in_coset(group, subgroup, g, x) {
    cosets_agree(group, subgroup, g, x, first)
    cosets_agree(group, subgroup, g, x, g)
  }
}

// Counts the numbers below n that are in a list of different ones.
pub proof fn count_members(list: [Int], n: Int) {
  require list.all_distinct(p => p), every p in list { 0 <= p < n }
  claim range_list(0, n).count(x => list.has(x)) == list.size

  if list.last() is some(last) {
    rest = list[..list.size - 1]
    count_members(rest, n)
    count_differs_at(range_list(0, n), last, x => list.has(x), x => rest.has(x))
  }
}

proof fn coset_size(group: Group, subgroup: [Int], g: Int) {
  require is_subgroup(group, subgroup), 0 <= g < group.operations().size

  spec all = range_list(0, group.operations().size)
  claim all.count(x => first_in_coset(group, subgroup, x) == g)
    == if starts_coset(group, subgroup, g) { subgroup.size } else { 0 }

  coset = subgroup.map(h => group.table_at(g, h))
  prove every x in all {
    (first_in_coset(group, subgroup, x) == g) == (starts_coset(group, subgroup, g) and coset.has(x))
  } by {
    first_is_shared(group, subgroup, g, x)
  }

  groups.coset_is_distinct(group, subgroup, g)

  count_members(coset, all.size)
}

// The number of cosets that begin below a position.
pub spec fn cosets_before(group: Group, subgroup: [Int], end: Int) -> Int {
  range_list(0, end).count(g => starts_coset(group, subgroup, g))
}

proof fn cosets_add_up(group: Group, subgroup: [Int], end: Int) {
  require is_subgroup(group, subgroup), 0 <= end <= group.operations().size

  spec all = range_list(0, group.operations().size)
  claim all.count(x => first_in_coset(group, subgroup, x) < end)
    == cosets_before(group, subgroup, end) * subgroup.size

  decreases end

  if end > 0 {
    cosets_add_up(group, subgroup, end - 1)
    coset_size(group, subgroup, end - 1)
    prove all.count(x => first_in_coset(group, subgroup, x) < end)
      == all.count(x => first_in_coset(group, subgroup, x) < end - 1)
        + all.count(x => first_in_coset(group, subgroup, x) == end - 1)
  }
}

pub proof fn lagrange(group: Group, subgroup: [Int]) {
  require is_subgroup(group, subgroup)

  spec order = group.operations().size
  claim cosets_before(group, subgroup, order) * subgroup.size == order

  cosets_add_up(group, subgroup, order)

  // That counted every operation, since each one's coset begins somewhere in the group.
  prove every x in range_list(0, order) { first_in_coset(group, subgroup, x) < order }
}
