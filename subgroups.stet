// Subgroups and their cosets, worked out on the positions of a group's operations.

part proofs/cosets

import ./algebra
import ./groups { Group, Position, max_order }
import ./seitz

// A set of positions, both as a flag for each and as a list in the order that they were added.
pub type Subset { flags: [Bool; max_order], slots: [Position; max_order], size: Size }
  where size <= max_order
  claim @slots[..@size].all_distinct(p => p)
  claim every p in 0..max_order { @flags[p] == @slots[..@size].has(p) }

pub fn Subset.new() -> Subset {
  claim result.positions().is_empty()

  Subset { flags: [false; max_order], slots: [0; max_order], size: 0 }
}

pub inline fn Subset.has(self, position: Position) -> Bool {
  claim result == @positions().has(position)

  @flags[position]
}

pub inline fn Subset.positions(self) -> [Position] {
  claim result.all_distinct(p => p)

  @slots[..@size]
}

pub inline fn Subset.add(edit self, position: Position) {
  spec before = (old self).positions()
  claim @positions() == if before.has(position) { before } else { before + [position] }

  if @has(position) { return }
  prove @size < max_order by {
    pigeonhole_in_range(@positions() + [position], p => p, 0, max_order)
  }

  @flags[position] = true
  @slots[@size] = position
  @size += 1
}

// Adds every product, which makes this the smallest subgroup with the operations that it had.
pub fn Subset.close(edit self, group: Group) {
  spec seeds = (old self).positions()
  proved require @positions().size > 0, every p in @positions() { p < group.operations().size }
  claim is_subgroup(group, @positions())
  claim seeds.is_prefix_of(@positions()), follows_from(group, @positions(), seeds)

  var done = 0
  while done < @size {
    invariant seeds.is_prefix_of(@positions()), follows_from(group, @positions(), seeds)
    decreases max_order - done

    for other in 0..done + 1 {
      invariant done < @size, has_product_positions(group, @positions(), done)
      invariant every k in 0..other {
        has_product_position(group, @positions(), done, k)
          and has_product_position(group, @positions(), k, done)
      }

      proof product_follows(group, @positions(), seeds, done, other)
      @add(group.product_at(@slots[done], @slots[other]))
      proof product_follows(group, @positions(), seeds, other, done)
      @add(group.product_at(@slots[other], @slots[done]))
    }

    done += 1
  }
}

// Whether doing one of the subgroup's operations and then g never gives one that's before g.
pub inline fn is_first_of_coset(group: Group, subgroup: Subset, g: Position) -> Bool {
  proved require is_subgroup(group, subgroup.positions()), g < group.operations().size
  claim result == starts_coset(group, subgroup.positions(), g)

  subgroup.positions().all(h => group.product_at(g, h) >= g)
}

// The claims above are written in terms of these definitions, which are never compiled. One that a
// `proved require` uses can't be in proofs/, for the reason that groups.stet gives.

// Different positions in the group, whose operations are closed under composing.
pub spec fn is_subgroup(group: Group, positions: [Int]) -> Bool {
  positions.size > 0
    and positions.all_distinct(p => p)
    and (every p in positions { 0 <= p < group.operations().size })
    and every i in positions {
      every j in positions { positions.has(group.table_at(i, j)) }
    }
}

// What `is_first_of_coset` decides, for a subgroup that's given as a list of positions.
pub spec fn starts_coset(group: Group, subgroup: [Int], g: Int) -> Bool {
  every h in subgroup { group.table_at(g, h) >= g }
}

// Whether `other` has the operation at each of these positions in `group`.
pub spec fn has_operations_at(other: Group, group: Group, positions: [Int]) -> Bool {
  every p in positions {
    0 <= p < group.operations().size and other.operations().has(group.operations()[p])
  }
}

// Whether these are positions in the group, and every group that has the seeds has them too.
pub spec fn follows_from(group: Group, positions: [Int], seeds: [Int]) -> Bool {
  (every p in positions { 0 <= p < group.operations().size }) and every other: Group {
    if has_operations_at(other, group, seeds) { has_operations_at(other, group, positions) }
  }
}
