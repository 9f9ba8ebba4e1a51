// Subgroups and their cosets, worked out on the positions of a group's operations.

import ./groups { Group, Position, max_order }

// A set of positions, both as a flag for each and as a list in the order that they were added.
pub type Subset { flags: [Bool; max_order], slots: [u8; max_order], size: Size }
  where size <= max_order

pub fn Subset.new() -> Subset {
  Subset { flags: [false; max_order], slots: [0; max_order], size: 0 }
}

pub inline fn Subset.has(self, position: Position) -> Bool { @flags[position] }

pub inline fn Subset.positions(self) -> [u8] { @slots[..@size] }

pub inline fn Subset.add(edit self, position: Position) {
  if @has(position) { return }
  @flags[position] = true
  @slots[@size] = u8(position)
  @size += 1
}

// Adds every product, which makes this the smallest subgroup with the operations that it had.
pub fn Subset.close(edit self, group: Group) {
  var done = 0
  while done < @size {
    decreases max_order - done

    for other in 0..done + 1 {
      @add(group.product_at(@slots[done], @slots[other]))
      @add(group.product_at(@slots[other], @slots[done]))
    }

    done += 1
  }
}

// Whether doing one of the subgroup's operations and then g never gives one that's before g.
pub inline fn is_first_of_coset(group: Group, subgroup: Subset, g: Position) -> Bool {
  subgroup.positions().all(h => group.product_at(g, h) >= g)
}
