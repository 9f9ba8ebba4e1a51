// Expands an atom to its sites in the cell.
//
// Floats only decide which operations hold the atom. Which images are the same site is then worked
// out exactly from the group, since nearness isn't transitive, and merging images by it can give a
// multiplicity that doesn't divide the group's order.

part proofs/sites

import ./algebra { gives, is_pure_translation }
import ./groups { Group, Position, has_all, is_closed, max_order }
import ./problem { AtomProblem }
import ./seitz { Operation, identity }
import ./subgroups { Subset, has_operations_at, is_first_of_coset, is_subgroup, starts_coset }

pub const min_tolerance = 0.000001
pub const max_tolerance = 0.1

// An operation must hold an atom that it moves by up to half a billionth over the tolerance, and
// mustn't beyond a billionth over. This is midway, and even with the largest entries, rounding
// changes a distance by under 0.05 billionths.
const allowance = 0.00000000075

// A coordinate from here up to 1 is given as 0.
const almost_one = 0.999999999

// A point in the cell, and the position of the first operation that puts the atom there.
pub data Site { point: [F64; 3], position: Position }

pub type Expansion {
  site_slots: [Site; max_order],
  site_count: Size,
  symmetry_slots: [Operation; max_order],
  symmetry_count: Size,
} where site_count <= max_order and symmetry_count <= max_order
  // A pure translation moves every point, so no site has one in its symmetry.
  claim not has_pure_translation(@symmetry_slots[..@symmetry_count])

// Makes a record that has no sites and no operations, until an atom is expanded into it.
pub fn Expansion.new() -> Expansion {
  claim never allocates
  claim never frees

  Expansion {
    site_slots: [Site { point: [0.0; 3], position: 0 }; max_order],
    site_count: 0,
    symmetry_slots: [identity(); max_order],
    symmetry_count: 0,
  }
}

// The sites, in the order of their positions. Their number is the atom's multiplicity.
pub inline fn Expansion.sites(self) -> [Site] { @site_slots[..@site_count] }

// The smallest group with all the operations that hold the atom, in the whole group's order.
pub inline fn Expansion.site_symmetry(self) -> [Operation] { @symmetry_slots[..@symmetry_count] }

// Overwrites this record with the atom at `point`, which is in fractional coordinates. An operation
// holds the atom if it moves it by no more than `tolerance` of a cell edge along each axis.
pub fn Expansion.expand(edit self, group: Group, point: [F64; 3], tolerance: F64)
    fails AtomProblem {
  claim if any coordinate in point { not coordinate.is_finite() } {
    fails :bad_point
  } else if 0.000001 <= tolerance <= 0.1 {
    succeeds or (fails :too_coarse and is_too_coarse(group, without_cells(point), tolerance))
  } else {
    fails :bad_tolerance
  }

  claim if fails { identical(self, old self) }
  claim if succeeds {
    @sites().size * @site_symmetry().size == group.operations().size
  }

  claim if succeeds {
    is_site_symmetry(@site_symmetry(), group, without_cells(point), tolerance)
  }

  claim if succeeds {
    @sites().map(site => site.position) == site_positions(group.operations(), @site_symmetry())
  }

  claim if succeeds { are_images(@sites(), group, without_cells(point)) }
  claim never allocates
  claim never frees

  if not point.all(coordinate => coordinate.is_finite()) { fail :bad_point }
  if not (min_tolerance <= tolerance <= max_tolerance) { fail :bad_tolerance }
  atom = without_cells(point)
  symmetry = symmetry_at(group, atom, tolerance)
  if symmetry.positions().any(position => group.operation_at(position).is_pure_translation()) {
    fail :too_coarse
  }

  @write_symmetry(group, symmetry)
  @write_sites(group, symmetry, atom)
  proof symmetry_agrees(group, symmetry.positions(), @site_symmetry(), atom, tolerance)
  proof sites_agree(group, symmetry.positions(), @site_symmetry())
}

fn symmetry_at(group: Group, atom: [F64; 3], tolerance: F64) -> Subset {
  claim is_smallest_holder(group, result.positions(), atom, tolerance)

  var symmetry = Subset.new()
  for position, operation in group.operations() {
    invariant are_seeds(group, symmetry.positions(), position, atom, tolerance)

    // The identity always holds the atom, but naming it keeps rounding out of the proofs.
    if operation == identity() or holds(operation, atom, tolerance) { symmetry.add(position) }
  }

  spec seeds = symmetry.positions()
  proof groups.has_identity(group)
  symmetry.close(group)
  proof closure_is_smallest(group, seeds, symmetry.positions(), atom, tolerance)
  symmetry
}

fn Expansion.write_symmetry(edit self, group: Group, symmetry: Subset) {
  proved require every position, operation in group.operations() {
    if symmetry.positions().has(position) { not is_pure_translation(operation) }
  }

  claim @site_symmetry()
    == subgroup_operations(group, symmetry.positions(), group.operations().size)

  @symmetry_count = 0
  for position, operation in group.operations() {
    if not symmetry.has(position) { continue }
    @symmetry_slots[@symmetry_count] = operation
    @symmetry_count += 1
  }
}

fn Expansion.write_sites(edit self, group: Group, symmetry: Subset, atom: [F64; 3]) {
  proved require is_subgroup(group, symmetry.positions())
  claim @sites().map(site => site.position)
    == coset_starts(group, symmetry.positions(), group.operations().size)
  claim are_images(@sites(), group, atom)
  claim identical(@site_symmetry(), (old self).site_symmetry())

  @site_count = 0
  for position, operation in group.operations() {
    if not is_first_of_coset(group, symmetry, position) { continue }
    @site_slots[@site_count] = Site { point: image_in_cell(operation, atom), position }
    @site_count += 1
  }
}

// Whole cells are dropped before any operation is applied, since a large coordinate would swamp a
// translation. One near 1 isn't made 0 yet, since a matrix could multiply that error by thousands.
inline fn without_cells(point: [F64; 3]) -> [F64; 3] {
  [fraction(point[0]), fraction(point[1]), fraction(point[2])]
}

inline fn holds(operation: Operation, atom: [F64; 3], tolerance: F64) -> Bool {
  [x, y, z] = operation.apply(atom)
  limit = tolerance + allowance
  distance(x, atom[0]) <= limit and distance(y, atom[1]) <= limit and distance(z, atom[2]) <= limit
}

// How far apart two coordinates are, ignoring whole cells.
inline fn distance(a: F64, b: F64) -> F64 { (a - b - (a - b).round_half_even()).abs() }

inline fn image_in_cell(operation: Operation, atom: [F64; 3]) -> [F64; 3] {
  [x, y, z] = operation.apply(atom)
  [in_cell(x), in_cell(y), in_cell(z)]
}

// A zero is written afresh, so that it's never negative.
inline fn in_cell(coordinate: F64) -> F64 {
  claim 0.0 <= result < 1.0

  inside = fraction(coordinate)
  if 0.0 < inside < almost_one { inside } else { 0.0 }
}

// This is in [0, 1], since it rounds to 1 for a tiny negative number.
inline fn fraction(coordinate: F64) -> F64 { coordinate - coordinate.floor() }

// The claims above are written in terms of these definitions, which are never compiled.

// Whether the list is the smallest group with all the operations that hold the atom, in the whole
// group's order.
spec fn is_site_symmetry(list: [Operation], group: Group, atom: [F64; 3], tolerance: F64) -> Bool {
  list == group.operations().filter(operation => list.has(operation))
    and list.has(identity())
    and is_closed(list)
    and has_holders(list, group, atom, tolerance)
    and every other: Group {
      if has_holders(other.operations(), group, atom, tolerance) {
        has_all(other.operations(), list)
      }
    }
}

spec fn has_holders(list: [Operation], group: Group, atom: [F64; 3], tolerance: F64) -> Bool {
  every operation in group.operations() {
    if holds(operation, atom, tolerance) { list.has(operation) }
  }
}

// Whether some pure translation is in every group with all the operations that hold the atom.
spec fn is_too_coarse(group: Group, atom: [F64; 3], tolerance: F64) -> Bool {
  any operation in group.operations() {
    is_pure_translation(operation) and every other: Group {
      if has_holders(other.operations(), group, atom, tolerance) {
        other.operations().has(operation)
      }
    }
  }
}

spec fn has_pure_translation(list: [Operation]) -> Bool {
  any operation in list { is_pure_translation(operation) }
}

// The positions of the operations that don't give the same site as an earlier one.
spec fn site_positions(operations: [Operation], symmetry: [Operation]) -> [Int] {
  range_list(0, operations.size).filter(g => not repeats_site(operations, symmetry, g))
}

// Whether doing an operation of the site symmetry and then the one at g is an earlier operation.
spec fn repeats_site(operations: [Operation], symmetry: [Operation], g: Int) -> Bool {
  0 <= g < operations.size and any h in symmetry {
    any earlier in 0..g { gives(operations[g], h, operations[earlier]) }
  }
}

// Whether each site is in the cell, and is where the operation at its position puts the atom.
spec fn are_images(sites: [Site], group: Group, atom: [F64; 3]) -> Bool {
  every site in sites {
    site.position < group.operations().size
      and identical(site.point, image_in_cell(group.operations()[site.position], atom))
      and every coordinate in site.point { 0.0 <= coordinate < 1.0 }
  }
}
