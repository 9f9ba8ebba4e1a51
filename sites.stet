// Expands an atom to its sites in the cell.
//
// Floats only decide which operations hold the atom. Which images are the same site is then worked
// out exactly from the group, since nearness isn't transitive, and merging images by it can give a
// multiplicity that doesn't divide the group's order.

import ./groups { Group, Position, max_order }
import ./problem { AtomProblem }
import ./seitz { Operation, identity }
import ./subgroups { Subset, is_first_of_coset }

pub const min_tolerance = 0.000001
pub const max_tolerance = 0.1

// A coordinate from here up to 1 is given as 0.
const almost_one = 0.999999999

// A point in the cell, and the position of the first operation that puts the atom there.
pub data Site { point: [F64; 3], position: Position }

pub type Expansion {
  site_slots: [Site; max_order],
  site_count: Size,
  symmetry_slots: [Operation; max_order],
  symmetry_count: Size,
} where site_count <= max_order and symmetry_count <= max_order

// Makes a record that has no sites and no operations, until an atom is expanded into it.
pub fn Expansion.new() -> Expansion {
  claim never allocates
  claim never frees

  Expansion {
    site_slots: [Site { point: [0.0; 3], position: 0 }; max_order],
    site_count: 0,
    symmetry_slots: [identity(); max_order],
    symmetry_count: 0,
  }
}

// The sites, in the order of their positions. Their number is the atom's multiplicity.
pub inline fn Expansion.sites(self) -> [Site] { @site_slots[..@site_count] }

// The smallest group with all the operations that hold the atom, in the whole group's order.
pub inline fn Expansion.site_symmetry(self) -> [Operation] { @symmetry_slots[..@symmetry_count] }

// Overwrites this record with the atom at `point`, which is in fractional coordinates. An operation
// holds the atom if it moves it by no more than `tolerance` of a cell edge along each axis.
pub fn Expansion.expand(edit self, group: Group, point: [F64; 3], tolerance: F64)
    fails AtomProblem {
  claim never allocates
  claim never frees

  if not point.all(coordinate => coordinate.is_finite()) { fail :bad_point }
  if not (min_tolerance <= tolerance <= max_tolerance) { fail :bad_tolerance }

  // Whole cells are dropped first, since a large coordinate would swamp a translation. It isn't
  // rounded to 0 as a site's is, since a matrix could multiply that error by thousands.
  atom = [fraction(point[0]), fraction(point[1]), fraction(point[2])]
  symmetry = symmetry_at(group, atom, tolerance)

  @site_count = 0
  @symmetry_count = 0
  for position, operation in group.operations() {
    if symmetry.has(position) {
      @symmetry_slots[@symmetry_count] = operation
      @symmetry_count += 1
    }

    if is_first_of_coset(group, symmetry, position) {
      @site_slots[@site_count] = Site { point: image_in_cell(operation, atom), position }
      @site_count += 1
    }
  }
}

fn symmetry_at(group: Group, atom: [F64; 3], tolerance: F64) -> Subset {
  var symmetry = Subset.new()
  for position, operation in group.operations() {
    if holds(operation, atom, tolerance) { symmetry.add(position) }
  }

  symmetry.close(group)
  symmetry
}

inline fn holds(operation: Operation, atom: [F64; 3], tolerance: F64) -> Bool {
  [x, y, z] = operation.apply(atom)
  distance(x, atom[0]) <= tolerance
    and distance(y, atom[1]) <= tolerance
    and distance(z, atom[2]) <= tolerance
}

// How far apart two coordinates are, ignoring whole cells.
inline fn distance(a: F64, b: F64) -> F64 { (a - b - (a - b).round_half_even()).abs() }

inline fn image_in_cell(operation: Operation, atom: [F64; 3]) -> [F64; 3] {
  [x, y, z] = operation.apply(atom)
  [in_cell(x), in_cell(y), in_cell(z)]
}

inline fn in_cell(coordinate: F64) -> F64 {
  inside = fraction(coordinate)
  if inside < almost_one { inside } else { 0.0 }
}

// This is in [0, 1], since it rounds to 1 for a tiny negative number. It's never negative zero.
inline fn fraction(coordinate: F64) -> F64 { coordinate - coordinate.floor() }
