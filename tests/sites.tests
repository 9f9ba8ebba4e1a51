// Worked examples of expanding an atom. expanding.tests has the comparisons with the plain model.
import seitz { AtomProblem, Expansion, Group, identity }
import ./atoms { expanded, expect_sites }
import ./samples { generated, listed, p21_c, parsed, rock_salt }

const magnesium = "-x,-y,-z x-y,x,z+1/2 y,x,-z"

// The number of operations in the site symmetry, and the multiplicity.
fn counts(atom: Expansion) -> (Int, Int) { (atom.site_symmetry().size, atom.sites().size) }

fn points(atom: Expansion) -> List<[F64; 3]> { atom.sites().map(site => site.point) }

test "rock salt's special and general positions" {
  group = generated(rock_salt)
  expect group.operations().size == 192
  origin = expanded(group, [0.0, 0.0, 0.0])
  expect counts(origin) == (48, 4)
  expect points(origin) == [[0.0, 0.0, 0.0], [0.0, 0.5, 0.5], [0.5, 0.0, 0.5], [0.5, 0.5, 0.0]]
  expect counts(expanded(group, [0.25, 0.25, 0.25])) == (24, 8)
  expect counts(expanded(group, [0.2, 0.0, 0.0])) == (8, 24)
  expect counts(expanded(group, [0.11, 0.23, 0.37])) == (1, 192)
}

test "magnesium's rounded coordinates give two sites, and aren't shifted" {
  group = generated(magnesium)
  expect group.operations().size == 24
  atom = expanded(group, [0.3333, 0.6667, 0.25])
  expect counts(atom) == (12, 2)
  expect_sites(atom, [(0, [0.3333, 0.6667, 0.25]), (1, [0.6667, 0.3333, 0.75])])
  expect counts(expanded(group, [0.3333, 0.6667, 0.25], 0.00001)) == (4, 6)
}

test "an operation that moves the atom by just the tolerance holds it" {
  group = generated(magnesium)
  atom = expanded(group, each([0.333, 0.667, 0.25], [1.333, -0.333, 0.25]))
  expect counts(atom) == (12, 2)
  expect_sites(atom, [(0, [0.333, 0.667, 0.25]), (1, [0.667, 0.333, 0.75])])
  expect counts(expanded(group, [0.667, 0.333, 0.75], 0.001)) == (12, 2)
  expect counts(expanded(group, [0.33, 0.67, 0.25], 0.01)) == (12, 2)
  expect counts(expanded(group, [0.333333, 0.666667, 0.25], 0.000001)) == (12, 2)
  expect counts(expanded(group, [0.333, 0.667, 0.25], 0.000999998)) == (4, 6)
}

test "apatite's calcium has four sites, from three decimal places" {
  group = generated("-x,-y,-z x-y,x,z+1/2")
  expect group.operations().size == 12
  expect counts(expanded(group, [0.333, 0.667, 0.001])) == (3, 4)
}

test "whole cells are ignored" {
  group = generated("-x,-y,-z")
  expect_sites(expanded(group, [0.9998, 0.5, -3.0]), [(0, [0.9998, 0.5, 0.0])])
  expect_sites(expanded(group, [0.9998, 0.5, -3.0], 0.0001), [
    (0, [0.9998, 0.5, 0.0]),
    (1, [0.0002, 0.5, 0.0]),
  ])

  expect points(expanded(group, [-1e-17, 1e300, 0.25])) == [[0.0, 0.0, 0.25], [0.0, 0.0, 0.75]]
}

test "a point that's far away keeps its translations" {
  far = each(1e17, -1e17, F64.max_value(), F64.min_value())
  atom = expanded(generated("x-y+1/2,-y,z"), [far, -far, far])
  expect points(atom) == [[0.0, 0.0, 0.0], [0.5, 0.0, 0.0]]
}

test "the site symmetry has the products of the operations that hold the atom" {
  group = listed("x,y,z -x,-y,z -y,x,z y,-x,z")
  atom = expanded(group, [0.0008, 0.0, 0.3])
  expect atom.site_symmetry() == group.operations()
  expect_sites(atom, [(0, [0.0008, 0.0, 0.3])])

  apart = expanded(group, [0.0008, 0.0, 0.3], 0.0005)
  expect apart.site_symmetry() == [identity()]
  expect_sites(apart, [
    (0, [0.0008, 0.0, 0.3]),
    (1, [0.9992, 0.0, 0.3]),
    (2, [0.0, 0.0008, 0.3]),
    (3, [0.0, 0.9992, 0.3]),
  ])
}

test "a site comes from the first operation that gives it, even if the identity is later" {
  group = listed(p21_c)
  atom = expanded(group, [0.0002, 0.0, 0.0])
  expect atom.site_symmetry() == parsed("-x,-y,-z x,y,z")
  expect_sites(atom, [(0, [0.9998, 0.0, 0.0]), (2, [0.9998, 0.5, 0.5])])
}

test "the site symmetry is done first" {
  // The other order would take z,x,y for x,z,y, and give (0.25, 0.5, 0.25) twice.
  atom = expanded(listed("x,y,z y,x,z x,z,y y,z,x z,x,y z,y,x"), [0.25, 0.25, 0.5])
  expect_sites(atom, [(0, [0.25, 0.25, 0.5]), (2, [0.25, 0.5, 0.25]), (4, [0.5, 0.25, 0.25])])
}

test "a coordinate within a billionth of 1 is 0, and no zero is negative" {
  coordinate = each(-0.0, -1.0, -5e-324, -1e-17, -0.9e-9, 0.999999999, 2.9999999991)
  [site] = points(expanded(generated(""), [coordinate; 3])) else panic("one operation, one site")
  expect site.map(n => n.bits()) == [0, 0, 0]
}

test "a coordinate that's a little further from 1 is kept" {
  point = [0.9999999989, 1e-300, 0.5]
  expect points(expanded(generated(""), point)) == [point]
}

test "a coordinate that's given as 0 still moves the others by its true value" {
  atom = expanded(generated("-x+32767y,y,z"), [0.25, -5e-10, 0.0])
  expect atom.sites()[1].point[1] == 0.0
  expect (atom.sites()[1].point[0] - (0.75 - 32_767.0 * 5e-10)).abs() < 1e-10
}

test "an operation holds the atom up to half a billionth over the tolerance, along each axis" {
  group = generated("-x,-y,-z")
  tolerance = each(0.000001, 0.001, 0.1)
  inside = (tolerance + 0.5e-9) / 2.0
  var point = [inside, -inside, 0.5 + inside]
  expect counts(expanded(group, point, tolerance)) == (2, 1)
  point[each(0..3)] = each(-1.0, 1.0) * (tolerance + 1.1e-9) / 2.0
  expect counts(expanded(group, point, tolerance)) == (1, 2)
}

test "a refusal leaves the record as it was, and the next atom replaces all of it" {
  group = generated("-x,-y,-z")
  var atom = expanded(generated(rock_salt), [0.0, 0.0, 0.0])
  before = copy atom
  expect atom.expand(group, [F64.nan(), 0.0, 0.0], 0.001) fails :bad_point
  expect atom.expand(group, [F64.nan(), 0.0, 0.0], 0.0) fails :bad_point
  expect atom.expand(group, [0.0, F64.infinity(), 0.0], 0.001) fails :bad_point
  expect atom.expand(group, [0.0, 0.0, -F64.infinity()], 0.001) fails :bad_point
  for tolerance in [0.0, -0.001, 0.11, F64.nan(), 0.00000099999, 0.10000001, F64.infinity()] {
    expect atom.expand(group, [0.0, 0.0, 0.0], tolerance) fails :bad_tolerance
  }

  expect counts(atom) == (48, 4)
  expect atom.sites() == before.sites() and atom.site_symmetry() == before.site_symmetry()

  atom.expand(group, [0.9998, 0.5, -3.0], 0.001)
  expect_sites(atom, [(0, [0.9998, 0.5, 0.0])])
  expect atom.site_symmetry() == group.operations()
}

fn faujasite() -> Group {
  generated("-x+3/4,-y+1/4,z+1/2 z,x,y y+3/4,x+1/4,-z+1/2 -x,-y,-z").centred("F")
}

test "a tolerance that would merge faujasite's whole cell is refused" {
  group = faujasite()
  silicon = [0.9469, 0.1251, 0.0364]
  expect counts(expanded(group, silicon, 0.07)) == (1, 192)
  expect counts(expanded(group, silicon, 0.08)) == (2, 96)

  var atom = expanded(group, [0.125, 0.125, 0.125], 0.1)
  before = copy atom
  expect atom.expand(group, silicon, 0.09) fails :too_coarse
  expect atom.expand(group, silicon, 0.1) fails :too_coarse
  expect atom.expand(group, silicon, 0.11) fails :bad_tolerance
  expect counts(atom) == (24, 8)
  expect atom.sites() == before.sites() and atom.site_symmetry() == before.site_symmetry()
}

test "a tolerance that a pure translation is within is refused" {
  group = generated("x+1/24,y,z")
  expect counts(expanded(group, [0.0, 0.0, 0.0], 0.04)) == (1, 24)
  expect expanded(group, [0.0, 0.0, 0.0], 0.05) fails :too_coarse
  expect expanded(group, [0.0, F64.nan(), 0.0], 0.05) fails :bad_point
}

test "a pure translation is refused as a product, even if it moves the atom too far itself" {
  group = generated("-x,y,z -x+1/12,y,z")
  point = [0.02, 0.0, 0.0]
  expect group.operations().size == 24
  expect counts(expanded(group, point, 0.03)) == (1, 24)
  expect counts(expanded(group, point, 0.04)) == (2, 12)
  expect expanded(group, point, 0.04).site_symmetry() == parsed("x,y,z -x,y,z")
  expect expanded(group, point, 0.05) fails :too_coarse
}

test "the tolerance's limits are accepted" {
  expect counts(expanded(generated("-x,-y,-z"), [0.0; 3], each(0.000001, 0.1))) == (2, 1)
}

test "a new record is empty" { expect counts(Expansion.new()) == (0, 0) }

test "an atom's problems are worded for a user" {
  expect "{AtomProblem.bad_point}" == "the point has a coordinate that's NaN or infinite"
  expect "{AtomProblem.bad_tolerance}" == "the tolerance must be from 0.000001 to 0.1"
  expect "{AtomProblem.too_coarse}"
    == "the tolerance is too coarse for this atom, and would merge different sites"
}
