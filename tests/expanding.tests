// Compares `expand` with the plain model, in random groups, and at points that are on, near and far
// from special positions. sites.tests has the worked examples.
import random { Rng }
import seitz { Expansion, Group }
import ./conversions { models_of }
import ./group_model {
  apart, closure, edge, exact, holding, image, pure_translations, site_positions,
}
import ./operation_model { Recipe }
import ./random_groups { draw_group }
import ./samples { parsed }

fn draw_coordinate(edit rng: Rng, tolerance: F64) -> F64 {
  special = [0.0, 0.0, 0.0, 0.5, 0.5, 0.25, 1.0 / 3.0, 2.0 / 3.0, 0.125][rng.below(9)]
  reach = [0.0, 1e-16, 2e-9, tolerance, tolerance, 2.0 * tolerance, 1.0][rng.below(7)]
  cells = [0.0, 0.0, 0.0, 0.0, 1.0, -3.0, 1e6, -1e12, 1e300][rng.below(9)]
  special + reach * (2.0 * rng.float() - 1.0) + cells
}

// Expands the point into the record, and compares the answer or the refusal with the model.
fn expect_model_sites(edit atom: Expansion, group: Group, point: [F64; 3], tolerance: F64) {
  models = models_of(group.operations())
  place = [exact(point[0]), exact(point[1]), exact(point[2])]

  // Rounding may decide a distance that's from half a billionth to a billionth over the tolerance,
  // so there the model only gives the least and the most that the site symmetry can be.
  least = closure(holding(models, place, exact(tolerance + 0.5e-9))) else panic("it's a subgroup")
  most = closure(holding(models, place, exact(tolerance + 1e-9))) else panic("it's a subgroup")
  before = copy atom
  atom.expand(group, point, tolerance) catch problem {
    expect problem == :too_coarse and not pure_translations(most.keys()).is_empty()
    expect atom.sites() == before.sites() and atom.site_symmetry() == before.site_symmetry()
    return
  }

  symmetry = models_of(atom.site_symmetry())
  found = Set.of(symmetry)
  expect found.has_all(least) and most.has_all(found)
  expect pure_translations(symmetry).is_empty()
  expect symmetry == models.filter(operation => found.has(operation))
  expect atom.sites().map(site => Int(site.position)) == site_positions(models, symmetry)
  expect atom.sites().size * atom.site_symmetry().size == models.size
  for site in atom.sites() {
    [x, y, z] = site.point
    expect apart([exact(x), exact(y), exact(z)], image(models[site.position], place)) <= exact(2e-9)
    expect site.point.all(n => n.copysign(1.0).bits() == n.bits() and 1.0 - n > 1e-9)
  }
}

test "expanding into one record agrees with the model" (seed: Int, recipe: Recipe) {
  set_time_limit(120s)
  var rng = random.new(seed), atom = Expansion.new()
  group = draw_group(edit rng, recipe)
  for _ in 0..20 {
    tolerance = [0.000001, 0.001, 0.05, 0.1][rng.below(4)]
    var point = [0.0; 3]
    for i in 0..3 { point[i] = draw_coordinate(edit rng, tolerance) }
    expect_model_sites(edit atom, group, point, tolerance)
  }
}

test "a distance that's at or just over the tolerance is judged as the model says" (
  seed: Int,
  recipe: Recipe,
) {
  set_time_limit(120s)
  var rng = random.new(seed), atom = Expansion.new()
  group = draw_group(edit rng, recipe)
  models = models_of(group.operations())
  for _ in 0..20 {
    reach = [0.00001, 0.001, 0.1][rng.below(3)]
    var point = [0.0; 3]
    for i in 0..3 { point[i] = draw_coordinate(edit rng, reach) }
    place = [exact(point[0]), exact(point[1]), exact(point[2])]
    distances = models.map(operation => F64(apart(image(operation, place), place)) / F64(edge))
    excess = [0.0, 0.4999e-9, 1.0001e-9][rng.below(3)]
    tolerances = distances.map(distance => distance - excess).filter(t => 0.000001 <= t <= 0.1)
    tolerance = rng.choice(tolerances) else continue
    expect_model_sites(edit atom, group, point, tolerance)
  }
}

test "the largest entries and the largest subgroups agree with the model" {
  generators = each(
    "-x+32767y+32767z,y,z",
    "x-32766y+32766z,-y+2z,z -x,-y,-z",
    "x+1/12,y,z x,y+1/12,z",
    "x+1/24,y,z -x,y,z x,-y,z x,y,-z",
  )

  group = Group.from_generators(parsed(generators))
  var rng = random.new(1), atom = Expansion.new()
  for _ in 0..10 {
    point = [-rng.float(), -rng.float() / 20.0, rng.float() / 20.0]
    for tolerance in [0.04, 0.1] { expect_model_sites(edit atom, group, point, tolerance) }
  }
}
