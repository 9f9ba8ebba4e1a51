// Compares groups and sites with the plain model, in cubic and hexagonal groups, in skewed settings
// with large entries, and at points that are on, near and far from special positions.
import random { Rng }
import seitz { Expansion, Group, Operation }
import ./conversions { model_of, models_of, operation_of }
import ./group_model {
  apart, centred, closure, edge, exact, fault_in, holding, image, pure_translations, site_positions,
  unmoved, whole_list,
}
import ./operation_model { Model, Recipe }
import ./samples { parsed }

const families = [
  "-y,x,z z,x,y -x,-y,-z y,x,z -x,-y,z x,y+1/2,z+1/2",
  "y+3/4,x+1/4,-z+1/2 z,x,y -x,-y,-z -x+3/4,-y+1/4,z+1/2 x,y+1/2,z+1/2",
  "x-y,x,z -y,x-y,z y,x,-z -x,-y,-z x,y,z+1/2 x,y,z+1/3 x+2/3,y+1/3,z+1/3",
  "x+1/24,y,z x,y+1/8,z -x,y,z -x,-y,z x,y,z",
]

// Some generators of one family, in the recipe's setting if they fit there.
fn draw_generators(edit rng: Rng, recipe: Recipe) -> List<Operation> {
  family = parsed(families[rng.below(families.size)])
  setting = operation_of(recipe.model())
  List.filled_by(rng.below(7), _ => {
    generator = family[rng.below(family.size)]
    setting.compose(generator).compose(setting.inverse()) catch :too_large { generator }
  })
}

// A group whose identity may be anywhere.
fn draw_group(edit rng: Rng, recipe: Recipe) -> Group {
  loop {
    group = Group.from_generators(draw_generators(edit rng, recipe)) catch _ { continue }
    var operations = copy group.operations()
    rng.shuffle(edit operations)
    return Group.from_list(operations)
  }
}

test "generating agrees with the model" (seed: Int, recipe: Recipe) {
  var rng = random.new(seed)
  generators = draw_generators(edit rng, recipe)
  if closure(models_of(generators)) is some(expected) {
    found = models_of(Group.from_generators(generators).operations())
    expect found.size == expected.size and Set.of(found) == expected
    var start: List<Model> = [unmoved]
    for generator in generators { start.push_unique(model_of(generator)) }
    expect found[..start.size] == start
  } else {
    expect Group.from_generators(generators) fails :too_many | :product_too_large
  }
}

fn damage(edit list: List<Operation>, edit rng: Rng) {
  for _ in 0..rng.below(3) {
    if list.is_empty() { break }
    at = rng.below(list.size)
    match rng.below(3) {
      0 => _ = list.remove(at)
      1 => list.insert(rng.below(list.size + 1), list[at])
      else => list[at] = list[at].translated([0, 0, 12])
    }
  }
}

test "a damaged list is judged as the model says" (seed: Int, recipe: Recipe) {
  var rng = random.new(seed)
  var list = copy draw_group(edit rng, recipe).operations()
  damage(edit list, edit rng)
  expected = fault_in(models_of(list))
  group = Group.from_list(list) catch problem {
    expect expected == problem
    return
  }

  expect expected is none
  expect group.operations() == list
}

fn expect_model_centring(group: Group, letter: Str) {
  expected = centred(models_of(group.operations()), letter) catch problem {
    expect group.centred(letter) fails found and found == problem
    return
  }

  once = group.centred(letter)
  expect models_of(once.operations()) == expected
  expect once.centred(letter).operations() == once.operations()
}

test "centring agrees with the model" (seed: Int, recipe: Recipe) {
  set_time_limit(120s)
  var rng = random.new(seed)
  group = draw_group(edit rng, recipe)
  for letter in "P A B C I R F".words() { expect_model_centring(group, letter) }
}

fn expect_model_whole_list(list: [Operation], letter: Str) {
  expected = whole_list(models_of(list), letter) catch problem {
    expect Group.from_short_list(list, letter) fails found and found == problem
    return
  }

  expect models_of(Group.from_short_list(list, letter).operations()) == expected
}

test "a short list and a letter are judged as the model says" (seed: Int, recipe: Recipe) {
  set_time_limit(120s)
  var rng = random.new(seed), list = List<Operation>()

  // As in a table, most of the operations with a matrix that's already listed are left out.
  for operation in draw_group(edit rng, recipe).operations() {
    is_new = list.all(listed => listed.rotation() != operation.rotation())
    if is_new or rng.below(20) == 0 { list.push(operation) }
  }

  if rng.below(2) == 0 { damage(edit list, edit rng) }
  for letter in "P A B C I R F H".words() { expect_model_whole_list(list, letter) }
}

test "just the model's letters are known" (text: Text) {
  expect_model_centring(Group.from_generators([]), text)
}

test "just the model's letters are known, of all the ASCII characters" {
  expect_model_centring(Group.from_generators([]), "{Char(u8(each(0..128)))}")
}

fn draw_coordinate(edit rng: Rng, tolerance: F64) -> F64 {
  special = [0.0, 0.0, 0.0, 0.5, 0.5, 0.25, 1.0 / 3.0, 2.0 / 3.0, 0.125][rng.below(9)]
  reach = [0.0, 1e-16, 2e-9, tolerance, tolerance, 2.0 * tolerance, 1.0][rng.below(7)]
  cells = [0.0, 0.0, 0.0, 0.0, 1.0, -3.0, 1e6, -1e12, 1e300][rng.below(9)]
  special + reach * (2.0 * rng.float() - 1.0) + cells
}

// Expands the point into the record, and compares the answer or the refusal with the model.
fn expect_model_sites(edit atom: Expansion, group: Group, point: [F64; 3], tolerance: F64) {
  models = models_of(group.operations())
  place = [exact(point[0]), exact(point[1]), exact(point[2])]

  // Rounding may decide a distance that's from half a billionth to a billionth over the tolerance,
  // so there the model only gives the least and the most that the site symmetry can be.
  least = closure(holding(models, place, exact(tolerance + 0.5e-9))) else panic("it's a subgroup")
  most = closure(holding(models, place, exact(tolerance + 1e-9))) else panic("it's a subgroup")
  before = copy atom
  atom.expand(group, point, tolerance) catch problem {
    expect problem == :too_coarse and not pure_translations(most.keys()).is_empty()
    expect atom.sites() == before.sites() and atom.site_symmetry() == before.site_symmetry()
    return
  }

  symmetry = models_of(atom.site_symmetry())
  found = Set.of(symmetry)
  expect found.has_all(least) and most.has_all(found)
  expect pure_translations(symmetry).is_empty()
  expect symmetry == models.filter(operation => found.has(operation))
  expect atom.sites().map(site => Int(site.position)) == site_positions(models, symmetry)
  expect atom.sites().size * atom.site_symmetry().size == models.size
  for site in atom.sites() {
    [x, y, z] = site.point
    expect apart([exact(x), exact(y), exact(z)], image(models[site.position], place)) <= exact(2e-9)
    expect site.point.all(n => n.copysign(1.0).bits() == n.bits() and 1.0 - n > 1e-9)
  }
}

test "expanding into one record agrees with the model" (seed: Int, recipe: Recipe) {
  set_time_limit(120s)
  var rng = random.new(seed), atom = Expansion.new()
  group = draw_group(edit rng, recipe)
  for _ in 0..20 {
    tolerance = [0.000001, 0.001, 0.05, 0.1][rng.below(4)]
    var point = [0.0; 3]
    for i in 0..3 { point[i] = draw_coordinate(edit rng, tolerance) }
    expect_model_sites(edit atom, group, point, tolerance)
  }
}

test "a distance that's at or just over the tolerance is judged as the model says" (
  seed: Int,
  recipe: Recipe,
) {
  set_time_limit(120s)
  var rng = random.new(seed), atom = Expansion.new()
  group = draw_group(edit rng, recipe)
  models = models_of(group.operations())
  for _ in 0..20 {
    reach = [0.00001, 0.001, 0.1][rng.below(3)]
    var point = [0.0; 3]
    for i in 0..3 { point[i] = draw_coordinate(edit rng, reach) }
    place = [exact(point[0]), exact(point[1]), exact(point[2])]
    distances = models.map(operation => F64(apart(image(operation, place), place)) / F64(edge))
    excess = [0.0, 0.4999e-9, 1.0001e-9][rng.below(3)]
    tolerances = distances.map(distance => distance - excess).filter(t => 0.000001 <= t <= 0.1)
    tolerance = rng.choice(tolerances) else continue
    expect_model_sites(edit atom, group, point, tolerance)
  }
}

test "the largest entries and the largest subgroups agree with the model" {
  generators = each(
    "-x+32767y+32767z,y,z",
    "x-32766y+32766z,-y+2z,z -x,-y,-z",
    "x+1/12,y,z x,y+1/12,z",
    "x+1/24,y,z -x,y,z x,-y,z x,y,-z",
  )

  group = Group.from_generators(parsed(generators))
  var rng = random.new(1), atom = Expansion.new()
  for _ in 0..10 {
    point = [-rng.float(), -rng.float() / 20.0, rng.float() / 20.0]
    for tolerance in [0.04, 0.1] { expect_model_sites(edit atom, group, point, tolerance) }
  }
}
