// Making a group from a list or from generators, and searching and comparing groups.
import random
import seitz { Group, GroupProblem, Operation, identity, parse }
import ./conversions { model_of, models_of }
import ./group_model { closure, fault_in, unmoved }
import ./operation_model { Model, Recipe }
import ./random_groups { damage, draw_generators, draw_group }
import ./samples { generated, listed, p21_c, parsed }

test "a list keeps its order" {
  group = listed(p21_c)
  expect group.operations() == parsed(p21_c)
  for i, operation in parsed(p21_c) { expect group.position_of(operation) == i }
  expect group.position_of(parse("-x,y,-z")) is none
}

test "a list that isn't closed is refused at the lowest i, and then the lowest j" {
  expect listed("-x,-y,-z x,y,z -x,y+1/2,-z+1/2") fails :not_closed(0, 2)
  expect listed("x,y,z y,x,z x,z,y z,x,y") fails :not_closed(2, 1)

  // The identity isn't added.
  expect listed("-x,-y,-z") fails :not_closed(0, 0)
}

test "a product that's too large isn't in the list" {
  expect listed("x,y,z x+32767y,y,z") fails :not_closed(1, 1)
}

test "the first repeat is reported, even if the list isn't closed either" {
  expect listed("-x,-y,-z x,y,z -x,y+1/2,-z+1/2 x+1,y,z") fails :repeated(3)
  expect listed("x,y,z y,x,z y,x,z x,y,z") fails :repeated(2)
}

fn translations(count: Size) -> List<Operation> {
  List.filled_by(count, i => identity().translated([i, i / 24 * 3, i / 192]))
}

test "a list has 1 to 192 entries" {
  expect listed("") fails :empty
  expect listed("x,y,z").operations() == [identity()]
  expect Group.from_list(translations(192)).operations() == translations(192)
  expect Group.from_list(translations(193)) fails :too_many
  expect Group.from_list(List.filled(193, identity())) fails :too_many
  expect Group.from_list(List.filled(192, identity())) fails :repeated(1)
}

test "groups are compared in whatever order, and a subgroup isn't the same" {
  group = listed(p21_c)
  expect group.has_same_operations(Group.from_list(parsed(p21_c).reversed()))
  other = listed(each("x,y,z -x,-y,-z", "-x,-y,-z x,y,z -x,y,-z x,-y,z"))
  expect not group.has_same_operations(other)
  expect not other.has_same_operations(group)
}

fn relist(edit group: Group, texts: Str) { group = Group.from_list(parsed(texts)) }

test "a refused list leaves the record as it was" {
  var group = listed(p21_c)
  expect relist(edit group, "x,y,z y,x,z x,z,y") fails :not_closed(1, 2)
  expect group.operations() == parsed(p21_c)
}

test "the identity comes first, and then each generator once" {
  quartz = generated("-y,x-y,z+2/3 x,y,z y,x,-z y,x,-z")
  expect quartz.operations()
    == parsed("x,y,z -y,x-y,z+2/3 y,x,-z -x+y,-x,z+1/3 x-y,-y,-z+1/3 -x,-x+y,-z+2/3")
  expect quartz.position_of(parse("y+1,x,-z")) == 2
  expect quartz.position_of(parse("-x,-y,-z")) is none

  // A generator keeps its place, even if the earlier ones make it.
  expect generated("-y,x,z y,-x,z").operations() == parsed("x,y,z -y,x,z y,-x,z -x,-y,z")
}

test "other generators make the same quartz, but the other screw doesn't" {
  quartz = generated("-y,x-y,z+2/3 y,x,-z")
  expect quartz.has_same_operations(generated("y,x,-z x-y,-y,-z+1/3"))
  mirrored = generated("-y,x-y,z+1/3 y,x,-z")
  expect mirrored.operations().size == 6
  expect not quartz.has_same_operations(mirrored)
}

test "there may be any number of generators" {
  expect generated("").operations() == [identity()]
  expect generated("-x,-y,-z ".repeat(1000)).operations() == parsed("x,y,z -x,-y,-z")
  expect Group.from_generators(translations(192) + translations(192)).operations()
    == translations(192)
  expect Group.from_generators(translations(193)) fails :too_many
}

test "generators may make up to 192 operations" {
  expect generated("x+1/24,y,z x,y+1/8,z").operations().size == 192
  expect generated("x+1/24,y,z x,y+1/12,z") fails :too_many
}

test "generators whose products never end are refused" {
  expect generated("-x+32767y,y,z").operations().size == 2
  expect generated("-x+32767y,y,z -x-32767y,y,z") fails :product_too_large
  expect generated("x+y,y,z") fails :too_many
}

test "a small group is refused as too large if one of its products is" {
  // These would make four operations, one of which is -x+32768z,-y+2z,z.
  expect generated("-x+32766y+2z,y,z x-32766y+32766z,-y+2z,z") fails :product_too_large
}

fn regenerate(edit group: Group, texts: Str) { group = Group.from_generators(parsed(texts)) }

test "refused generators leave the record as it was" {
  var group = listed(p21_c)
  expect regenerate(edit group, each("x+y,y,z", "x+32767y,y,z")) fails _
  expect group.operations() == parsed(p21_c)
}

test "a group's problems are worded for a user" {
  expect "{GroupProblem.empty}" == "the list has no operations"
  expect "{GroupProblem.too_many}" == "there are more than 192 operations"
  expect "{GroupProblem.product_too_large}"
    == "a product's matrix or its inverse has an entry beyond ±32767"
  expect "{GroupProblem.repeated(3)}" == "the operation at position 3 repeats an earlier one"
  expect "{GroupProblem.not_closed(2, 1)}"
    == "doing the operation at position 1 and then 2 isn't in the list"
}

// The rest of this file compares random groups with the plain model.

test "generating agrees with the model" (seed: Int, recipe: Recipe) {
  var rng = random.new(seed)
  generators = draw_generators(edit rng, recipe)
  if closure(models_of(generators)) is some(expected) {
    found = models_of(Group.from_generators(generators).operations())
    expect found.size == expected.size and Set.of(found) == expected
    var start: List<Model> = [unmoved]
    for generator in generators { start.push_unique(model_of(generator)) }
    expect found[..start.size] == start
  } else {
    expect Group.from_generators(generators) fails :too_many | :product_too_large
  }
}

test "a damaged list is judged as the model says" (seed: Int, recipe: Recipe) {
  var rng = random.new(seed)
  var list = copy draw_group(edit rng, recipe).operations()
  damage(edit list, edit rng)
  expected = fault_in(models_of(list))
  group = Group.from_list(list) catch problem {
    expect expected == problem
    return
  }

  expect expected is none
  expect group.operations() == list
}
