import seitz { Group, GroupProblem, Operation, identity, parse }
import ./samples { listed, parsed }

const monoclinic = "-x,-y,-z x,y,z -x,y+1/2,-z+1/2 x,-y+1/2,z+1/2"

test "a list keeps its order" {
  group = listed(monoclinic)
  expect group.operations() == parsed(monoclinic)
  for i, operation in parsed(monoclinic) { expect group.position_of(operation) == i }
  expect group.position_of(parse("-x,y,-z")) is none
}

test "a list that isn't closed is refused at the lowest i, and then the lowest j" {
  expect listed("-x,-y,-z x,y,z -x,y+1/2,-z+1/2") fails :not_closed(0, 2)
  expect listed("x,y,z y,x,z x,z,y z,x,y") fails :not_closed(2, 1)

  // The identity isn't added.
  expect listed("-x,-y,-z") fails :not_closed(0, 0)
}

test "a product that's too large isn't in the list" {
  expect listed("x,y,z x+32767y,y,z") fails :not_closed(1, 1)
}

test "the first repeat is reported, even if the list isn't closed either" {
  expect listed("-x,-y,-z x,y,z -x,y+1/2,-z+1/2 x+1,y,z") fails :repeated(3)
  expect listed("x,y,z y,x,z y,x,z x,y,z") fails :repeated(2)
}

fn translations(count: Size) -> List<Operation> {
  List.filled_by(count, i => identity().translated([i, i / 24 * 3, i / 192]))
}

test "a list has 1 to 192 entries" {
  expect listed("") fails :empty
  expect listed("x,y,z").operations() == [identity()]
  expect Group.from_list(translations(192)).operations() == translations(192)
  expect Group.from_list(translations(193)) fails :too_many
  expect Group.from_list(List.filled(193, identity())) fails :too_many
  expect Group.from_list(List.filled(192, identity())) fails :repeated(1)
}

test "groups are compared in whatever order, and a subgroup isn't the same" {
  group = listed(monoclinic)
  expect group.has_same_operations(Group.from_list(parsed(monoclinic).reversed()))
  other = listed(each("x,y,z -x,-y,-z", "-x,-y,-z x,y,z -x,y,-z x,-y,z"))
  expect not group.has_same_operations(other)
  expect not other.has_same_operations(group)
}

fn relist(edit group: Group, texts: Str) { group = Group.from_list(parsed(texts)) }

test "a refused list leaves the record as it was" {
  var group = listed(monoclinic)
  expect relist(edit group, "x,y,z y,x,z x,z,y") fails :not_closed(1, 2)
  expect group.operations() == parsed(monoclinic)
}

test "a group's problems are worded for a user" {
  expect "{GroupProblem.empty}" == "the list has no operations"
  expect "{GroupProblem.too_many}" == "there are more than 192 operations"
  expect "{GroupProblem.repeated(3)}" == "the operation at position 3 repeats an earlier one"
  expect "{GroupProblem.not_closed(2, 1)}"
    == "doing the operation at position 1 and then 2 isn't in the list"
}
