// Making a group from a short list and its lattice letter.
import random
import seitz { Group, GroupProblem, Operation, identity }
import ./conversions { models_of }
import ./group_model { whole_list }
import ./operation_model { Recipe }
import ./random_groups { damage, draw_group }
import ./samples { generated, parsed, rock_salt, with_letter }

const fdd2 = "x,y,z -x,-y,z x+1/4,-y+1/4,z+1/4 -x+1/4,y+1/4,z+1/4"

test "Fdd2 is numbered as in the tables" {
  a = "x,y+1/2,z+1/2 -x,-y+1/2,z+1/2 x+1/4,-y+3/4,z+3/4 -x+1/4,y+3/4,z+3/4"
  b = "x+1/2,y,z+1/2 -x+1/2,-y,z+1/2 x+3/4,-y+1/4,z+3/4 -x+3/4,y+1/4,z+3/4"
  c = "x+1/2,y+1/2,z -x+1/2,-y+1/2,z x+3/4,-y+3/4,z+1/4 -x+3/4,y+3/4,z+1/4"
  expect with_letter(fdd2, each("F", "f")).operations() == parsed("{fdd2} {a} {b} {c}")
}

test "a short list needn't have the identity" {
  expect with_letter("x+1/2,y+1/2,z", "C").operations() == parsed("x+1/2,y+1/2,z x,y,z")
}

test "a problem's positions are in the whole list" {
  expect with_letter(fdd2, each("P", "I")) fails :not_closed(1, 2)
  expect with_letter("{fdd2} x+1,y,z", "F") fails :repeated(4)
  expect with_letter("x,y,z z,x,y y,z,x", "R") fails :not_closed(1, 3)
}

test "an unknown letter is refused first" {
  expect with_letter("", "F") fails :empty
  expect with_letter(each("", fdd2, "x,y,z x,y,z"), "H") fails :unknown_letter
  expect Group.from_short_list(List.filled(193, identity()), "H") fails :unknown_letter
}

test "the whole list has up to 192 entries, and its repeats count" {
  expect Group.from_short_list(List.filled(193, identity()), "P") fails :too_many
  expect Group.from_short_list(List.filled(190, identity()), "F") fails :too_many
  expect Group.from_short_list(List.filled(189, identity()), "F") fails :repeated(1)

  full = generated(rock_salt)
  expect Group.from_short_list(full.operations(), "I") fails :too_many
  expect Group.from_short_list(full.operations(), "F").operations() == full.operations()
}

test "a list that's centred otherwise is refused last" {
  reverse_setting = generated("-y,x-y,z x+1/3,y+2/3,z+1/3")
  list = reverse_setting.operations()
  expect Group.from_short_list(list, "R") fails :centred_otherwise
  expect Group.from_short_list(list, "P").operations() == list

  // These two are a group once A is added, though not by themselves.
  expect with_letter("x+1/2,y+1/2,z x,y+1/2,z+1/2", "A") fails :centred_otherwise
  expect with_letter("x,y,z x+1/3,y,z", "A") fails :not_closed(1, 1)
  expect with_letter("x,y,z x+1/2,y,z x,y,z", "A") fails :repeated(2)
}

fn relist_with_letter(edit group: Group, texts: Str, letter: Str) {
  group = with_letter(texts, letter)
}

test "a refused list or letter leaves the record as it was" {
  before = with_letter(fdd2, "F")
  var group = copy before
  texts = each("", "x,y,z x,y,z", "x,y,z y,x,z", "x,y,z x+1/2,y,z", "x,y,z ".repeat(193))
  expect relist_with_letter(edit group, texts, each("A", "H")) fails _
  expect group.operations() == before.operations()
}

test "a letter's problems are worded for a user" {
  expect "{GroupProblem.unknown_letter}"
    == "the lattice letter must be one of P, A, B, C, I, R and F"
  expect "{GroupProblem.centred_otherwise}"
    == "the group is already centred otherwise than by the lattice letter"
}

// The rest of this file compares random lists with the plain model.

fn expect_model_whole_list(list: [Operation], letter: Str) {
  expected = whole_list(models_of(list), letter) catch problem {
    expect Group.from_short_list(list, letter) fails found and found == problem
    return
  }

  expect models_of(Group.from_short_list(list, letter).operations()) == expected
}

test "a short list and a letter are judged as the model says" (seed: Int, recipe: Recipe) {
  set_time_limit(120s)
  var rng = random.new(seed), list = List<Operation>()

  // As in a table, most of the operations with a matrix that's already listed are left out.
  for operation in draw_group(edit rng, recipe).operations() {
    is_new = list.all(listed => listed.rotation() != operation.rotation())
    if is_new or rng.below(20) == 0 { list.push(operation) }
  }

  if rng.below(2) == 0 { damage(edit list, edit rng) }
  for letter in "P A B C I R F H".words() { expect_model_whole_list(list, letter) }
}
