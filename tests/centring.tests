// Centring a group by its lattice letter.
import random
import seitz { CentringProblem, Group, parse }
import ./atoms { expanded, expect_sites }
import ./conversions { models_of }
import ./group_model { centred }
import ./operation_model { Recipe }
import ./random_groups { draw_group }
import ./samples { cubic, generated, listed, parsed, rock_salt }

const c2_c_short_list = "x,y,z -x,y,-z+1/2 -x,-y,-z x,-y,z+1/2"

fn expect_gains(list: Str, letter: Str, gained: Str) {
  for text in [letter.upper_ascii(), letter.lower_ascii()] {
    expect listed(list).centred(text).operations() == parsed(list) + parsed(gained)
  }
}

test "C2/c is numbered as in the tables" {
  expect_gains(
    c2_c_short_list,
    "C",
    "x+1/2,y+1/2,z -x+1/2,y+1/2,-z+1/2 -x+1/2,-y+1/2,-z x+1/2,-y+1/2,z+1/2",
  )
  expect_gains(c2_c_short_list, "P", "")
}

test "a centred group expands atoms" {
  atom = expanded(listed(c2_c_short_list).centred("C"), [0.0, 0.3, 0.25])
  expect atom.site_symmetry().size == 2
  expect_sites(atom, [
    (0, [0.0, 0.3, 0.25]),
    (2, [0.0, 0.7, 0.75]),
    (4, [0.5, 0.8, 0.25]),
    (6, [0.5, 0.2, 0.75]),
  ])
}

test "the identity alone gains the letter's vectors" {
  expect_gains("x,y,z", "A", "x,y+1/2,z+1/2")
  expect_gains("x,y,z", "B", "x+1/2,y,z+1/2")
  expect_gains("x,y,z", "I", "x+1/2,y+1/2,z+1/2")
  expect_gains("x,y,z", "F", "x,y+1/2,z+1/2 x+1/2,y,z+1/2 x+1/2,y+1/2,z")
}

test "each vector in turn is added to all of the operations" {
  first = "x+2/3,y+1/3,z+1/3 -y+2/3,x-y+1/3,z+1/3 -x+y+2/3,-x+1/3,z+1/3"
  second = "x+1/3,y+2/3,z+2/3 -y+1/3,x-y+2/3,z+2/3 -x+y+1/3,-x+2/3,z+2/3"
  expect_gains("x,y,z -y,x-y,z -x+y,-x,z", "R", "{first} {second}")
}

test "the identity needn't be first" {
  expect_gains("-x+1/2,-y,-z x,y,z", "I", "-x,-y+1/2,-z+1/2 x+1/2,y+1/2,z+1/2")
}

test "an operation that's already there is left out" {
  expect_gains("x,y,z x+1/2,y+1/2,z", "C", "")
  expect_gains("x,y,z x+1/2,y+1/2,z", "F", "x,y+1/2,z+1/2 x+1/2,y,z+1/2")
}

test "a centred group may have up to 192 operations" {
  group = generated(cubic)
  expect group.operations().size == 48
  expect group.centred("I").operations().size == 96

  faces = group.centred("F")
  expect faces.operations().size == 192
  expect faces.position_of(parse("x,y+1/2,z+1/2")) == 48
  expect faces.position_of(parse("x+1/2,y,z+1/2")) == 96
  expect faces.position_of(parse("x+1/2,y+1/2,z")) == 144
  expect faces.has_same_operations(generated(rock_salt))
  expect faces.centred("F").operations() == faces.operations()
  expect faces.centred("I") fails :too_many
}

test "any other text is an unknown letter" {
  group = generated(each("", rock_salt))
  for text in ["H", "Fm-3m", " C", "", "C ", "C\n", "CC", "-C", "ı", "İ", "Ｃ"] {
    expect group.centred(text) fails :unknown_letter
  }
}

test "a letter that doesn't suit the group is refused" {
  expect listed("x,y,z y,x,z").centred("A") fails :not_closed
  expect listed("x,y,z z,x,y y,z,x").centred("R") fails :not_closed
  expect generated(cubic).centred(each("A", "B", "C", "R")) fails :not_closed
  expect generated("x-y,x,z").centred(each("C", "I", "R", "F")) fails :not_closed
}

test "a letter is refused even if the group's own translations supply what's missing" {
  group = generated("-y,x,z x+1/2,y+1/2,z")
  expect group.centred("A") fails :centred_otherwise
  expect group.centred("F").operations().size == 16
}

test "R3 in the reverse setting doesn't get a second centring" {
  reverse_setting = generated("-y,x-y,z x+1/3,y+2/3,z+1/3")
  expect reverse_setting.operations().size == 9
  expect reverse_setting.centred("R") fails :centred_otherwise
  expect reverse_setting.centred("P").operations() == reverse_setting.operations()

  obverse = generated("-y,x-y,z x+2/3,y+1/3,z+1/3")
  expect obverse.centred("R").operations() == obverse.operations()
}

test "a letter has to have a group's own translations, unless it adds nothing" {
  group = listed("x,y,z x+1/2,y+1/2,z")
  expect group.centred(each("A", "I")) fails :centred_otherwise
  faces = group.centred("F")
  expect faces.operations().size == 4
  expect faces.centred("C").operations() == faces.operations()
}

test "not closed is reported even if the group is centred otherwise too" {
  expect listed("x,y,z y,x,z x+1/2,y+1/2,z+1/2 y+1/2,x+1/2,z+1/2").centred("A") fails :not_closed
}

test "too many is reported even if the letter doesn't suit the group either" {
  expect generated(rock_salt).centred("R") fails :too_many

  // Closing these 192 would take more, but the result itself isn't too many.
  expect generated(cubic).centred("I").centred("C") fails :not_closed
}

fn centre(edit group: Group, letter: Str) { group = group.centred(letter) }

test "a refused letter leaves the record as it was" {
  before = generated(cubic).centred("I")
  var group = copy before
  expect centre(edit group, each("H", "F", "C")) fails _
  expect group.operations() == before.operations()
}

test "a second centring leaves the record as it was" {
  var group = listed("x,y,z x+1/2,y+1/2,z")
  expect centre(edit group, "I") fails :centred_otherwise
  expect group.operations() == parsed("x,y,z x+1/2,y+1/2,z")
}

test "centring's problems are worded for a user" {
  expect "{CentringProblem.unknown_letter}"
    == "the lattice letter must be one of P, A, B, C, I, R and F"
  expect "{CentringProblem.too_many}" == "the centred group would have more than 192 operations"
  expect "{CentringProblem.not_closed}"
    == "the lattice letter doesn't suit the group, so the result wouldn't be closed"
  expect "{CentringProblem.centred_otherwise}"
    == "the group is already centred otherwise than by the lattice letter"
}

// The rest of this file compares centring with the plain model.

fn expect_model_centring(group: Group, letter: Str) {
  expected = centred(models_of(group.operations()), letter) catch problem {
    expect group.centred(letter) fails found and found == problem
    return
  }

  once = group.centred(letter)
  expect models_of(once.operations()) == expected
  expect once.centred(letter).operations() == once.operations()
}

test "centring agrees with the model" (seed: Int, recipe: Recipe) {
  set_time_limit(120s)
  var rng = random.new(seed)
  group = draw_group(edit rng, recipe)
  for letter in "P A B C I R F".words() { expect_model_centring(group, letter) }
}

test "just the model's letters are known" (text: Text) {
  expect_model_centring(Group.from_generators([]), text)
}

test "just the model's letters are known, of all the ASCII characters" {
  expect_model_centring(Group.from_generators([]), "{Char(u8(each(0..128)))}")
}
