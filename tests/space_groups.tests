// Real space groups and crystals, whose answers are known from the tables.
import seitz { Operation, parse }
import ./atoms { expanded, expect_sites, positions }
import ./samples { generated, listed, parsed, with_letter }

test "known space groups have the right order, and are closed" {
  (generators, order) = each(
    ("-x,y+1/2,-z+1/2 -x,-y,-z", 4),                                               // P2(1)/c
    ("x-y,x,z+1/6 y,x,-z+1/3", 12),                                                // P6(1)22
    ("-y,x-y,z y,x,-z+1/2 -x,-y,-z x+2/3,y+1/3,z+1/3", 36),                        // R-3c
    ("-x+1/2,-y,z+1/2 z,x,y y+3/4,x+1/4,-z+1/4 -x,-y,-z x+1/2,y+1/2,z+1/2", 96),   // Ia-3d
    ("-x+3/4,-y+1/4,z+1/2 z,x,y y+3/4,x+1/4,-z+1/2 -x,-y,-z x,y+1/2,z+1/2", 192),  // Fd-3m
  )

  group = generated(generators)
  members = Set.of(group.operations())
  expect members.size == order
  for a in members {
    expect members.has(a.inverse())
    for b in members { expect members.has(a.compose(b)) }
  }
}

test "scheelite, from its short list and I" {
  short_list = "x,y,z -x+1/2,-y,z+1/2 -y+3/4,x+1/4,z+1/4 y+3/4,-x+3/4,z+3/4 "
    + "-x,-y,-z x+1/2,y,-z+1/2 y+1/4,-x+3/4,-z+3/4 -y+1/4,x+1/4,-z+1/4"
  expect listed(short_list) fails :not_closed(2, 4)

  group = with_letter(short_list, "I")
  expect group.operations().size == 16
  expect group.operations()[9] == parse("-x,-y+1/2,z")

  tungsten = expanded(group, [0.0, 0.25, 0.125], 0.0002)
  expect tungsten.site_symmetry() == [0, 7, 9, 14].map(position => group.operations()[position])
  expect_sites(tungsten, [
    (0, [0.0, 0.25, 0.125]),
    (1, [0.5, 0.75, 0.625]),
    (2, [0.5, 0.25, 0.375]),
    (3, [0.0, 0.75, 0.875]),
  ])

  expect expanded(group, [0.1497, 0.0093, 0.2097], 0.0002).sites().size == 16
}

test "corundum, from its short list and R" {
  short_list = "x,y,z -y,x-y,z -x+y,-x,z y,x,-z+1/2 x-y,-y,-z+1/2 -x,-x+y,-z+1/2 "
    + "-x,-y,-z y,-x+y,-z x-y,x,-z -y,-x,z+1/2 -x+y,y,z+1/2 x,x-y,z+1/2"
  group = with_letter(short_list, "R")
  expect group.operations().size == 36
  expect group.operations()[15] == parse("y+2/3,x+1/3,-z+5/6")

  aluminium = expanded(group, [0.0, 0.0, 0.3522], 0.0002)
  expect positions(aluminium) == [0, 3, 6, 9, 12, 15, 18, 21, 24, 27, 30, 33]

  oxygen = expanded(group, [0.3064, 0.0, 0.25], 0.0002)
  expect oxygen.sites().size == 18
  expect oxygen.site_symmetry() == parsed("x,y,z x-y,-y,-z+1/2")
}

// Undoes the change of setting, then does the operation, and then does the change.
fn in_setting(operation: Str, change: Operation) -> Text {
  change.compose(parse(operation)).compose(change.inverse()).text()
}

test "a change of setting gives other operations, and so another group" {
  new_origin = parse("x+1/8,y+1/8,z+1/8")
  expect in_setting("-x,-y,-z", new_origin) == "-x+1/4,-y+1/4,-z+1/4"
  expect in_setting("-y,x,z+1/4", new_origin) == "-y+1/4,x,z+1/4"
  expect in_setting("-x,y+1/2,-z+1/2", parse("x+z,y,z")) == "-x+1/2,y+1/2,-z+1/2"

  before = generated("-x,y+1/2,-z+1/2 -x,-y,-z")
  after = generated("-x+1/2,y+1/2,-z+1/2 -x,-y,-z")
  expect before.operations().size == 4 and after.operations().size == 4
  expect not before.has_same_operations(after)
}
