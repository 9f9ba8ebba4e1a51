// Real space groups and crystals, whose answers are known from the tables.
import ./samples { generated }

test "known space groups have the right order, and are closed" {
  (generators, order) = each(
    ("-x,y+1/2,-z+1/2 -x,-y,-z", 4),                                               // P2(1)/c
    ("x-y,x,z+1/6 y,x,-z+1/3", 12),                                                // P6(1)22
    ("-y,x-y,z y,x,-z+1/2 -x,-y,-z x+2/3,y+1/3,z+1/3", 36),                        // R-3c
    ("-x+1/2,-y,z+1/2 z,x,y y+3/4,x+1/4,-z+1/4 -x,-y,-z x+1/2,y+1/2,z+1/2", 96),   // Ia-3d
    ("-x+3/4,-y+1/4,z+1/2 z,x,y y+3/4,x+1/4,-z+1/2 -x,-y,-z x,y+1/2,z+1/2", 192),  // Fd-3m
  )

  group = generated(generators)
  members = Set.of(group.operations())
  expect members.size == order
  for a in members {
    expect members.has(a.inverse())
    for b in members { expect members.has(a.compose(b)) }
  }
}
