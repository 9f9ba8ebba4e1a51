test "quartz has the operations that International Tables lists for P3(2)21" {
  group = generated_by(["-y,x-y,z+2/3", "y,x,-z"])
  expect Set.of(group.operations().map(operation => operation.text())) == Set.of(
    ["x,y,z", "-y,x-y,z+2/3", "-x+y,-x,z+1/3", "y,x,-z", "x-y,-y,-z+1/3", "-x,-x+y,-z+2/3"].map(
      text => Text(text)
    )
  )
}

test "known space groups have the right order, and are closed" {
  (generators, order) = each(
    ("-x,y+1/2,-z+1/2 -x,-y,-z", 4),                                               // P2(1)/c
    ("x-y,x,z+1/6 y,x,-z+1/3", 12),                                                // P6(1)22
    ("-y,x-y,z y,x,-z+1/2 -x,-y,-z x+2/3,y+1/3,z+1/3", 36),                        // R-3c
    ("-x+1/2,-y,z+1/2 z,x,y y+3/4,x+1/4,-z+1/4 -x,-y,-z x+1/2,y+1/2,z+1/2", 96),   // Ia-3d
    ("-x+3/4,-y+1/4,z+1/2 z,x,y y+3/4,x+1/4,-z+1/2 -x,-y,-z x,y+1/2,z+1/2", 192),  // Fd-3m
  )

  group = generated_by(generators.words().list())
  members = Set.of(group.operations())
  expect members.size == order
  for a in members {
    expect members.has(a.inverse())
    for b in members { expect members.has(a.compose(b)) }
  }
}

test "a shear generates no space group" { expect generated_by(["x+y,y,z"]) fails :too_many }

test "the cell of quartz holds three of SiO2" {
  lines = report(generated_by(["-y,x-y,z+2/3", "y,x,-z"]))
  expect lines[1] == "0         x,y,z                   x,y,z"
  expect lines[8..14] == [
    "Si has multiplicity 3, and site symmetry x,y,z  x-y,-y,-z+1/3",
    "0         0.4697 0.0000 0.6667",
    "1         0.0000 0.4697 0.3334",
    "3         0.5303 0.5303 0.0000",
    "",
    "O has multiplicity 6, and site symmetry x,y,z",
  ]

  expect lines.size == 20
}
