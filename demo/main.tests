test "quartz has the operations that International Tables lists for P3(2)21" {
  group = generated_by(["-y,x-y,z+2/3", "y,x,-z"])
  expect Set.of(group.operations().map(operation => operation.text())) == Set.of(
    ["x,y,z", "-y,x-y,z+2/3", "-x+y,-x,z+1/3", "y,x,-z", "x-y,-y,-z+1/3", "-x,-x+y,-z+2/3"].map(
      text => Text(text)
    )
  )
}

test "a shear generates no space group" { expect generated_by(["x+y,y,z"]) fails :too_many }

test "the cell of quartz holds three of SiO2" {
  lines = report(generated_by(["-y,x-y,z+2/3", "y,x,-z"]))
  expect lines[1] == "0         x,y,z                   x,y,z"
  expect lines[8..14] == [
    "Si has multiplicity 3, and site symmetry x,y,z  x-y,-y,-z+1/3",
    "0         0.4697 0.0000 0.6667",
    "1         0.0000 0.4697 0.3334",
    "3         0.5303 0.5303 0.0000",
    "",
    "O has multiplicity 6, and site symmetry x,y,z",
  ]

  expect lines.size == 20
}
