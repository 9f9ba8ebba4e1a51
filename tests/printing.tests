import seitz { identity, parse, reduce }
import ./conversions { operation_of }
import ./operation_model { Recipe }

test "the conventional form is printed as it was written" {
  text = each(
    "x,y,z",
    "x-y,-y,z+1/2",
    "-x+1/3,-y+2/3,z",
    "z,-x+y,-x",
    "2x+y,x+y,-120x+10y-z+23/24",
    "x-32767y,y,z",
  )
  expect parse(text).text() == text
}

test "other forms are printed in the conventional one" {
  expect "{parse("1/2 + Y - X, +y - 0.25, 2*x + 1z + 3")}" == "-x+y+1/2,y+3/4,2x+z"
}

test "fractions are in lowest terms" {
  fractions = "1/24 1/12 1/8 1/6 5/24 1/4 7/24 1/3 3/8 5/12 11/24 1/2 "
    + "13/24 7/12 5/8 2/3 17/24 3/4 19/24 5/6 7/8 11/12 23/24"
  for i, fraction in fractions.words().list() {
    expect reduce(identity().rotation(), [0, i + 1, 0]).text() == "x,y+{fraction},z"
  }
}

test "printing and then parsing gives the same operation" (recipe: Recipe) {
  operation = operation_of(recipe.model())
  expect parse(operation.text()) == operation
}

test "a serial number never turns a line into another operation" (recipe: Recipe, serial: u8) {
  operation = operation_of(recipe.model())
  line = operation.text()
  prefix = "{serial}{each(" ", "\t", "\n", "\r", " \t ")}"
  if line.starts_with("-") {
    expect parse(prefix + line) == operation
  } else {
    expect parse(prefix + line) fails :bad_syntax(at) and at == prefix.size
  }
}

// With so few bytes to choose from, a change often leaves text that still parses.
type Change { at: u8, pick: u8 }

test "damaged text is refused, or is an operation that prints and parses" (changes: List<Change>) {
  alphabet = "xyz+-*/., 0123489"
  var bytes = copy "x-y+1/2, 0.25 - y, 2*x+z+11/24".bytes
  for change in changes {
    bytes[Int(change.at) % bytes.size] = alphabet[Int(change.pick) % alphabet.size]
    operation = parse(bytes.utf8_lossy()) catch _ { continue }
    expect parse(operation.text()) == operation
  }
}
