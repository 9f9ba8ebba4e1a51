// Generates the space group of quartz from two operations, and lists where they put its atoms. To
// try another group, give its generators as arguments.
import seitz { Expansion, Group }

// A thousandth of a cell edge allows for coordinates that are rounded to four places.
const tolerance = 0.001

const atoms: [(Str, [F64; 3]); 2] = [("Si", [0.4697, 0.0, 0.6667]), ("O", [0.4135, 0.2669, 0.7858])]

fn generated_by(texts: [Str]) -> Group {
  Group.from_generators(texts.map(text => seitz.parse(text)))
}

fn report(group: Group) -> List<Text> {
  var lines: List<Text> = ["position  {"operation".pad_end(24)}inverse"]
  for position, operation in group.operations() {
    lines.push("{position.text().pad_end(10)}{operation.text().pad_end(24)}{operation.inverse()}")
  }

  var atom = Expansion.new()
  for (name, point) in atoms {
    atom.expand(group, point, tolerance)
    symmetry = atom.site_symmetry().map(operation => operation.text()).join("  ")
    lines.push("")
    lines.push("{name} has multiplicity {atom.sites().size}, and site symmetry {symmetry}")
    for site in atom.sites() {
      coordinates = site.point.map(n => n.to_fixed(4)).join(" ")
      lines.push("{site.position.text().pad_end(10)}{coordinates}")
    }
  }

  lines
}

fn main() {
  arguments = Env.args().map(argument => argument.utf8_lossy())
  texts = if arguments.is_empty() { ["-y,x-y,z+2/3", "y,x,-z"] } else { arguments }
  for line in report(generated_by(texts.map(text => text[..]))) { Console.print(line) }
}
