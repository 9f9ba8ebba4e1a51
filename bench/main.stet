// Times each call, by rewriting a fixed table with the results for 1,000 operations or atoms.
import random
import seitz { Expansion, Group, Operation }
import extra/timing

const count = 1000

// These make the 192 operations of the space group Fd-3m.
fn sample_generators() -> List<Operation> {
  ["z,x,y", "y+3/4,x+1/4,-z+1/2", "-x,-y,-z", "x,y+1/2,z+1/2"].map(text => seitz.parse(text))
}

// Walks at random through that group.
fn sample_operations() -> [Operation; count] {
  generators = sample_generators()
  var rng = random.new(1), operations = [seitz.identity(); count]
  for i in 1..count {
    operations[i] = operations[i - 1].compose(generators[rng.below(generators.size)])
  }

  operations
}

fn main() {
  operations = sample_operations()
  texts = operations.map(operation => operation.text())
  shear = seitz.parse("x+100y,y,z")
  atoms = List.filled_by(count, i => [F64(i) / 1000.0, F64(i % 7) / 7.0, F64(i % 11) / 11.0])
  picks = timing.inputs([1, 50, 333, 999])

  generators = sample_generators()
  group = Group.from_generators(generators)
  primitive = Group.from_generators(["-y,x,z", "z,x,y", "-x,-y,-z"].map(text => seitz.parse(text)))

  var table = copy operations, images = copy atoms, atom = Expansion.new()
  report = timing.run((edit bench) => {
    bench.time("compose", picks, pick => {
      for i in 0..count { table[i] = operations[pick].compose(operations[i]) }
      table[pick]
    })

    bench.time("compose, large entries", picks, pick => {
      for i in 0..count { table[i] = shear.compose(operations[i]) }
      table[pick]
    })

    bench.time("inverse", picks, pick => {
      for i in 0..count { table[i] = operations[i].inverse() }
      table[pick]
    })

    bench.time("reduce", picks, pick => {
      for i in 0..count {
        table[i] = seitz.reduce(operations[i].rotation(), [pick, i, -i])
      }

      table[pick]
    })

    bench.time("translated", picks, pick => {
      for i in 0..count { table[i] = operations[i].translated([pick, i, -i]) }
      table[pick]
    })

    bench.time("apply", picks, pick => {
      operation = operations[pick]
      for i, point in atoms { images[i] = operation.apply(point) }
      images[pick]
    })

    bench.time("parse", picks, pick => {
      for i, text in texts { table[i] = seitz.parse(text) }
      table[pick]
    })

    bench.time("text", picks, _ => operations.sum(operation => operation.text().size))

    bench.time("position_of", picks, _ => operations.count(each => group.position_of(each) == 0))

    bench.time("expand", picks, _ => {
      var sites = 0
      for point in atoms {
        atom.expand(group, point, 0.001)
        sites += atom.sites().size
      }

      sites
    })

    bench.time("expand, special position", picks, pick => {
      for i in 0..count {
        atom.expand(group, [0.125, 0.125, 0.125 + F64(i + pick)], 0.001)
      }

      atom.sites().size
    })

    bench.time(
      "from_generators, once",
      picks,
      _ => Group.from_generators(generators).operations()[9],
    )
    bench.time("from_list, once", picks, _ => Group.from_list(group.operations()).operations()[9])
    bench.time(
      "from_short_list, once",
      picks,
      _ => Group.from_short_list(primitive.operations(), "F").operations()[99],
    )
    bench.time("centred, once", picks, _ => primitive.centred("F").operations()[99])
  })

  Console.print("Each row is {count} calls, so a microsecond here is a nanosecond for one call.")
  Console.print(report.text())
}
