// Generates the space group of quartz from two operations, and lists where they put an oxygen atom.
// To try another group, give its generators as arguments.
import seitz { Operation }

// No space group has more operations than this in its conventional cell.
const max_order = 192

type Group { members: [Operation; max_order], order: Size } where order <= max_order

data TooManyOperations {}

TooManyOperations is Shown {
  fn text(self) -> Text { "those generate more than {max_order} operations" }
}

// Overwrites the group's records with every product of the generators.
fn Group.generate(edit self, generators: [Operation]) {
  claim never allocates

  @members[0] = seitz.identity()
  @order = 1
  var done = 0
  while done < @order {
    decreases max_order - done

    for generator in generators {
      product = generator.compose(@members[done])
      if @members[..@order].has(product) { continue }
      if @order == max_order { fail TooManyOperations {} }
      @members[@order] = product
      @order += 1
    }

    done += 1
  }
}

fn print_group(texts: [Text]) {
  var group = Group { members: [seitz.identity(); max_order], order: 0 }
  group.generate(texts.map(text => seitz.parse(text)))

  Console.print("{"operation".pad_end(24)}{"inverse".pad_end(24)}image of (0.4135, 0.2669, 0.1191)")
  for operation in group.members[..group.order] {
    image = operation.apply([0.4135, 0.2669, 0.1191]).map(n => (n - n.floor()).to_fixed(4))
    Console.print(
      "{operation.text().pad_end(24)}{operation.inverse().text().pad_end(24)}{image.join(" ")}"
    )
  }
}

fn main() {
  arguments = Env.args().map(argument => argument.utf8_lossy())
  print_group(if arguments.is_empty() { ["-y,x-y,z+2/3", "y,x,-z"] } else { arguments })
}
