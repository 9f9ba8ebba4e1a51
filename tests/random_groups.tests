// Draws groups to compare with the plain model: cubic and hexagonal ones, in any order, and in
// skewed settings with large entries.
import random { Rng }
import seitz { Group, Operation }
import ./conversions { operation_of }
import ./operation_model { Recipe }
import ./samples { parsed }

const families = [
  "-y,x,z z,x,y -x,-y,-z y,x,z -x,-y,z x,y+1/2,z+1/2",
  "y+3/4,x+1/4,-z+1/2 z,x,y -x,-y,-z -x+3/4,-y+1/4,z+1/2 x,y+1/2,z+1/2",
  "x-y,x,z -y,x-y,z y,x,-z -x,-y,-z x,y,z+1/2 x,y,z+1/3 x+2/3,y+1/3,z+1/3",
  "x+1/24,y,z x,y+1/8,z -x,y,z -x,-y,z x,y,z",
]

// Some generators of one family, in the recipe's setting if they fit there.
pub fn draw_generators(edit rng: Rng, recipe: Recipe) -> List<Operation> {
  family = parsed(families[rng.below(families.size)])
  setting = operation_of(recipe.model())
  List.filled_by(rng.below(7), _ => {
    generator = family[rng.below(family.size)]
    setting.compose(generator).compose(setting.inverse()) catch :too_large { generator }
  })
}

// A group whose identity may be anywhere.
pub fn draw_group(edit rng: Rng, recipe: Recipe) -> Group {
  loop {
    group = Group.from_generators(draw_generators(edit rng, recipe)) catch _ { continue }
    var operations = copy group.operations()
    rng.shuffle(edit operations)
    return Group.from_list(operations)
  }
}

// Up to twice, removes an operation, repeats one or shifts one.
pub fn damage(edit list: List<Operation>, edit rng: Rng) {
  for _ in 0..rng.below(3) {
    if list.is_empty() { break }
    at = rng.below(list.size)
    match rng.below(3) {
      0 => _ = list.remove(at)
      1 => list.insert(rng.below(list.size + 1), list[at])
      else => list[at] = list[at].translated([0, 0, 12])
    }
  }
}
