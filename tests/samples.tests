// The groups that several test files use, and short ways to make them from text.
import seitz { Group, Operation }

// These are generators. Rock salt's group is the cubic one with F centring.
pub const cubic = "-y,x,z z,x,y -x,-y,-z"
pub const rock_salt = "-y,x,z z,x,y -x,-y,-z x,y+1/2,z+1/2"

// All of P2(1)/c, in an order that doesn't begin with the identity.
pub const p21_c = "-x,-y,-z x,y,z -x,y+1/2,-z+1/2 x,-y+1/2,z+1/2"

// Parses operations that have spaces between them.
pub fn parsed(texts: Str) -> List<Operation> { texts.words().map(text => seitz.parse(text)) }

pub fn listed(texts: Str) -> Group { Group.from_list(parsed(texts)) }

pub fn generated(texts: Str) -> Group { Group.from_generators(parsed(texts)) }

pub fn with_letter(texts: Str, letter: Str) -> Group {
  Group.from_short_list(parsed(texts), letter)
}
