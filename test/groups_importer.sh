#!/bin/sh
# Does for groups and sites what importer.sh does for operations. They're separate programs, so that
# one still shows that a program with no use for groups builds. This one also runs the largest
# inputs: a million generators or entries, and centring and 100,000 atoms in a group of 192.
set -eu
. test/common/importing.sh

cat > src/main.stet <<'END'
must be proved
must not panic
must terminate

import crystal/seitz { Expansion, Group, Operation }

fn remake(edit group: Group, generators: [Operation]) -> Bool {
  claim never allocates
  claim never frees

  group = Group.from_generators(generators)
  group.has_same_operations(Group.from_list(group.operations()))
    and group.position_of(seitz.identity()) == 0
}

// The sizes of the site symmetry and of the sites, for the last atom, which is at the origin.
fn expand_all(group: Group) -> (Int, Int) {
  claim if succeeds { result.0 * result.1 == group.operations().size }
  claim never allocates
  claim never frees

  var atom = Expansion.new()
  for i in 0..100_000 { atom.expand(group, [F64(i) / 7.0, F64(i) / 8.0, F64(i) / 999.0], 0.1) }
  atom.expand(group, [0.0, 0.0, 0.0], 0.001)
  (atom.site_symmetry().size, atom.sites().size)
}

fn centred_size(group: Group, letter: Str) -> Int {
  claim never allocates
  claim never frees

  group.centred(letter).operations().size
}

fn listed_size(list: [Operation], letter: Str) -> Int {
  claim never allocates
  claim never frees

  Group.from_short_list(list, letter).operations().size
}

fn describe(edit group: Group, text: Str) -> Text {
  var generators = List.filled(1_000_000, seitz.identity())
  for word in text.words() { generators.push(seitz.parse(word)) }
  is_same = remake(edit group, generators)
  "{is_same} {expand_all(group)}"
}

fn main() {
  var group = Group.from_generators([])
  for argument in Env.args() {
    answer = describe(edit group, argument.utf8_lossy()) catch problem { "{problem}" }
    Console.print("{answer}, and the record has {group.operations().size}")
  }

  for letter in ["F", "I", "F".repeat(1_000_000)] {
    answer = centred_size(group, letter).text() catch problem { "{problem}" }
    Console.print(answer)
  }

  for list in [copy group.operations(), List.filled(1_000_000, seitz.identity())] {
    answer = listed_size(list, "F").text() catch problem { "{problem}" }
    Console.print(answer)
  }
}
END

# A call that's added to the package has to be added above too.
release_calling $(sed -nE 's/^pub (inline )?fn (Group|Expansion)\.([a-z0-9_]+).*/\3/p' "$package"/*.stet)

rock_salt='-y,x,z z,x,y -x,-y,-z x,y+1/2,z+1/2'
out/main "$rock_salt" x+y,y,z x+32767y,y,z -x,-y,-z x+1/24,y,z "$rock_salt" > answers
diff - answers <<'END'
true (48, 4), and the record has 192
there are more than 192 operations, and the record has 192
a product's matrix or its inverse has an entry beyond ±32767, and the record has 192
true (2, 1), and the record has 2
the tolerance is too coarse for this atom, and would merge different sites, and the record has 24
true (48, 4), and the record has 192
192
the centred group would have more than 192 operations
the lattice letter must be one of P, A, B, C, I, R and F
192
there are more than 192 operations
END
