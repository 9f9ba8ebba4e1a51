#!/bin/sh
# Releases a program that has added the package, and that demands all that README.md says of how a
# call runs. An importer proves that again, and may assume less than the package does, so no proof
# in this folder can stand in for this.
set -eu
. test/common/importing.sh

cat > src/main.stet <<'END'
must be proved
must not panic
must terminate

import crystal/seitz { Operation }

fn rework(edit record: Operation, shift: Int) -> [F64; 3] {
  claim never allocates
  claim never frees

  same = seitz.reduce(record.rotation(), record.translation())
  record = same.compose(record).inverse().translated([shift, 0, 0])
  record.apply([0.5, 0.25, 0.0])
}

fn describe(text: Str) -> Text {
  var record = seitz.parse(text)
  image = rework(edit record, text.size)
  "{record.text()} {image} {Set.of([record, seitz.identity()]).size}"
}

fn main() {
  for argument in Env.args() {
    Console.print(describe(argument.utf8_lossy()) catch problem { "{problem}" })
  }
}
END

# A call that's added to the package has to be added above too.
release_calling $(sed -nE 's/^pub (inline |simd )?fn (Operation\.)?([a-z0-9_]+).*/\3/p' "$package/seitz.stet")

out/main -y,x-y,z+1/4 x+100y,y,z x+1/5,y,z > answers
diff - answers <<'END'
-y+1/2,x-y,z+1/2 [0.25, 0.25, 0.5] 2
x-200y+5/12,y,z [-49.083333333333336, 0.25, 0] 2
the number at byte 2 isn't a multiple of 1/24
END
