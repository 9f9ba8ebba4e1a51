#!/bin/sh
# Releases a program that has added the package. An importer proves again whatever it relies on,
# and may assume less than the package does, so no proof in this folder can stand in for this.
set -eu

package=$PWD
program=$(mktemp -d)
trap 'rm -rf "$program"' EXIT
cd "$program"
mkdir src
cp "$package/package.stet" .

cat > src/main.stet <<'END'
must not panic

import crystal/seitz

fn main() {
  for argument in Env.args() {
    Console.print("{seitz.parse(argument.utf8_lossy()).inverse()}")
  }
}
END

stet add "$package" crystal/seitz
stet release
test "$(out/main -y,x-y,z+2/3)" = "-x+y,-x,z+1/3"
