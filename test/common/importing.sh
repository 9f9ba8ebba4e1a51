# What the scripts in test/ share. Reading this file starts a new program in a temporary folder, and
# goes there. The script then writes src/main.stet, and calls release_calling.

package=$PWD
program=$(mktemp -d)
trap 'rm -rf "$program"' EXIT
cd "$program"
mkdir src
cp "$package/package.stet" .

# Adds the package to the program, and releases that as out/main. The arguments are the calls that
# the program has to make, so that one that's added to the package can't be left out.
release_calling() {
  [ $# -gt 0 ] || { echo "none of the package's calls were found"; exit 1; }
  for call in "$@"; do
    grep -q "\.$call(" src/main.stet || { echo "the program doesn't call $call"; exit 1; }
  done

  stet add "$package" crystal/seitz
  stet release
}
