#!/bin/sh
# Publishes the package to an empty folder. `stet publish` passes even if it prints errors, so this
# reads what it prints. It takes two minutes, so the gate doesn't run it. Run it from the package's
# folder after changing a claim or a file in proofs/.
set -eu

work=$(mktemp -d)
trap 'rm -rf "$work"' EXIT
mkdir "$work/releases"

# Publishing writes package.proved into the package's folder, so it's done on a copy.
mkdir "$work/seitz"
cp -R ./*.stet ./*.tests proofs tests "$work/seitz"
cd "$work/seitz"

stet publish "$work/releases" 1.0.0 > "$work/printed" 2>&1 || { cat "$work/printed"; exit 1; }
if grep -iE 'error|will have to prove' "$work/printed"; then exit 1; fi
grep 'Programs that trust seitz will assume its claims' "$work/printed"
