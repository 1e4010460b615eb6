#!/bin/sh
# Runs and proves the README's examples in a project of its own. An importer doesn't get
# proofs/found, so this fails if a proof only passes with a saved search. It takes about a minute.
set -eu

package=$(cd "$(dirname "$0")/.." && pwd)
work=$(mktemp -d)
trap 'rm -rf "$work"' EXIT

stet new "$work/user" tool empty
cd "$work/user"
stet add "$package" plans/faces
rm -f src/main.tests

# Runs the README's example with the given number, and compares what it prints.
try_example() {
  awk -v wanted="$1" '/^```stet/ { inside = ++seen == wanted; next } /^```/ { inside = 0 } inside' \
    "$package/README.md" >src/main.stet
  stet run src/main.stet >"$work/printed"
  printf "$2" | diff - "$work/printed"
  stet prove
}

try_example 1 'left 2, right 1\nstub\nface 1 has area 15\n'
try_example 2 'bent: road\nroad#1, road#2\n2 lots\n1 lot\n'
try_example 3 '3 faces\nerased south 3#1\n2 faces\n'
