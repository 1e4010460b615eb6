#!/bin/sh
# Runs and proves the README's example in a project of its own. An importer doesn't get
# proofs/found, so this fails if a proof only passes with a saved search. It takes about a minute.
set -eu

package=$(cd "$(dirname "$0")/.." && pwd)
work=$(mktemp -d)
trap 'rm -rf "$work"' EXIT

stet new "$work/user" tool empty
cd "$work/user"
stet add "$package" plans/faces
rm -f src/main.tests
awk '/^```stet/ { inside = 1; next } /^```/ { inside = 0 } inside' "$package/README.md" >src/main.stet

stet run src/main.stet >"$work/printed"
printf 'left 2, right 1\nstub\nface 1 has area 15\n' | diff - "$work/printed"
stet prove
