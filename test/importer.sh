#!/bin/sh
# Proves and runs README.md's examples in a project of their own. An importer's `stet prove` goes
# over this package's proofs again, without those saved in proofs/found, so none may need a long
# search.
set -eu

package=$PWD
project=$(mktemp -d)
trap 'rm -rf "$project"' EXIT
cd "$project"

stet new . tool empty
rm -f src/*.tests
stet add "$package" consortium/regenerating

# Takes an example's number, and what it has to print.
try_example() {
  awk -v wanted="$1" '/^```/ { inside = /stet/ && ++seen == wanted; next } inside' \
    "$package/README.md" > src/main.stet
  stet prove
  test "$(stet run src/main.stet)" = "$2"
}

try_example 1 "Lots of copies keep stuff safe, but they needn't be whole copies."
try_example 2 "Mended 12 bytes at offset 24."
try_example 3 "keep stuff safe"
