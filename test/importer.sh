#!/bin/sh
# Proves and runs README.md's examples in a project of their own. An importer's `stet prove` goes
# over this package's proofs again, without those saved in proofs/found, so none may need a long
# search.
set -eu

package=$PWD
project=$(mktemp -d)
trap 'rm -rf "$project"' EXIT
cd "$project"

stet new . tool empty
rm -f src/*.tests
stet add "$package" consortium/regenerating

readme_example() {
  awk -v wanted="$1" '/^```/ { inside = /stet/ && ++seen == wanted; next } inside' \
    "$package/README.md"
}

# Reads a program from standard input, and takes what it has to print.
try_example() {
  cat > src/main.stet
  stet prove
  test "$(stet run src/main.stet)" = "$1"
}

collection="Lots of copies keep stuff safe, but they needn't be whole copies."
readme_example 1 | try_example "$collection"

# The second example goes at the end of the first one's main.
{ readme_example 1 | sed '$d'; echo; readme_example 2; echo '}'; } | try_example "$collection
keep stuff safe"

sed 's|^import regenerating|import consortium/regenerating|' "$package/demo/mend.stet" |
  try_example "Library 4 is mended, after downloading 12 bytes."
