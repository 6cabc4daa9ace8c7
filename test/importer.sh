#!/bin/sh
# Proves and runs README.md's example as a project of its own. An importer's `stet prove` goes over
# this package's proofs again, without those saved in proofs/found, so none may need a long search.
set -eu

package=$PWD
project=$(mktemp -d)
trap 'rm -rf "$project"' EXIT
cd "$project"

stet new . tool empty
rm -f src/*.tests
sed -n '/^```stet$/,/^```$/p' "$package/README.md" | sed '/^```/d' > src/main.stet
stet add "$package" consortium/regenerating
stet prove
test "$(stet run src/main.stet)" = "Lots of copies keep stuff safe, but they needn't be whole copies."
