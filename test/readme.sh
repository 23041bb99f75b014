#!/bin/sh
# Runs each example in README.md from a fresh project, and checks that it prints what its comments
# say.
set -eu

package=$PWD
scratch=$(mktemp -d)
trap 'rm -rf "$scratch"' EXIT

awk -v folder="$scratch" '
  /^```stet/ { file = folder "/example" ++count; next }
  /^```/ { file = "" }
  file { print > file }
' README.md

stet new "$scratch/user" tool empty >/dev/null
cd "$scratch/user"
stet add "$package" my/ancestors >/dev/null
for example in "$scratch"/example*; do
  cp "$example" src/main.stet
  sed -n 's|.*// Prints: ||p' "$example" >"$scratch/expected"
  stet run src/main.stet >"$scratch/printed"
  diff "$scratch/expected" "$scratch/printed"
  echo "ran ${example##*/}"
done
