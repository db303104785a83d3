#!/bin/sh
# Runs each example in README.md as a new user would, in a project of their own.
set -eu

package=$PWD
project=$(mktemp -d)
trap 'rm -rf "$project"' EXIT
cd "$project"
stet new . tool empty
stet add "$package" local/unknownkeys

awk '
  /^```stet/ { file = "src/example" ++count ".tests"; next }
  /^```/ { file = "" }
  file { print > file }
  END { exit count == 0 }
' "$package/README.md"
stet test
