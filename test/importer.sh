#!/bin/sh
# Follows README.md in a new project: adds the package, and runs the example.
set -eu

package=$PWD
scratch=$(mktemp -d)
trap 'rm -rf "$scratch"' EXIT
cd "$scratch"
stet new app tool empty
cd app

fail() {
  echo "$1" >&2
  exit 1
}

# README.md says that the package never panics, so adding it mustn't warn that it could.
stet add "$package" local/saved_order > ../added 2>&1 || fail "$(cat ../added)"
if grep -i -E 'unproved|not proved|panic' ../added; then fail "adding the package gave a warning"; fi

# The comment after each print in the example is the line that it should print.
sed -n '/^```stet$/,/^```$/p' "$package/README.md" | sed '/^```/d' > src/main.stet
sed -n 's|^ *Console\.print(.*)  // ||p' src/main.stet > ../expected
[ -s ../expected ] || fail "README.md has no example that says what it prints"
stet run > ../printed
diff -u ../expected ../printed
