# Helpers for the scripts that use the package as an importer would, from a new project. A script
# reads this file with `.`, from the package's folder.
set -eu

package=$PWD
scratch=$(mktemp -d)
trap 'rm -rf "$scratch"' EXIT

fail() {
  echo "$1" >&2
  exit 1
}

# Runs a command and returns its status. What it printed is left in the file $output.
output=$scratch/output
capture() {
  "$@" > "$output" 2>&1
}

fail_with_output() {
  fail "$(cat "$output")"
}

# Moves into a new project that has added the package, and leaves what adding it printed in $output.
new_project() {
  cd "$(mktemp -d "$scratch/project.XXXXXX")"
  capture stet new app tool empty || fail_with_output
  cd app
  capture stet add "$package" local/saved_order || fail_with_output
}

# Copies each of README.md's examples to a file in $examples, which is named for its line there.
examples=$scratch/examples
copy_examples() {
  mkdir "$examples"
  awk -v folder="$examples" '
    /^```/ { file = ($0 == "```stet") ? folder "/line_" NR ".stet" : ""; next }
    file { print > file }
  ' "$package/README.md"
  [ -n "$(ls "$examples")" ] || fail "README.md has no examples"
}
