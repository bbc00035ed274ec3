#!/bin/sh
# Follows README.md in a new project: adds the package, runs the examples, stores orders as they
# show, and tries keys that aren't allowed.
set -eu

package=$PWD
scratch=$(mktemp -d)
trap 'rm -rf "$scratch"' EXIT
cd "$scratch"
stet new app tool empty
cd app

fail() {
  echo "$1" >&2
  exit 1
}

# README.md says that the package never panics, so adding it mustn't warn that it could.
stet add "$package" local/saved_order > ../added 2>&1 || fail "$(cat ../added)"
if grep -i -E 'unproved|not proved|panic' ../added; then fail "adding the package gave a warning"; fi

copy_example() {
  awk -v wanted="$1" '
    /^```/ { is_inside = ($0 == "```stet" && ++seen == wanted); next }
    is_inside
  ' "$package/README.md" > src/main.stet
}

# The comment after each print in an example is the line that it should print.
for example in 1 2 3; do
  copy_example "$example"
  sed -n 's|^ *Console\.print(.*)  // ||p' src/main.stet > ../expected
  [ -s ../expected ] || fail "README.md has no example $example that says what it prints"
  stet run > ../printed
  diff -u ../expected ../printed
done

# Callers copy the table example's `store` and `load`, so these checks call the README's own.
copy_example 2
cat >> src/main.stet <<'STET'

// Whatever its keys, an order that was stored loads, and is exactly as it was.
pub fn stored_and_loaded(order: [Text]) -> List<Text> {
  claim succeeds and result == order

  load(store(order))
}
STET
stet prove > ../proved 2>&1 || fail "$(cat ../proved)"

cat > src/main.tests <<'STET'
test "a dragged column whose key has a space stays where it was put" {
  columns = [Column { id: "name" }, Column { id: "due date" }, Column { id: "size" }]
  view: List<Text> = ["name", "size", "due date"]
  before = arrange_in_zones(columns, column => column.id, column => column.zone, [])
  saved = load(store(reorder_in_zones(before, view)))
  after = arrange_in_zones(columns, column => column.id, column => column.zone, saved)
  expect after.items().map(column => column.id) == view
  expect after.order == view
}

test "keys come back with their separators, spaces, quotes and accents" {
  order: List<Text> = ["a,b", "", " padded ", "line\nbreak", "quote\" backslash\\", "größe"]
  expect load(store(order)) == order
}

test "an empty order isn't confused with one whose only key is empty" {
  expect load(store([])) == []
  expect load(store([""])) == [""]
}
STET
stet test > ../tested 2>&1 || fail "$(cat ../tested)"
rm src/main.tests

# The claims rely on equal keys being identical, so a looser equality has to be refused.
cat > src/main.stet <<'STET'
import local/saved_order { arrange, reorder_view }

type Name { text: Text }

Name is Equal {
  fn equals(self, other: Self) -> Bool { @text.lower_ascii() == other.text.lower_ascii() }
}

fn main() {
  names = [Name { text: "Size" }]
  _ = arrange(names, name => name, names)
  _ = reorder_view(names, names)
}
STET
if stet check > ../checked 2>&1; then fail "a key with its own equality was accepted"; fi
for call in arrange reorder_view; do
  grep -q "unmet-trait: .$call. needs a key" ../checked || fail "$(cat ../checked)"
done

# Hashing a recursive key can run out of stack, and only the caller's `must not panic` catches that.
release_with_key() {
  cat > src/main.stet <<STET
import local/saved_order { arrange, arrange_in_zones, reorder_in_zones, reorder_view }

must not panic

type Trail = $1

fn main() {
  trails: List<Trail> = [$2]
  _ = reorder_view(arrange(trails, trail => trail, trails).order, trails)
  _ = reorder_in_zones(arrange_in_zones(trails, trail => trail, _ => :free, trails), trails)
}
STET
  stet release > ../released 2>&1
}

release_with_key 'List<Int>' '[1]' || fail "$(cat ../released)"
if release_with_key 'root | child(Trail, Int)' ':child(:root, 1)'; then
  fail "a program that must not panic was released with a recursive key"
fi
grep -q 'unproved: .*value of a recursive type' ../released || fail "$(cat ../released)"
