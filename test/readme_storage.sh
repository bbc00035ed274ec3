#!/bin/sh
# Callers copy README.md's `store` and `load`, so this proves and tests the README's own.
. test/importer/common.sh

copy_examples
example=$(grep -l '^fn store(' "$examples"/*.stet) || fail 'README.md has no example with `store`'
[ -f "$example" ] || fail 'README.md has several examples with `store`'

new_project
cp "$example" src/main.stet
cat >> src/main.stet <<'STET'

// Whatever its keys, an order that was stored loads, and is exactly as it was.
pub fn stored_and_loaded(order: [Text]) -> List<Text> {
  claim succeeds and result == order

  load(store(order))
}
STET
capture stet prove || fail_with_output

cat > src/main.tests <<'STET'
test "a dragged column whose key has a space stays where it was put" {
  columns = [Column { id: "name" }, Column { id: "due date" }, Column { id: "size" }]
  view: List<Text> = ["name", "size", "due date"]
  before = arrange_in_zones(columns, column => column.id, column => column.zone, [])
  saved = load(store(reorder_in_zones(before, view)))
  after = arrange_in_zones(columns, column => column.id, column => column.zone, saved)
  expect after.items().map(column => column.id) == view
  expect after.order == view
}

test "keys come back with their separators, spaces, quotes and accents" {
  order: List<Text> = ["a,b", "", " padded ", "line\nbreak", "quote\" backslash\\", "größe"]
  expect load(store(order)) == order
}

test "an empty order isn't confused with one whose only key is empty" {
  expect load(store([])) == []
  expect load(store([""])) == [""]
}
STET
capture stet test || fail_with_output
