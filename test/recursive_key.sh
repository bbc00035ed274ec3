#!/bin/sh
# Hashing a recursive key can run out of stack, and only the caller's `must not panic` catches that.
. test/importer/common.sh

# Releases a program whose key has the type $1, and the value $2.
release_with_key() {
  cat > src/main.stet <<STET
import local/saved_order { arrange, arrange_in_zones, reorder_in_zones, reorder_view }

must not panic

type Trail = $1

fn main() {
  trails: List<Trail> = [$2]
  _ = reorder_view(arrange(trails, trail => trail, trails).order, trails)
  _ = reorder_in_zones(arrange_in_zones(trails, trail => trail, _ => :free, trails), trails)
}
STET
  capture stet release
}

new_project
release_with_key 'List<Int>' '[1]' || fail_with_output

new_project
if release_with_key 'root | child(Trail, Int)' ':child(:root, 1)'; then
  fail "a program that must not panic was released with a recursive key"
fi
grep -q 'unproved: .*value of a recursive type' "$output" || fail_with_output
