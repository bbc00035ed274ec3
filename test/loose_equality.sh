#!/bin/sh
# The claims rely on equal keys being identical, so a looser equality has to be refused.
. test/importer/common.sh

new_project
cat > src/main.stet <<'STET'
import local/saved_order { arrange, reorder_view }

type Name { text: Text }

Name is Equal {
  fn equals(self, other: Self) -> Bool { @text.lower_ascii() == other.text.lower_ascii() }
}

fn main() {
  names = [Name { text: "Size" }]
  _ = arrange(names, name => name, names)
  _ = reorder_view(names, names)
}
STET
if capture stet check; then fail "a key with its own equality was accepted"; fi
for call in arrange reorder_view; do
  grep -q "unmet-trait: .$call. needs a key" "$output" || fail_with_output
done
