#!/bin/sh
# README.md says that the package never panics, so adding it mustn't warn that it could.
. test/importer/common.sh

new_project
if grep -i -E 'unproved|not proved|panic' "$output"; then fail "adding the package gave a warning"; fi
