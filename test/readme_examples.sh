#!/bin/sh
# Runs every example in README.md. The comment after each print is the line that it should print.
. test/importer/common.sh

copy_examples
for example in "$examples"/*.stet; do
  echo "README.md's example at $(basename "$example" .stet)"
  new_project
  cp "$example" src/main.stet
  sed -n 's|^ *Console\.print(.*)  // ||p' src/main.stet > ../expected
  [ -s ../expected ] || fail "the example doesn't say what it prints"
  stet run > ../printed
  diff -u ../expected ../printed
done
