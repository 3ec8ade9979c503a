#!/bin/sh
# Checks that each example in README.md, copied unchanged into a separate project, prints just
# what's shown below it.
set -eu
. test/support/project.sh

mkdir -p tmp/examples
awk '
  /^```stet$/ { count++; file = "tmp/examples/" count ".program"; next }
  /^```text$/ { file = "tmp/examples/" count ".shown"; next }
  /^```$/ { file = ""; next }
  file { print > file }
' "$package/README.md"

for program in tmp/examples/*.program; do
  cp "$program" src/main.stet
  expect_output < "${program%.program}.shown"
done
