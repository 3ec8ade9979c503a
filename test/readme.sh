#!/bin/sh
# Checks that each example in README.md prints just what's shown below it.
set -eu
folder=tmp/readme
mkdir -p "$folder"
trap 'rm -rf "$folder"' EXIT

# Inside the package, it's imported by its bare name.
awk -v folder="$folder" '
  /^```stet$/ { count++; file = folder "/example" count ".stet"; next }
  /^```text$/ { file = folder "/example" count ".txt"; next }
  /^```$/ { file = ""; next }
  file { sub("import local/", "import "); print > file }
' README.md

for program in "$folder"/*.stet; do
  stet run "$program" > "$folder/printed"
  diff "${program%.stet}.txt" "$folder/printed"
done
