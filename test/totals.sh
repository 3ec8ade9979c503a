#!/bin/sh
# Runs bench/totals.stet as a user would build it. A script in Stet isn't optimized, which makes
# arithmetic on long numbers about six times slower.
set -eu
mkdir -p tmp
program=tmp/totals
trap 'rm -f "$program"' EXIT

stet build bench/totals.stet -o "$program"
"$program"
