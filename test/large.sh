#!/bin/sh
# Moves 100,000 items in a scene of 100,000 targets, matches 10,000 with 1,000 formats, reorders a
# list of 100,000 rows, and adds to a drag of 100,000 items. That takes a few seconds, so the time
# limit only stops a stage that has become quadratic.
set -eu

folder=$(mktemp -d)
trap 'rm -rf "$folder"' EXIT

stet build bench/main.stet -o "$folder/bench"
timeout 30 "$folder/bench" > "$folder/report"
cat "$folder/report"
grep -q '^confirm and remove 100000:' "$folder/report"
grep -q '^match 10,000 items with 1,000 formats, allowed(.*move, .*10000, .*10000):' "$folder/report"
grep -q '^reorder 99999:' "$folder/report"
grep -q '^ask for a place, before(.*file 0.*):' "$folder/report"
grep -q '^add an item, up to allowed(.*move, .*100100, .*100100):' "$folder/report"
