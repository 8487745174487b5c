#!/bin/sh
# Stretches each of a drag's ten lists to 100,000 entries, and then its items and rows together.
# That takes about a second, so the time limit only stops work that grows with the square of one.
set -eu

folder=$(mktemp -d)
trap 'rm -rf "$folder"' EXIT

stet build bench/growth.stet -o "$folder/growth"
timeout 30 "$folder/growth" > "$folder/report" || { cat "$folder/report"; exit 1; }
cat "$folder/report"
test "$(grep -c '^1 finished with many ' "$folder/report")" -eq 11
