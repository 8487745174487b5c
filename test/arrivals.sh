#!/bin/sh
# Places and confirms 100,000 items on a list, in four orders. The program checks the order of the
# rows, and that the package's calls take under 5 seconds each time.
set -eu

folder=$(mktemp -d)
trap 'rm -rf "$folder"' EXIT

stet build bench/arrivals.stet -o "$folder/arrivals"
timeout 30 "$folder/arrivals" > "$folder/report" || { cat "$folder/report"; exit 1; }
cat "$folder/report"
test "$(grep -c '^100000 landed in order, ' "$folder/report")" -eq 4
