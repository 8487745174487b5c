#!/bin/sh
# Moves 100,000 items in a scene of 100,000 targets, matches 10,000 with 1,000 formats, reorders a
# list of 100,000 rows, and adds to a drag of 100,000 items. That takes a few seconds, so the time
# limit only stops a stage that has become quadratic.
set -eu
. bench/run.sh

run_benchmark bench/main.stet
expect_lines 1 '^confirm and remove 100000:'
expect_lines 1 '^match 10,000 items with 1,000 formats, allowed(.*move, .*10000, .*10000):'
expect_lines 1 '^reorder 99999:'
expect_lines 1 '^ask for a place, before(.*file 0.*):'
expect_lines 1 '^add an item, up to allowed(.*move, .*100100, .*100100):'
