#!/bin/sh
# Stretches each of a drag's ten lists to 100,000 entries, and then its items and rows together.
# That takes about a second, so the time limit only stops work that grows with the square of one.
set -eu
. bench/run.sh

run_benchmark bench/growth.stet
expect_lines 11 '^1 finished with many '
