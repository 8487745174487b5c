#!/bin/sh
# Places and confirms 100,000 items on a list, in four orders. The program checks the order of the
# rows, and that the package's calls take under 5 seconds each time.
set -eu
. bench/run.sh

run_benchmark bench/arrivals.stet
expect_lines 4 '^100000 landed in order, '
