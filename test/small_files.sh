#!/bin/sh
# Reads and rewrites the example, and refuses a small file.
. "$(dirname "$0")/helpers.sh"

expect_exit 0 "$project/examples/varenne.txt" --rewrite rewritten
grep -qx 'Marc Varenne   1/10      7/30' report
head -n 6 report > first
expect_exit 0 rewritten
head -n 6 report | cmp - first
expect_exit 2 rewritten --rewrite first

echo 'reste A; reste B' > ambiguous
expect_exit 1 ambiguous
grep -q ambiguous: errors
test ! -s report
