#!/bin/sh
# Limits the time for files whose running totals have thousands of digits.
. "$(dirname "$0")/helpers.sh"

# Runs the program on the remaining arguments, and stops any of its processes that takes more than
# $1 seconds of processor time.
run_within() (
  ulimit -t "$1"
  shift
  exec "$PROGRAM" "$@"
)

# This report has 909 MB, so only its checksum and size are kept. They were taken at commit 95a7d1e,
# when the program still added fractions the slow, plain way, and the report ends by saying that both
# comparisons agree. If its layout is meant to change, see that it still ends so, and get them again:
#
#     python3 test/make_files.py most_unlike_branches
#     out/shares most_unlike_branches | tail -n 3
#     out/shares most_unlike_branches | cksum
make_files most_unlike_branches
test "$(run_within 60 most_unlike_branches | cksum)" = "4028928467 909128647"

# The same fractions are given out in each way that leads to a sum: of a group, of a person's
# branches, of all the holders, of a person's values, and of a split's usufructs. A run takes a
# second or two.
make_files sum_of_branches sum_of_holders sum_of_splits sum_of_usufructs sum_of_usufructs_ages
run_within 10 sum_of_branches --price 1000 > report
grep -qx 'Odile  *1  *0  *0  *1  *1000\.00' report
run_within 10 sum_of_holders --price 1000 > report
test "$(grep -c '^  total: .* = 1$' report)" = 2
run_within 10 sum_of_splits --price 1000 --age Odile=74 > report
grep -qx 'Marc  *0  *0  *1  *7/10  *700\.00' report
run_within 10 sum_of_usufructs --price 1000 $(cat sum_of_usufructs_ages) > report
grep -qx 'Marc  *0  *0  *1  *7/10  *700\.00' report
