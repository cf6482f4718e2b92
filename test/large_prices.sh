#!/bin/sh
# Divides a price among the holders of the widest and deepest files.
. "$(dirname "$0")/helpers.sh"

# Expects the report to list $1 amounts, which add up to $2 cents.
expect_paid() {
  sed -n '/^Holder  *Full ownership/,/^$/p' report | grep -o '[0-9]*\.[0-9][0-9]$' | tr -d . > cents
  test "$(awk '{ total += $1 } END { print NR, total }' cents)" = "$1 $2"
}

make_files most_holders_with_pp widest_split widest_split_ages most_splits deepest
expect_exit 0 most_holders_with_pp --price 1000
test "$(grep -c '^Léa [a-j]*  *1/100000  *0  *0  *1/100000  *0\.01$' report)" = 100000
expect_exit 0 widest_split --price 1234567.89 $(cat widest_split_ages)
expect_paid 100000 123456789
expect_exit 0 most_splits --price 1234567.89 --age Odile=74
expect_paid 100001 123456789
test "$(grep -c '^  split on line ' report)" = 100000
expect_exit 0 deepest --price 1000
expect_paid 2 100000
