#!/bin/sh
# Reads the widest and deepest files, both those that are accepted and those that are refused.
. "$(dirname "$0")/helpers.sh"

make_files everybody_twice most_holders unlike_fractions deepest deepest_with_pp
expect_exit 0 everybody_twice
test "$(grep -c '^    sum: 1/50000 + 1/50000 = 1/25000$' report)" = 50000
expect_exit 0 most_holders
test "$(grep -c '^Léa [a-j]*  *1/100000  *1/100000$' report)" = 100000
expect_exit 0 unlike_fractions
expect_exit 0 deepest
mv report without_pp
expect_exit 0 deepest_with_pp
cmp report without_pp

make_files many_alike_pairs all_alike deeply_ambiguous too_deep
expect_exit 1 many_alike_pairs
test "$(grep -c 'may be one person' errors)" = 50000
expect_exit 1 all_alike
test "$(grep -o ' (line ' errors | wc -l)" = 100000
expect_exit 1 deeply_ambiguous
grep -q ambiguous: errors
expect_exit 1 too_deep
grep -q 'nested too deeply' errors
