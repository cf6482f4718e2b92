#!/bin/sh
# Runs the built program, $PROGRAM, with the real Python code.
set -eu
project=$(dirname "$0")/..

# Runs the program on the remaining arguments, and expects the exit code in $1.
expect_exit() {
  expected=$1
  shift
  code=0
  "$PROGRAM" "$@" > report 2> errors || code=$?
  test "$code" = "$expected"
}

expect_exit 0 "$project/examples/varenne.txt" --rewrite rewritten
grep -qx 'Marc Varenne   1/10      7/30' report
head -n 6 report > first
expect_exit 0 rewritten
head -n 6 report | cmp - first
expect_exit 2 rewritten --rewrite first

echo 'reste A; reste B' > ambiguous
expect_exit 1 ambiguous
grep -q ambiguous: errors
test ! -s report

python3 - <<'END'
names = ["".join(chr(ord("a") + int(digit)) for digit in str(n)) for n in range(100_000)]
files = {
    "wide": ";\n".join(names[:25_000] * 2),
    "most": ";\n".join(f"à Léa {name}" for name in names),
    "one_split": f"{{US ({';'.join(names[:5_000])}); NP ({';'.join(reversed(names[5_000:]))})}}",
    "ages": " ".join(f"--age={name}={n % 131}" for n, name in enumerate(names[:5_000])),
    "many_splits": ";\n".join(f"{{US Odile; NP {name}}}" for name in names),
    "many_sets": ";\n".join(f"Léa {name}; LEA {name}" for name in names[:50_000]),
    "one_set": ";\n".join("".join(f"x{'.' * int(digit)}" for digit in f"{n:05}") for n in range(100_000)),
    "unlike": "".join(f"1/{10**6 + n} {names[n]};\n" for n in range(500)) + "reste Z",
    "deepest": "A; (" * 999 + "A; B" + ")" * 999,
    "deeply_ambiguous": "{US A; NP " + "(A; " * 997 + "(reste A; reste B)" + ")" * 997 + "}",
    "too_deep": "(" * 1000 + "A" + ")" * 1000,
}
for name, text in files.items():
    with open(name, "w") as file:
        file.write(text)
END

expect_exit 0 wide
test "$(grep -c '^    sum: 1/50000 + 1/50000 = 1/25000$' report)" = 50000
expect_exit 0 most
test "$(grep -c '^Léa [a-j]*  *1/100000  *1/100000$' report)" = 100000
expect_exit 1 many_sets
test "$(grep -c 'may be one person' errors)" = 50000
expect_exit 1 one_set
test "$(grep -o ' (line ' errors | wc -l)" = 100000
expect_exit 0 unlike
expect_exit 0 deepest
expect_exit 1 deeply_ambiguous
grep -q ambiguous: errors
expect_exit 1 too_deep
grep -q 'nested too deeply' errors

# Expects the report to list $1 amounts, which add up to $2 cents.
expect_paid() {
  sed -n '/^Holder  *Full ownership/,/^$/p' report | grep -o '[0-9]*\.[0-9][0-9]$' | tr -d . > cents
  test "$(awk '{ total += $1 } END { print NR, total }' cents)" = "$1 $2"
}

expect_exit 0 one_split --price 1234567.89 $(cat ages)
expect_paid 100000 123456789
expect_exit 0 many_splits --price 1234567.89 --age Odile=74
expect_paid 100001 123456789
test "$(grep -c '^  split on line ' report)" = 100000
expect_exit 0 deepest --price 1000
expect_paid 2 100000
