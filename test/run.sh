#!/bin/sh
# Runs the built program, $PROGRAM, with the real Python code.
set -eu
project=$(dirname "$0")/..

# Runs the program on the remaining arguments, and expects the exit code in $1.
expect_exit() {
  expected=$1
  shift
  code=0
  "$PROGRAM" "$@" > report 2> errors || code=$?
  test "$code" = "$expected"
}

expect_exit 0 "$project/examples/varenne.txt" --rewrite rewritten
grep -qx 'Marc Varenne   1/10      7/30' report
head -n 6 report > first
expect_exit 0 rewritten
head -n 6 report | cmp - first
expect_exit 2 rewritten --rewrite first

echo 'reste A; reste B' > ambiguous
expect_exit 1 ambiguous
grep -q ambiguous: errors
test ! -s report

python3 - <<'END'
names = ["".join(chr(ord("a") + int(digit)) for digit in str(n)) for n in range(100_000)]
files = {
    "wide": ";\n".join(names[:25_000] * 2),
    "most": ";\n".join(f"à Léa {name}" for name in names),
    "many_sets": ";\n".join(f"Léa {name}; LEA {name}" for name in names[:50_000]),
    "one_set": ";\n".join("".join(f"x{'.' * int(digit)}" for digit in f"{n:05}") for n in range(100_000)),
    "unlike": "".join(f"1/{10**6 + n} {names[n]};\n" for n in range(500)) + "reste Z",
    "deepest": "A; (" * 999 + "A; B" + ")" * 999,
    "deeply_ambiguous": "{US A; NP " + "(A; " * 997 + "(reste A; reste B)" + ")" * 997 + "}",
    "too_deep": "(" * 1000 + "A" + ")" * 1000,
}
for name, text in files.items():
    with open(name, "w") as file:
        file.write(text)
END

expect_exit 0 wide
test "$(grep -c '^    sum: 1/50000 + 1/50000 = 1/25000$' report)" = 50000
expect_exit 0 most
test "$(grep -c '^Léa [a-j]*  *1/100000  *1/100000$' report)" = 100000
expect_exit 1 many_sets
test "$(grep -c 'may be one person' errors)" = 50000
expect_exit 1 one_set
test "$(grep -o ' (line ' errors | wc -l)" = 100000
expect_exit 0 unlike
expect_exit 0 deepest
expect_exit 1 deeply_ambiguous
grep -q ambiguous: errors
expect_exit 1 too_deep
grep -q 'nested too deeply' errors
