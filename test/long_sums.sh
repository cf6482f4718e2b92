#!/bin/sh
# Runs the built program, $PROGRAM, on files whose running totals have thousands of digits.
set -eu

# Runs the program on the remaining arguments, and stops any of its processes that takes more than
# $1 seconds of processor time.
run_within() (
  ulimit -t "$1"
  shift
  exec "$PROGRAM" "$@"
)

python3 - <<'END'
names = ["".join(chr(ord("a") + int(digit)) for digit in str(n)) for n in range(99_999)]
with open("most", "w") as file:
    file.write(";\n".join(f"(1/{2 + n % 9999} Odile; reste {name})" for n, name in enumerate(names)))
END

# The report has 909 MB, and ends by saying that both comparisons agree.
test "$(run_within 60 most | cksum)" = "4028928467 909128647"

# These fractions add up to one, but the first half's sum has some 10,000 digits. They're given out
# in each way that leads to a sum: of a group, of a person's branches, of all the holders, of a
# person's values, and of a split's usufructs. A run takes a second or two.
python3 - <<'END'
bottoms = range(100_000, 105_000)
fractions = [f"1/{5000 * n}" for n in bottoms] + [f"{n - 1}/{5000 * n}" for n in bottoms]
names = ["".join(chr(ord("a") + int(digit)) for digit in str(n)) for n in range(10_000)]
everybody = ";\n".join(f"{fraction} {name}" for fraction, name in zip(fractions, names))
files = {
    "one_person": ";\n".join(f"{fraction} Odile" for fraction in fractions),
    "everybody": everybody,
    "many_splits": ";\n".join(f"{fraction} {{US Odile; NP Marc}}" for fraction in fractions),
    "one_split": f"{{US ({everybody}); NP Marc}}",
    "ages": " ".join(f"--age={name}=74" for name in names),
}
for name, text in files.items():
    with open(name, "w") as file:
        file.write(text)
END

run_within 10 one_person --price 1000 > report
grep -qx 'Odile  *1  *0  *0  *1  *1000\.00' report
run_within 10 everybody --price 1000 > report
test "$(grep -c '^  total: .* = 1$' report)" = 2
run_within 10 many_splits --price 1000 --age Odile=74 > report
grep -qx 'Marc  *0  *0  *1  *7/10  *700\.00' report
run_within 10 one_split --price 1000 $(cat ages) > report
grep -qx 'Marc  *0  *0  *1  *7/10  *700\.00' report
