#!/bin/sh
# Runs the built program, $PROGRAM, on files whose running totals have thousands of digits.
set -eu

# Runs the program on the remaining arguments, and stops any of its processes that takes more than
# $1 seconds of processor time.
run_within() (
  ulimit -t "$1"
  shift
  exec "$PROGRAM" "$@"
)

python3 - <<'END'
names = ["".join(chr(ord("a") + int(digit)) for digit in str(n)) for n in range(99_999)]
with open("most", "w") as file:
    file.write(";\n".join(f"(1/{2 + n % 9999} Odile; reste {name})" for n, name in enumerate(names)))
END

# The report has 909 MB, and ends by saying that both comparisons agree.
test "$(run_within 60 most | cksum)" = "4028928467 909128647"
