#!/bin/sh
# Runs the built program, $PROGRAM, on the largest files with PP before every recipient.
set -eu

python3 - <<'END'
names = ["".join(chr(ord("a") + int(digit)) for digit in str(n)) for n in range(100_000)]
with open("most", "w") as file:
    file.write(";\n".join(f"PP à Léa {name}" for name in names))
with open("deepest", "w") as file:
    file.write("PP A; PP (" * 999 + "PP A; PP B" + ")" * 999)
END

"$PROGRAM" most --price 1000 > report
test "$(grep -c '^Léa [a-j]*  *1/100000  *0  *0  *1/100000  *0\.01$' report)" = 100000

sed 's/PP //g' deepest > unmarked
"$PROGRAM" unmarked > expected
"$PROGRAM" deepest > report
cmp report expected
