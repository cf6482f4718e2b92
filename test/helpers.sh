# What the shell scripts here share. Each starts in an empty folder, and runs the built program,
# $PROGRAM, with the real Python code. This file has no #! line, since it isn't a test itself.
set -eu
project=$(dirname "$0")/..

# Saves the files that have these names in make_files.py.
make_files() {
  python3 "$project/test/make_files.py" "$@"
}

# Runs the program on the remaining arguments, and expects the exit code in $1. What it printed is
# left in the files `report` and `errors`.
expect_exit() {
  expected=$1
  shift
  code=0
  "$PROGRAM" "$@" > report 2> errors || code=$?
  test "$code" = "$expected"
}
