#!/bin/sh
# Tests the output and exit codes of the built program, $PROGRAM. It runs in an empty folder.
set -eu

# Runs a command, saves what it prints in the files out and err, and checks its exit code.
expect_exit() {
  expected_code=$1
  shift
  code=0
  "$@" > out 2> err || code=$?
  if [ "$code" != "$expected_code" ]; then
    echo "$*: expected exit code $expected_code, but got $code: $(cat err)"
    exit 1
  fi
}

expect_text() {
  grep -qF -- "$2" "$1" || { echo "expected '$2' in $1, but got: $(cat "$1")"; exit 1; }
}

project="$(dirname "$0")/.."

# Prints the first block in README.md that's fenced as the given language.
readme_block() {
  awk -v fence="\`\`\`$1" '$0 == fence { inside = 1; next } inside && /^```/ { exit } inside' \
    "$project/README.md"
}

readme_block json | diff - "$project/examples/square-pit.json"
expect_exit 0 "$PROGRAM" "$project/examples/square-pit.json" pit --starts 2
readme_block text | diff - out

example="$project/examples/wheal-morva.json"

expect_exit 0 "$PROGRAM" "$example" pit
expect_text out ACCEPTED
diff out pit/report.txt

# The levels' nearest thousands would be one short of the total, so 235,449 goes up.
expect_exit 0 "$PROGRAM" "$example" pit --round 1000
expect_text out '212 to 224    236,000'
expect_text out 'Total       4,781,000'
diff out pit/report.txt

sed 's/"level": 140/"level": 110/' "$example" > deeper.json
expect_exit 1 "$PROGRAM" deeper.json pit
expect_text pit/report.txt REJECTED

expect_exit 2 "$PROGRAM" missing pit
expect_text err 'no such file or folder'

expect_exit 0 "$PROGRAM" --help
expect_text out usage
expect_text out '--round N'
