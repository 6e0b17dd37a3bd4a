#!/bin/sh
# Tests the output and exit codes of the built program, $PROGRAM. It runs in an empty folder.
set -eu

# Runs a command, saves what it prints in the files out and err, and checks its exit code.
expect_exit() {
  expected_code=$1
  shift
  code=0
  "$@" > out 2> err || code=$?
  if [ "$code" != "$expected_code" ]; then
    echo "$*: expected exit code $expected_code, but got $code: $(cat err)"
    exit 1
  fi
}

expect_text() {
  grep -qF -- "$2" "$1" || { echo "expected '$2' in $1, but got: $(cat "$1")"; exit 1; }
}

demo=$(dirname "$0")/../demo
expect_exit 0 "$PROGRAM" "$demo/night.json"
diff "$demo/plan.txt" out

echo '{"machine_minutes": 60}' > incomplete.json
expect_exit 1 "$PROGRAM" incomplete.json
expect_text err show_budget_minutes

# With no minutes the demo's final is left out, which is a warning.
sed 's/5200/0/' "$demo/night.json" > no_minutes.json
expect_exit 0 "$PROGRAM" --next no_minutes.json
echo 'Warning: 1 final delivery is left out.' | diff - err
mv out tomorrow.json

expect_exit 2 "$PROGRAM" missing
expect_text err 'no such file or folder'

expect_exit 2 "$PROGRAM" --jason
expect_text err jason

# Every write to /dev/full fails, as on a full disk. Not every system has it.
if [ -c /dev/full ]; then
  expect_exit 3 sh -c '"$PROGRAM" "$1" > /dev/full' sh "$demo/night.json"
  expect_text err 'the output is incomplete'

  for option in --json --next --help -h; do
    expect_exit 3 sh -c '"$PROGRAM" "$1" < "$2" > /dev/full' sh "$option" "$demo/night.json"
    expect_text err 'the output is incomplete'
  done

  expect_exit 0 sh -c '"$PROGRAM" --next no_minutes.json 2> /dev/full'
  diff tomorrow.json out
fi

expect_exit 0 "$PROGRAM" --help
expect_text out usage
