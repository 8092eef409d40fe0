#!/bin/sh
# Tests the output and exit codes of the built program, $PROGRAM. It runs in an empty folder.
set -eu

# Runs a command, saves what it prints in the files out and err, and checks its exit code.
expect_exit() {
  expected_code=$1
  shift
  code=0
  "$@" > out 2> err || code=$?
  if [ "$code" != "$expected_code" ]; then
    echo "$*: expected exit code $expected_code, but got $code: $(cat err)"
    exit 1
  fi
}

expect_text() {
  grep -qF -- "$2" "$1" || { echo "expected '$2' in $1, but got: $(cat "$1")"; exit 1; }
}

cat > record.json <<'JSON'
{
  "awards": [
    {"name": "Tohu", "amount": 1000, "service_days": 100, "starts": "2020-01-01", "deadline": "2020-12-31"}
  ],
  "history": {
    "qualifying": ["wharekura"],
    "jobs": [{"school": "Awanui", "kind": "wharekura", "from": "2020-01-01", "percent": 50}]
  }
}
JSON
expect_exit 0 "$PROGRAM" record.json --on 2020-01-20
expect_text out 'Price of settling now: $900.00'

# With no date, it reads this machine's clock and time zone.
expect_exit 0 "$PROGRAM" --json < record.json
expect_text out '"status": "completed"'

echo '{}' > empty.json
expect_exit 1 "$PROGRAM" empty.json

expect_exit 2 "$PROGRAM" missing
expect_text err 'no such file or folder'

# A statement that couldn't be written mustn't look like a success. Only some systems have /dev/full.
if [ -c /dev/full ]; then
  expect_exit 3 sh -c '"$PROGRAM" record.json --on 2020-01-20 > /dev/full'
  expect_text err 'the output is incomplete'
fi

expect_exit 0 "$PROGRAM" --help
expect_text out usage
