#!/bin/sh
# Tests the output and exit codes of the built program, $PROGRAM. It runs in an empty folder.
set -eu

# Runs a command, saves what it prints in the files out and err, and checks its exit code.
expect_exit() {
  expected_code=$1
  shift
  code=0
  "$@" > out 2> err || code=$?
  if [ "$code" != "$expected_code" ]; then
    echo "$*: expected exit code $expected_code, but got $code: $(cat err)"
    exit 1
  fi
}

expect_text() {
  grep -qF -- "$2" "$1" || { echo "expected '$2' in $1, but got: $(cat "$1")"; exit 1; }
}

cat > north.log <<'END'
{"register":"north","version":1,"changes":[{"vessel":"Aroha","species":"tuna","kg":500}]}
{"register":"north","version":2,"changes":[{"vessel":"Aroha","species":"tuna","kg":-200}],"joint":{"id":"t1","registers":["north","south"]}}
END
cat > south.log <<'END'
{"register":"south","version":1,"changes":[{"vessel":"Moana","species":"tuna","kg":200}],"joint":{"id":"t1","registers":["north","south"]}}
END

expect_exit 3 "$PROGRAM" store totals
expect_text err "there's no store here"

expect_exit 0 "$PROGRAM" store init
expect_exit 0 "$PROGRAM" store ingest north.log
expect_exit 0 "$PROGRAM" store totals --by vessel
printf 'vessel,kg\nAroha,500\n' | diff - out

expect_exit 0 "$PROGRAM" store ingest - < south.log
expect_exit 0 "$PROGRAM" store totals --by vessel
printf 'vessel,kg\nAroha,300\nMoana,200\n' | diff - out

expect_exit 0 "$PROGRAM" --help
expect_text out usage
