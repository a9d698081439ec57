# What the scripts share. Each starts in an empty folder, with the built program in $PROGRAM.
# This file has no #! line, so that it isn't run as a test.
set -eu

fail() {
  echo "$*" >&2
  exit 1
}

skip_without_strace() {
  if ! strace -o /dev/null true 2> /dev/null; then
    echo "strace is missing, or isn't allowed to trace" > "$SKIP_FILE"
    exit 0
  fi
}

# expect_exit CODE ARGUMENT...
# Runs the program, and leaves what it prints in the files out and err.
expect_exit() {
  expected_code=$1
  shift
  code=0
  "$PROGRAM" "$@" > out 2> err || code=$?
  [ $code -eq "$expected_code" ] || fail "$* exited with $code, not $expected_code: $(cat err)"
}

# The same, for a command that has to succeed.
run() { expect_exit 0 "$@"; }

# expect_saved_output FILE ARGUMENT...
# The command succeeds, and prints just what's in the file.
expect_saved_output() {
  expected_file=$1
  shift
  run "$@"
  diff "$expected_file" out >&2 || fail "$* printed something else"
}

# expect_output TEXT ARGUMENT...
# The same, for a text. Its lines are divided by \n, and the last needs none.
expect_output() {
  printf '%b\n' "$1" > expected.txt
  shift
  expect_saved_output expected.txt "$@"
}

# expect_in FILE TEXT
expect_in() {
  grep -qF -- "$2" "$1" || fail "expected '$2' in $1, but it begins: $(head "$1")"
}

# expect_equal ACTUAL EXPECTED
expect_equal() {
  [ "$1" = "$2" ] || fail "expected '$2', but got '$1'"
}

# Writes 1,000,020 commits, in 333,340 rounds. Each round is a landing of 3 kg in one of 20
# registers, and a joint move of 1 kg to the next. $1 is an awk expression that picks the file for
# each commit, by its `round`, its `register` (0 to 19) and its `kg`.
write_million_commits() {
  awk '
    function commit(register, kg, joint) {
      file = '"$1"'
      printf "{\"register\":\"r%02d\",\"version\":%d,\"changes\":[{\"vessel\":\"v%d\",\"species\":\"tuna\",\"kg\":%d}]%s}\n",
        register, ++version[register], round % 997, kg, joint > file
    }
    BEGIN {
      for (round = 0; round < 333340; round++) {
        from = round % 20; to = (round + 1) % 20
        joint = sprintf(",\"joint\":{\"id\":\"t%d\",\"registers\":[\"r%02d\",\"r%02d\"]}", round, from, to)
        commit(from, 3, "")
        commit(from, -1, joint)
        commit(to, 1, joint)
      }
    }'
}
