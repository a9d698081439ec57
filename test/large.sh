#!/bin/sh
# Runs a million commits through the built program, $PROGRAM, and kills it as it works.
set -eu

# Each round is a landing of 3 kg in one of 20 registers, and a joint move of 1 kg to the next.
# The rounds before $2 go to early.log and the rest to late.log, except that the second part of the
# move in round $2 goes to lost.log.
write_logs() {
  awk -v rounds="$1" -v lost="$2" '
    function commit(file, register, kg, joint) {
      printf "{\"register\":\"r%02d\",\"version\":%d,\"changes\":[{\"vessel\":\"v%d\",\"species\":\"tuna\",\"kg\":%d}]%s}\n",
        register, ++version[register], round % 997, kg, joint > file
    }
    BEGIN {
      for (round = 0; round < rounds; round++) {
        from = round % 20; to = (round + 1) % 20
        joint = sprintf(",\"joint\":{\"id\":\"t%d\",\"registers\":[\"r%02d\",\"r%02d\"]}", round, from, to)
        file = round < lost ? "early.log" : "late.log"
        commit(file, from, 3, "")
        commit(file, from, -1, joint)
        commit(round == lost ? "lost.log" : file, to, 1, joint)
      }
    }'
}

expect_tuna() {
  kg=$1
  shift
  "$PROGRAM" store totals --by species "$@" > out
  printf 'species,kg\ntuna,%s\n' "$kg" | diff - out
}

expect_first_snapshot() {
  "$PROGRAM" store totals --snapshot first > out
  cmp first.csv out
}

# Starts a command twice, kills it after a while, and then lets it finish.
kill_and_finish() {
  for delay in 0.4 0.9; do
    "$PROGRAM" store "$@" > /dev/null &
    sleep "$delay"
    kill -9 $! 2> /dev/null || true
    wait $! 2> /dev/null || true
    expect_first_snapshot
  done

  "$PROGRAM" store "$@" > /dev/null
  expect_first_snapshot
}

write_logs 333340 100000
"$PROGRAM" store init
"$PROGRAM" store ingest early.log > /dev/null
"$PROGRAM" store publish first > /dev/null
"$PROGRAM" store totals > first.csv
expect_tuna 300000 --snapshot first

# One lost commit holds back all that follows it, in every register, but for one more landing.
kill_and_finish ingest late.log
expect_tuna 300003
"$PROGRAM" store report > report
[ "$(grep '^Missing' report)" = "Missing from r01:" ]
grep -qF 't100000 (r00 version 15002)' report

kill_and_finish cleanup
"$PROGRAM" store ingest lost.log early.log > out
echo 'added 1 commit, skipped 300,000 repeats' | diff - out
expect_tuna 1000020

size_before=$(cat store/* | wc -c)
kill_and_finish cleanup
[ "$(cat store/* | wc -c)" -lt "$size_before" ]
[ "$(ls -A store | wc -l)" -eq 2 ]
expect_tuna 1000020
"$PROGRAM" store report | grep -qF 'Nothing is held back.'
