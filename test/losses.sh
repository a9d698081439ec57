#!/bin/sh
# Loses one register's log among a million commits, writes it off with the built program, $PROGRAM,
# and then finds it again.
set -eu

# Each round is a landing of 3 kg in one of 20 registers, and a joint move of 1 kg to the next. All
# that r01 commits from round 20 on is lost, but for the last round that it begins.
awk '
  function commit(register, kg, joint) {
    is_lost = register == 1 && round >= 20 && round < 333321
    printf "{\"register\":\"r%02d\",\"version\":%d,\"changes\":[{\"vessel\":\"v%d\",\"species\":\"tuna\",\"kg\":%d}]%s}\n",
      register, ++version[register], round % 997, kg, joint > (is_lost ? "lost.log" : "kept.log")
  }
  BEGIN {
    for (round = 0; round < 333340; round++) {
      from = round % 20; to = (round + 1) % 20
      joint = sprintf(",\"joint\":{\"id\":\"t%d\",\"registers\":[\"r%02d\",\"r%02d\"]}", round, from, to)
      commit(from, 3, "")
      commit(from, -1, joint)
      commit(to, 1, joint)
    }
  }'

expect_output() {
  expected=$1
  shift
  "$PROGRAM" store "$@" > out
  printf "$expected\n" | diff - out
}

"$PROGRAM" store init
"$PROGRAM" store ingest kept.log > /dev/null
expect_output 'wrote off 49,996 versions' write-off r01 1 50001
expect_output 'wrote off t20' write-off-joint t20
"$PROGRAM" store publish first > /dev/null
"$PROGRAM" store totals > first.csv

# Every other line turns up first, which splits the run and writes off each part's transaction.
awk 'NR % 2' lost.log > half.log
"$PROGRAM" store ingest half.log > /dev/null
"$PROGRAM" store publish second > /dev/null
"$PROGRAM" store totals > second.csv
"$PROGRAM" store losses > second.losses
[ "$(grep -c '^r01 version ' second.losses)" -eq 24998 ]
"$PROGRAM" store cleanup > /dev/null

# A line turns up with a mistyped partner. It's read at once, and is withdrawn again.
echo '{"register":"r01","version":5,"changes":[{"vessel":"v0","species":"tuna","kg":9}],"joint":{"id":"slip","registers":["r01","r2"]}}' |
  "$PROGRAM" store ingest - > /dev/null
expect_output 'withdrew r01 version 5' withdraw r01 5
"$PROGRAM" store totals | cmp second.csv -
"$PROGRAM" store losses | cmp second.losses -

expect_output 'added 24,998 commits, skipped 24,998 repeats' ingest lost.log
"$PROGRAM" store cleanup > /dev/null
expect_output 'species,kg\ntuna,1000020' totals --by species
expect_output 'Nothing is written off.' losses
"$PROGRAM" store report | grep -qF 'Nothing is held back.'

expect_output 'r01 versions 4 to 49999\nt20 (r00 version 5)' losses --snapshot first
"$PROGRAM" store totals --snapshot first | cmp first.csv -
"$PROGRAM" store totals --snapshot second | cmp second.csv -
"$PROGRAM" store losses --snapshot second | cmp second.losses -
