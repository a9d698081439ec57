#!/bin/sh
# Loses one register's log among a million commits, writes it off with the built program, $PROGRAM,
# and then finds it again.
. "$(dirname "$0")/helpers.sh"

# All that r01 commits from round 20 on is lost, but for the last round that it begins.
write_million_commits 'register == 1 && round >= 20 && round < 333321 ? "lost.log" : "kept.log"'

run store init
run store ingest kept.log
expect_output 'wrote off 49,996 versions' store write-off r01 1 50001
expect_output 'wrote off t20' store write-off-joint t20
run store publish first
run store totals
mv out first.csv

# Every other line turns up first, which splits the run and writes off each part's transaction.
awk 'NR % 2' lost.log > half.log
run store ingest half.log
run store publish second
run store totals
mv out second.csv
run store losses
mv out second.losses
expect_equal "$(grep -c '^r01 version ' second.losses)" 24998
run store cleanup

# A line turns up with a mistyped partner. It's read at once, and is withdrawn again.
echo '{"register":"r01","version":5,"changes":[{"vessel":"v0","species":"tuna","kg":9}],"joint":{"id":"slip","registers":["r01","r2"]}}' |
  run store ingest -
expect_output 'withdrew r01 version 5' store withdraw r01 5
expect_saved_output second.csv store totals
expect_saved_output second.losses store losses

expect_output 'added 24,998 commits, skipped 24,998 repeats' store ingest lost.log
run store cleanup
expect_output 'species,kg\ntuna,1000020' store totals --by species
expect_output 'Nothing is written off.' store losses
run store report
expect_in out 'Nothing is held back.'

expect_output 'r01 versions 4 to 49999\nt20 (r00 version 5)' store losses --snapshot first
expect_saved_output first.csv store totals --snapshot first
expect_saved_output second.csv store totals --snapshot second
expect_saved_output second.losses store losses --snapshot second
