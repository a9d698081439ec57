#!/bin/sh
# Runs a million commits through the built program, $PROGRAM, and kills it as it works.
. "$(dirname "$0")/helpers.sh"

expect_tuna() {
  kg=$1
  shift
  expect_output "species,kg\ntuna,$kg" store totals --by species "$@"
}

# The moments at which to kill a command. Each stays true once the command has done its work, so
# none can be missed.
has_committed() { [ -e "store/$next_place" ]; }
is_loading() { ! flock --nonblock --shared store true || has_committed; }
is_writing() {
  set -- store/* store/.*
  [ $# -ne "$file_count" ] || has_committed
}

count_files() {
  set -- store/* store/.*
  file_count=$#
}

# Runs a command on a copy of the store in before/, and kills it at the moment $1. It prints to a
# full pipe, so it can't exit first unless it fails.
kill_when() {
  moment=$1
  shift
  rm -rf store
  cp -R before store
  count_files

  "$PROGRAM" store "$@" > full.pipe &
  command=$!
  timeout 120 tail --pid=$command --sleep-interval=0.1 -f /dev/null &
  watcher=$!
  until $moment || ! kill -0 $watcher 2> /dev/null; do :; done
  kill -9 $command 2> /dev/null || true
  code=0
  wait $command 2> /dev/null || code=$?
  wait $watcher || fail "$* never got as far as $moment"
  [ $code -eq 137 ] || fail "$* exited with $code before the kill at $moment"
}

# Checks the first snapshot's totals, and saves the report and the list of snapshots in the file $1.
# Each query loads the whole store, so they run side by side.
save_answers() {
  "$PROGRAM" store report > report.txt &
  report=$!
  "$PROGRAM" store snapshots > snapshots.txt &
  snapshots=$!
  expect_saved_output first.csv store totals --snapshot first
  wait $report && wait $snapshots || fail "the store can't be read"
  cat report.txt snapshots.txt > "$1"
}

# What the segments hold, whatever their numbers. A kill can make those skip, and can leave an
# abandoned copy of the segment that a second run then saves.
list_segments() {
  for segment in store/*.segment; do cksum < "$segment"; done | sort -u
}

# A command that was killed has done all of its work if it had committed, and otherwise none. Either
# way, a second run has to leave the same answers and segments as a run that was never killed.
check_killed() {
  if has_committed; then expected=after.answers; else expected=before.answers; fi
  save_answers killed.answers
  cmp $expected killed.answers || fail "$* was left half done at $moment"

  run store init
  run store "$@"
  save_answers finished.answers
  cmp after.answers finished.answers && list_segments | cmp after.segments - ||
    fail "$* wasn't finished by a second run after $moment"
}

# Kills a command at each of the moments, and leaves the store with its work done.
kill_and_finish() {
  rm -rf before
  cp -R store before
  next_place=$(ls store | awk '/segment$/ { last = $1 + 0 } END { printf "%08d.segment", last + 1 }')
  save_answers before.answers
  run store "$@"
  save_answers after.answers
  list_segments > after.segments

  # On a busy machine this kill may come late, but one has to find the work undone.
  for try in 1 2 3 4 5; do
    kill_when is_loading "$@"
    cp store/manifest killed.manifest
    check_killed "$@"
    if cmp -s killed.manifest before/manifest; then break; fi
    [ $try -lt 5 ] || fail "no kill of $* came before its commit"
  done

  for moment in is_writing has_committed; do
    kill_when $moment "$@"
    check_killed "$@"
  done
}

mkfifo full.pipe
exec 3<> full.pipe
dd if=/dev/zero of=full.pipe bs=1 oflag=nonblock 2> /dev/null || true

# The rounds before 100,000 are early and the rest are late, except that the second part of that
# round's move is lost.
write_million_commits \
  'round == 100000 && kg == 1 ? "lost.log" : round < 100000 ? "early.log" : "late.log"'

run store init
run store ingest early.log
run store publish first
run store totals
mv out first.csv
expect_tuna 300000 --snapshot first

# One lost commit holds back all that follows it, in every register, but for one more landing.
kill_and_finish ingest late.log
expect_tuna 300003
run store report
expect_equal "$(grep '^Missing' out)" 'Missing from r01:'
expect_in out 't100000 (r00 version 15002)'

kill_and_finish publish second
kill_and_finish cleanup

# The part that waits for the lost one has 35,000 later commits in its register, which stay.
kill_and_finish withdraw r00 15002
expect_tuna 300003
run store report
expect_equal "$(grep -cFx '  version 15002' out)" 1
expect_equal "$(grep -cF t100000 out)" 0

grep -F '"t100000"' late.log > withdrawn.log
expect_output 'added 2 commits, skipped 300,000 repeats' \
  store ingest lost.log withdrawn.log early.log
expect_tuna 1000020

# v0 and v1 each have 335 of the landings.
run store rename-vessel v0 v1

size_before=$(cat store/* | wc -c)
kill_and_finish cleanup
[ "$(cat store/* | wc -c)" -lt "$size_before" ] || fail "cleanup freed nothing"
[ "$(ls -A store | wc -l)" -eq 3 ] || fail "cleanup left files behind: $(ls -A store)"
expect_tuna 1000020
expect_tuna 300003 --snapshot second
run store totals --by vessel
expect_equal "$(grep '^v[01],' out)" v1,2010
run store report
expect_in out 'Nothing is held back.'
