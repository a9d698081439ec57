#!/bin/sh
# Runs a million commits through the built program, $PROGRAM, and kills it as it works.
. "$(dirname "$0")/helpers.sh"

expect_tuna() {
  kg=$1
  shift
  expect_output "species,kg\ntuna,$kg" store totals --by species "$@"
}

expect_first_snapshot() { expect_saved_output first.csv store totals --snapshot first; }

# The moments at which to kill a command. Each stays true once the command has done its work, so
# none can be missed.
has_committed() { [ -e "store/$next_place" ]; }
is_loading() { ! flock --nonblock --shared store true || has_committed; }
is_writing() {
  set -- store/* store/.*
  [ $# -ne "$file_count" ] || has_committed
}

count_files() {
  set -- store/* store/.*
  file_count=$#
}

# Runs a command on a copy of the store in before/, and kills it at the moment $1. It prints to a
# full pipe, so it can't exit first unless it fails.
kill_when() {
  moment=$1
  shift
  rm -rf store
  cp -R before store
  count_files

  "$PROGRAM" store "$@" > full.pipe &
  command=$!
  timeout 120 tail --pid=$command --sleep-interval=0.1 -f /dev/null &
  watcher=$!
  until $moment || ! kill -0 $watcher 2> /dev/null; do :; done
  kill -9 $command 2> /dev/null || true
  code=0
  wait $command 2> /dev/null || code=$?
  wait $watcher || fail "$* never got as far as $moment"
  [ $code -eq 137 ] || fail "$* exited with $code before the kill at $moment"

  expect_first_snapshot

  # This settles a manifest whose pending segment counts, and changes no other.
  run store init
}

answers() {
  for query in report snapshots; do "$PROGRAM" "$1" $query; done
}

# Kills a command at each of those moments, and then lets it finish. A manifest has the checksums of
# all that's in a store, so equal manifests mean equal stores.
kill_and_finish() {
  rm -rf before
  cp -R store before
  next_place=$(ls store | awk '/segment$/ { last = $1 + 0 } END { printf "%08d.segment", last + 1 }')
  kill_when has_committed "$@"
  rm -rf after
  mv store after

  # On a busy machine this kill may come late, but one has to find the work undone.
  for try in 1 2 3 4 5; do
    kill_when is_loading "$@"
    if cmp -s store/manifest before/manifest; then break; fi
    [ $try -lt 5 ] || fail "no kill of $* came before its commit"
  done

  kill_when is_writing "$@"
  if cmp -s store/manifest before/manifest || cmp -s store/manifest after/manifest; then
    run store "$@"
    cmp after/manifest store/manifest
  else
    # A segment was left pending. Its number isn't used again, so the manifests will differ.
    [ "$(answers store)" = "$(answers before)" ] || fail "$* was left half done"
    run store "$@"
    [ "$(answers store)" = "$(answers after)" ] || fail "$* wasn't finished by a second run"
  fi

  expect_first_snapshot
}

mkfifo full.pipe
exec 3<> full.pipe
dd if=/dev/zero of=full.pipe bs=1 oflag=nonblock 2> /dev/null || true

# The rounds before 100,000 are early and the rest are late, except that the second part of that
# round's move is lost.
write_million_commits \
  'round == 100000 && kg == 1 ? "lost.log" : round < 100000 ? "early.log" : "late.log"'

run store init
run store ingest early.log
run store publish first
run store totals
mv out first.csv
expect_tuna 300000 --snapshot first

# One lost commit holds back all that follows it, in every register, but for one more landing.
kill_and_finish ingest late.log
expect_tuna 300003
run store report
expect_equal "$(grep '^Missing' out)" 'Missing from r01:'
expect_in out 't100000 (r00 version 15002)'

kill_and_finish publish second
kill_and_finish cleanup

# The part that waits for the lost one has 35,000 later commits in its register, which stay.
kill_and_finish withdraw r00 15002
expect_tuna 300003
run store report
expect_equal "$(grep -cFx '  version 15002' out)" 1
expect_equal "$(grep -cF t100000 out)" 0

grep -F '"t100000"' late.log > withdrawn.log
expect_output 'added 2 commits, skipped 300,000 repeats' \
  store ingest lost.log withdrawn.log early.log
expect_tuna 1000020

# v0 and v1 each have 335 of the landings.
run store rename-vessel v0 v1

size_before=$(cat store/* | wc -c)
kill_and_finish cleanup
[ "$(cat store/* | wc -c)" -lt "$size_before" ] || fail "cleanup freed nothing"
[ "$(ls -A store | wc -l)" -eq 3 ] || fail "cleanup left files behind: $(ls -A store)"
expect_tuna 1000020
expect_tuna 300003 --snapshot second
run store totals --by vessel
expect_equal "$(grep '^v[01],' out)" v1,2010
run store report
expect_in out 'Nothing is held back.'
