#!/bin/sh
# Runs a million commits through the built program, $PROGRAM, and kills it as it works.
set -eu

# Each round is a landing of 3 kg in one of 20 registers, and a joint move of 1 kg to the next.
# The rounds before $2 go to early.log and the rest to late.log, except that the second part of the
# move in round $2 goes to lost.log.
write_logs() {
  awk -v rounds="$1" -v lost="$2" '
    function commit(file, register, kg, joint) {
      printf "{\"register\":\"r%02d\",\"version\":%d,\"changes\":[{\"vessel\":\"v%d\",\"species\":\"tuna\",\"kg\":%d}]%s}\n",
        register, ++version[register], round % 997, kg, joint > file
    }
    BEGIN {
      for (round = 0; round < rounds; round++) {
        from = round % 20; to = (round + 1) % 20
        joint = sprintf(",\"joint\":{\"id\":\"t%d\",\"registers\":[\"r%02d\",\"r%02d\"]}", round, from, to)
        file = round < lost ? "early.log" : "late.log"
        commit(file, from, 3, "")
        commit(file, from, -1, joint)
        commit(round == lost ? "lost.log" : file, to, 1, joint)
      }
    }'
}

expect_tuna() {
  kg=$1
  shift
  "$PROGRAM" store totals --by species "$@" > out
  printf 'species,kg\ntuna,%s\n' "$kg" | diff - out
}

expect_first_snapshot() {
  "$PROGRAM" store totals --snapshot first > out
  cmp first.csv out
}

fail() {
  echo "$*"
  exit 1
}

# The moments at which to kill a command. Each stays true once the command has done its work, so
# none can be missed.
has_committed() { [ -e "store/$next_place" ]; }
is_loading() { ! flock --nonblock --shared store true || has_committed; }
is_writing() {
  set -- store/* store/.*
  [ $# -ne "$file_count" ] || has_committed
}

count_files() {
  set -- store/* store/.*
  file_count=$#
}

# Runs a command on a copy of the store in before/, and kills it at the moment $1. It prints to a
# full pipe, so it can't exit first unless it fails.
kill_when() {
  moment=$1
  shift
  rm -rf store
  cp -R before store
  count_files

  "$PROGRAM" store "$@" > full.pipe &
  command=$!
  timeout 120 tail --pid=$command --sleep-interval=0.1 -f /dev/null &
  watcher=$!
  until $moment || ! kill -0 $watcher 2> /dev/null; do :; done
  kill -9 $command 2> /dev/null || true
  code=0
  wait $command 2> /dev/null || code=$?
  wait $watcher || fail "$* never got as far as $moment"
  [ $code -eq 137 ] || fail "$* exited with $code before the kill at $moment"

  expect_first_snapshot

  # This settles a manifest whose pending segment counts, and changes no other.
  "$PROGRAM" store init
}

answers() {
  for query in report snapshots; do "$PROGRAM" "$1" $query; done
}

# Kills a command at each of those moments, and then lets it finish. A manifest has the checksums of
# all that's in a store, so equal manifests mean equal stores.
kill_and_finish() {
  rm -rf before
  cp -R store before
  next_place=$(ls store | awk '/segment$/ { last = $1 + 0 } END { printf "%08d.segment", last + 1 }')
  kill_when has_committed "$@"
  rm -rf after
  mv store after

  # On a busy machine this kill may come late, but one has to find the work undone.
  for try in 1 2 3 4 5; do
    kill_when is_loading "$@"
    if cmp -s store/manifest before/manifest; then break; fi
    [ $try -lt 5 ] || fail "no kill of $* came before its commit"
  done

  kill_when is_writing "$@"
  if cmp -s store/manifest before/manifest || cmp -s store/manifest after/manifest; then
    "$PROGRAM" store "$@" > /dev/null
    cmp after/manifest store/manifest
  else
    # A segment was left pending. Its number isn't used again, so the manifests will differ.
    [ "$(answers store)" = "$(answers before)" ] || fail "$* was left half done"
    "$PROGRAM" store "$@" > /dev/null
    [ "$(answers store)" = "$(answers after)" ] || fail "$* wasn't finished by a second run"
  fi

  expect_first_snapshot
}

mkfifo full.pipe
exec 3<> full.pipe
dd if=/dev/zero of=full.pipe bs=1 oflag=nonblock 2> /dev/null || true

write_logs 333340 100000
"$PROGRAM" store init
"$PROGRAM" store ingest early.log > /dev/null
"$PROGRAM" store publish first > /dev/null
"$PROGRAM" store totals > first.csv
expect_tuna 300000 --snapshot first

# One lost commit holds back all that follows it, in every register, but for one more landing.
kill_and_finish ingest late.log
expect_tuna 300003
"$PROGRAM" store report > report
[ "$(grep '^Missing' report)" = "Missing from r01:" ]
grep -qF 't100000 (r00 version 15002)' report

kill_and_finish publish second
kill_and_finish cleanup

# The part that waits for the lost one has 35,000 later commits in its register, which stay.
kill_and_finish withdraw r00 15002
expect_tuna 300003
"$PROGRAM" store report > report
grep -qFx '  version 15002' report
if grep -qF t100000 report; then fail "the withdrawn transaction is still in the report"; fi

grep -F '"t100000"' late.log > withdrawn.log
"$PROGRAM" store ingest lost.log withdrawn.log early.log > out
echo 'added 2 commits, skipped 300,000 repeats' | diff - out
expect_tuna 1000020

# v0 and v1 each have 335 of the landings.
"$PROGRAM" store rename-vessel v0 v1 > /dev/null

size_before=$(cat store/* | wc -c)
kill_and_finish cleanup
[ "$(cat store/* | wc -c)" -lt "$size_before" ]
[ "$(ls -A store | wc -l)" -eq 3 ]
expect_tuna 1000020
expect_tuna 300003 --snapshot second
[ "$("$PROGRAM" store totals --by vessel | grep '^v[01],')" = v1,2010 ]
"$PROGRAM" store report | grep -qF 'Nothing is held back.'
