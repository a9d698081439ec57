#!/bin/sh
# Kills the built program, $PROGRAM, at each system call by which it changes a store, and has
# each rename find the disk full.
. "$(dirname "$0")/helpers.sh"
skip_without_strace

calls="mkdirat pwrite64 fsync renameat unlinkat"

# Prints a commit for a register, a version and a weight, and any joint transaction with its id.
commit() {
  joint=${4:+,\"joint\":{\"id\":\"$4\",\"registers\":[\"north\",\"south\"]\}}
  printf '{"register":"%s","version":%s,"changes":[{"vessel":"Aroha","species":"tuna","kg":%s}]%s}\n' \
    "$1" "$2" "$3" "$joint"
}

# All that can be read from the store, or why it can't be.
state() {
  for query in report snapshots totals losses "totals --snapshot May" "totals --snapshot June" \
    "totals --snapshot July" "losses --snapshot July"; do
    "$PROGRAM" site/store $query 2>&1 || echo "exit code $?"
  done
}

restore() {
  rm -rf site
  cp -R before site
}

expect_backup_noticed() {
  rm -rf mixed
  cp -R site/store mixed
  cp before/store/* mixed
  (expect_exit 3 mixed totals; expect_in err 'its manifest is older than') ||
    fail "a backup went unnoticed after $*"
}

# A command that was stopped has to leave the old state or the new one, and a second run has to
# finish the work. Once the new state shows, an earlier backup mustn't be able to hide it.
check_stopped() {
  state > stopped.state
  if ! cmp -s stopped.state before.state; then
    cmp -s stopped.state after.state || fail "$* was left half done by $stop: $(cat stopped.state)"
    [ "$1" = init ] || expect_backup_noticed "$*, with $stop"
  fi

  run site/store "$@"
  state | diff after.state - || fail "$* wasn't finished by a second run after $stop"
  [ "$1" != cleanup ] || [ "$(ls -A site/store | wc -l)" -eq 3 ] ||
    fail "cleanup left files behind: $(ls -A site/store)"
}

# Runs a command from the old state, with the fault in $stop, and checks its exit code against $1.
run_stopped() {
  expected_code=$1
  shift
  restore
  code=0
  strace -f -o /dev/null -e "inject=$stop" "$PROGRAM" site/store "$@" > /dev/null 2>&1 || code=$?
  [ $code -eq "$expected_code" ] || fail "$* exited with $code after $stop"
  check_stopped "$@"
}

kill_everywhere() {
  rm -rf before
  cp -R site before
  state > before.state
  strace -f -o calls.trace "$PROGRAM" site/store "$@" > /dev/null
  state > after.state
  grep -q ' renameat(' calls.trace || fail "$* no longer saves by the calls that this script knows"

  for call in $calls; do
    for nth in $(seq "$(grep -c " $call(" calls.trace)"); do
      stop=$call:signal=KILL:when=$nth
      run_stopped 137 "$@"
      if [ $call = renameat ]; then
        stop=$call:error=ENOSPC:when=$nth
        run_stopped 3 "$@"
      fi
    done
  done
}

{ commit north 1 500; commit north 2 -200 t1; commit north 3 40; commit north 4 7; } > north.log
{ commit south 1 200 t1; commit south 2 -10 t2; } > south.log

mkdir site
kill_everywhere init
kill_everywhere ingest north.log
kill_everywhere publish May
kill_everywhere withdraw north 4
kill_everywhere cleanup

# The same again, on top of the base that cleanup made.
kill_everywhere ingest south.log
kill_everywhere publish June
kill_everywhere withdraw south 2
kill_everywhere cleanup

# A loss and its recovery.
commit north 6 -1 t3 > gap.log
{ commit north 4 7; commit north 5 2; commit south 2 1 t3; } > found.log
run site/store ingest gap.log
kill_everywhere write-off north 4 5
kill_everywhere write-off-joint t3
kill_everywhere publish July
commit north 5 9 slip | run site/store ingest -
kill_everywhere withdraw north 5
kill_everywhere ingest found.log
kill_everywhere cleanup

# The second renaming takes the first one's name along.
kill_everywhere rename-vessel Aroha Moana
kill_everywhere rename-vessel Moana Tiare
kill_everywhere cleanup

expect_output 'vessel,kg\nTiare,549' site/store totals --by vessel
expect_output 'vessel,kg\nAroha,540' site/store totals --by vessel --snapshot July

expect_output 'register,kg\nnorth,340\nsouth,200' site/store totals --by register --snapshot July
expect_output 'north versions 4 to 5\nt3 (north version 6)' site/store losses --snapshot July
expect_output 'register,kg\nnorth,348\nsouth,201' site/store totals --by register

expect_output 'register,kg\nnorth,500' site/store totals --by register --snapshot May
expect_output 'register,kg\nnorth,340\nsouth,200' site/store totals --by register --snapshot June
run site/store report
expect_in out 'Nothing is held back.'
