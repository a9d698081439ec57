#!/bin/sh
# Gives a store's path to another store while the built program, $PROGRAM, is writing to it.
. "$(dirname "$0")/helpers.sh"
skip_without_strace

# Prints north's commits from version $1 to version $2.
log() {
  change='{"vessel":"Aroha","species":"tuna","kg":1}'
  seq "$1" "$2" | sed 's/.*/{"register":"north","version":&,"changes":['"$change"']}/'
}

# Each of these gives the path `data` to the store in second/, and leaves the first in first/.
swap_link() { ln -sfn second data; }
swap_folders() { mv data first; mv second data; ln -s data second; }
swap_files() { mkdir first; mv data/* first; mv second/* data; rmdir second; ln -s data second; }

# Stops a command once it has read the whole store, swaps that for another, and lets it go on.
swap_during() {
  swap=$1
  shift
  rm -rf data first second expected trace
  cp -R old expected
  run expected "$@"
  mv out expected.out
  cp -R new second
  if [ "$swap" = swap_link ]; then cp -R old first; ln -s first data; else cp -R old data; fi

  strace -f -o trace -P "$(realpath data)/00000001.segment" -e inject=close:signal=STOP:when=1 \
    timeout -s KILL 60 "$PROGRAM" data "$@" > out &
  command=$!
  until grep -qs 'stopped by SIGSTOP' trace; do
    kill -0 $command 2> /dev/null || fail "$* ended before the swap"
    sleep 0.01
  done

  $swap
  kill -CONT "$(awk '/stopped by SIGSTOP/ { print $1; exit }' trace)"
  code=0
  wait $command || code=$?
  diff -r new second/ || fail "$* changed the second store after $swap"

  # A command can follow its folder, but not the files that have left it.
  if [ "$swap" = swap_files ]; then
    [ $code -eq 3 ] || fail "$* exited with $code after $swap"
    diff -r old first || fail "$* changed the first store after $swap"
  else
    [ $code -eq 0 ] || fail "$* exited with $code after $swap"
    diff -r expected first || fail "$* didn't finish on the first store after $swap"
    diff expected.out out || fail "$* printed something else after $swap"
  fi
}

run old init
log 1 9 | run old ingest -
run new init
log 1 5 | run new ingest -
run new publish May
log 10 11 > more.log

for swap in swap_link swap_folders swap_files; do
  swap_during $swap cleanup
  swap_during $swap publish June
  swap_during $swap rename-vessel Aroha Tiare
  swap_during $swap ingest more.log
  swap_during $swap withdraw north 30
done
