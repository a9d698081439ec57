#!/bin/sh
# Runs the examples in README.md, in order, with the built program, $PROGRAM.
. "$(dirname "$0")/helpers.sh"

project=$(dirname "$0")/..
cp -R "$project/example" .
catches() { "$PROGRAM" "$@"; }

# An example is an indented block that begins with a prompt. Its output may have blank lines.
awk '
  /^    \$ / { in_example = 1 }
  /^[^ ]/ { in_example = 0; blanks = "" }
  !in_example { next }
  /^$/ { blanks = blanks "\n"; next }
  { print blanks substr($0, 5); blanks = "" }' "$project/README.md" > shown
expect_in shown '$ catches data init'

sed -n 's/^\$ //p' shown > commands
while read -r command; do
  printf '$ %s\n' "$command"
  eval "$command" < /dev/null 2>&1 || echo "exit code $?"
done < commands > printed
diff shown printed || fail "an example in README.md doesn't run as shown"

# The backup is made twice more, after a change each time, and the second time through a link.
back_up=$(grep '^flock ' commands)
for name in June July; do
  run data publish $name
  eval "$back_up"
  if [ $name = June ]; then mv data real; ln -s real data; fi
done

# Each backup is a store of its own, with the snapshots that there were at the time.
rm -r data real
for backup in backup-*; do
  run "$backup" snapshots
  wc -l < out
done | sort > counts
expect_equal "$(paste -s -d ' ' counts)" '1 2 3'
