#!/bin/sh
# Tests the output and exit codes of the built program, $PROGRAM.
. "$(dirname "$0")/helpers.sh"

cat > north.log <<'END'
{"register":"north","version":1,"changes":[{"vessel":"Aroha","species":"tuna","kg":500}]}
{"register":"north","version":2,"changes":[{"vessel":"Aroha","species":"tuna","kg":-200}],"joint":{"id":"t1","registers":["north","south"]}}
END
cat > south.log <<'END'
{"register":"south","version":1,"changes":[{"vessel":"Moana","species":"tuna","kg":200}],"joint":{"id":"t1","registers":["north","south"]}}
END

expect_exit 3 store totals
expect_in err "there's no store here"

run store init
run store ingest north.log
expect_output 'vessel,kg\nAroha,500' store totals --by vessel

run store ingest - < south.log
expect_output 'vessel,kg\nAroha,300\nMoana,200' store totals --by vessel

run --help
expect_in out usage
