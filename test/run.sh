#!/bin/sh
# Runs the built program, $PROGRAM, on the example in README.md. It starts in an empty folder.
set -eu

example=$(dirname "$0")/../example

"$PROGRAM" "$example/timetable" "$example/watches.csv" "$example/sightings.csv" > report
diff "$example/report.txt" report

code=0
"$PROGRAM" "$example/timetable" "$example/watches.csv" absent.csv 2> message || code=$?
test "$code" = 2
grep -q 'no such file or folder' message
