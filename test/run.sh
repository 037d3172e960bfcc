#!/bin/sh
# Tests the exit codes of the built program, $PROGRAM. It runs in an empty folder.
set -eu

"$PROGRAM" --help | grep -q usage

code=0
"$PROGRAM" run missing 2> err || code=$?
[ "$code" = 2 ]
grep -q terms.json err
[ ! -e missing ]
