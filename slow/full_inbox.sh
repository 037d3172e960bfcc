#!/bin/sh
# Ten runs of test/full_inbox.py. Start it in an empty folder, with the built program in $PROGRAM.
exec "$(dirname "$0")/../test/full_inbox.py" 10
