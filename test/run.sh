#!/bin/sh
# Runs the built program, $PROGRAM, at its default size. It runs in an empty folder.
set -eu

"$PROGRAM" --workers 1 > alone 2> account
"$PROGRAM" > shared 2> account
cmp alone shared
grep -q '^Finished in' account
