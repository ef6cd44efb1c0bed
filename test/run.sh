#!/bin/sh
# Checks that the built program, $PROGRAM, starts, and refuses to run without its servers' addresses.
set -eu
unset DIRECTORY_URL CHANGES_URL

"$PROGRAM" --help | grep -q -- --service

code=0
"$PROGRAM" --lat 0 --lon 0 --service prescriptions 2> err || code=$?
[ "$code" = 2 ]
grep -q DIRECTORY_URL err
