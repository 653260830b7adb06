#!/bin/sh
# Checks that the built program starts, and stops with 2 in a folder that has no ledger.
set -eu

"$PROGRAM" --help | grep -q usage

code=0
"$PROGRAM" status 2> err || code=$?
test "$code" = 2
grep -q 'no ledger.json' err
