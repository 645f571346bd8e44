#!/bin/sh
# Tries the built program, $PROGRAM, in an empty folder.
set -eu

"$PROGRAM" init --book papur
test -s papur/changes.txt
test -s papur/endings.txt
