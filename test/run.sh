#!/bin/sh
# Runs the built program, $PROGRAM, in an empty folder.
set -eu

"$PROGRAM" --help | grep -q usage
"$PROGRAM" sample farm
test "$(head -n 1 farm/milkings.csv)" = cow,date,milking,pen,milk
