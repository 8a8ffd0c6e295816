#!/bin/sh
# Runs the built program, $PROGRAM, on a hundred thousand objects.
set -eu

"$PROGRAM" generate --objects 100000 --nights 40 > sky.csv
[ "$(wc -l < sky.csv)" -eq 100001 ]
