#!/bin/sh
# Runs the built program, $PROGRAM, on a hundred thousand objects.
set -eu

"$PROGRAM" generate --objects 100000 --nights 120 > sky.csv
[ "$(wc -l < sky.csv)" -eq 100001 ]
"$PROGRAM" build sky.csv -o sky.index

# The index takes under a sixteenth of the catalog's space.
[ "$(wc -c < sky.index)" -lt "$(($(wc -c < sky.csv) / 16))" ]
