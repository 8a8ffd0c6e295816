#!/bin/sh
# Runs the built program, $PROGRAM, with real pipes and devices as its standard output.
set -eu

fail() {
  echo "$1"
  exit 1
}

printf 'object,2027-01-01,2027-01-02\nSlow,0 0,240 0\n' > sky.csv
"$PROGRAM" build sky.csv -o index

"$PROGRAM" build sky.csv -o /dev/stdout | cmp -s - index ||
  fail "the index that was piped isn't the one that was saved"

"$PROGRAM" build sky.csv -o /dev/null
"$PROGRAM" build sky.csv -o /dev/stdout > redirected
cmp -s redirected index || fail "the index that was redirected isn't the one that was saved"

ln -s linked link
for target in missing present; do
  "$PROGRAM" build sky.csv -o link
  [ -L link ] && cmp -s linked index || fail "build didn't follow a link whose target was $target"
done

echo mine > linked
for out in link /dev/fd/3; do
  code=0
  "$PROGRAM" build sky.csv -o "$out" 3>> linked || code=$?
  [ "$code" -eq 2 ] && [ "$(cat linked)" = mine ] || fail "build didn't keep the file behind $out"
done

code=0
"$PROGRAM" generate --objects 1000 | tee w.csv | "$PROGRAM" build - -o w.csv || code=$?
[ "$code" -eq 2 ] && "$PROGRAM" generate --objects 1000 | cmp -s - w.csv ||
  fail "build didn't keep the catalog that tee was writing"

# This has more rows than a pipe can hold.
awk 'BEGIN {
  print "smudge,time,x,y"
  for (n = 0; n < 100000; n++) print n ",2027-01-01T00:00:00Z,0,0"
}' > long.csv
head -2 long.csv > short.csv

{ "$PROGRAM" screen index long.csv || echo $? > code; } | head -1 > /dev/null
[ "$(cat code)" -eq 141 ] || fail "screen didn't exit with 141 when its reader went away"

expect_lost_output() {
  code=0
  "$PROGRAM" "$@" > /dev/full 2> reason || code=$?
  [ "$code" -eq 2 ] && grep -q 'the disk is full' reason ||
    fail "$* exited with $code when its output was lost"
}

# Not every system has this device.
[ -c /dev/full ] || exit 0

expect_lost_output check index --time 2027-01-01T00:00:00Z --place 90000 0
expect_lost_output check index --time 2027-01-01T00:00:00Z --place 0 0
expect_lost_output check index --time 2026-01-01T00:00:00Z --place 0 0
expect_lost_output screen index short.csv
expect_lost_output screen index long.csv
expect_lost_output verify index sky.csv
expect_lost_output generate --objects 1
