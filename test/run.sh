#!/bin/sh
# Runs the built program, $PROGRAM, on a year of a hundred thousand objects, and compares its
# answers with a scan of the catalog by awk. The catalog is piped, since it takes 786 MB.
set -eu
export LC_ALL=C

fail() {
  echo "$1"
  exit 1
}

"$PROGRAM" generate | "$PROGRAM" build - -o sky.index
[ "$(wc -c < sky.index)" -lt 36500000 ] || fail "the index takes over a byte for each position"

"$PROGRAM" generate | "$PROGRAM" verify sky.index - > verified
grep -q '^All 36,500,000 positions' verified || fail "verify didn't see every position"

# Columns 66 and 67 are March 6 and 7, and March 6 is as far from a snapshot as a night can be.
# Each line of `truth` has an object's name, its position at 03:00, and its hourly drift and speed.
"$PROGRAM" generate | cut -d, -f1,66,67 | awk -F, 'NR > 1 {
  split($2, from, " "); split($3, to, " ")
  dx = (to[1] - from[1]) / 24; dy = (to[2] - from[2]) / 24
  printf "%s,%.3f,%.3f,", $1, from[1] + 3 * dx, from[2] + 3 * dy
  printf "%.3f,%.3f,%.3f\n", dx, dy, sqrt(dx * dx + dy * dy)
}' | sort -t, -k6,6nr > truth

# Look at the ten fastest objects, and at twenty more from all the speeds.
awk 'NR <= 10 || NR % 5000 == 0' truth > targets
[ "$(wc -l < targets)" -eq 30 ] || fail "the catalog is short"

while IFS=, read -r name x y dx dy _; do
  "$PROGRAM" check sky.index --time 2027-03-06T03:00:00Z --place "$x" "$y" --radius 3600 \
    --drift "$dx" "$dy" --drift-error 0.001 > found || fail "nothing was found at $name"
  grep -q "^$name .* agrees$" found || fail "$name wasn't found with its own drift"

  awk -F, -v x="$x" -v y="$y" '($2 - x) ^ 2 + ($3 - y) ^ 2 <= 3600 ^ 2 { print $1 }' truth |
    sort > expected
  missed=$(awk '{ print $1, $2 }' found | sort | comm -13 - expected)
  [ -z "$missed" ] || fail "near $name, it missed $missed"

  decoded=$(awk '/^Decoded/ { print $2 }' found | tr -d ,)
  [ "$decoded" -lt 3000 ] || fail "near $name, it decoded $decoded tracks"
done < targets

# A radius that takes in the whole chart has to print every object, once.
"$PROGRAM" check sky.index --time 2027-03-06T00:00:00Z --place 0 0 --radius 3888000 > found
cut -d, -f1 truth | sort > expected
sed '1,2d;$d' found | awk '{ print $1, $2 }' | sort | cmp -s - expected ||
  fail "a search of the whole chart didn't print each object once"

# A night of 10,000 sightings: 2,500 objects of all speeds, on four frames that span ten minutes.
# Each place is off by nearly the whole place error, in a different direction each time.
awk -F, 'BEGIN { print "smudge,time,x,y" } NR % 40 == 1 {
  for (seconds = 0; seconds <= 600; seconds += 200) {
    x = $2 + $4 * seconds / 3600 + 1.99 * cos(NR * seconds)
    y = $3 + $5 * seconds / 3600 + 1.99 * sin(NR * seconds)
    printf "%s,2027-03-06T03:%02d:%02dZ,%.3f,%.3f\n", $1, seconds / 60, seconds % 60, x, y
  }
}' truth > night.csv

"$PROGRAM" screen sky.index night.csv > screened 2> summary || fail "$(cat summary)"
[ "$(awk -F, '$2 == "match" && $1 == $3' screened | wc -l)" -eq 2500 ] ||
  fail "a smudge didn't match its own object"

# Checking each sighting would decode about four times as many as screening does.
[ "$(awk '{ print $(NF - 1) }' summary | tr -d ,)" -lt 1500000 ] || fail "$(cat summary)"

# The rows are the same if each smudge has one sighting in each form of time.
awk -F, -v OFS=, 'NR > 1 {
  split($2, clock, /[TZ:]/)
  passed = (clock[2] * 3600 + clock[3] * 60 + clock[4]) / 86400
  if (NR % 4 == 1) $2 = sprintf("2027-03-0%.9f", 6 + passed)
  if (NR % 4 == 2) $2 = sprintf("JD%.9f", 2461470.5 + passed)
  if (NR % 4 == 3) $2 = sprintf("MJD%.9f", 61470 + passed)
} { print }' night.csv > mixed.csv

"$PROGRAM" screen sky.index mixed.csv > rescreened 2> summary || fail "$(cat summary)"
cmp -s rescreened screened || fail "the form of a time changed an answer"

# For the first 50 smudges, an object is near just as many sightings as check lists it for.
sed -n 2,201p night.csv | while IFS=, read -r label time x y; do
  "$PROGRAM" check sky.index --time "$time" --place "$x" "$y" | sed '1,2d;$d' |
    awk -v label="$label" '{ print label "," $1, $2 }'
done | sort > expected

awk -F, 'NR > 1 {
  if ($1 != label && ++smudges > 50) exit
  label = $1
  for (i = 0; i < $4; i++) print label "," $3
}' screened | sort | cmp -s - expected || fail "screen and check list different objects"

# NEO 72043 turns so sharply that it's listed from nearly 2° away. That's no match.
code=0
"$PROGRAM" screen sky.index - > screened 2> summary <<END || code=$?
smudge,time,x,y
New,2027-12-13T21:45:00Z,-395996,25061
New,2027-12-13T22:45:00Z,-396061,25153
END
[ "$code" -eq 1 ] && grep -qx 'New,nearby,NEO 72043,2,6817.8,agrees' screened ||
  fail "a far object on a sharp bend wasn't just nearby"

# Zero most of the last snapshots, and leave every track and the header as they are.
cp sky.index damaged.index
dd if=/dev/zero of=damaged.index bs=1000 seek=$(($(wc -c < sky.index) / 1000 - 400)) count=399 \
  conv=notrunc 2> /dev/null

expect_refusal() {
  code=0
  "$PROGRAM" "$@" > printed 2> reason || code=$?
  [ "$code" -eq 2 ] && [ ! -s printed ] && grep -q 'is damaged' reason ||
    fail "$1 didn't refuse a damaged snapshot"
}

expect_refusal check damaged.index --time 2027-12-25T00:00:00Z --place 0 0
{ head -201 night.csv; echo Late,2027-12-25T00:00:00Z,0,0; } | expect_refusal screen damaged.index -
"$PROGRAM" generate 2> /dev/null | expect_refusal verify damaged.index -
