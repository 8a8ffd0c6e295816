# Known Comet Checker

`comet` tells you which known object a smudge could be, before you announce a discovery. It turns nightly positions into a compact index of straight pieces and occasional snapshots, and answers by decoding only the tracks that could have been nearby.

## Try it
    stet build -o tmp/comet && cd tmp
    ./comet generate | ./comet build - -o sky.index
    ./comet generate | ./comet verify sky.index -
    ./comet check sky.index --time 2027-03-04T21:30:00Z --place 120000 -9000 --radius 900 --drift 40 5

That makes up 100,000 objects for the nights of 2027, indexes them, compares every stored track with its positions, and looks up a smudge:

    4 known objects nearby, 1 with that drift.
    object          distance         x        y   dx/h  dy/h  drift
    Asteroid 7492      744.2  119973.0  -9743.7   40.8   0.5  agrees
    Asteroid 52771     412.4  120095.5  -8598.8   42.8  13.5  differs
    Asteroid 62348     641.3  119361.9  -8936.2  -38.8  -0.5  differs
    Asteroid 65729     700.8  120615.9  -9334.4   -7.1   1.0  differs
    Decoded 575 of 100,000 tracks.

Lengths are in arcseconds, and drift is in arcseconds an hour. The drift is optional: it ranks objects, and never removes one. The figures come from the stored tracks, which may be off by the build's `--tolerance` (30 by default), so the search is widened by that much. Each command has `--help`.

| Exit code | Meaning |
|-|-|
| 0 | `check` listed something, or another command succeeded |
| 1 | `check` found no known object, or `verify` found a mismatch |
| 2 | A bad argument or catalog, a damaged index, or a file that can't be read or saved |
| 3 | No verdict, since the time is outside the catalog |

## Your own catalog
Give each object a row, and each night a column. A cell is x and y at 00:00 UTC, from -1296000 to 1296000 (±360°), with at most three decimals. The chart is flat, and doesn't wrap around.

    object,2027-01-01,2027-01-02,2027-01-03
    2P/Encke,1000.5 -200,1900 -150.25,2790 -98

Between two nights, an object is taken to move steadily in a straight line.

## How it works
- **Pieces** (src/track.stet, src/track_codec.stet). A piece runs until the track has bent by the tolerance. Its end is predicted from the piece before, so it takes about three bytes.
- **Snapshots** (src/snapshot.stet). Every 16 days, objects are grouped by speed and filed by cell. A check looks as far around as each group's speed limit allows, so fast objects don't widen the search for slow ones.
- **The file** (src/index.stet, src/records.stet). Each track and each block of cells is a record with its own checksum, and a check reads only those that it needs.

For the example above, on four cores, the 786 MB catalog becomes a 36 MB index in 1.3 s, using 130 MB of memory. The check takes 3 ms.

## What's proved
These hold for every input, of each call that returns.
- Every supplied position is within the tolerance of the pieces that are chosen for it.
- If a track comes within reach of a place, however fast it is, the cell that it's filed under is among those searched, provided that its group's speed limit is at least its own speed.
- Once its track is decoded, an object that was within the radius passes the distance test, at any millisecond of the day. If it moved as you saw, it passes the drift test too.
- The search gives no verdict exactly when the time is outside the catalog.
- No bytes can crash the decoder of a track.

## What's only tested
"Never missed" is proved in the parts above, and not from end to end. What joins them is tested:
- That catalogs and arguments are read correctly, and that tracks and snapshots read back as they were written.
- That objects get the right speed groups, that the right snapshot and blocks are read, and that all that passes is printed. Answers are compared with a plain scan of the supplied positions, on generated cases and at full size (test/run.sh).
- That the index is small, and that a check decodes few tracks.
- That an interrupted build leaves the old index or the new one.

Damage is checked at run time, by a CRC-32 on each record that's read. `verify` reads them all. `check` doesn't notice damage in the records that it doesn't need, which can't change its answer.
