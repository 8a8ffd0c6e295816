# Known Comet Checker

`comet` tells you which known object a smudge could be, before you announce a discovery. It turns nightly positions into a compact index of straight pieces and occasional snapshots, and answers by decoding only the tracks that could have been nearby.

## Try it
    stet build -o tmp/comet && cd tmp
    ./comet generate | ./comet build - -o sky.index
    ./comet generate | ./comet verify sky.index -
    ./comet check sky.index --time 2027-03-04T21:30:00Z --place 120000 -9000 --radius 900 --drift 40 5

That makes up 100,000 objects for the nights of 2027, indexes them, checks the whole index for damage, compares every stored track with its positions, and looks up a smudge:

    4 known objects nearby, 2 with that drift.
    object          distance         x        y   dx/h  dy/h  drift
    Asteroid 52771     412.4  120095.5  -8598.8   42.8  13.5  agrees
    Asteroid 7492      744.2  119973.0  -9743.7   40.8   0.5  agrees
    Asteroid 62348     641.3  119361.9  -8936.2  -38.8  -0.5  differs
    Asteroid 65729     700.8  120615.9  -9334.4   -7.1   1.0  differs
    Decoded 569 of 100,000 tracks.

`--time` takes any of the forms under "Times". Lengths are in arcseconds, and drift is in arcseconds an hour. The radius is 900 by default, and `--drift-error` is 5. The drift is optional: it ranks objects, and never removes one. The figures come from the stored tracks, which may be off by the build's `--tolerance` (30 by default), so the search is widened by that much, and by more for a track that bends (see below). Each command has `--help`.

| Exit code | Meaning |
|-|-|
| 0 | `check` listed something, `screen` matched every smudge, or another command succeeded |
| 1 | `check` found no known object, `screen` left a smudge without a match, or `verify` found a mismatch |
| 2 | A bad argument, catalog or sightings file, a damaged or outdated index, a file that can't be read, saved or replaced, or output that can't be written |
| 3 | No verdict, since the time is outside the catalog. For `screen`, that's any smudge, and it outranks 1 |
| 141 | The output's reader went away, as `head` does |

## Times
`check --time` and the time column of `screen` take four forms. These are all the same moment, and get the same answer:

| Form | Example | Meaning |
|-|-|-|
| Timestamp | `2027-03-04T21:00:00Z` | The date, the time of day with its seconds, and a zone, to the millisecond at most |
| Decimal day | `2027-03-04.875` | The date, and how much of it has passed since 00:00 |
| Julian date | `JD2461469.375` | Days, where `JD2451545.0` is 2000-01-01T12:00:00Z |
| Modified Julian date | `MJD61468.875` | The Julian date less 2400000.5 |

The last three are in UTC, with 86,400 seconds in every day. They have 1 to 12 decimals, and no space, sign, exponent or zone. They're rounded to the nearest millisecond, with an exact half going to the later one, and then have to be in the years 0000 to 9999.

Every form needs the time of day, so `2027-03-04`, `JD2461469` and `MJD61468` are refused. Add `.0` if you mean the very start of that day, which for a Julian date is noon.

Times are always printed as timestamps. A catalog's header and `generate --start` take only plain dates.

## Screen a night
Put each sighting on a line. Lines with the same label are one smudge's, in any order.

    cat > night.csv <<END
    smudge,time,x,y
    A,2027-03-04T21:30:00Z,119980.2,-9739.5
    B,2027-03-04T21:30:00Z,120000,-12000
    A,2027-03-04T21:40:00Z,119987.9,-9740.6
    B,2027-03-04T21:40:00Z,120021.5,-11990
    C,2028-03-04T21:40:00Z,120500,-9000
    END
    ./comet screen sky.index night.csv

Standard output has only the table:

    smudge,verdict,object,near,distance,drift
    A,match,Asteroid 7492,2,8.6,agrees
    A,nearby,Asteroid 65729,2,753.8,differs
    B,clear,,,,
    C,no verdict,,,,

The summary goes to standard error:

    Screened 3 smudges: 1 matched, 0 only nearby, 1 clear, 1 without a verdict. Decoded 1,051 tracks.

- An object is **near** a sighting if `check` would list it there, with the same `--radius`. It gets a row if it's near any of the smudge's sightings, and `near` counts those.
- A sighting's **offset** is its place minus the object's stored position. `distance` is the length of the longest, over all the sightings.
- The drift `agrees` if every later offset is within its allowance of the earliest. That's twice `--place-error` (2 by default), plus `check`'s drift margin added up over the time between the two, each day with its own turn. With one sighting, the drift is blank.
- An object is a `match` if its drift agrees, and no offset is longer than the smaller of `--radius` and `--match-radius` (60 by default), plus the tolerance, plus 0.002″. Otherwise it's `nearby`. So one sighting is never enough for a match. A match gets no widening (see "Between two nights"), so **a known object on a sharp bend may be only `nearby`.**
- A smudge is `clear` if nothing is listed, and gets `no verdict` if any of its sightings is outside the catalog.

Smudges come in order of first appearance. Within one, matches come first, then other agreeing drifts, then the rest, each by distance and then by the name as you supplied it.

The table is CSV. A label or a name that contains `"` is put in quotation marks, with its own doubled, as in `"12"" scope"`. Nothing else is quoted, and input is never unquoted.

Times and places are written as for `check`, and one smudge may mix all four forms of time. `-` reads standard input. Every line has to end with a newline. A faulty line, or a second sighting of one smudge that rounds to the same millisecond, refuses the whole file. A refused file or a damaged index leaves standard output empty.

## Between two nights
The table's figures come from the straight line between one night and the next. An object may curve away from that line, so each one gets an allowance, which is measured on its stored track:
- A track's **turn** at a midnight is the length of the difference between its motion over the day before and over the day after, as vectors. It's 0 at the catalog's first and last midnights.
- A day's turn is the larger of those at its two ends. A midnight counts with the day after it, unless it's the catalog's last.
- The search for an object is widened by a quarter of its day's turn. That's its **widening**. There's none at exactly 00:00 UTC, when its position was supplied.
- At any time, its drift may be off by the whole of that turn a day, on top of the other margins, and still agree.

Nightly positions can't settle where an object was between them. **One that strays from its stored track by more than the tolerance plus its widening can still be missed.** A catalog of only two nights has no turns, and so no widening.

## Your own catalog
Give each object a row, and each night a column. A cell is x and y at 00:00 UTC, from -1296000 to 1296000 (±360°), with at most three decimals. The chart is flat, and doesn't wrap around. So write a track that crosses 0° with negative x on one side, and not with a jump of 360°.

    object,2027-01-01,2027-01-02,2027-01-03
    2P/Encke,1000.5 -200,1900 -150.25,2790 -98

Every line has to end with a newline, even the last, so that a row that's cut short is refused. To have missing rows noticed too, begin with the number of objects, as `generate` does: `objects=100000,2027-01-01,…`. The catalog is then refused unless it has exactly that many.

### Jumps
A **jump** is a change of more than 648000 (180°) in an object's x from one night to the next. It isn't refused. `build` warns on standard error of how many objects jump, and gives the first of them and the dates of its first jump. A jump of 360° costs you this:
- **On its day,** the object is taken to dash across the chart. It can be missed where it really was, so a known object can look new.
- **On that day, and the days before and after,** the jump counts as a turn, so the object is listed for any smudge within about 90° of its stored track, and its drift mark means little. If many objects jump, hardly any new smudge is `clear`, and `check` seldom says "No known object". A `match` still has to be close to the stored track.

## What a build replaces
`build -o` replaces only an empty file, or one that begins as an index does (`COMETIX2`, or the earlier `COMETIX1`), even if it's damaged further on. For any other file it exits with 2, names the file and leaves it untouched. That includes a file that arrives while the build is working. You can also send the index to a device, or down a pipe with `-o /dev/stdout`.

**An instant remains in which a file can't be protected.** To replace an index or an empty file, or to save through a link, `build` writes the new index beside it, takes a last look, and then renames the new one into place. Anything that arrives between that look and the rename is lost. So is whatever a program that still has the old file open writes afterward. A name that's still free when the save begins has no such instant, except on a disk with neither hard links nor an exclusive rename. A file behind a name such as /dev/fd/3 is written in place, straight after the last look.

## How it works
- **Pieces** (src/track.stet, src/track_codec.stet). A piece runs until the track has bent by the tolerance. Its end is predicted from the piece before, so it takes about three bytes.
- **Snapshots** (src/snapshot.stet). Every 16 days, objects are grouped by speed and by widening, and filed by cell. A check looks as far around as each group's limits allow, so objects that are fast or turn sharply don't widen the search for the rest.
- **Screening** (src/screening.stet, src/comparison.stet). Each sighting searches the snapshots as a check would, but a track is decoded only once for the smudge. Each object that was near is then compared with all the sightings.
- **The file** (src/index.stet, src/records.stet). Each track and each block of cells is a record with its own checksum, and a check reads only those that it needs.

For the example above, on four cores, the 786 MB catalog becomes a 36 MB index in 1.3 s, using 140 MB of memory. Replacing an index of that size adds about 0.1 s, since it's read to see that it hasn't changed. The check takes 3 ms. Screening 10,000 sightings takes 4 s if they're in fours, or 8 s if each is its own smudge, where checking each takes 20 s. `screen` keeps every row in memory until it has them all, at about 100 bytes each, and one smudge's decoded tracks at a time. That's 10 MB for those nights.

## What's proved
Rule numbers are those in NOTES.md. "Where the proofs stop" gives the limits that these share.

For `check`, with any index that `build` can write:
- Every supplied position is within the tolerance of the track that's read back from the file (rule 1).
- An object that was within your radius is listed, if it moved straight between its supplied positions, or strayed from its stored track by no more than the tolerance plus its widening (rule 2). That holds at any speed and any time in the catalog, wherever the snapshots fall.
- An object is listed exactly when its stored track is within the radius plus the tolerance plus its own widening plus 0.002″. If any is, you're never told "No known object".
- There's no verdict exactly when the time is outside the catalog (rule 3).
- A listed object is marked `agrees` if its average drift that day is as you saw (rule 4). It gets that mark exactly when its stored drift is within your `--drift-error` plus, for each day, twice the tolerance and its day's turn.
- The index is never refused, unless the file can't be read.

For `screen`, with any such index:
- A smudge has `no verdict` exactly when one of its sightings is outside the catalog (rule 3). The next three are about the other smudges.
- A smudge lists exactly the objects that are near one of its sightings, and so every one that `check` would list (rule 10). It's `clear` if there are none.
- An object that moved straight between its supplied positions is a `match` if the smudge has two or more sightings, all within the place error and both radii of where it was (rule 11). That holds however far apart in time they are.
- A match's stored position is never farther from any of the sightings than the match radius plus the tolerance plus 0.002″, however its track turns (rule 14).
- Each row's verdict and drift are as "Screen a night" describes. The allowance uses `check`'s rounded turns, is rounded up to 0.001″, and has 0.002″ more.
- No row is printed until the sightings file has been accepted and every smudge screened.

For the times that you give either command:
- A decimal day or either Julian date is accepted exactly when "Times" says, and is read as the nearest millisecond, with a half going to the later one. Nothing else is accepted but a timestamp.
- A moment is read as the same time in every form that's accepted, leap seconds aside (rule 13).
- The other forms never change what a timestamp means, or whether it's accepted (rule 13). Which timestamps are accepted, and what a leap second means, are only tested.

These rules are proved only in part:
- **A damaged index is refused (rule 5).** It's proved that a command gives no answer, and exits with 2, if any part that it reads fails its checksum, and that `verify` checks every part. That a checksum notices damage is only tested.
- **A check decodes only nearby tracks (rule 6).** It's proved to decode only those that a snapshot picks out for your search. That those are few, and nearby, is only tested.
- **A catalog that's cut short is refused (rule 7).** It's proved that a catalog with `objects=N` is accepted only with that many rows. Reading N, and noticing a cut inside a row, are only tested.
- **A build replaces only an index or an empty file (rule 8).** It's proved to write in just three ways: to a free name, in place of contents that it has read and that are empty or begin as an index does, or directly, once it has checked the path. That the last is only for pipes and names such as /dev/stdout, that its check is right, and that a file that arrives during the save is noticed, are only tested.
- **`verify` succeeds only if the index matches the catalog.** It's proved that a row passes only with the same name, and with every night within the tolerance. That `verify` compares every row of the catalog that you named, and reports one that fails, is only tested.

These are proved too:
- Turns and widenings are as "Between two nights" defines them, rounded up to the next 0.001″.
- `build` opens the catalog that you named, and saves every object that it reads, in order, under the dates that it read and at the tolerance that you asked for.
- Each answer gets its exit code from the table under "Try it". If a command fails, or its output can't be written, the code is 2, unless a closed pipe has ended it first.
- No bytes can cause a crash in decoding a track, or in reading a decimal day or a Julian date.

### Where the proofs stop
- They take it that your arguments, catalog and sightings were read correctly. Apart from times, that's only tested.
- They cover a row's words: its label, verdict, name and drift mark. The printed numbers and counts, the quoting of a label or a name that has a `"`, the order of the rows, and lining up `check`'s columns are only tested.
- They suppose that the index doesn't change while it's being read.
- They don't show that a command ends, or rule out a crash anywhere but in the two places above.

## What's only tested
- That every line of a catalog is read correctly and passed on unchanged, that arguments are read correctly, that a timestamp with a part left out is refused (rule 9), and that the defaults are as described.
- That the listing is in order and has no object twice, and that its figures and the counts in its summary lines are right. Answers are also compared with a plain scan of the supplied positions, on generated cases and at full size (test/run.sh), where one check prints all 100,000 objects.
- That a sightings file is read into the right smudges, or refused at its first faulty line.
- That `screen` prints its rows in order, once each, with the right figures and no other line but the header, and that its summary is right. Its answers are compared with a plain version that asks `check` about each sighting. In test/run.sh, each of 2,500 smudges with measuring error matches its own object.
- That a CSV reader gets back every row of `screen`'s table, with each label and name as you wrote it (rule 15).
- That `check` and `screen` pass each time to its reader unchanged. In test/run.sh, 10,000 sightings give the same rows as timestamps and in a mix of all four forms.
- That a smudge's rows don't depend on other smudges, or on the order of the lines (rule 12).
- That a snapshot picks out few tracks, and none that's far out of range, and that a sharp turn doesn't make it pick out other objects.
- That at a tolerance of 0, an object on a parabola is found where it really was, with its drift at that moment.
- That the index is small, and that its format hasn't changed.
- That the checksums notice a flipped bit anywhere, a file that's cut short, and a run of zeros.
- That `verify` accepts an index's own catalog, and notices a stray position, other nights, or a missing or extra object.
- That a generated catalog is refused wherever it's cut (rule 7).
- That `build` warns exactly when a catalog has jumps, with the right count, object and dates.
- That an interrupted build leaves the old index or the new one, and that two builds of one index can run at once.

## What's checked at run time
Damage is found by a CRC-32 on each record, which random damage passes about once in four billion times, and which is no defense against a forged file. `verify` checks every record. `check` looks only at those that it needs, so it doesn't notice damage elsewhere, which can't change its answer.
