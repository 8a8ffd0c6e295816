# Known Comet Checker

Before you announce a comet, you have to rule out everything that's already known. `comet` turns a catalog of nightly positions into a compact index, and then tells you which known objects a smudge could be. Read [Limits that can mislead you](#limits-that-can-mislead-you) before you trust it with a discovery.

Places and lengths are in arcseconds on a flat chart, and drift is in arcseconds an hour. Each command's `--help` lists its options.

## Build an index
These commands build the program, make up a catalog of 100,000 objects for the nights of 2027, and index it. The last one looks for damage in the index, and compares it with the catalog.

    stet build -o tmp/comet && cd tmp
    ./comet generate | ./comet build - -o sky.index
    ./comet generate | ./comet verify sky.index -

The 786 MB catalog becomes a 36 MB index in a few seconds. The index keeps each object's path as a **stored track** of straight pieces, which may be off by the `--tolerance` (30″ by default). Every 16 days, a snapshot files the objects by place and speed, so that a search decodes only the tracks that could be nearby.

In a catalog of your own, give each object a row and each night a column:

    objects=1,2027-01-01,2027-01-02,2027-01-03
    2P/Encke,1000.5 -200,1900 -150.25,2790 -98

A cell is x and y at 00:00 UTC, from -1296000 to 1296000 (±360°), with at most three decimals. Every line has to end with a newline, and there have to be exactly as many rows as `objects=` says. If you have no count, begin with just `object`.

`build` replaces only an empty file, or one that begins as an index does. It refuses any other, even one that arrives while it's working. You can also send the index to a device, or down a pipe with `-o /dev/stdout`. The other commands refuse an index in an earlier format, and tell you to build it again.

## Check a smudge
Say when and where you saw it, and how it drifted if you know:

    ./comet check sky.index --time 2027-03-04T21:30:00Z --place 120000 -9000 --drift 40 5

It lists the objects within the `--radius` (900″ by default):

    4 known objects nearby, 2 with that drift.
    object          distance         x        y   dx/h  dy/h  drift
    Asteroid 52771     412.4  120095.5  -8598.8   42.8  13.5  agrees
    Asteroid 7492      744.2  119973.0  -9743.7   40.8   0.5  agrees
    Asteroid 62348     641.3  119361.9  -8936.2  -38.8  -0.5  differs
    Asteroid 65729     700.8  120615.9  -9334.4   -7.1   1.0  differs
    Decoded 569 of 100,000 tracks.

Agreeing drifts come first, then the nearest objects, and ties go by name. Your drift never removes an object from the list.

### How close is close enough
An object may curve away from its stored track between two nights, so the search allows for that. A track's **turn** at a midnight is the length of the change in its daily motion, taken as a vector, and is 0 at each end of the catalog. A day's turn is the larger of those at its two midnights. The object's **widening** is a quarter of that, but there's none at exactly 00:00 UTC.

- An object is listed if its stored track is within the radius plus the tolerance plus its widening, plus 0.002″ for rounding.
- Its drift `agrees` if its motion that day differs from yours by no more than the **drift margin**. That's `--drift-error` (5″ an hour by default) plus, over a day, twice the tolerance and the day's turn.

### Times
You can write a time in four forms. These are all the same moment:

| Form | Example | Meaning |
|-|-|-|
| Timestamp | `2027-03-04T21:00:00Z` | It needs seconds and a zone, and can't be finer than a millisecond. |
| Decimal day | `2027-03-04.875` | The decimals say how much of that date has passed. |
| Julian date | `JD2461469.375` | It counts days, where `JD2451545.0` is noon on 2000-01-01. |
| Modified Julian date | `MJD61468.875` | It's the Julian date less 2400000.5. |

The last three are in UTC, with 86,400 seconds in every day. They need 1 to 12 decimals, and take no space, sign, exponent or zone. They're rounded to the nearest millisecond, with a half going up, and then have to be in the years 0000 to 9999. A date alone is refused, and so is `JD2461469`, since neither gives the time of day.

## Screen a night
To check many smudges at once, put each sighting on a line, in any order. Lines with the same label belong to one smudge. Write times and places as for `check`, and end every line with a newline.

    cat > night.csv <<END
    smudge,time,x,y
    A,2027-03-04T21:30:00Z,119980.2,-9739.5
    B,2027-03-04T21:30:00Z,120000,-12000
    A,2027-03-04T21:40:00Z,119987.9,-9740.6
    B,2027-03-04T21:40:00Z,120021.5,-11990
    C,2028-03-04T21:40:00Z,120500,-9000
    END
    ./comet screen sky.index night.csv

It prints a CSV table, and then a summary on standard error:

    smudge,verdict,object,near,distance,drift
    A,match,Asteroid 7492,2,8.6,agrees
    A,nearby,Asteroid 65729,2,753.8,differs
    B,clear,,,,
    C,no verdict,,,,
    Screened 3 smudges: 1 matched, 0 only nearby, 1 clear, 1 without a verdict. Decoded 1,051 tracks.

- An object gets a row if `check` would list it for any of the smudge's sightings, and `near` counts those sightings.
- A sighting's **offset** is its place minus the object's stored position, and `distance` is the length of the longest.
- The drift `agrees` if no offset differs from the earliest by more than twice `--place-error` (2″ by default), plus the drift margin added up over the time between them. With one sighting, the drift is blank.
- An object is a `match` if its drift agrees, and its distance is at most the smaller of `--radius` and `--match-radius` (60″ by default), plus the tolerance, plus 0.002″. Otherwise it's `nearby`.
- A smudge is `clear` if nothing is listed, and gets `no verdict` if any of its sightings is outside the catalog.

## Exit codes
| Code | Meaning |
|-|-|
| 0 | `check` listed something, `screen` matched every smudge, or another command succeeded. |
| 1 | `check` found no known object, `screen` left a smudge without a match, or `verify` found a mismatch. |
| 2 | An argument or a file was refused, or something couldn't be read or written. |
| 3 | A time is outside the catalog. For `screen`, one such smudge is enough, and this outranks 1. |
| 141 | The output's reader went away, as `head` does. |

## Limits that can mislead you
**A known object can look new, or fail to match.**
- Nightly positions can't settle where an object was between them. One that strays from its stored track by more than the tolerance plus its widening can be missed.
- A catalog's first and last days can be widened too little, so keep a spare night at each end. A catalog of two nights has no widening at all.
- A catalog runs from 00:00 UTC on its first date to 00:00 UTC on its last, so later on that date there's no verdict.
- `check` compares your drift with the day's average, so a true drift at one hour can be marked `differs`.
- A match needs two sightings and gets no widening, so a known object on a sharp bend may be only `nearby`.
- A time with few decimals is taken as exact. `2027-03-04.9` means 21:36:00, even if you rounded it from 22:30.
- The chart doesn't wrap around, and a place has to count x as the catalog does. Near 0°, try it both ways, as in -500 and 1295500.

**A jump in x spoils answers.** Write a track that crosses 0° with negative x on one side. If an object's x changes by more than 180° between two nights, `build` warns you, but takes it as a dash across the chart. That day the object can be missed where it really was. From the day before to the day after, a jump of 360° also lists it for any smudge within about 90°, and its drift mark means little. If many objects jump, hardly any smudge is `clear`.

**Files need some care.**
- A sightings file that's cut between two lines looks whole, and only the summary's count can show it. The same goes for a catalog without `objects=`.
- A catalog's numbers can't have a plus sign.
- A refused build stops reading, so a copy that `tee` was making of its input may be cut short.
- When `build` replaces a file or saves through a link, it takes a last look an instant before. Anything that's written there after that look is lost, even by a program that already has the file open. A free name is safe, except on a disk with neither hard links nor an exclusive rename.
- Random damage to an index gets past a checksum about once in four billion times, and checksums are no defense against forgery. Only `verify` checks the whole index. `check` and `screen` check the parts that their answers depend on.

## What's proved
The compiler proves these for every index that `build` can write.

- Every position that you supplied is within the tolerance of the track that's read back from the file.
- `build` saves every object that it reads from your catalog, in order, under its dates and at your tolerance. `check` and `screen` never refuse that index, unless it can't be read.
- At any time in the catalog, `check` lists every object that was within your radius, however fast, if it moved straight between its nightly positions or strayed no more than the tolerance plus its widening. It never marks a drift as `differs` if that day's average was as you saw.
- `screen` lists every object that `check` would, for any smudge that gets a verdict.
- An object that moved straight between its nightly positions matches two or more sightings of it, if each is within the place error and both radii of where it was.
- A match's stored position is never farther from a sighting than the match radius plus the tolerance plus 0.002″, however its track turns.
- Which objects are listed, and their drift marks and verdicts, follow the rules above exactly, with the margins rounded up slightly. There's no verdict exactly when a time is outside the catalog.
- `screen` prints nothing until it has accepted your file and screened every smudge.
- A decimal day or either Julian date is accepted exactly when "Times" says, and is read as the nearest millisecond. Nothing else is accepted but a timestamp. A moment is read the same in every form, leap seconds aside, and the other forms never change what a timestamp means.
- Each answer gets its exit code from the table. A command that fails, or can't write its output, exits with 2, unless a closed pipe has ended it first.
- No input can crash the code that decodes a track, or that reads a decimal day or a Julian date.

The proofs suppose that your arguments and files were read correctly, and that the index doesn't change while it's in use. They don't show that a command ends, or rule out other crashes.

These five are proved only in part:
- A command gives no answer if a part of the index that it reads fails its checksum, and `verify` reads every part. That checksums notice damage is only tested.
- `check` decodes only the tracks that a snapshot picks out. That those are few and nearby, even when another object turns sharply, is only tested.
- A catalog with `objects=N` is accepted only with that many rows. Reading N, and noticing a cut inside a row, are only tested.
- `build` writes only to a free name, over contents that it has read and found to be empty or to begin as an index does, or directly after a look at the path. It's only tested that this look is right, that direct writing is kept to pipes and devices, and that a file that arrives during the save is noticed.
- `verify` passes a row only if it has the same name and every night is within the tolerance. That it compares every row, and reports one that fails, is only tested.

## What's only tested
- Arguments, catalogs and sightings files are read correctly or refused, and the defaults are as described. That includes which timestamps are accepted, and what a leap second means.
- The printed numbers and counts are right, and the rows come in order, once each.
- A smudge's rows don't depend on other smudges, or on the order of the lines.
- A CSV reader gets back every row of `screen`'s table, with each label and name as you wrote it.
- At a tolerance of 0, an object on a parabola is found where it really was, with its drift at that moment.
- `build` warns exactly when a catalog has jumps.
- An interrupted build leaves the old index or the new one, and two builds of one index can run at once.
- The index is small, and its format hasn't changed.

The tests also compare answers with slow, plain versions, on generated cases and on a year of 100,000 objects. To check everything, run `stet prove --thorough` and then `stet test --thorough --scripts`.
