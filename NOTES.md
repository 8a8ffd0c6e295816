# Notes

## Open questions
None.

## Rules that must always hold
1. Every position that I supplied lies within the tolerance of its stored track.
2. An object that was within my search radius is never missed if it strayed from its stored track by no more than the tolerance plus its widening. That holds however fast it is, wherever the snapshots fall, and whatever drift I give.
3. A date outside the catalog gets no verdict, and every time inside it gets one. A smudge gets one exactly when all its sightings are inside.
4. I'm never told that an object's drift differs when it moved as I saw.
5. A damaged index is refused. It never tells me that my smudge is new.
6. A check decodes only the tracks that could have been nearby. One object that turns sharply doesn't widen the search for all the rest.
7. A catalog that's cut inside a row, or has fewer objects than it says, is refused.
8. A build replaces nothing of mine but an index or an empty file.
9. I never get a verdict for a time of day that I didn't give.
10. If a smudge gets a verdict, every object that `check` would list for any of its sightings is listed.
11. An object that moved straight between its supplied positions always matches my two or more sightings of it, if each is within the place error and both radii of where it was.
12. A smudge's rows never depend on other smudges, or on the order of the lines.
13. A moment gets the same answer, whichever form I write it in.
14. A timestamp, such as 2027-03-04T21:00:00Z, keeps its meaning whatever other forms are accepted.
15. A match is never farther from any of my sightings than the match radius plus the tolerance plus 0.002″, however its track turns.
16. A CSV reader gets back every row of `screen`'s table, with each label and name as I wrote it.

## Other rules
- A catalog covers 00:00 UTC on its first date to 00:00 UTC on its last, inclusive. Later on the last date there's no verdict.
- A timestamp needs its seconds and a zone, and is exact to the millisecond: any further decimals have to be zeros. A leap second counts as its date's last millisecond.
- A decimal day, Julian date or modified Julian date needs its whole days, a point and 1 to 12 decimals. A 13th is refused even if it's a zero. The two Julian forms may have leading zeros.
- A Julian date with no decimals, such as `JD2461469` or `MJD61468`, is refused, as a date alone is. `JD2461469.0` is accepted.
- Those three forms are in UTC, with 86,400 seconds in every day, and are rounded to the nearest millisecond, with an exact half going to the later one. Every other rule goes by the rounded time, even the limit of the years 0000 to 9999. So `9999-12-31.999999999` is refused.
- A catalog needs at least one object and two nights, and its dates have to be consecutive. One bad line refuses it all. Empty lines are skipped.
- Every object needs a position for every night, or the catalog is refused.
- `objects=N` is optional. Without it, a catalog that's cut between two rows looks whole.
- A jump is found in the supplied x, whatever the tolerance. Its warning comes after the build's summary.
- A name is any text that isn't blank and has no commas, control characters or marks that change its direction. Two rows with one name are two objects.
- A number with too many decimals is refused, and never rounded.
- An object is listed if its stored track is within the radius plus the tolerance plus its widening, plus 0.002″ for rounding.
- A turn is measured from the stored track's nightly positions, which are whole multiples of 0.001″. Turns and widenings are rounded up to that too.
- An object's drift is its average from the midnight at or before the time to the next one. At the catalog's last midnight, it's that of the day before.
- A drift agrees if it's within `--drift-error` plus twice the tolerance a day (2.5″ an hour by default), plus its day's turn a day.
- Drift ranks objects, and never removes one. They're listed with the agreeing drifts first, then by distance, and then by name.
- A sightings file's header has to be its first line, as a catalog's does. Nothing is trimmed or unquoted, and two labels are the same only if their bytes are.
- A sightings file is refused whole, at its first faulty line. Empty lines count in the numbering. Two sightings in one leap second are at the same moment.
- An offset is measured from the stored position that `check` uses, which is rounded down to 0.001″ on each axis.
- A smudge's drift allowance adds up turns as `check` rounds them. It's rounded up to 0.001″, and has 0.002″ more for the rounding of positions.
- A smudge's rows that tie on distance and name are in the catalog's order.
- `screen` decodes a track at most once for each smudge, and its summary adds those up. A smudge counts as matched if any of its rows is a match.
- `check` and `screen` needn't notice damage that can't change their answers, since `verify` refuses damage anywhere.
- `verify` expects the same objects in the same order. If the index is damaged and the catalog differs too, it reports the damage.
- `build` keeps an output file that it can't read. It judges a link, or a name such as /dev/stdout, by the file that it leads to, so `-o /dev/stdout >> night.csv` is refused too.
- `build`'s summary goes to standard error.
- `check`, `screen` and `verify` refuse an index in an earlier format, with exit 2 and advice to build it again.
- An index holds at most 2³² objects.
