# Notes

## Open questions
None.

## Rules that must always hold
1. Every position that I supplied lies within the tolerance of its stored track.
2. An object that was within my search radius is never missed if it strayed from its stored track by no more than the tolerance plus its widening. That holds however fast it is, wherever the snapshots fall, and whatever drift I give.
3. A date outside the catalog gets no verdict, and every time inside it gets one. A smudge gets one exactly when all its sightings are inside.
4. I'm never told that an object's drift differs when its average drift over that day was as I saw. The day runs from the midnight at or before my time to the next, and the catalog's last midnight counts with the day before it.
5. A damaged index is refused. It never tells me that my smudge is new.
6. A check decodes only the tracks that could have been nearby. One object that turns sharply doesn't widen the search for all the rest.
7. A catalog that's cut inside a row, or has fewer objects than it says, is refused.
8. A build replaces nothing of mine but an index or an empty file.
9. I never get a verdict for a time of day that I didn't give, so a date alone is refused, and so is a Julian date with no decimals.
10. If a smudge gets a verdict, every object that `check` would list for any of its sightings is listed.
11. An object that moved straight between its supplied positions always matches my two or more sightings of it, if each is within the place error and both radii of where it was.
12. A smudge's rows never depend on other smudges, or on the order of the lines.
13. A moment gets the same answer, whichever form I write it in, and no other form changes what a timestamp means.
14. A match is never farther from any of my sightings than the match radius plus the tolerance plus 0.002″, however its track turns.
15. A CSV reader gets back every row of `screen`'s table, with each label and name as I wrote it.

## Other rules
- A timestamp may have more than three decimals if the rest are zeros, and the Julian forms may have leading zeros. A leap second counts as its date's last millisecond.
- Times are printed as timestamps, and a catalog's header and `generate --start` take only plain dates.
- A catalog needs at least one object, two or more consecutive dates, and a position for every object on each.
- A catalog or a sightings file needs its header on its first line, and one faulty line refuses it all. Later empty lines are skipped, but count in the numbering. A sightings file is refused at its first fault, which may be a second sighting of one smudge in the same millisecond.
- A name or a label is any text that isn't blank and has no commas, control characters or marks that change its direction. Two rows with one name are two objects, and two labels are the same only if their bytes are.
- Input is never trimmed or unquoted. `screen` quotes only a label or a name that contains `"`.
- A number with too many decimals is refused, and never rounded.
- A stored position is rounded down to 0.001″ on each axis, and turns and offsets are measured from it. Turns and widenings are rounded up to 0.001″. What `screen` allows between two offsets adds up each day's own rounded turn, is rounded up too, and has 0.002″ more.
- `screen` prints smudges in order of first appearance. Within one, matches come first, then other agreeing drifts, then the rest, each by distance, then by the name as supplied, and then in the catalog's order.
- `screen` decodes a track at most once for each smudge, and its summary adds those up. A smudge counts as matched if any of its rows is a match.
- `verify` expects the same objects in the same order. If the index is damaged and the catalog differs too, it reports the damage.
- `build` prints its summary on standard error, and then any warning of jumps, with how many objects jump and the first one's name and first jump. It finds jumps in the supplied x, whatever the tolerance.
- `build` takes a file for an index if it begins with `COMETIX2` or `COMETIX1`, and keeps one that it can't read. It judges a link, or a name such as /dev/stdout, by the file that it leads to, so `-o /dev/stdout >> night.csv` is refused too.
- An index holds at most 2³² objects.
