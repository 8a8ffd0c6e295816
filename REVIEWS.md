# Reviews

## 2027-01-08, at ed47605
Two small bugs, and no known object missed where the rules promise to find it.

### Bugs
**1. `build` destroys a catalog that reaches its output path after the build has begun.** With no w.csv to begin with, name it twice by mistake:

    comet generate --objects 1000 | tee w.csv | comet build - -o w.csv

- Right answer: exit 2, with the catalog left in w.csv. Rule 8 in NOTES.md says that a build never overwrites my catalog, and w.csv begins with a catalog's header well before the index is saved.
- What it did: exit 0 with no warning, and the index replaced the only copy of the catalog, in 20 runs of 20. A catalog that was copied there during a slow build was lost too. One that's there from the start is kept.

**2. A leap second just before the year 0000 is accepted, and its answer contradicts itself.** No observer will meet this. Index a catalog for 0000-01-01 and 0000-01-02, and check at `--time 0000-01-01T00:59:60+01:00`.

- Right answer: it's the last millisecond of the year before 0000, so either exit 2, as `0000-01-01T00:00:00+01:00` gets, or no verdict with a true reason.
- What it did: exit 3, with "No verdict: 0000-01-01T00:00:00.000Z is outside the catalog, which runs from 0000-01-01T00:00:00.000Z to 0000-01-02T00:00:00.000Z."

### For the owner to decide
Each of these follows the rules as written, but could hurt. The first three call a known object new.
- **A catalog's first and last days are widened too little for some objects,** since the turn at each end counts as 0. By the generator's own formula, NEO 47153 is at `-232841.685 -7680.639` at `2027-12-30.5`. With README.md's index and `--radius 300`, a check there says "No known object". Its stored track is 606″ away. Over every noon of the year, 8 comets and NEOs strayed more than 60″ past a quarter of their turn, all on the first or last day. The default radius found all 8. A catalog of two nights has no widening at all. Should an answer on those days carry a warning?
- **A time with few decimals is taken as exact.** The row `Fast,0 0,36000 0`, from 2027-01-01, is found at `33840 0` at `2027-01-01.94`. Written to one decimal, as `2027-01-01.9`, that sighting gets "No known object". One decimal leaves 72 minutes open either way. Should a coarse time be refused, or get a warning?
- **A place has to be counted the same way as the catalog's track.** README.md says to write a track that crosses 0° with negative x, as in `W,-1000 0,1000 0`. At 06:00 that's at `-500 0`, and a check at `1295500 0`, the same spot of the sky, says "No known object". You've settled that the chart doesn't wrap. Should README.md say to try both ways of writing x?
- **A catalog with a faulty header isn't protected from `build -o`.** One that skips a date, or begins with an empty line, is overwritten with no warning. So is a sightings file. Should `build` replace only an index?
- **A sightings file that's cut between two lines looks whole.** Losing a last line that held the only `clear` smudge turned exit 1 into exit 0. Only the summary's count shows it. Should its header be able to give a count, as a catalog's can?

### What was tried, and held
- 1,488 random catalogs, with 22,320 checks and 37,200 smudges, against a separate exact model that decodes the index itself. They had the chart's edges, jumps, repeated rows and names, tolerances from 0 to the largest, snapshots every 1 to 1,000 days, and places and drifts on each side of their limits. Times came in all four forms, at both ends of their rounding, and a millisecond from midnight. The only differences were in `check`'s order of rows that all but tie, more than 24° away.
- Some 50 odd or malformed times, odd numbers and names, a byte-order mark, CR LF, a file given twice over, exact ties, and `screen` piped into itself.
- Every cut and every flipped bit of a small index. `verify` refused all 3,834, and `check` either refused or gave the same answer.
- Links, a full or closed output, two builds at once, a killed build, and an index that's rebuilt or copied over during `screen`.
- The generated year, and three objects over all the years 0000 to 9999. Screening 10,000 scattered sightings took 17 s as separate smudges and 9 s as one, where checking each took 40 s.

## 2027-01-08, a second review, at 5fff943
No new bug. The code hasn't changed since the review above, so its two bugs are still open.

### For the owner to decide
Each of these follows the rules as written, but could hurt. The first two call a new object known, so a discovery could be dropped.
- **`screen` can match a smudge to an object that's nearly 2° away, and moving the other way.** A match gets the object's whole widening and turn. With README.md's index, the smudge below gets `New,match,NEO 72043,2,6817.8,agrees` and exit 0, even with all four options at 0. Its x fell by 65″ in that hour, while the NEO's rose by about 780″. Of 10,000 made-up smudges, 3 matched, and 2 of those were over 1,700″ away. Should a match that needs its widening get a weaker verdict, and exit 1?

      smudge,time,x,y
      New,2027-12-13T21:45:00Z,-395996,25061
      New,2027-12-13T22:45:00Z,-396061,25153

- **With x written from 0° to 360°, most new objects get `match`.** A jump counts as a turn, so it widens its object by 90° on that day, and on the days before and after too. With 1296000 added to each negative x in the generated year and the sightings, 843 of 1,000 made-up smudges matched, where none did before. `build` gave no warning. For a small case, index `W,1294500 0,1295500 0,500 0` from 2027-01-01. On that date, the day before the jump, a smudge at `1100000,200000` at 21:00 and `1099900,200100` at 22:00 matches W from 78° away. You've settled that a jump isn't refused, and README.md advises against one, but calls it only "a dash across the chart". Should `build` warn of jumps, and README.md say what they cost?
- **On a catalog's first and last days, an object's true drift can be marked `differs`.** By the generator's formula, NEO 14350 is at `-194313.532 15581.063` at `2027-01-01T00:00:00Z`, and moves by `1637.561 -232.639` in the next hour. Given just that, `check` says "0 with that drift", and `screen` finds no match. Rule 4 says "never", which holds only because another rule makes a drift the whole day's average. Should rule 4 say so?
- **A label that begins with `"` can hide other smudges from a CSV reader.** With the labels `"fuzzy`, `New` and `12" scope`, Python's reader saw one `nearby` row, and no `clear` row for New. You asked for labels to be unquoted. Should such a label be refused?
- **A catalog can't have a plus sign, though declinations often do.** The cell `0 +5` is refused, with a message about the range and the decimals, both of which it meets. `check` and `screen` take `+5`. `--place` also takes `.5`, `1e3` and `1.0000`, which a catalog doesn't. Should they all take the same numbers?

### What was tried, and held
- The true, curved motion of all 4,888 comets and NEOs in the generated year, each screened against its own track at every hour: 42.7 million smudges of two frames. None was `clear` at the default radius. All but 133 matched, and those were on the first or last day.
- Sizes: three million objects, all printed by one check; ten years of nights; one smudge of 100,000 frames (23 s); and the year at tolerances of 0 and 3,600, and with snapshots every 1 and 365 days. No build from a file took over 5 s. The most memory was 1.4 GB, for daily snapshots.
- 4,000 altered indexes with their checksums mended crashed none of `check`, `screen` and `verify`. One small index partly copied over another of the same size was refused at all 458 points.
- Input that comes a byte at a time with a byte-order mark and CR LF, standard input that's closed or partly read, UTF-16, CR endings, an index in a pipe, and a full or closed standard error.
- `build -o` aimed at its own catalog through /dev/stdout, /dev/stdin and /dev/fd, odd file names, a limit on file size, one core, and the extremes of `generate`'s and `build`'s options.
- The only blemish was that `check` prints `-0.0` for a tiny negative figure, in 520 of 100,000 rows.
