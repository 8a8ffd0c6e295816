# Reviews

## 2027-01-08, at ed47605
Two small bugs, and no known object missed where the rules promise to find it.

### Bugs
**1. `build` destroys a catalog that reaches its output path after the build has begun.** With no w.csv to begin with, name it twice by mistake:

    comet generate --objects 1000 | tee w.csv | comet build - -o w.csv

- Right answer: exit 2, with the catalog left in w.csv. Rule 8 in NOTES.md says that a build never overwrites my catalog, and w.csv begins with a catalog's header well before the index is saved.
- What it did: exit 0 with no warning, and the index replaced the only copy of the catalog, in 20 runs of 20. A catalog that was copied there during a slow build was lost too. One that's there from the start is kept.

**2. A leap second just before the year 0000 is accepted, and its answer contradicts itself.** No observer will meet this. Index a catalog for 0000-01-01 and 0000-01-02, and check at `--time 0000-01-01T00:59:60+01:00`.

- Right answer: it's the last millisecond of the year before 0000, so either exit 2, as `0000-01-01T00:00:00+01:00` gets, or no verdict with a true reason.
- What it did: exit 3, with "No verdict: 0000-01-01T00:00:00.000Z is outside the catalog, which runs from 0000-01-01T00:00:00.000Z to 0000-01-02T00:00:00.000Z."

### For the owner to decide
Each of these follows the rules as written, but could hurt. The first three call a known object new.
- **A catalog's first and last days are widened too little for some objects,** since the turn at each end counts as 0. By the generator's own formula, NEO 47153 is at `-232841.685 -7680.639` at `2027-12-30.5`. With README.md's index and `--radius 300`, a check there says "No known object". Its stored track is 606″ away. Over every noon of the year, 8 comets and NEOs strayed more than 60″ past a quarter of their turn, all on the first or last day. The default radius found all 8. A catalog of two nights has no widening at all. Should an answer on those days carry a warning?
- **A time with few decimals is taken as exact.** The row `Fast,0 0,36000 0`, from 2027-01-01, is found at `33840 0` at `2027-01-01.94`. Written to one decimal, as `2027-01-01.9`, that sighting gets "No known object". One decimal leaves 72 minutes open either way. Should a coarse time be refused, or get a warning?
- **A place has to be counted the same way as the catalog's track.** README.md says to write a track that crosses 0° with negative x, as in `W,-1000 0,1000 0`. At 06:00 that's at `-500 0`, and a check at `1295500 0`, the same spot of the sky, says "No known object". You've settled that the chart doesn't wrap. Should README.md say to try both ways of writing x?
- **A catalog with a faulty header isn't protected from `build -o`.** One that skips a date, or begins with an empty line, is overwritten with no warning. So is a sightings file. Should `build` replace only an index?
- **A sightings file that's cut between two lines looks whole.** Losing a last line that held the only `clear` smudge turned exit 1 into exit 0. Only the summary's count shows it. Should its header be able to give a count, as a catalog's can?

### What was tried, and held
- 1,488 random catalogs, with 22,320 checks and 37,200 smudges, against a separate exact model that decodes the index itself. They had the chart's edges, jumps, repeated rows and names, tolerances from 0 to the largest, snapshots every 1 to 1,000 days, and places and drifts on each side of their limits. Times came in all four forms, at both ends of their rounding, and a millisecond from midnight. The only differences were in `check`'s order of rows that all but tie, more than 24° away.
- Some 50 odd or malformed times, odd numbers and names, a byte-order mark, CR LF, a file given twice over, exact ties, and `screen` piped into itself.
- Every cut and every flipped bit of a small index. `verify` refused all 3,834, and `check` either refused or gave the same answer.
- Links, a full or closed output, two builds at once, a killed build, and an index that's rebuilt or copied over during `screen`.
- The generated year, and three objects over all the years 0000 to 9999. Screening 10,000 scattered sightings took 17 s as separate smudges and 9 s as one, where checking each took 40 s.
