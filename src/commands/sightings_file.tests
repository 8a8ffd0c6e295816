import io
import random
import system { FakeDisk }

with Fs, Disk, FileInfo, FileControl = FakeDisk.new()

fn smudges_in(contents: [u8]) -> List<Smudge> {
  io.save("night.csv", contents)
  read_smudges("night.csv")
}

const good = "A,2027-01-01T21:00:00Z,843,4"

test "a file, worked by hand" {
  text = """
    smudge,time,x,y
    "b" é,1970-01-01T01:00:02+01:00,+1296000,-.5

    A,1970-01-01T00:00:02Z,0,0
    "b" é,1969-12-31T23:59:59.999Z,1.0010,-1296000
    A ,1970-01-01T00:00:02Z,0,0

    """

  early = Sighting { time: -1, place: Point { x: 1001, y: -edge } }
  late = Sighting { time: 2000, place: Point { x: edge, y: -500 } }
  centered = Sighting { time: 2000, place: Point { x: 0, y: 0 } }
  expect smudges_in(each("", "\u{feff}") + text.replace("\n", each("\n", "\r\n"))) == [
    Smudge { label: `"b" é`, sightings: [early, late] },
    Smudge { label: "A", sightings: [centered] },
    Smudge { label: "A ", sightings: [centered] },
  ]
}

test "a file needs its header, and a sighting" {
  expect smudges_in("") fails BadSighting { line: 1, problem: :bad_header }
  for wrong in ["", good, "smudge,time,y,x", "{header},note"] {
    expect smudges_in("{wrong}\n{good}\n") fails BadSighting { line: 1, problem: :bad_header }
  }

  expect smudges_in("{header}\n") fails BadSighting { line: 2, problem: :no_sightings }
}

test "the first faulty line is named, whatever faults follow it" {
  faults: List<(Text, Problem)> = [
    (" ", :wrong_cell_count),
    ("B,2027-01-01T21:00:00Z,843 4", :wrong_cell_count),
    ("B,2027-01-01T21:00:00Z,843,4,", :wrong_cell_count),
    (" ,2027-01-01T21:00:00Z,843,4", :bad_label),
    ("B\u{202e},2027-01-01T21:00:00Z,843,4", :bad_label),
    ("B,2027-01-01,843,4", :bad_time),
    ("B,2027-01-01T21:00:00,843,4", :bad_time),
    ("B,2027-01-01T21:00:00.0001Z,843,4", :bad_time),
    ("B,2027-01-01T21:00:00Z,,4", :bad_place),
    ("B,2027-01-01T21:00:00Z,843,4.0001", :bad_place),
    ("B,2027-01-01T21:00:00Z,-1296000.001,4", :bad_place),
    (good, :same_moment),
    ("A,2027-01-01T22:00:00+01:00,0,0", :same_moment),
  ]

  for (first, problem) in faults {
    for (second, _) in faults {
      _ = smudges_in("{header}\n{good}\n\n{first}\n{second}\ncut") catch BadSighting(refusal) {
        expect refusal == BadSighting { line: 4, problem }
        continue
      }

      panic("a faulty file was accepted")
    }
  }
}

test "a file that's cut inside any line is refused" {
  whole = "{header}\n{good}\n\nB,2027-01-01T21:00:00Z,1,23\n".replace("\n", each("\n", "\r\n"))
  for size in 1..whole.size {
    if whole[size - 1] == '\n' { continue }
    expect smudges_in(whole[..size]) fails BadSighting { problem: :unfinished_line, .. }
  }
}

test "any bytes in a cell are read or refused" (noise: List<u8>) {
  var cells = good.bytes.split(',').map(cell => copy cell)
  cells[each(0..4)] = noise
  _ = parse_sighting(cells.join(",")) catch _ {}
}

test "each smudge has just its own sightings, whatever the order of the lines" (
  tracks: List<(Point, List<Point>)>,
  seed: u32,
) {
  if tracks.is_empty() { return }
  var written = Map<Text, Smudge>(), rows = List<(Text, Text)>()
  for number, (first, rest) in tracks {
    (label, places) = ("{number}", [first] + rest)
    sightings = List.filled_by(places.size, i => Sighting { time: i, place: places[i] })
    written[label] = Smudge { label, sightings }
    for sighting in sightings {
      (x, y) = (Arcseconds.units(sighting.place.x), Arcseconds.units(sighting.place.y))
      rows.push((label, "{label},{Moment.from_ms(sighting.time)},{x},{y}\n"))
    }
  }

  var rng = random.new(seed)
  rng.shuffle(edit rows)
  expect smudges_in("{header}\n{rows.map(row => row.1).join("")}")
    == Set.of(rows.map(row => row.0)).map(label => written[label])
}
