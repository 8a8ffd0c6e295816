// A snapshot files every object by the cell that it's in on one night.
//
// Objects are first grouped by speed and by widening, so that one that's fast or turns sharply
// doesn't widen the search for all the rest. Each group has its own speed limit, widening and size
// of cell. Its objects are sorted by cell, row by row, and cut into blocks. Both kinds of record
// are varints:
//
//   a directory   for each block, its speed limit, its widening, and the left, right, bottom and
//                 top of its cells
//   a block       for each object, how far its key is above the one before
//
// A key is the cell's number times the number of objects, plus the object's number.
part proofs/filed

import ./calendar { Night }
import ./chart { Length, Point, arcsecond, edge, max_length }
import ./fields { Damaged, Reader }

const objects_per_block = 256
const min_cell_side = 60 * arcsecond

// This keeps a key within an Int.
pub const max_objects = 1 << 32

pub type ObjectCount = Int where 1 <= it <= max_objects

// How far something moves in a day, along whichever axis it moves further.
pub type Speed = Int where 0 <= it <= 2 * edge

// Where an object is in a snapshot, and its top speed and widening over the snapshot's days.
pub data Filing { point: Point, speed: Speed, widening: Length }

pub fn top_speed(path: [Point]) -> Speed {
  claim keeps_to(path, result)

  var speed: Speed = 0
  for i in 1..path.size {
    speed = max(speed, max((path[i].x - path[i - 1].x).abs(), (path[i].y - path[i - 1].y).abs()))
  }

  speed
}

pub spec fn keeps_to(path: [Point], speed_limit: Int) -> Bool {
  every i in 1..path.size { is_in_square(path[i], path[i - 1], speed_limit) }
}

pub spec fn is_in_square(point: Point, center: Point, half_side: Int) -> Bool {
  (point.x - center.x).abs() <= half_side and (point.y - center.y).abs() <= half_side
}

// Asks for the objects that could be within `reach` of a place, plus their own widening, up to
// `days` from the snapshot.
pub data Probe { place: Point, reach: Size, days: Night }

// A rectangle of cells, which includes its sides.
data Area { left: Int, right: Int, bottom: Int, top: Int }

fn Area.overlaps(self, other: Area) -> Bool {
  @left <= other.right and other.left <= @right and @bottom <= other.top and other.bottom <= @top
}

spec fn Area.contains(self, other: Area) -> Bool {
  @left <= other.left and other.right <= @right and @bottom <= other.bottom and other.top <= @top
}

fn Area.joined(self, other: Area) -> Area {
  Area {
    left: min(@left, other.left),
    right: max(@right, other.right),
    bottom: min(@bottom, other.bottom),
    top: max(@top, other.top),
  }
}

// The cells for one group of objects. A cell is about a day's travel wide.
data Grid { speed_limit: Speed, widening: Length }

fn Grid.cell_side(self) -> Int { max(@speed_limit, min_cell_side) }

// Returns the column for an x, or the row for a y. It may be off the chart.
fn Grid.line(self, coordinate: Int) -> Int { (coordinate + edge).floor_div(@cell_side()) }

fn Grid.width(self) -> Int { @line(edge) + 1 }

fn Grid.key(self, point: Point, object: Size, objects: ObjectCount) -> Int {
  (@line(point.y) * @width() + @line(point.x)) * objects + object
}

fn Grid.max_key(self, objects: ObjectCount) -> Int { @width() * @width() * objects - 1 }

spec fn Grid.has(self, area: Area) -> Bool {
  0 <= area.left <= area.right < @width() and 0 <= area.bottom <= area.top < @width()
}

fn Grid.cell(self, key: Int, objects: ObjectCount) -> Area {
  claim if 0 <= key <= @max_key(objects) { @has(result) }

  (row, column) = (key / objects / @width(), key / objects % @width())
  Area { left: column, right: column, bottom: row, top: row }
}

// Returns the cells from which an object could get to the probe without breaking the speed limit.
fn Grid.window(self, probe: Probe) -> Area {
  range = probe.reach + @widening + @speed_limit * probe.days
  Area {
    left: @line(probe.place.x - range),
    right: @line(probe.place.x + range),
    bottom: @line(probe.place.y - range),
    top: @line(probe.place.y + range),
  }
}

// What a block and its entry in the directory stand for.
spec data Block { grid: Grid, area: Area, keys: List<Int> }

spec fn entry_bytes(grid: Grid, area: Area) -> List<u8> {
  fields.bytes_of(grid.speed_limit)
    + fields.bytes_of(grid.widening)
    + fields.bytes_of(area.left)
    + fields.bytes_of(area.right)
    + fields.bytes_of(area.bottom)
    + fields.bytes_of(area.top)
}

spec fn directory_bytes(blocks: [Block]) -> List<u8> {
  blocks.flat_map(block => entry_bytes(block.grid, block.area))
}

// The bytes for key `i` of a block, and for those after it.
spec fn key_bytes(keys: [Int], i: Int) -> List<u8> {
  decreases keys.size - i
  claim result.is_empty() == not 0 <= i < keys.size

  if not 0 <= i < keys.size { return [] }
  fields.bytes_of(keys[i] - key_before(keys, i)) + key_bytes(keys, i + 1)
}

spec fn key_before(keys: [Int], i: Int) -> Int { keys.get(i - 1) else 0 }

spec fn Block.is_sound(self, objects: ObjectCount) -> Bool {
  @grid.has(@area) and every i, key in @keys {
    0 <= key_before(@keys, i) <= key <= @grid.max_key(objects)
      and @area.contains(@grid.cell(key, objects))
  }
}

// Whether the block has the object under its own cell, and limits that it keeps to.
spec fn Block.files(self, filing: Filing, object: Size, objects: ObjectCount) -> Bool {
  filing.speed <= @grid.speed_limit
    and filing.widening <= @grid.widening
    and @keys.has(@grid.key(filing.point, object, objects))
}

pub type Encoded {
  pub readonly objects: ObjectCount,
  pub readonly directory: List<u8> = [],
  pub readonly blocks: List<List<u8>> = [],
  meaning: ProofOnly<List<Block>> = proof_only([]),
}
  claim @directory == directory_bytes(@meaning) and @blocks.size == @meaning.size
  claim every i, block in @meaning { @blocks[i] == key_bytes(block.keys, 0) }
  claim every block in @meaning { block.is_sound(@objects) }

pub spec fn Encoded.files(self, filing: Filing, object: Int) -> Bool {
  0 <= object < @objects and any block in @meaning { block.files(filing, object, @objects) }
}

// An object's number is its position in `filings`.
pub fn encode(filings: [Filing]) -> Encoded {
  require 1 <= filings.size <= max_objects
  claim result.objects == filings.size
  claim every object, filing in filings { result.files(filing, object) }

  var encoded = Encoded { objects: filings.size }
  groups = grouped(filings)
  for done, group in groups {
    invariant every earlier in groups[..done] {
      every object in earlier { encoded.files(filings[object], object) }
    }

    encoded.add_group(group, filings)
  }

  encoded
}

// Apart from the lowest band, the lengths in each are within a factor of two.
fn band(length: Length) -> Size { u64(length / min_cell_side).bit_width() }

const band_count = band(max_length) + 1

// There's a group for each band of widening and band of speed. Most are empty.
fn grouped(filings: [Filing]) -> List<List<Size>> {
  claim every object in 0..filings.size {
    any group in result { group.has(object) }
  }

  claim every group in result {
    every object in group { object < filings.size }
  }

  var groups = List<List<Size>>()
  for object, filing in filings {
    group = band(filing.widening) * band_count + band(filing.speed)
    groups.grow_to(group + 1, [])
    groups[group].push(object)
  }

  groups
}

fn Encoded.add_group(edit self, group: [Size], filings: [Filing]) {
  proved require filings.size == @objects, every object in group { object < filings.size }
  claim @objects == old @objects and (old @meaning).is_prefix_of(@meaning)
  claim every object in group { @files(filings[object], object) }

  speed_limit = group.map(object => filings[object].speed).max() else return
  widening = group.map(object => filings[object].widening).max() else return
  grid = Grid { speed_limit, widening }
  var keys = group.map(object => grid.key(filings[object].point, object, @objects))
  prove every object in group {
    0 <= grid.key(filings[object].point, object, @objects) <= grid.max_key(@objects)
  }

  keys.sort_by_int(key => key)
  @add_blocks(grid, keys)
}

spec fn Grid.can_store(self, keys: [Int], objects: ObjectCount) -> Bool {
  every i, key in keys { 0 <= key_before(keys, i) <= key <= @max_key(objects) }
}

spec fn has_key(blocks: [Block], grid: Grid, key: Int) -> Bool {
  any block in blocks { block.grid == grid and block.keys.has(key) }
}

fn Encoded.add_blocks(edit self, grid: Grid, keys: [Int]) {
  proved require grid.can_store(keys, @objects)
  claim @objects == old @objects and (old @meaning).is_prefix_of(@meaning)
  claim every key in keys { has_key(@meaning, grid, key) }

  var start: Size = 0
  while start < keys.size {
    end = min(start + objects_per_block, keys.size)
    @add_block(grid, keys[start..end])
    start = end
  }
}

fn Encoded.add_block(edit self, grid: Grid, keys: [Int]) {
  proved require keys.size > 0, grid.can_store(keys, @objects)
  claim @objects == old @objects
  claim @meaning.last() is some(added)
    and @meaning == old @meaning + [added]
    and added.grid == grid
    and added.keys == keys

  var block = List<u8>(), previous = 0, area = grid.cell(keys[0], @objects)
  for i, key in keys {
    invariant previous == key_before(keys, i) and block + key_bytes(keys, i) == key_bytes(keys, 0)
    invariant grid.has(area) and every j in 0..i { area.contains(grid.cell(keys[j], @objects)) }

    fields.put(edit block, key - previous)
    previous = key
    area = area.joined(grid.cell(key, @objects))
  }

  @blocks.push(block)
  put_entry(edit @directory, grid, area)
  @meaning = proof_only(@meaning + [Block { grid, area, keys }])
}

fn put_entry(edit directory: List<u8>, grid: Grid, area: Area) {
  claim directory == old directory + entry_bytes(grid, area)

  fields.put(edit directory, grid.speed_limit)
  fields.put(edit directory, grid.widening)
  for side in [area.left, area.right, area.bottom, area.top] { fields.put(edit directory, side) }
}

// A block that has to be read, by its position in the directory, and the cells to look for in it.
pub type Visit { pub readonly position: Size, grid: Grid, window: Area }

pub spec fn Visit.is_to(self, encoded: Encoded) -> Bool {
  @position < encoded.meaning.size and encoded.meaning[@position].grid == @grid
}

pub spec fn Visit.finds(self, encoded: Encoded, object: Int) -> Bool {
  @is_to(encoded)
    and any key in encoded.meaning[@position].keys { @matches(key, object, encoded.objects) }
}

spec fn Visit.matches(self, key: Int, object: Int, objects: ObjectCount) -> Bool {
  0 <= key <= Int.max_value()
    and key % objects == object
    and @grid.cell(key, objects).overlaps(@window)
}

// Returns the blocks that overlap the probe's windows.
pub fn find(directory: [u8], probe: Probe) -> List<Visit> {
  claim every encoded: Encoded {
    if directory == encoded.directory {
      succeeds and every visit in result { visit.is_to(encoded) }
    }
  }

  // Rule 2, for a snapshot: each object that's in range is found by one of the visits.
  claim every encoded: Encoded, filing: Filing, object: Size {
    if succeeds
        and directory == encoded.directory
        and encoded.files(filing, object)
        and is_in_range(filing, probe) {
      any visit in result { visit.finds(encoded, object) }
    }
  } by {
    is_visited(encoded, filing, object, probe, result)
  }

  var entries = Reader(directory), visits = List<Visit>(), position: Size = 0
  while not entries.rest.is_empty() {
    invariant every encoded: Encoded {
      if directory == encoded.directory {
        position <= encoded.meaning.size
          and entries.rest == directory_bytes(encoded.meaning[position..])
      }
    }

    invariant every encoded: Encoded {
      if directory == encoded.directory {
        every visit in visits { visit.is_to(encoded) }
      }
    }

    invariant every encoded: Encoded, i: Size {
      if directory == encoded.directory and i < position {
        is_dealt_with(encoded.meaning[i], i, probe, visits)
      }
    }

    prove every encoded: Encoded {
      if directory == encoded.directory {
        encoded.meaning.get(position) is some(block)
          and block.grid.has(block.area)
          and entries.rest.starts_with(entry_bytes(block.grid, block.area))
      }
    }

    (grid, area) = read_entry(edit entries)
    prove every encoded: Encoded {
      if directory == encoded.directory {
        encoded.meaning.get(position) is some(block) and block.grid == grid and block.area == area
      }
    }

    window = grid.window(probe)
    if area.overlaps(window) { visits.push(Visit { position, grid, window }) }
    position += 1
  }

  visits
}

fn read_entry(edit entries: Reader) -> (Grid, Area) {
  claim every grid: Grid, area: Area {
    written = entry_bytes(grid, area)
    if grid.has(area) and (old entries.rest).starts_with(written) {
      succeeds and result == (grid, area) and old entries.rest == written + entries.rest
    }
  }

  grid = Grid { speed_limit: entries.number(0, 2 * edge), widening: entries.number(0, max_length) }
  last = grid.width() - 1
  left = entries.number(0, last)
  right = entries.number(left, last)
  bottom = entries.number(0, last)
  (grid, Area { left, right, bottom, top: entries.number(bottom, last) })
}

// Returns the numbers of the block's objects that are in the window.
pub fn Visit.scan(self, block: [u8], objects: ObjectCount) -> List<Size> {
  claim if succeeds {
    every object in result { object < objects }
  }

  claim every encoded: Encoded {
    if @is_to(encoded) and block == encoded.blocks[@position] and objects == encoded.objects {
      succeeds and every object in 0..objects { result.has(object) == @finds(encoded, object) }
    }
  }

  max_key = @grid.max_key(objects)
  var keys = Reader(block), key = 0, found = List<Size>()
  spec var done = 0
  while not keys.rest.is_empty() {
    invariant every encoded: Encoded {
      if @is_to(encoded) and block == encoded.blocks[@position] and objects == encoded.objects {
        written = encoded.meaning[@position].keys
        0 <= done <= written.size
          and keys.rest == key_bytes(written, done)
          and key == key_before(written, done)
          and every object in 0..objects {
            found.has(object) == any i in 0..done { @matches(written[i], object, objects) }
          }
      }
    }

    spec done += 1
    key += keys.number(0, max_key - key)
    if @grid.cell(key, objects).overlaps(@window) { found.push(key % objects) }
  }

  found
}

// Whether the object is fast enough to get from where it's filed to the probe.
pub spec fn is_in_range(filing: Filing, probe: Probe) -> Bool {
  is_in_square(filing.point, probe.place, probe.reach + filing.widening + filing.speed * probe.days)
}

pub proof fn speed_bounds_straying(path: [Point], speed: Int, from: Int, to: Int) {
  require keeps_to(path, speed), 0 <= from <= to < path.size
  claim is_in_square(path[to], path[from], speed * (to - from))

  if from < to { speed_bounds_straying(path, speed, from, to - 1) }
}
