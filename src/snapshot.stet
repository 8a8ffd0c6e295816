// A snapshot files every object by the cell that it's in on one night.
//
// Objects are first grouped by speed, so that one fast object doesn't widen the search for all the
// slow ones. Each group has its own speed limit and its own size of cell. Its objects are sorted by
// cell, row by row, and cut into blocks. Both kinds of record are varints:
//
//   a directory   for each block, its speed limit, and the left, right, bottom and top of its cells
//   a block       for each object, how far its key is above the one before
//
// A key is the cell's number times the number of objects, plus the object's number.
import ./calendar { Night }
import ./chart { Point, arcsecond, edge }
import ./fields { Damaged, Reader }

const objects_per_block = 256
const min_cell_side = 60 * arcsecond
const max_grid_width = 2 * edge / min_cell_side + 1

// This keeps a key within an Int.
pub const max_objects = 1 << 32

pub type ObjectCount = Int where 1 <= it <= max_objects

// How far something moves in a day, along whichever axis it moves further.
pub type Speed = Int where 0 <= it <= 2 * edge

// Where an object is in a snapshot, and its top speed over the nights that the snapshot serves.
pub data Filing { point: Point, speed: Speed }

pub fn top_speed(path: [Point]) -> Speed {
  claim keeps_to(path, result)

  var speed: Speed = 0
  for i in 1..path.size {
    speed = max(speed, max((path[i].x - path[i - 1].x).abs(), (path[i].y - path[i - 1].y).abs()))
  }

  speed
}

pub spec fn keeps_to(path: [Point], speed_limit: Int) -> Bool {
  every i in 1..path.size { is_in_square(path[i], path[i - 1], speed_limit) }
}

pub spec fn is_in_square(point: Point, center: Point, half_side: Int) -> Bool {
  (point.x - center.x).abs() <= half_side and (point.y - center.y).abs() <= half_side
}

// Asks for the objects that could be within `reach` of a place, up to `days` from the snapshot.
pub data Probe { place: Point, reach: Size, days: Night }

// A rectangle of cells, which includes its sides.
data Area { left: Int, right: Int, bottom: Int, top: Int }

fn Area.overlaps(self, other: Area) -> Bool {
  @left <= other.right and other.left <= @right and @bottom <= other.top and other.bottom <= @top
}

fn Area.joined(self, other: Area) -> Area {
  Area {
    left: min(@left, other.left),
    right: max(@right, other.right),
    bottom: min(@bottom, other.bottom),
    top: max(@top, other.top),
  }
}

// The cells for one group of objects. A cell is about a day's travel wide.
data Grid { speed_limit: Speed }

fn Grid.cell_side(self) -> Int { max(@speed_limit, min_cell_side) }

// Returns the column for an x, or the row for a y. It may be off the chart.
fn Grid.line(self, coordinate: Int) -> Int { (coordinate + edge).floor_div(@cell_side()) }

fn Grid.width(self) -> Int { @line(edge) + 1 }

fn Grid.key(self, point: Point, object: Size, objects: ObjectCount) -> Int {
  (@line(point.y) * @width() + @line(point.x)) * objects + object
}

fn Grid.max_key(self, objects: ObjectCount) -> Int { @width() * @width() * objects - 1 }

fn Grid.cell(self, key: Int, objects: ObjectCount) -> Area {
  (row, column) = (key / objects / @width(), key / objects % @width())
  Area { left: column, right: column, bottom: row, top: row }
}

// Returns the cells from which an object could get to the probe without breaking the speed limit.
fn Grid.window(self, probe: Probe) -> Area {
  range = probe.reach + @speed_limit * probe.days
  Area {
    left: @line(probe.place.x - range),
    right: @line(probe.place.x + range),
    bottom: @line(probe.place.y - range),
    top: @line(probe.place.y + range),
  }
}

pub data Encoded { directory: List<u8> = [], blocks: List<List<u8>> = [] }

// An object's number is its position in `filings`.
pub fn encode(filings: [Filing]) -> Encoded {
  require 1 <= filings.size <= max_objects

  var encoded = Encoded {}
  for group in speed_groups(filings) {
    speed_limit = group.map(object => filings[object].speed).max() else continue
    grid = Grid { speed_limit }
    var keys = group.map(object => grid.key(filings[object].point, object, filings.size))
    keys.sort_by_int(key => key)
    for block in keys.chunks(objects_per_block) { encoded.add_block(grid, block, filings.size) }
  }

  encoded
}

// Apart from the slowest group, the speeds in each are within a factor of two. Some are empty.
fn speed_groups(filings: [Filing]) -> List<List<Size>> {
  var groups = List.filled(u64(max_grid_width).bit_width() + 1, List<Size>())
  for object, filing in filings {
    groups[u64(filing.speed / min_cell_side).bit_width()].push(object)
  }

  groups
}

fn Encoded.add_block(edit self, grid: Grid, keys: [Int], objects: ObjectCount) {
  var block = List<u8>(), previous = 0, area = grid.cell(keys[0], objects)
  for key in keys {
    fields.put(edit block, key - previous)
    previous = key
    area = area.joined(grid.cell(key, objects))
  }

  @blocks.push(block)
  fields.put(edit @directory, grid.speed_limit)
  for side in [area.left, area.right, area.bottom, area.top] { fields.put(edit @directory, side) }
}

// A block that has to be read, by its position in the directory, and the cells to look for in it.
pub type Visit { pub readonly position: Size, grid: Grid, window: Area }

// Returns the blocks that overlap the probe's windows.
pub fn find(directory: [u8], probe: Probe) -> List<Visit> {
  var entries = Reader(directory), visits = List<Visit>(), position: Size = 0
  while not entries.rest.is_empty() {
    (grid, area) = read_entry(edit entries)
    window = grid.window(probe)
    if area.overlaps(window) { visits.push(Visit { position, grid, window }) }
    position += 1
  }

  visits
}

fn read_entry(edit entries: Reader) -> (Grid, Area) {
  grid = Grid { speed_limit: entries.number(0, 2 * edge) }
  last = grid.width() - 1
  left = entries.number(0, last)
  right = entries.number(left, last)
  bottom = entries.number(0, last)
  (grid, Area { left, right, bottom, top: entries.number(bottom, last) })
}

// Returns the numbers of the block's objects that are in the window.
pub fn Visit.scan(self, block: [u8], objects: ObjectCount) -> List<Size> {
  max_key = @grid.max_key(objects)
  var keys = Reader(block), key = 0, found = List<Size>()
  while not keys.rest.is_empty() {
    key += keys.number(0, max_key - key)
    if @grid.cell(key, objects).overlaps(@window) { found.push(key % objects) }
  }

  found
}

// Whether the object is fast enough to get from where it's filed to the probe.
pub spec fn is_in_range(filing: Filing, probe: Probe) -> Bool {
  is_in_square(filing.point, probe.place, probe.reach + filing.speed * probe.days)
}

// Rule 2, for cells: the key of an object that's in range names it, and a cell in the window.
pub proof fn window_covers_range(
  filing: Filing,
  speed_limit: Speed,
  probe: Probe,
  object: Size,
  objects: ObjectCount,
) {
  require is_in_range(filing, probe), filing.speed <= speed_limit, object < objects

  spec grid = Grid { speed_limit }
  spec key = grid.key(filing.point, object, objects)
  claim key % objects == object and grid.cell(key, objects).overlaps(grid.window(probe))

  (column, row) = (grid.line(filing.point.x), grid.line(filing.point.y))
  lines_keep_order(grid, -edge, filing.point.x, edge)  // So a column can't spill into the next row.
  lines_keep_order(grid, -edge, filing.point.y, edge)
  division_unpacks(row * grid.width() + column, object, objects)
  division_unpacks(row, column, grid.width())

  range = probe.reach + speed_limit * probe.days
  lines_keep_order(grid, probe.place.x - range, filing.point.x, probe.place.x + range)
  lines_keep_order(grid, probe.place.y - range, filing.point.y, probe.place.y + range)
}

proof fn lines_keep_order(grid: Grid, low: Int, middle: Int, high: Int) {
  require -(1 << 60) <= low <= middle <= high <= 1 << 60
  claim grid.line(low) <= grid.line(middle) <= grid.line(high)
}

proof fn division_unpacks(high: Int, low: Int, base: Int) {
  require high >= 0, 0 <= low < base
  claim (high * base + low) / base == high and (high * base + low) % base == low
}

pub proof fn speed_bounds_straying(path: [Point], speed: Int, from: Int, to: Int) {
  require keeps_to(path, speed), 0 <= from <= to < path.size
  claim is_in_square(path[to], path[from], speed * (to - from))

  if from < to { speed_bounds_straying(path, speed, from, to - 1) }
}
