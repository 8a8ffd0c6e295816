// Why an object's key leads a search to it.
part of snapshot

// Rule 2, for cells: the key of an object that's in range names it, and a cell in the window.
pub proof fn window_covers_range(
  filing: Filing,
  speed_limit: Speed,
  widening: Length,
  probe: Probe,
  object: Size,
  objects: ObjectCount,
) {
  require is_in_range(filing, probe), object < objects
  require filing.speed <= speed_limit, filing.widening <= widening

  spec grid = Grid { speed_limit, widening }
  spec key = grid.key(filing.point, object, objects)
  claim key % objects == object and grid.cell(key, objects).overlaps(grid.window(probe))

  (column, row) = (grid.line(filing.point.x), grid.line(filing.point.y))
  lines_keep_order(grid, -edge, filing.point.x, edge)  // So a column can't spill into the next row.
  division_unpacks(row * grid.width() + column, object, objects)
  division_unpacks(row, column, grid.width())

  range = probe.reach + widening + speed_limit * probe.days
  lines_keep_order(grid, probe.place.x - range, filing.point.x, probe.place.x + range)
  lines_keep_order(grid, probe.place.y - range, filing.point.y, probe.place.y + range)
}

proof fn lines_keep_order(grid: Grid, low: Int, middle: Int, high: Int) {
  require -(1 << 60) <= low <= middle <= high <= 1 << 60
  claim grid.line(low) <= grid.line(middle) <= grid.line(high)
}

proof fn division_unpacks(high: Int, low: Int, base: Int) {
  require high >= 0, 0 <= low < base
  claim (high * base + low) / base == high and (high * base + low) % base == low
}

// Whether the block is visited, or else lies outside its window.
spec fn is_dealt_with(block: Block, position: Int, probe: Probe, visits: [Visit]) -> Bool {
  window = block.grid.window(probe)
  not block.area.overlaps(window) or any visit in visits {
    visit.position == position and visit.grid == block.grid and visit.window == window
  }
}

proof fn is_visited(encoded: Encoded, filing: Filing, object: Size, probe: Probe, visits: [Visit]) {
  require encoded.files(filing, object), is_in_range(filing, probe)
  require every i, block in encoded.meaning { is_dealt_with(block, i, probe, visits) }
  claim any visit in visits { visit.finds(encoded, object) }

  if encoded.meaning.find_where(block => block.files(filing, object, encoded.objects)) is some(i) {
    block = encoded.meaning[i]
    key = block.grid.key(filing.point, object, encoded.objects)
    window = block.grid.window(probe)
    window_covers_range(
      filing, block.grid.speed_limit, block.grid.widening, probe, object, encoded.objects,
    )
    prove block.is_sound(encoded.objects) and block.keys.has(key)
    prove block.area.contains(block.grid.cell(key, encoded.objects))
    prove block.area.overlaps(window)
    prove is_dealt_with(block, i, probe, visits)
    prove every visit in visits {
      if visit.position == i and visit.grid == block.grid and visit.window == window {
        visit.matches(key, object, encoded.objects) and visit.finds(encoded, object)
      }
    }
  }
}
