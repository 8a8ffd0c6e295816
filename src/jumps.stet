// Finds where a catalog's x wraps around. The chart doesn't, so it takes that as a dash across the
// sky, and a turn so sharp that the object is listed for most smudges.
import ./calendar { Calendar, Night }
import ./catalog { Row }
import ./chart { degree }

const half_the_sky = 180 * degree

// The object jumps between this night and the next.
pub data Jump { name: Text, night: Night }

pub fn first_in(row: Row) -> Jump? {
  for night in 0..row.positions.size - 1 {
    change = row.positions[night + 1].x - row.positions[night].x
    if change.abs() > half_the_sky { return Jump { name: row.name, night } }
  }

  none
}

// How many objects jump, and the first jump of the first of them.
pub data Tally { objects: Size = 0, first: Jump? = none }

pub fn Tally.add(edit self, first_jump: Jump) {
  @objects += 1
  if @first is none { @first = first_jump }
}

// Returns none if no object jumps.
pub fn Tally.warning(self, nights: Calendar) -> Text? {
  first = try @first
  "Warning: x has a jump of over half the sky for {@objects.with_noun("object", "objects")}, "
    + "which spoils answers. The first is {first.name}, "
    + "from {nights.date(first.night)} to {nights.date(first.night + 1)}. "
    + "Use negative x for a track that crosses zero."
}
