// Something that the observer saw, on one or more frames.
import ./chart { Point }

// One sighting of a smudge.
pub data Frame { unix_ms: Int, place: Point }

// The frames have only one order, so nothing that's worked out from them depends on the file's.
pub data Smudge { label: Text, frames: List<Frame> }
  where frames.size >= 1, every i in 1..frames.size { frames[i - 1].unix_ms < frames[i].unix_ms }
