import ./chart { edge }
import ./fixtures { track_along_x }

test "a day has the larger of the turns at its ends, and the track's own ends have none" {
  stored = track_along_x([0, 100, 300, 450, 600, 750, 0])
  expect List.filled_by(6, night => measure_turn(stored, night)) == [100, 100, 50, 0, 900, 900]
  expect measure_turn(track_along_x([0, 100]), 0) == 0
}

test "the sharpest turn that the chart allows is measured exactly" {
  (low, high) = (Point { x: -edge, y: -edge }, Point { x: edge, y: edge })
  expect sharpest_turn([low, high, low]) == 7_331_283_108
}
