import ./fixtures { points_along_x, track_along_x }

test "a path can start and end inside pieces" {
  track = track_along_x([0, 100, 200, 300, 200, 100, 0])
  expect track.path(2, 5) == points_along_x([200, 300, 200, 100])
}
