import ./chart { edge }

test "the sharpest turn that the chart allows is measured exactly" {
  (low, high) = (Point { x: -edge, y: -edge }, Point { x: edge, y: edge })
  expect sharpest_turn([low, high, low], 0, 2) == 7_331_283_108
}
