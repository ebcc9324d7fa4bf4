test "near the outline, the tolerance is an eighth of the depth" {
  (depth, wanted) = each((100.0, 0.5), (4.0, 0.5), (2.0, 0.25), (8e-13, 1e-13))
  expect tolerance_at(0.5, depth) == wanted and standard_tolerance_at(0.5, depth) == wanted
}

test "at a tiny depth, only the standard form's tolerance stops at rounding" {
  depth = each(0.0, 1e-300, 7e-13)
  expect tolerance_at(0.5, depth) == depth / 8.0
  expect standard_tolerance_at(0.5, depth) == rounding
  expect standard_tolerance_at(1e-15, depth) == 1e-15
}
