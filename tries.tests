import ./shapes { rounded_star }

type Halvings = Int where 0 <= it <= 7

test "each tolerance gets its own tracks, and the polygon is shrunk once for each" (
  asked: [Halvings; 10],
) {
  shape = Polygon.of(rounded_star(12, 5.0, 2.5, 0.82))
  var tries = Tries.new(shape)
  for halvings in asked {
    tolerance = F64(1e-3).ldexp(-halvings)
    expect tries.tracks(tolerance) == shrink(shape, tolerance)
  }

  expect tries.made.size == Set.of(asked).size
}
