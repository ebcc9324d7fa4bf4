import ./shapes { outline, rectangle }

fn piece_of(points: [Point]) -> Outline {
  Outline { points, edges: List.filled_by(points.size, at => at) }
}

fn mended(pieces: [List<Point>], scale: F64 = 1.0) -> List<Outline> {
  gauge = Gauge.of(rectangle(8.0 * scale, 8.0 * scale), is_clockwise: false)
  mend(pieces.map(points => piece_of(points.map(point => point * scale))), gauge)
}

test "a twist is cut off at its crossing, at any scale" {
  scale = F64(1).ldexp(each(-1000, 0, 1000))
  expect mended([outline([(0, 0), (4, 0), (4, 8), (8, 4), (0, 4)])], scale)
    == [Outline { points: rectangle(4.0 * scale, 4.0 * scale), edges: [0, 1, 3, 4] }]
}

test "a sliver that's inside out leaves no mark on the piece that it crosses" {
  sliver = outline([(3, 1), (3, 2), (5, 1)])
  expect mended([sliver, rectangle(4.0, 4.0)]) == [piece_of(rectangle(4.0, 4.0))]
}

test "two pieces that cross are joined" {
  square = rectangle(4.0, 4.0)
  expect mended([square, square.map(point => point + 2.0)]).map(piece => piece.points.size) == [8]
}

test "a twist is cut off where it goes through a side at a corner" {
  expect mended([outline([(0, 0), (4, 0), (4, 6), (6, 6), (4, 4), (0, 4)])])
    == [Outline { points: rectangle(4.0, 4.0), edges: [0, 1, 4, 5] }]
}

test "two pieces that cross at a shared corner are joined" {
  [joined] = mended([outline([(0, 0), (4, 0), (4, 3)]), outline([(0, 0), (8, 4), (0, 4)])])
    else panic("there's one piece")
  expect joined.points == outline([(4, 2), (8, 4), (0, 4), (0, 0), (4, 0)])
}

test "pieces that only touch are kept" {
  first = outline([(0, 0), (4, 0), (4, 4)])
  touching = each(outline([(0, 0), (2, 4), (0, 4)]), outline([(2, 2), (2, 4), (0, 4)]))
  expect mended([first, touching]) == [piece_of(first), piece_of(touching)]
}

test "what's left of a twisted piece is dropped if it's inside a sound one" {
  twisted = outline([(1, 1), (5, 1), (5, 6), (6, 5), (1, 5)])
  expect mended([rectangle(8.0, 8.0), twisted]) == [piece_of(rectangle(8.0, 8.0))]
}
