import ./polygon { Point }
import ./shapes { box, numbered, outline, rectangle, turned }

fn mended(outlines: [List<Point>], scale: F64 = 1.0) -> List<Outline> {
  gauge = Gauge.of(rectangle(8.0 * scale, 8.0 * scale), is_clockwise: false)
  mend(outlines.map(points => numbered(points.map(point => point * scale))), gauge)
}

test "a twist is cut off at its crossing, at any scale" {
  scale = F64(1).ldexp(each(-1000, 0, 1000))
  expect mended([outline([(0, 0), (4, 0), (4, 8), (8, 4), (0, 4)])], scale)
    == [Outline { points: rectangle(4.0 * scale, 4.0 * scale), edges: [0, 1, 3, 4] }]
}

test "a sliver that's inside out leaves no mark on the piece that it crosses" {
  sliver = outline([(3, 1), (3, 2), (5, 1)])
  expect mended([sliver, rectangle(4.0, 4.0)]) == [numbered(rectangle(4.0, 4.0))]
}

test "two pieces that cross are joined" {
  square = rectangle(4.0, 4.0)
  expect mended([square, square.map(point => point + 2.0)]).map(kept => kept.points.size) == [8]
}

test "a twist is cut off where it goes through a side at a corner" {
  expect mended([outline([(0, 0), (4, 0), (4, 6), (6, 6), (4, 4), (0, 4)])])
    == [Outline { points: rectangle(4.0, 4.0), edges: [0, 1, 4, 5] }]
}

test "two pieces that cross at a shared corner are joined" {
  [joined] = mended([outline([(0, 0), (4, 0), (4, 3)]), outline([(0, 0), (8, 4), (0, 4)])])
    else panic("there's one piece")
  expect joined.points == outline([(0, 0), (4, 0), (4, 2), (8, 4), (0, 4)])
}

test "pieces that only touch are kept" {
  first = outline([(0, 0), (4, 0), (4, 4)])
  touching = each(outline([(0, 0), (2, 4), (0, 4)]), outline([(2, 2), (2, 4), (0, 4)]))
  expect mended([first, touching]) == [numbered(first), numbered(touching)]
}

test "what's left of a twisted piece is dropped if it's inside a sound one" {
  twisted = outline([(1, 1), (5, 1), (5, 6), (6, 5), (1, 5)])
  expect mended([rectangle(8.0, 8.0), twisted]) == [numbered(rectangle(8.0, 8.0))]
}

// The polygon has a hole with an area of 1.
fn mended_with_holes(outlines: [List<Point>]) -> List<F64> {
  var gauge = Gauge.of(rectangle(8.0, 8.0), is_clockwise: false)
  gauge.allow_for_hole(box(3.0, 3.0, 4.0, 4.0))
  only_boundaries(mend(outlines.map(points => numbered(points)), gauge), gauge)
    .map(kept => gauge.area(kept.points) * 64.0)
    .sorted_by(size => -size)
}

test "a hole is kept, and an inside-out sliver isn't taken for one" {
  (hole, sliver) = (box(2.0, 2.0, 5.0, 5.0).reversed(), box(6.0, 6.0, 6.5, 6.5).reversed())
  expect mended_with_holes([rectangle(8.0, 8.0), hole, sliver]) == [64.0, -9.0]
}

test "a hole's twist is cut off" {
  twisted = outline([(2, 2), (5, 2), (5, 6), (6, 5), (2, 5)]).reversed()
  expect mended_with_holes([rectangle(8.0, 8.0), twisted]) == [64.0, -9.0]
}

test "a hole that crosses its outline opens into it, and holes that cross are joined" {
  hole = box(2.0, 2.0, 5.0, 5.0).reversed()
  expect mended_with_holes([rectangle(8.0, 4.0), hole]) == [26.0]
  expect mended_with_holes([rectangle(8.0, 8.0), hole, hole.map(point => point + 2.0)])
    == [64.0, -17.0]
}

test "any number of holes may cross one side, in any order" {
  var holes =
    List.filled_by(4, at => box(F64(2 * at) + 0.25, 2.0, F64(2 * at) + 1.75, 5.0).reversed())
  if each(false, true) { holes.reverse() }
  turn = each(0.0, 2.0, 4.0)
  outlines = ([rectangle(8.0, 4.0)] + holes).map(points => turned(points, turn))
  expect mended_with_holes(outlines).map(size => size.round_to(9)) == [20.0]
}

test "a piece whose arms cross round a hole doesn't fill it" {
  arms = outline([
    (0, 0),
    (8, 0),
    (8, 8),
    (3, 8),
    (3, 6),
    (6, 6),
    (6, 2),
    (2, 2),
    (2, 5),
    (4, 5),
    (4, 7),
    (0, 7),
  ])

  expect mended_with_holes([arms]) == [61.0, -14.0]
}

test "unsound outlines are given up in a few steps, until none is left" {
  expect counts_to_keep(0) == [0] and counts_to_keep(1) == [1, 0]
  expect counts_to_keep(7) == [7, 6, 4, 0] and counts_to_keep(10) == [10, 9, 7, 3, 0]
}
