import random
import ./random_shapes { scattered }
import ./rules { area, contains, deepest_crossing }
import ./shapes { outline }

fn bends(border: [Point], end: Size) -> List<Point> {
  bends_on_way(border, end, Gauge.of(border, is_clockwise: area(border) < 0.0))
}

test "a way is straight if nothing is in it" {
  expect bends(outline([(6, 0), (5, 3), (3, 1), (1, 3), (0, 0), (3, -2)]), 4).is_empty()
}

test "a way goes round what reaches over it from either side" {
  border = outline([(9, 0), (8, 5), (6, -1), (4, 5), (0, 0), (1, -5), (3, 1), (5, -5)])
  expect bends(border, 4) == outline([(6, -1), (3, 1)])
}

test "a way isn't caught on the tip of a spike that rounding has turned inside out" {
  twist = each(0.0, 5e-14, 9e-14)
  border = outline([(1, 0), (1, 0.9), (1.0 + twist, 0.2), (0, 0.2), (0, 0), (0.5, -0.1)])
  expect bends(border, 4).is_empty()
}

test "a way across the foot of a hairline spike isn't caught on what's in line with the spike" {
  border =
    outline([(1, 0), (1, 0.9), (1.0 - 1e-15, 1e-15), (1, -0.1), (0, -0.1), (0, -0.5), (1, -0.5)])
  expect bends_on_way(border, 2, Gauge.of(border, is_clockwise: each(false, true))).is_empty()
}

// Whether the straight line between two of a border's points stays in it.
fn is_in_sight(border: [Point], a: Size, b: Size) -> Bool {
  (a + 1) % border.size == b
    or (b + 1) % border.size == a
    or (contains(border, border[a].mix(border[b], 0.5))
      and deepest_crossing([border, [border[a], border[b]]]) == 0.0)
}

// How far each point is from the first by the shortest way, worked out the slow and plain way.
fn plain_distances(border: [Point]) -> List<F64> {
  sights =
    List.filled_by(border.size, a => List.filled_by(border.size, b => is_in_sight(border, a, b)))
  var distances = List.filled_by(border.size, at => if at == 0 { 0.0 } else { F64.infinity() })
  for _ in border {
    for a, from in border {
      for b, to in border {
        if sights[a][b] {
          distances[b] = min(distances[b], distances[a] + (to - from).length())
        }
      }
    }
  }

  distances
}

test "a way is the shortest that stays inside any border" (seed: u32) {
  var rng = random.new(seed)
  border = scattered(rng.between(4, 24), edit rng)
  distances = plain_distances(border)
  for end in 1..border.size {
    way = [border[0]] + bends(border, end) + [border[end]]
    length = List.filled_by(way.size - 1, at => (way[at + 1] - way[at]).length()).sum()
    expect length.is_near(distances[end], 1e-9)
  }
}
