import random
import ./random_shapes { scattered }
import ./rules { area, contains, deepest_crossing }
import ./shapes { outline }

fn bends(ring: [Point], end: Size) -> List<Point> {
  bends_on_way(ring, end, Gauge.of(ring, is_clockwise: area(ring) < 0.0))
}

test "a way is straight if nothing is in it" {
  expect bends(outline([(6, 0), (5, 3), (3, 1), (1, 3), (0, 0), (3, -2)]), 4).is_empty()
}

test "a way goes round what reaches over it from either side" {
  ring = outline([(9, 0), (8, 5), (6, -1), (4, 5), (0, 0), (1, -5), (3, 1), (5, -5)])
  expect bends(ring, 4) == outline([(6, -1), (3, 1)])
}

test "a way isn't caught on the tip of a spike that rounding has turned inside out" {
  twist = each(0.0, 5e-14, 9e-14)
  ring = outline([(1, 0), (1, 0.9), (1.0 + twist, 0.2), (0, 0.2), (0, 0), (0.5, -0.1)])
  expect bends(ring, 4).is_empty()
}

test "a way across the foot of a hairline spike isn't caught on what's in line with the spike" {
  ring =
    outline([(1, 0), (1, 0.9), (1.0 - 1e-15, 1e-15), (1, -0.1), (0, -0.1), (0, -0.5), (1, -0.5)])
  expect bends_on_way(ring, 2, Gauge.of(ring, is_clockwise: each(false, true))).is_empty()
}

// Whether the straight line between two of a ring's points stays in it.
fn is_in_sight(ring: [Point], a: Size, b: Size) -> Bool {
  (a + 1) % ring.size == b
    or (b + 1) % ring.size == a
    or (contains(ring, ring[a].mix(ring[b], 0.5))
      and deepest_crossing([ring, [ring[a], ring[b]]]) == 0.0)
}

// How far each point is from the first by the shortest way, worked out the slow and plain way.
fn plain_distances(ring: [Point]) -> List<F64> {
  sights = List.filled_by(ring.size, a => List.filled_by(ring.size, b => is_in_sight(ring, a, b)))
  var distances = List.filled_by(ring.size, at => if at == 0 { 0.0 } else { F64.infinity() })
  for _ in ring {
    for a, from in ring {
      for b, to in ring {
        if sights[a][b] {
          distances[b] = min(distances[b], distances[a] + (to - from).length())
        }
      }
    }
  }

  distances
}

test "a way is the shortest that stays inside any ring" (seed: u32) {
  var rng = random.new(seed)
  ring = scattered(rng.between(4, 24), edit rng)
  distances = plain_distances(ring)
  for end in 1..ring.size {
    way = [ring[0]] + bends(ring, end) + [ring[end]]
    length = List.filled_by(way.size - 1, at => (way[at + 1] - way[at]).length()).sum()
    expect length.is_near(distances[end], 1e-9)
  }
}
