import random
import vectors { vec2 }
import ./random_holes { grille, shaken }
import ./rules { winding }
import ./shapes { rectangle, regular, rounded_star }

type Halvings = Int where 0 <= it <= 7

test "each tolerance gets its own tracks, and the polygon is shrunk once for each" (
  asked: [Halvings; 10],
) {
  shape = Polygon.of(rounded_star(12, 5.0, 2.5, 0.82))
  var search = Search { shape, tolerance: 1e-3 }
  for halvings in asked {
    shrunk_within = F64(1e-3).ldexp(-halvings)
    expect search.tracks(shrunk_within) == shrink(shape, shrunk_within)
  }

  expect search.shrinkings.size == Set.of(asked).size
}

// What the tolerance is divided by for each shrinking, if it's divided by this for merging.
fn divisors_for(divisor: F64) -> List<F64> {
  shrinkings_to_untwist(0.001, 0.001 / divisor).map(shrunk_within => 0.001 / shrunk_within)
}

test "untwisting shares its shrinkings, and always has two that are fine enough" {
  expect divisors_for(1.0) == [1024.0, 256.0, 64.0, 16.0, 4.0, 1.0]
  expect divisors_for(2.0) == [1024.0, 256.0, 64.0, 16.0, 4.0, 2.0]
  expect divisors_for(4.0) == [1024.0, 256.0, 64.0, 16.0, 4.0]
  expect divisors_for(each(8.0, 16.0)) == [1024.0, 256.0, 64.0, 16.0]
  expect divisors_for(each(128.0, 256.0)) == [1024.0, 256.0]
  expect divisors_for(each(512.0, 1024.0)) == [4096.0, 1024.0]
  expect shrinkings_to_untwist(1e300, F64.epsilon()) == [F64.epsilon() / 4.0, F64.epsilon()]
}

// One facet of a square ends in a tiny knot on a grid, so many of its corners are on its sides.
test "a facet that winds backward round any spot is an overlap, however small" (seed: u32) {
  var rng = random.new(seed)
  shape = Polygon.of(rectangle(0.5, 0.5))
  square = solve(shape, 1e-9)
  (peak, step) = (square.nodes[4], F64(1).ldexp(-each(8, 16, 26)))
  for _ in 0..20 {
    knot = List.filled_by(rng.between(3, 5), _ => {
      Node { ..peak, point: peak.point + vec2(F64(rng.below(4)), F64(rng.below(4))) * step }
    })

    var facets = copy square.facets
    facets[0].nodes = [0, 1] + List.filled_by(knot.size, at => square.nodes.size + at)
    knotted = Solution { ..square, nodes: square.nodes + knot, facets }
    points = facets[0].nodes.map(node => knotted.nodes[node].point)
    for cell in 0..144 {
      spot = peak.point + vec2(F64(cell % 12) + 0.31, F64(cell / 12) + 0.57) * (step / 4.0)
      if winding(points, spot) < 0 { expect knotted.has_overlap(shape) }
    }
  }
}

// A polygon with thousands of holes needs this to be all but certain for each of them. It fails if
// any one of the three rules for necks is left out.
test "one fine shrinking is enough for holes whose walls are parallel but for rounding" {
  var rng = random.new(each(0..250)), exact = grille(2, 2)
  if each(false, true) {
    exact.holes = exact.holes.map(hole => regular(4).map(point => point * 0.5 + (hole[0] + 0.5)))
  }

  ground = shaken(exact, 1e-12, edit rng)
  shape = Polygon.with_holes(ground.outline, ground.holes)
  search = Search { shape, tolerance: 1e-13 }
  expect search.solution_from(shrink(shape, 1e-13 / 16.0), merged_within: 1e-13) is not none
}
