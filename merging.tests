import vectors { vec2 }

// Events along a line, each joined to the next.
fn chain(places: [(F64, F64)]) -> Tracks {
  Tracks {
    nodes: places.map(((x, depth)) => Node { point: vec2(x, 0.0), depth }),
    arcs: List.filled_by(places.size - 1, at => {
      Arc { from: at, to: at + 1, edge_before: 0, edge_after: 1 }
    }),
  }
}

test "a chain of close events is thinned, and keeps its length" {
  tracks = chain([(0, 9), (0.6, 9), (1.2, 9), (1.8, 9), (2.4, 9)])
  expect merge_close_events(tracks, 0, tolerance: 1.0) == chain([(0, 9), (1.2, 9), (2.4, 9)])
}

test "events at different depths stay apart" {
  tracks = chain([(0, 9), (0, 10.5)])
  expect merge_close_events(tracks, 0, tolerance: 1.0) == tracks
}

test "an arc that would run downhill is turned round" {
  var tracks = chain([(0, 9), (5, 9.2), (0.5, 9.4)])
  tracks.arcs[0].to = 2
  expect merge_close_events(tracks, 0, tolerance: 1.0).arcs
    == [Arc { from: 0, to: 1, edge_before: 1, edge_after: 0 }]
}

test "near the outline, events coincide within an eighth of the shallower one's depth" {
  (distance, events) = each((0.099, 1), (0.101, 2))
  tracks = chain([(0, 0.8), (distance, 0.89)])
  expect merge_close_events(tracks, 0, tolerance: 50.0).nodes.size == events
}
