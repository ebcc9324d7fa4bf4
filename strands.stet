// Cuts outlines where they cross, and closes the parts into outlines that don't.

import ./crossings {
  Crossing, LinkedSide, Side, are_among, crossing_point, find_crossings, outline_of, sides_of,
}
import ./gauges { Gauge }
import ./insets { Outline }
import ./polygon { Point }

// Every part of every side is in the result, so some of it may be inside out.
pub fn untangle(tangled: [Outline], gauge: Gauge) -> List<Outline> {
  var outlines = tangled.map(outline => sides_of(outline))
  var found = find_crossings(outlines, gauge)

  // Cutting at one crossing makes no new one, so a single round nearly always does it.
  for _ in 0..found.size {
    outlines = uncrossed(outlines, found, gauge)
    found = find_crossings(outlines, gauge)
    if found.is_empty() { break }
  }

  outlines.map(sides => outline_of(sides))
}

// Has each two sides that cross turn onto each other. That splits one outline, or joins two.
fn uncrossed(outlines: [List<Side>], found: [Crossing], gauge: Gauge) -> List<List<Side>> {
  proved require are_among(found, outlines)

  var strands = Strands.of(outlines)
  for crossing in found {
    strands.uncross(crossing.first.at, crossing.second.at, gauge)
  }

  strands.outlines()
}

// Sides that are linked into outlines, so that a cut costs the same however long its outlines are.
type Strands {
  sides: List<Side>,
  next: List<Size>,         // The position of the side that follows each.
  parts: List<List<Size>>,  // The positions of what each of the first sides has been cut into.
}
  claim @next.size == @sides.size and every at in @next { at < @sides.size }
  claim every whole in @parts {
    every at in whole { at < @sides.size }
  }

fn Strands.of(outlines: [List<Side>]) -> Strands {
  claim result.parts.size == outlines.sum(outline => outline.size)

  var sides = List<Side>(), next = List<Size>()
  for index, outline in outlines {
    invariant sides.size == outlines[..index].sum(done => done.size)

    next.append(List.filled_by(outline.size, at => sides.size + (at + 1) % outline.size))
    sides.extend(outline)
  }

  Strands { parts: List.filled_by(sides.size, at => [at]), sides, next }
}

// Earlier cuts may have left the crossing in any part of either side, or have undone it.
fn Strands.uncross(edit self, first: Size, second: Size, gauge: Gauge) {
  proved require first < @parts.size and second < @parts.size
  claim @parts.size == old @parts.size

  (ours, theirs, point) = @find_crossing(first, second, gauge) else return
  (our_rest, their_rest) = (@cut(first, ours, point), @cut(second, theirs, point))
  (@next[ours], @next[theirs]) = (their_rest, our_rest)
}

fn Strands.find_crossing(self, first: Size, second: Size, gauge: Gauge) -> (Size, Size, Point)? {
  proved require first < @parts.size and second < @parts.size
  claim if result is some((ours, theirs, _)) { ours < @sides.size and theirs < @sides.size }

  for ours in @parts[first] {
    for theirs in @parts[second] {
      point = crossing_point(@linked(ours), @linked(theirs), gauge) else continue
      return (ours, theirs, point)
    }
  }

  none
}

fn Strands.linked(self, at: Size) -> LinkedSide {
  proved require at < @sides.size

  LinkedSide { side: @sides[at], next: @sides[@next[at]].end }
}

// Ends one part of a side at a point, and returns the position of what went on from there.
fn Strands.cut(edit self, whole: Size, part: Size, point: Point) -> Size {
  proved require whole < @parts.size and part < @sides.size
  claim result < @sides.size and @sides.size >= old @sides.size and @parts.size == old @parts.size

  if point == @sides[part].end { return @next[part] }
  rest = @sides.size
  @sides.push(Side { ..@sides[part], start: point })
  @next.push(@next[part])
  @parts[whole].push(rest)
  @sides[part].end = point
  rest
}

fn Strands.outlines(self) -> List<List<Side>> {
  insets.cycles(@next)
    .map(cycle => cycle.map(at => @sides[at]).filter(side => side.start != side.end))
}
