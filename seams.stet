// A seam is where a cut facet meets the top. It would be straight if the facet were quite flat, but
// among merged events a straight one can stray into the next facet. So it takes the shortest way
// that stays inside its own. That divides each facet between itself and the top, and so the cut
// roof covers just what the whole one does.

import ./gauges { Gauge }
import ./polygon { Point }

// Where the shortest way inside a facet's border bends, from its first point to the one at `end`.
// It follows the border like a string, which is pulled tight after each step.
pub fn bends_on_way(border: [Point], end: Size, gauge: Gauge) -> List<Point> {
  proved require end < border.size

  stops = List.filled_by(border.size, at => Stop { at, point: border[at] })
  var way: List<Stop> = [stops[0]]
  for next in 1..=end {
    way.push(stops[next])
    for _ in stops {
      if not tighten(edit way, stops, next, gauge) { break }
    }
  }

  way.filter(stop => stop.at != 0 and stop.at != end).map(stop => stop.point)
}

// A point of the border, and its position there.
data Stop { at: Size, point: Point }

// Pulls out the first bend that the border doesn't hold in place. It's false if there's none.
fn tighten(edit way: List<Stop>, border: [Stop], end: Size, gauge: Gauge) -> Bool {
  proved require 1 <= end < border.size

  for step in 1..way.size - 1 {
    // The points before `end` stay on one side of the way, and those after it on the other. So a
    // bend at one kind can only catch on the other kind.
    is_before = way[step].at < end
    bend = Bend {
      start: way[step - 1].point,
      corner: way[step].point,
      end: way[step + 1].point,
      sense: if is_before { gauge.sense } else { -gauge.sense },
    }

    play = bend.play(gauge)
    if play < -gauge.slack { continue }
    others = if is_before { border[end + 1..] } else { border[1..end] }
    caught = if play > gauge.slack { bend.wrapped_round(others, gauge) } else { [] }
    way = way[..step] + caught + way[step + 1..]
    return true
  }

  false
}

// Three points of a way. If the corner is free to be pulled out, it turns left where `sense` is 1,
// and right where it's -1.
data Bend { start: Point, corner: Point, end: Point, sense: F64 }

// How far a spot is from a line, toward the outside of the turn.
fn Bend.outside(self, from: Point, to: Point, spot: Point, gauge: Gauge) -> F64 {
  -@sense * gauge.left_of(from, to, spot)
}

// How wide the triangle is that pulling this bend straight would sweep. It's negative if the border
// holds the corner in place, and about 0 for a hairpin, which rounding may have turned either way.
fn Bend.play(self, gauge: Gauge) -> F64 {
  (back, ahead) = (gauge.offset(@corner, @start), gauge.offset(@corner, @end))
  @sense * ahead.cross(back) / max(max(back.length(), ahead.length()), (ahead - back).length())
}

// Whether the way would sweep over a spot by more than rounding, if this bend were pulled straight.
fn Bend.sweeps_over(self, spot: Point, gauge: Gauge) -> Bool {
  @outside(@start, @end, spot, gauge) > gauge.slack
    and @outside(@start, @corner, spot, gauge) <= gauge.slack
    and @outside(@corner, @end, spot, gauge) <= gauge.slack
}

// The stops that the way comes to rest on, in order, once this bend is pulled tight.
fn Bend.wrapped_round(self, stops: [Stop], gauge: Gauge) -> List<Stop> {
  var caught = stops.filter(stop => @sweeps_over(stop.point, gauge))
  var from = @start, wrapped = List<Stop>()
  for _ in 0..caught.size {
    next = caught.max_by(stop => {
      (ahead, aside) = (gauge.offset(from, @end), gauge.offset(from, stop.point))
      (@sense * aside.cross(ahead)).atan2(aside.dot(ahead))
    }) else break

    wrapped.push(next)
    from = next.point
    caught.retain(stop => @outside(from, @end, stop.point, gauge) > gauge.slack)
  }

  wrapped
}
