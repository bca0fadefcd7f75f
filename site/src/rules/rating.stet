// The table that relates the water's depth to its flow, which hydrologists call a rating.
import json { Json }
import ./measures { Depth, Flow, Thousandths }

pub data Point { depth: Depth, flow: Flow }
pub Point is Json

// The new row would have deeper water flowing less than shallower water.
pub data Contradicts { other: Point }

pub type Rating { pub readonly points: List<Point> }
  // allow(slow-guard): A table has tens of rows, or a few hundred if it was pasted.
  claim every later in 0..@points.size {
    every earlier in 0..later {
      @points[earlier].depth < @points[later].depth and @points[earlier].flow <= @points[later].flow
    }
  }

pub Rating is Json

pub fn Rating.new() -> Rating { Rating { points: [] } }

pub fn Rating.is_usable(self) -> Bool { @points.size >= 2 and @points.any(point => point.flow > 0) }

fn contradict(a: Point, b: Point) -> Bool {
  (a.depth < b.depth and a.flow > b.flow) or (a.depth > b.depth and a.flow < b.flow)
}

// Adds a row, in place of any that has the same depth.
pub fn Rating.put(edit self, point: Point) {
  claim if fails { identical(self, old self) } else { @points.has(point) }
  claim fails == any other in old @points {
    other.depth != point.depth
      and other.flow != point.flow
      and (other.depth < point.depth) != (other.flow < point.flow)
  }

  claim every other in old @points { other.depth == point.depth or @points.has(other) }
  claim every other in @points { other == point or (old @points).has(other) }

  if @points.first_where(other => contradict(point, other)) is some(other) {
    fail Contradicts { other }
  }

  at = @points.find_where(other => other.depth >= point.depth) else @points.size
  if at < @points.size and @points[at].depth == point.depth {
    @points[at] = point
  } else {
    @points.insert(at, point)
  }
}

pub fn Rating.remove(edit self, depth: Depth) {
  at = @points.find_where(point => point.depth == depth) else return
  _ = @points.remove(at)
}

pub fn Rating.is_exceeded_by(self, depth: Depth) -> Bool {
  @points.all(point => point.depth < depth)
}

// To the nearest thousandth, `flow` is what the line between the two rows gives at `depth`.
spec fn is_on_line(below: Point, above: Point, depth: Depth, flow: Flow) -> Bool {
  run = above.depth.units - below.depth.units
  weighted = below.flow.units * (above.depth.units - depth.units)
    + above.flow.units * (depth.units - below.depth.units)
  -run <= 2 * (flow.units * run - weighted) <= run
}

// Follows a straight line between rows, and from no flow at no depth up to the first. Above the
// table it gives the top row's flow, since a pipe that's nearly full stops following its curve.
pub fn Rating.flow_at(self, depth: Depth) -> Flow {
  claim every point in @points {
    if point.depth <= depth { point.flow <= result }
  }

  claim every point in @points {
    if point.depth >= depth { point.flow >= result }
  }

  claim every i, above in @points {
    below = if i == 0 { Point { depth: 0, flow: 0 } } else { @points[i - 1] }
    if below.depth <= depth < above.depth { is_on_line(below, above, depth, result) }
  }

  claim if @points.last() is some(top) and depth >= top.depth { result == top.flow }

  at = @points.find_where(point => point.depth >= depth) else return @points.last()?.flow else 0
  above = @points[at]
  if above.depth == depth { return above.flow }
  below = if at == 0 { Point { depth: 0, flow: 0 } } else { @points[at - 1] }
  interpolate(below, above, depth)
}

fn interpolate(below: Point, above: Point, depth: Depth) -> Flow {
  require below.depth <= depth < above.depth and below.flow <= above.flow
  claim below.flow <= result <= above.flow
  claim is_on_line(below, above, depth, result)

  run = above.depth.units - below.depth.units
  rise = above.flow.units - below.flow.units
  along = depth.units - below.depth.units
  Thousandths.units(below.flow.units + (rise * along + run / 2) / run)
}
