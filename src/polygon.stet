// Decides whether a state lies in a polygon (R7), with no rounding anywhere.
import ./units { Arm, Mass, State }

pub data Vertex { arm: Arm, mass: Mass }

type Relation = touches | counts | misses

// P1. The answer follows R7 for any list of vertices, so it does for those that meet R8.
pub fn contains(vertices: [Vertex], state: State) -> Bool {
  require state.mass > 0
  claim result == is_inside(vertices, state.mass, state.moment)

  spec point = point_of(state)
  var crossings = 0
  for at, from in vertices {
    invariant every i in 0..at { not is_on_edge(vertices[i], after(vertices, i), point) }

    to = vertices[if at + 1 < vertices.size { at + 1 } else { 0 }]
    match relate(from, to, state) {
      :touches => return true
      :counts => crossings += 1
      :misses => {}
    }
  }

  crossings % 2 == 1
}

inline fn relate(from: Vertex, to: Vertex, state: State) -> Relation {
  require state.mass > 0
  claim (result is :touches) == is_on_edge(from, to, point_of(state))
  claim if result is not :touches {
    (result is :counts) == edge_counts(from, to, point_of(state))
  }

  mass = state.mass
  if mass < min(from.mass, to.mass) or mass > max(from.mass, to.mass) { return :misses }

  (low, high) = if from.mass <= to.mass { (from, to) } else { (to, from) }
  rise = high.mass - low.mass
  if rise == 0 {
    is_between = min(low.arm, high.arm) * mass <= state.moment <= max(low.arm, high.arm) * mass
    return if is_between { :touches } else { :misses }
  }

  // These are the edge's arm at this mass and the state's CG, each multiplied by rise * mass.
  edge_arm = i128(low.arm * rise + (high.arm - low.arm) * (mass - low.mass)) * mass
  cg = i128(state.moment) * rise
  if edge_arm == cg {
    :touches
  } else if edge_arm > cg and mass < high.mass {
    :counts
  } else {
    :misses
  }
}

// The rest of this file is R7 in the spec's own terms, for the claims above.

pub spec fn is_inside(vertices: [Vertex], mass: Int, moment: Int) -> Bool {
  point = point_at(mass, moment)
  (any i in 0..vertices.size { is_on_edge(vertices[i], after(vertices, i), point) })
    or range_list(0, vertices.size).count(i => edge_counts(vertices[i], after(vertices, i), point))
        % 2
      == 1
}

spec fn after(vertices: [Vertex], i: Int) -> Vertex {
  require 0 <= i < vertices.size

  if i == vertices.size - 1 { vertices[0] } else { vertices[i + 1] }
}

spec fn is_on_edge(a: Vertex, b: Vertex, point: Point) -> Bool {
  if not (min(a.mass, b.mass) <= point.mass <= max(a.mass, b.mass)) { return false }
  if a.mass != b.mass { return compare(crossing(a, b, point.mass), point.cg) == 0 }

  compare(whole(min(a.arm, b.arm)), point.cg) <= 0
    and compare(whole(max(a.arm, b.arm)), point.cg) >= 0
}

spec fn edge_counts(a: Vertex, b: Vertex, point: Point) -> Bool {
  (a.mass > point.mass) != (b.mass > point.mass)
    and compare(crossing(a, b, point.mass), point.cg) > 0
}

spec data Fraction { top: Int, bottom: Int }
spec data Point { cg: Fraction, mass: Int }

spec fn point_at(mass: Int, moment: Int) -> Point {
  Point { cg: Fraction { top: moment, bottom: mass }, mass }
}

spec fn point_of(state: State) -> Point { point_at(state.mass, state.moment) }
spec fn whole(n: Int) -> Fraction { Fraction { top: n, bottom: 1 } }

// c1 + (c2 - c1)(m - m1) / (m2 - m1)
spec fn crossing(a: Vertex, b: Vertex, mass: Int) -> Fraction {
  bottom = b.mass - a.mass
  Fraction { top: a.arm * bottom + (b.arm - a.arm) * (mass - a.mass), bottom }
}

// Returns a number with the sign of x - y.
spec fn compare(x: Fraction, y: Fraction) -> Int {
  difference = x.top * y.bottom - y.top * x.bottom
  if (x.bottom > 0) == (y.bottom > 0) { difference } else { -difference }
}
