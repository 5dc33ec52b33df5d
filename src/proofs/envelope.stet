// Why comparing sides, as the code does, finds just the edges that share a point.
part of envelope

// This is positive to the left of the edge's line, negative to its right, and 0 on it.
spec fn offset(edge: Edge, point: Vertex) -> Int {
  (edge.to.arm - edge.from.arm) * (point.mass - edge.from.mass)
    - (edge.to.mass - edge.from.mass) * (point.arm - edge.from.arm)
}

spec fn is_between(from: Int, to: Int, value: Int) -> Bool {
  min(from, to) <= value <= max(from, to)
}

spec fn are_opposite(x: Int, y: Int) -> Bool { x < 0 < y or y < 0 < x }

spec fn holds(edge: Edge, point: Vertex) -> Bool {
  offset(edge, point) == 0
    and is_between(edge.from.arm, edge.to.arm, point.arm)
    and is_between(edge.from.mass, edge.to.mass, point.mass)
}

spec fn cross(a: Edge, b: Edge) -> Bool {
  are_opposite(offset(a, b.from), offset(a, b.to))
    and are_opposite(offset(b, a.from), offset(b, a.to))
}

spec fn touch(a: Edge, b: Edge) -> Bool {
  holds(a, b.from) or holds(a, b.to) or holds(b, a.from) or holds(b, a.to)
}

spec fn lies_at(edge: Edge, point: Vertex, part: Int, parts: Int) -> Bool {
  parts > 0
    and 0 <= part <= parts
    and blend(edge.from.arm, edge.to.arm, part, parts) == point.arm * parts
    and blend(edge.from.mass, edge.to.mass, part, parts) == point.mass * parts
}

// Returns how far along the edge the point is, as (part, parts).
spec fn place_of(edge: Edge, point: Vertex) -> (Int, Int) {
  claim if holds(edge, point) { lies_at(edge, point, result.0, result.1) }

  (from, to) = (edge.from, edge.to)
  if from.arm != to.arm {
    return ((point.arm - from.arm).abs(), (to.arm - from.arm).abs())
  }

  if from.mass != to.mass {
    return ((point.mass - from.mass).abs(), (to.mass - from.mass).abs())
  }

  (0, 1)
}

proof fn place_is_held(edge: Edge, point: Vertex, part: Int, parts: Int) {
  require lies_at(edge, point, part, parts)
  claim holds(edge, point)
}

proof fn turn_test_is_exact(edge: Edge, next: Edge) {
  require edge.to == next.from
  claim turns_cleanly(edge, next) == not (holds(edge, next.to) or holds(next, edge.from))

  if holds(edge, next.to) {
    (part, parts) = place_of(edge, next.to)
    prove coincide(edge, next, Places { first: part, second: parts, parts })
  } else if holds(next, edge.from) {
    (part, parts) = place_of(next, edge.from)
    prove coincide(edge, next, Places { first: 0, second: part, parts })
  } else {
    prove every at: Places {
      if coincide(edge, next, at) { at.first == at.parts and at.second == 0 }
    } by {
      // If they shared any other point, the shorter edge would lie within the longer.
      back = at.parts - at.first
      if at.second > back {
        place_is_held(edge, next.to, at.second - back, at.second)
      } else if back > 0 {
        place_is_held(next, edge.from, at.second, back)
      }
    }
  }
}

proof fn meeting_test_is_exact(a: Edge, b: Edge) {
  claim are_apart(a, b) == not (cross(a, b) or touch(a, b))

  if cross(a, b) {
    crossing_edges_meet(a, b)
  } else if touch(a, b) {
    touching_edges_meet(a, b)
  } else {
    prove every at: Places {
      if coincide(a, b, at) { false }
    } by {
      shared_point_is_found(a, b, at)
    }
  }
}

// Cramer's rule gives the point.
proof fn crossing_edges_meet(a: Edge, b: Edge) {
  require cross(a, b)
  claim not are_apart(a, b)

  parts = (offset(a, b.from) - offset(a, b.to)).abs()
  prove coincide(a, b, Places {
    first: offset(b, a.from).abs(),
    second: offset(a, b.from).abs(),
    parts,
  })
}

proof fn touching_edges_meet(a: Edge, b: Edge) {
  require touch(a, b)
  claim not are_apart(a, b)

  if holds(a, b.from) {
    (part, parts) = place_of(a, b.from)
    prove coincide(a, b, Places { first: part, second: 0, parts })
  } else if holds(a, b.to) {
    (part, parts) = place_of(a, b.to)
    prove coincide(a, b, Places { first: part, second: parts, parts })
  } else if holds(b, a.from) {
    (part, parts) = place_of(b, a.from)
    prove coincide(a, b, Places { first: 0, second: part, parts })
  } else {
    (part, parts) = place_of(b, a.to)
    prove coincide(a, b, Places { first: parts, second: part, parts })
  }
}

proof fn shared_point_is_found(a: Edge, b: Edge, at: Places) {
  require coincide(a, b, at)
  claim cross(a, b) or touch(a, b)

  if at.second == 0 {
    place_is_held(a, b.from, at.first, at.parts)
  } else if at.second == at.parts {
    place_is_held(a, b.to, at.first, at.parts)
  } else if at.first == 0 {
    place_is_held(b, a.from, at.second, at.parts)
  } else if at.first == at.parts {
    place_is_held(b, a.to, at.second, at.parts)
  } else {
    // The point is partway along both edges, so they cross unless they're on one line.
    ends_straddle(a, b, at)
    ends_straddle(b, a, Places { first: at.second, second: at.first, parts: at.parts })
    if offset(a, b.from) == 0 { edges_on_one_line_touch(a, b, at) }
  }
}

// If a point partway along b is on a's line, b's ends are on opposite sides of it, or both on it.
proof fn ends_straddle(a: Edge, b: Edge, at: Places) {
  require coincide(a, b, at) and 0 < at.second < at.parts
  claim are_opposite(offset(a, b.from), offset(a, b.to))
    or (offset(a, b.from) == 0 and offset(a, b.to) == 0)

  prove offset(a, b.from) * (at.parts - at.second) + offset(a, b.to) * at.second == 0
}

proof fn edges_on_one_line_touch(a: Edge, b: Edge, at: Places) {
  require coincide(a, b, at)
  require offset(a, b.from) == 0 and offset(a, b.to) == 0
  require offset(b, a.from) == 0 and offset(b, a.to) == 0
  claim touch(a, b)

  ranges_overlap(a.from.arm, a.to.arm, b.from.arm, b.to.arm, at)
  ranges_overlap(a.from.mass, a.to.mass, b.from.mass, b.to.mass, at)

  // The ranges overlap, so either an end of b is within a's range,
  arm_decides(a, b.from)
  arm_decides(a, b.to)  // The argument covers both ends, though the prover needs only one.

  // or an end of a is within b's.
  arm_decides(b, a.from)
  arm_decides(b, a.to)  // Either end of a will do, as either end of b did.
}

proof fn ranges_overlap(a_from: Int, a_to: Int, b_from: Int, b_to: Int, at: Places) {
  require at.parts > 0 and 0 <= at.first <= at.parts and 0 <= at.second <= at.parts
  require blend(a_from, a_to, at.first, at.parts) == blend(b_from, b_to, at.second, at.parts)
  claim min(a_from, a_to) <= max(b_from, b_to) and min(b_from, b_to) <= max(a_from, a_to)
}

// On the line of an edge that isn't upright, a point is on the edge if its arm is within the
// edge's.
proof fn arm_decides(edge: Edge, point: Vertex) {
  require offset(edge, point) == 0
  claim if edge.from.arm != edge.to.arm and is_between(edge.from.arm, edge.to.arm, point.arm) {
    holds(edge, point)
  }
}

// Two equal vertices would be a point where the edges that start there meet.
proof fn vertices_differ(vertices: [Vertex]) {
  require vertices.size >= 3
  require every i in 0..vertices.size {
    turns_cleanly(edge_at(vertices, i), edge_at(vertices, i + 1))
  }

  require every i in 0..vertices.size { is_clear_of_later_edges(vertices, i, vertices.size) }
  claim every i in 0..vertices.size {
    every j in 0..i { vertices[i] != vertices[j] }
  }

  prove every i in 0..vertices.size {
    every j in 0..i { vertices[i] != vertices[j] }
  } by {
    starts = Places { first: 0, second: 0, parts: 1 }
    if j == 0 and i == vertices.size - 1 {
      prove not coincide(edge_at(vertices, i), edge_at(vertices, i + 1), starts)
    } else {
      prove not coincide(edge_at(vertices, j), edge_at(vertices, i), starts)
    }
  }
}
