// Decides which lists of vertices make an envelope (R8).
import ./polygon { Vertex }

part proofs/envelope

pub const min_vertices = 3
pub const max_vertices = 100

// Returns whether the outline through these vertices never crosses or touches itself.
pub fn is_simple(vertices: [Vertex]) -> Bool {
  require min_vertices <= vertices.size <= max_vertices
  claim result == meets_r8(vertices)

  count = vertices.size
  for i in 0..count {
    invariant every k in 0..i {
      is_clear_of_later_edges(vertices, k, count)
        and turns_cleanly(edge_at(vertices, k), edge_at(vertices, k + 1))
    }

    edge = edge_from(vertices, i)
    if doubles_back(edge, edge_from(vertices, (i + 1) % count)) { return false }

    for j in i + 2..count {
      invariant is_clear_of_later_edges(vertices, i, j)

      are_neighbors = i == 0 and j == count - 1
      if not are_neighbors and meet(edge, edge_from(vertices, j)) { return false }
    }
  }

  proof vertices_differ(vertices)
  true
}

data Edge { from: Vertex, to: Vertex }

fn edge_from(vertices: [Vertex], at: Size) -> Edge {
  require at < vertices.size

  Edge { from: vertices[at], to: vertices[(at + 1) % vertices.size] }
}

// Returns whether an edge and the next share more than a vertex, or either of them has no length.
fn doubles_back(edge: Edge, next: Edge) -> Bool {
  proved require edge.to == next.from
  claim result == not turns_cleanly(edge, next)

  proof turn_test_is_exact(edge, next)
  edge.has(next.to) or next.has(edge.from)
}

fn meet(a: Edge, b: Edge) -> Bool {
  claim result == not are_apart(a, b)

  proof meeting_test_is_exact(a, b)
  a.separates_ends_of(b) and b.separates_ends_of(a)
    or a.has(b.from)
    or a.has(b.to)
    or b.has(a.from)
    or b.has(a.to)
}

fn Edge.separates_ends_of(self, other: Edge) -> Bool { @side(other.from) * @side(other.to) < 0 }

fn Edge.has(self, point: Vertex) -> Bool {
  @side(point) == 0
    and min(@from.arm, @to.arm) <= point.arm <= max(@from.arm, @to.arm)
    and min(@from.mass, @to.mass) <= point.mass <= max(@from.mass, @to.mass)
}

// Returns 1 for a point to the left of the edge's line, -1 for one to its right, and 0 on it.
fn Edge.side(self, point: Vertex) -> Int {
  along = (@to.arm - @from.arm) * (point.mass - @from.mass)
  across = (@to.mass - @from.mass) * (point.arm - @from.arm)
  (along - across).sign()
}

// The rest of this file is R8 in the spec's own terms, for the claims above.

pub spec fn meets_r8(vertices: [Vertex]) -> Bool {
  require vertices.size >= 3

  count = vertices.size
  (every i in 0..count {
    every j in 0..i { vertices[i] != vertices[j] }
  })
    and (every i in 0..count {
      turns_cleanly(edge_at(vertices, i), edge_at(vertices, i + 1))
    })
    and every i in 0..count { is_clear_of_later_edges(vertices, i, count) }
}

// Edge i meets none of the edges from i + 2 up to `end`, unless that's its other neighbor.
spec fn is_clear_of_later_edges(vertices: [Vertex], i: Int, end: Int) -> Bool {
  require 3 <= vertices.size and 0 <= i < vertices.size and end <= max(vertices.size, i + 2)

  every j in i + 2..end {
    if j - i != vertices.size - 1 { are_apart(edge_at(vertices, i), edge_at(vertices, j)) }
  }
}

// The edge after the last is the first again.
spec fn edge_at(vertices: [Vertex], i: Int) -> Edge {
  require 2 <= vertices.size and 0 <= i <= vertices.size

  if i == vertices.size { return Edge { from: vertices[0], to: vertices[1] } }
  Edge { from: vertices[i], to: if i == vertices.size - 1 { vertices[0] } else { vertices[i + 1] } }
}

// The only point that two neighbors share is the end of the first and the start of the second.
spec fn turns_cleanly(edge: Edge, next: Edge) -> Bool {
  every at: Places {
    if coincide(edge, next, at) { at.first == at.parts and at.second == 0 }
  }
}

spec fn are_apart(a: Edge, b: Edge) -> Bool {
  every at: Places { not coincide(a, b, at) }
}

// A place on each of two edges: first / parts of the way along one, and second / parts along the
// other. These numbers have no limit, so they reach every point with rational coordinates.
spec data Places { first: Int, second: Int, parts: Int }

spec fn coincide(a: Edge, b: Edge, at: Places) -> Bool {
  at.parts > 0
    and 0 <= at.first <= at.parts
    and 0 <= at.second <= at.parts
    and blend(a.from.arm, a.to.arm, at.first, at.parts)
      == blend(b.from.arm, b.to.arm, at.second, at.parts)
    and blend(a.from.mass, a.to.mass, at.first, at.parts)
      == blend(b.from.mass, b.to.mass, at.second, at.parts)
}

// The coordinate that's `part / parts` of the way from one to another, times `parts`.
spec fn blend(from: Int, to: Int, part: Int, parts: Int) -> Int {
  from * parts + (to - from) * part
}
