// Decides which lists of vertices make an envelope (R8).
import ./polygon { Vertex }

pub const min_vertices = 3
pub const max_vertices = 100

// Returns whether the outline through these vertices never crosses or touches itself.
pub fn is_simple(vertices: [Vertex]) -> Bool {
  require min_vertices <= vertices.size <= max_vertices

  count = vertices.size
  for i in 0..count {
    edge = edge_from(vertices, i)
    if doubles_back(edge, edge_from(vertices, (i + 1) % count)) { return false }

    for j in i + 2..count {
      are_neighbors = i == 0 and j == count - 1
      if not are_neighbors and meet(edge, edge_from(vertices, j)) { return false }
    }
  }

  true
}

data Edge { from: Vertex, to: Vertex }

fn edge_from(vertices: [Vertex], at: Size) -> Edge {
  require at < vertices.size

  Edge { from: vertices[at], to: vertices[(at + 1) % vertices.size] }
}

// Returns whether an edge and the next share more than a vertex, or either of them has no length.
fn doubles_back(edge: Edge, next: Edge) -> Bool { edge.has(next.to) or next.has(edge.from) }

fn meet(a: Edge, b: Edge) -> Bool {
  a.separates_ends_of(b) and b.separates_ends_of(a)
    or a.has(b.from)
    or a.has(b.to)
    or b.has(a.from)
    or b.has(a.to)
}

fn Edge.separates_ends_of(self, other: Edge) -> Bool { @side(other.from) * @side(other.to) < 0 }

fn Edge.has(self, point: Vertex) -> Bool {
  @side(point) == 0
    and min(@from.arm, @to.arm) <= point.arm <= max(@from.arm, @to.arm)
    and min(@from.mass, @to.mass) <= point.mass <= max(@from.mass, @to.mass)
}

// Returns 1 for a point to the left of the edge's line, -1 for one to its right, and 0 on it.
fn Edge.side(self, point: Vertex) -> Int {
  along = (@to.arm - @from.arm) * (point.mass - @from.mass)
  across = (@to.mass - @from.mass) * (point.arm - @from.arm)
  (along - across).sign()
}
