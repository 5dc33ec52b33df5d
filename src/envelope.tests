import ./units { Arm, Mass, max_arm, max_mass }

fn accepts(corners: [(Arm, Mass)]) -> Bool {
  is_simple(corners.map(((arm, mass)) => Vertex { arm, mass }))
}

test "an envelope may be concave, run either way, and have a vertex along a side" {
  expect accepts([(0, 0), (4, 0), (4, 10), (2, 5), (0, 10)])
  expect accepts([(0, 10), (2, 5), (4, 10), (4, 0), (0, 0)])
  expect accepts([(0, 0), (1, 0), (2, 0), (1, 5)])
  expect accepts([(-max_arm, 0), (max_arm, max_mass), (max_arm - 1, max_mass)])
}

test "an envelope may not cross, touch or retrace itself" {
  expect not accepts([(0, 0), (2, 2), (2, 0), (0, 2)])
  expect not accepts([(0, 0), (4, 0), (4, 4), (2, 0), (0, 4)])
  expect not accepts([(0, 0), (4, 0), (2, 0), (2, 4)])
  expect not accepts([(-max_arm, 0), (0, max_mass / 2), (max_arm, max_mass)])
}

test "no vertex may be repeated" {
  expect not accepts([(0, 0), (2, 0), (1, 5), (0, 0)])
  expect not accepts([(1, 1), (1, 1), (1, 1)])
  expect not accepts([(0, 0), (2, 2), (4, 0), (4, 4), (2, 2), (0, 4)])
}

// The model solves for the points that two edges share, where the code compares sides.
type Shared = nothing | one_point | many_points

fn shared_points(a: Vertex, b: Vertex, c: Vertex, d: Vertex) -> Shared {
  (ab_x, ab_y) = (b.arm - a.arm, b.mass - a.mass)
  (cd_x, cd_y) = (d.arm - c.arm, d.mass - c.mass)
  (ac_x, ac_y) = (c.arm - a.arm, c.mass - a.mass)

  // By Cramer's rule, a + s(b - a) = c + t(d - c), where s and t are these over the determinant.
  determinant = ab_x * cd_y - ab_y * cd_x
  (s, t) = (ac_x * cd_y - ac_y * cd_x, ac_x * ab_y - ac_y * ab_x)
  if determinant != 0 {
    is_on_both = [s, t].all(top => 0 <= top * determinant.sign() <= determinant.abs())
    return if is_on_both { :one_point } else { :nothing }
  }

  if t != 0 { return :nothing }

  // The edges are on one line, so compare how far along it each reaches.
  c_along = ac_x * ab_x + ac_y * ab_y
  d_along = c_along + cd_x * ab_x + cd_y * ab_y
  overlap = min(ab_x * ab_x + ab_y * ab_y, max(c_along, d_along)) - max(0, min(c_along, d_along))
  if overlap < 0 { :nothing } else if overlap == 0 { :one_point } else { :many_points }
}

fn model_is_simple(points: [Vertex]) -> Bool {
  n = points.size
  if points.any(point => points.count(other => other == point) > 1) { return false }

  for i in 0..n {
    for j in 0..i {
      allowed: Shared = if i - j == 1 or i - j == n - 1 { :one_point } else { :nothing }
      found = shared_points(points[i], points[(i + 1) % n], points[j], points[(j + 1) % n])
      if found != allowed { return false }
    }
  }

  true
}

test "every outline of up to five vertices on a 3 by 3 grid is judged as the model does" {
  count = each(3, 4, 5)
  for outline in 0..9.pow(count) {
    points = List.filled_by(count, i => {
      cell = outline / 9.pow(i) % 9
      Vertex { arm: cell % 3 - 1, mass: cell / 3 }
    })

    expect is_simple(points) == model_is_simple(points)
  }
}

type GridLine = Int where 0 <= it <= 6
type Outline = List<(GridLine, GridLine)> where 3 <= it.size <= 8

test "longer outlines that span the limits are judged as the model does" (outline: Outline) {
  small = outline.map(((x, y)) => Vertex { arm: x, mass: y })
  large = outline.map(((x, y)) => Vertex { arm: (x - 3) * (max_arm / 3), mass: y * (max_mass / 6) })
  expect is_simple(large) == model_is_simple(small)
}
