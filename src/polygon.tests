fn shape(corners: [(Arm, Mass)]) -> List<Vertex> {
  corners.map(((arm, mass)) => Vertex { arm, mass })
}

// A square with a notch in its top, whose tip is at (20, 5).
fn is_in_notched(arm: Arm, mass: Mass) -> Bool {
  notched = shape([(0, 1), (40, 1), (40, 10), (20, 5), (0, 10)])
  contains(notched, State { mass, moment: arm * mass })
}

test "edges and vertices are inside" {
  (arm, mass) = each((0, 1), (20, 1), (40, 3), (40, 10), (20, 5), (24, 6), (0, 10))
  expect is_in_notched(Arm(arm), Mass(mass))
}

test "a point level with a vertex or an edge is judged like any other" {
  expect is_in_notched(10, 5) and is_in_notched(30, 5)
  expect not is_in_notched(each(-1, 41), each(1, 5, 10))
  expect not is_in_notched(20, each(6, 10, 11))
}

test "the smallest change of moment matters, where products pass 64 bits" {
  top = units.max_mass
  triangle = shape([(-units.max_arm, 0), (units.max_arm, top), (-units.max_arm, top)])
  on_the_slope = 99_999_990 * (top - 1)
  expect contains(triangle, State { mass: top - 1, moment: on_the_slope - 1 })
  expect contains(triangle, State { mass: top - 1, moment: on_the_slope })
  expect not contains(triangle, State { mass: top - 1, moment: on_the_slope + 1 })
}
