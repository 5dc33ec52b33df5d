// Makes random plans, and random edits to them.
import random
import ./model { Case, Item, Vertex }

// Returns a jagged outline, with arms from -6 to 6 and masses from 0 to 40. Its two sides never
// meet, so it's always valid. On so small a grid, steps often fall exactly on an edge.
fn random_outline(edit rng: random.Rng) -> List<Vertex> {
  is_upright = rng.below(2) == 0
  (length, max_gap) = if is_upright { (40, 10) } else { (12, 3) }
  var near = List<Vertex>(), far = List<Vertex>(), along = rng.below(3)
  while along <= length {
    if is_upright {
      middle = rng.below(5) - 2
      near.push(Vertex { arm: middle - rng.below(5), mass: along })
      far.push(Vertex { arm: middle + 1 + rng.below(4), mass: along })
    } else {
      low = rng.below(20)
      near.push(Vertex { arm: along - 6, mass: low })
      far.push(Vertex { arm: along - 6, mass: low + 1 + rng.below(21) })
    }

    along += 1 + rng.below(max_gap)
  }

  near + far.reversed()
}

pub fn random_case(edit rng: random.Rng) -> Case {
  // The larger scales reach the spec's limits, where products pass 64 bits.
  arm_scale = [1, 1000, 12_500_000][rng.below(3)]
  mass_scale = [1, 1, 3, 450_000][rng.below(4)]

  var case = Case { points: [], loads: [], tanks: [], burns: [] }
  for vertex in random_outline(edit rng) {
    case.points.push(Vertex { arm: vertex.arm * arm_scale, mass: vertex.mass * mass_scale })
  }

  for _ in 0..1 + rng.below(2) {
    case.loads.push(Item {
      arm: (rng.below(9) - 4) * arm_scale,
      mass: (1 + rng.below(4)) * mass_scale,
    })
  }

  for _ in 0..1 + rng.below(3) {
    case.tanks.push(Item { arm: (rng.below(17) - 8) * arm_scale, mass: rng.below(13) * mass_scale })
  }

  var remaining = case.tanks.map(tank => tank.mass)
  for _ in 0..rng.below(10) {
    tank = rng.below(remaining.size)
    amount = min(rng.below(12), remaining[tank])
    remaining[tank] -= amount
    case.burns.push((tank, amount))
  }

  case
}

// Returns a rectangle that holds every state of any case.
fn widest_outline() -> List<Vertex> {
  [(-1, 0), (1, 0), (1, 1), (-1, 1)].map(((side, top)) => Vertex {
    arm: side * 100_000_000,
    mass: top * 20_000_000,
  })
}

pub fn random_sheet(edit rng: random.Rng) -> Case {
  var case = random_case(edit rng)
  arm_scale = max(1, (case.points.map(vertex => vertex.arm.abs()).max() else 0) / 6)
  mass_scale = max(1, (case.points.map(vertex => vertex.mass).max() else 0) / 40)

  // Few random flights stay inside, and only those show what a phase does to the verdict.
  if rng.below(2) == 0 { case.points = widest_outline() }

  var spare = case.tanks.map(tank => tank.mass)
  for (tank, amount) in case.burns { spare[tank] -= amount }
  for _ in 0..rng.below(4) {
    tank = rng.below(spare.size)
    amount = [0, spare[tank], rng.below(spare[tank] + 1)][rng.below(3)]
    spare[tank] -= amount
    case.taxis.push((tank, amount))
  }

  for phase, aboard in copy case.phases() {
    if rng.below(3) == 0 {
      case.demands[phase].limit = aboard.sum(item => item.mass) + rng.below(3) - 1
    }

    if rng.below(3) == 0 {
      case.demands[phase].corners = random_outline(edit rng)
        .map(vertex => Vertex { arm: vertex.arm * arm_scale, mass: vertex.mass * mass_scale })
    }
  }

  case
}

// Puts a change somewhere among the case's lines, nearly always after the line that it names.
pub fn insert_random_change(edit rng: random.Rng, case: Case, edit lines: List<Text>) {
  is_tank = rng.below(2) == 0
  (record, items) = if is_tank { ("tank t", case.tanks) } else { ("load l", case.loads) }
  index = rng.below(items.size)
  name = "{record.last_bytes(1)}{index}"
  own_line = lines.find_where(line => line.starts_with("{record}{index} ")) else panic("it's there")
  first = if rng.below(20) == 0 { 0 } else { own_line + 1 }

  issued = items[index].mass
  drawn = if is_tank {
    (case.burns + case.taxis).filter(draw => draw.0 == index).sum(draw => draw.1)
  } else {
    0
  }

  masses = [0, max(0, drawn - 1), drawn, drawn + 1, issued, drawn + rng.below(2 * issued + 1)]
  mass = if rng.below(20) == 0 { 20_000_000 } else { masses[rng.below(masses.size)] }
  lines.insert(first + rng.below(lines.size - first + 1), "change {name} {mass / 10}.{mass % 10}")
}

// Returns a plan with remarks between its lines, so that it takes from one read to several.
pub fn random_plan(edit rng: random.Rng) -> Text {
  remarks = "# remark\n".repeat([0, 20, 100][rng.below(3)])
  random_case(edit rng).input().replace("\n", "\n{remarks}")
}

// Returns what someone might save over a plan.
pub fn random_revision(edit rng: random.Rng, plan: Str) -> Text {
  match rng.below(4) {
    0 => random_plan(edit rng)
    1 => plan.replace("1", "2")
    2 => plan.first_bytes(rng.below(plan.size))
    else => "{plan}load late 0.1 0\n"
  }
}

// Returns a valid plan with any kind of record, among comments, blank lines and both line ends.
pub fn random_annotated_plan(edit rng: random.Rng) -> Text {
  endings = ["\n", "\r\n", " # hold\n", "#\r\n", "\n \t\n", "\n\r\n", "\n# late # bag\n"]
  var plan = ""
  for line in "{random_sheet(edit rng).input()}change l0 0.1\n".lines() {
    plan.add("{line}{endings[rng.below(endings.size)]}")
  }

  plan
}
