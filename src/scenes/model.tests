// A slow model of the spec, for P6. It uses none of the program's code.

// The denominator is positive. Reducing keeps the model's numbers within an i128.
data Fraction { top: i128, bottom: i128 }

fn fraction(top: i128, bottom: i128) -> Fraction {
  var a = top.abs(), b = bottom.abs()
  while b != 0 { (a, b) = (b, a % b) }
  Fraction { top: top * bottom.sign() / a, bottom: bottom.abs() / a }
}

fn Fraction.plus(self, n: Int) -> Fraction { fraction(@top + n * @bottom, @bottom) }
fn Fraction.exceeds(self, other: Fraction) -> Bool { @top * other.bottom > other.top * @bottom }

// Masses are in tenths, and arms in thousandths.
pub data Vertex { arm: Int, mass: Int }

// A load or a tank.
pub data Item { arm: Int, mass: Int }

const phase_names: List<Text> = ["ramp", "takeoff", "landing", "zero-fuel"]

pub data Demand { limit: Int? = none, corners: List<Vertex> = [] }

// `points` is the main envelope. `burns` and `taxis` have a tank's position in `tanks`, and an
// amount. `demands` has each phase's limit and corners.
pub data Case {
  points: List<Vertex>,
  loads: List<Item>,
  tanks: List<Item>,
  burns: List<(Int, Int)>,
  taxis: List<(Int, Int)> = [],
  demands: List<Demand> = List.filled(4, Demand {}),
}

fn is_inside(outline: [Vertex], cg: Fraction, mass: Int) -> Bool {
  var count = 0
  for i, a in outline {
    b = outline[(i + 1) % outline.size]
    if a.mass == b.mass {
      (left, right) = (fraction(min(a.arm, b.arm), 1), fraction(max(a.arm, b.arm), 1))
      if mass == a.mass and not left.exceeds(cg) and not cg.exceeds(right) { return true }
      continue
    }

    crossing = fraction((b.arm - a.arm) * (mass - a.mass), b.mass - a.mass).plus(a.arm)
    if crossing == cg and min(a.mass, b.mass) <= mass <= max(a.mass, b.mass) { return true }
    if (a.mass > mass) != (b.mass > mass) and crossing.exceeds(cg) { count += 1 }
  }

  count % 2 == 1
}

fn decimal(units: Int, places: Int) -> Text {
  var digits = units.abs().zero_pad(places + 1)
  digits.insert(digits.size - places, ".")
  if units < 0 { "-{digits}" } else { digits }
}

data Step { text: Text, is_inside: Bool }

fn weigh(outline: [Vertex], aboard: [Item]) -> Step {
  mass = aboard.sum(item => item.mass)
  cg = fraction(aboard.sum(item => item.mass * item.arm), mass)
  rounded = Int(cg.top.sign() * ((2 * cg.top.abs() + cg.bottom) / (2 * cg.bottom)))
  Step { text: "{decimal(mass, 1)} {decimal(rounded, 3)}", is_inside: is_inside(outline, cg, mass) }
}

fn word(is_in: Bool) -> Str {
  if is_in { "inside" } else { "outside" }
}

fn Case.is_load_sheet(self) -> Bool {
  not @taxis.is_empty() or @demands.any(asked => asked.limit is not none or asked.corners.size > 0)
}

// What's aboard at the ramp, at takeoff, at landing and with no fuel.
pub fn Case.phases(self) -> List<List<Item>> {
  var taxied = copy @tanks
  for (tank, amount) in @taxis { taxied[tank].mass -= amount }

  var landed = copy taxied
  for (tank, amount) in @burns { landed[tank].mass -= amount }
  [@loads + @tanks, @loads + taxied, @loads + landed, @loads]
}

// A load sheet's lines that come before the excursions, and those that come after.
fn Case.sheet_lines(self) -> (Text, Text) {
  var phase_lines = "", limit_lines = "", envelope_lines = ""
  for i, aboard in @phases() {
    name = phase_names[i]
    main = weigh(@points, aboard)
    var answers = List<Bool>()
    if name == "takeoff" or name == "landing" { answers.push(main.is_inside) }

    if @demands[i].limit is some(limit) {
      margin = limit - aboard.sum(item => item.mass)
      answers.push(margin >= 0)
      limit_lines.add("limit {name} {decimal(limit, 1)} {decimal(margin, 1)} {word(margin >= 0)}\n")
    }

    if @demands[i].corners.size > 0 {
      own = weigh(@demands[i].corners, aboard)
      answers.push(own.is_inside)
      envelope_lines.add("envelope {name} {word(own.is_inside)}\n")
    }

    state = if answers.is_empty() { "unchecked" } else { word(answers.all(answer => answer)) }
    phase_lines.add("{name} {main.text} {state}\n")
  }

  (phase_lines, limit_lines + envelope_lines)
}

// Takes each tenth out of its tank, and weighs the whole aircraft again.
pub fn Case.output(self) -> Text {
  var tanks = copy @tanks
  for (tank, amount) in @taxis { tanks[tank].mass -= amount }

  var steps: List<Step> = [weigh(@points, @loads + tanks)]
  for (tank, amount) in @burns {
    for _ in 0..amount {
      tanks[tank].mass -= 1
      steps.push(weigh(@points, @loads + tanks))
    }
  }

  last = steps.size - 1
  var output = "takeoff {steps[0].text} {word(steps[0].is_inside)}\n", checks = ""
  output.add("landing {steps[last].text} {word(steps[last].is_inside)}\n")
  if @is_load_sheet() { (output, checks) = @sheet_lines() }

  is_cleared = steps.all(step => step.is_inside) and not output.contains("outside")
  for from, step in steps {
    if step.is_inside or (from > 0 and not steps[from - 1].is_inside) { continue }

    var to = from
    while to < last and not steps[to + 1].is_inside { to += 1 }
    output.add("excursion {decimal(from, 1)} {decimal(to, 1)} {step.text}\n")
  }

  "{output}{checks}verdict {word(is_cleared)}\n"
}

pub fn Case.input(self) -> Text {
  var input = ""
  for i, tank in @tanks {
    input.add("tank t{i} {decimal(tank.mass, 1)} {decimal(tank.arm, 3)}\n")
  }

  for point in @points {
    input.add("point {decimal(point.arm, 3)} {decimal(point.mass, 1)}\n")
  }

  // The taxi lines are mixed with the burns, and each phase's corners with the others'.
  for i in 0..@burns.size + @taxis.size {
    if @burns.get(i) is some((tank, amount)) { input.add("burn t{tank} {decimal(amount, 1)}\n") }
    if @taxis.get(i) is some((tank, amount)) { input.add("taxi t{tank} {decimal(amount, 1)}\n") }
  }

  for i in 0..100 {
    for phase, asked in reverse @demands {
      name = phase_names[phase]
      if i == 1 and asked.limit is some(limit) { input.add("limit {name} {decimal(limit, 1)}\n") }
      corner = asked.corners.get(i) else continue
      input.add("corner {name} {decimal(corner.arm, 3)} {decimal(corner.mass, 1)}\n")
    }
  }

  for i, load in @loads {
    input.add("load l{i} {decimal(load.mass, 1)} {decimal(load.arm, 3)}\n")
  }

  input
}

// Takes the case's own input with `change` lines put in. Returns the error line, if there's one.
// Otherwise the case now has the masses that a crew would get by rewriting the original lines.
pub fn Case.take_changes(edit self, lines: [Text]) -> Text? {
  var held = Map<Text, Int>(), drawn = Map<Text, Int>()
  for i, line in lines {
    [keyword, name, number, ..] = line.words().list() else panic("every record has three fields")
    if keyword == "point" or keyword == "corner" or keyword == "limit" { continue }
    if keyword == "change" and not held.has(name) { return "error line {i + 1}: unknown-name" }

    mass = number.replace(".", "").to_int() else panic("every mass has one decimal")
    edit taken = drawn.get_or_insert(name, 0)
    if keyword == "burn" or keyword == "taxi" { taken += mass } else { held[name] = mass }
    if taken > held[name] { return "error line {i + 1}: overdrawn" }
  }

  for i in 0..@loads.size { @loads[i].mass = held["l{i}"] }
  for i in 0..@tanks.size { @tanks[i].mass = held["t{i}"] }

  [ramp, _, landing, zero_fuel] =
    @phases().map(aboard => aboard.sum(item => item.mass)) else panic("there are four phases")
  if landing == 0 or (@is_load_sheet() and zero_fuel == 0) { return "error: no-mass" }
  if ramp > 20_000_000 { "error: too-heavy" } else { none }
}
