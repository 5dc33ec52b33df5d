const triangle = "point 0 0\npoint 2 0\npoint 1 5\n"

fn read(input: Str) -> Flight {
  var plan = Plan.new()
  for line in input.lines() { plan.add_line("{line}\n") }
  plan.finish()
}

test "takeoff adds up every load and tank, and burns keep their order and their tanks' arms" {
  found =
    read("tank a 2 -1\nburn a 1\nload A 3 2\ntank b 1 4\nburn b 1\nburn a 0\nburn a 1\n{triangle}")
  expect found.takeoff == State { mass: 60, moment: 80_000 }
  expect found.burns.map(burn => (burn.amount, burn.arm)) == [(10, -1000), (10, 4000), (10, -1000)]
}

test "loads and tanks share one set of names" {
  expect read("{each("load", "tank")} a 0 0\n{each("load", "tank")} a 1 1") fails :duplicate_name
}

test "a burn needs an earlier tank that still holds enough" {
  expect read(
    each("burn a 0\ntank a 1 1", "load a 1 1\nburn a 2", "tank A 1 1\nburn a 1")
  ) fails :unknown_tank
  expect read("tank a 10 1\ntank b 10 1\nburn a 6\nburn a 4.1") fails :overdrawn
}

test "an envelope has 3 to 100 vertices" {
  var hundred = "load a 1 1\n"
  for i in 0..100 { hundred.add("point {i} {i * i}\n") }

  expect read(hundred).envelope.size == 100
  expect read("{hundred}point 0 1") fails :too_many_points
  expect read("{hundred}point 0 x") fails :bad_number
  expect read("load a 1 1") fails :missing_envelope
  expect read(each("point 0 0", "point 0 0\npoint 0 0")) fails :short_envelope(none)
}

test "the envelope is checked first, then the landing mass, then the ramp mass" {
  heavy = "tank a 2000000 1\ntank b 0.1 1\nburn a 2000000\n"
  expect read("{triangle}point 0 0\n{heavy}burn b 0.1") fails :bad_envelope(none)
  expect read("{triangle}{heavy}burn b 0.1") fails :no_mass
  expect read("{triangle}{heavy}") fails :too_heavy
  expect read(each(triangle, "{triangle}load a 0 1")) fails :no_mass
  expect read("{triangle}load a 1999999.9 1\nload b 0.1 1").takeoff.mass == max_mass
}

test "loads whose moment would pass 64 bits are just too heavy" {
  var input = Text(triangle)
  for i in 0..5000 { input.add("load l{i} 2000000 100000\n") }
  expect read(input) fails :too_heavy
}

test "each taxi leaves at its own tank's arm, and zero-fuel is the loads alone" {
  found = read("tank a 2 -1\ntaxi a 1\nload A 3 2\ntank b 1 4\ntaxi b 0.2\ntaxi b 0.3\n{triangle}")
  expect found.sheet?.ramp == State { mass: 60, moment: 80_000 }
  expect found.takeoff == State { mass: 45, moment: 70_000 }
  expect found.sheet?.zero_fuel == State { mass: 30, moment: 60_000 }
  expect found.burns.is_empty()
}

test "taxi and burn lines draw on the same fuel of an earlier tank" {
  expect read(each("taxi a 0\ntank a 1 1", "load a 1 1\ntaxi a 0")) fails :unknown_tank
  expect read(
    "tank a 10 1\ntank b 10 1\n{each("taxi", "burn")} a 6\n{each("taxi", "burn")} a 4.1"
  ) fails :overdrawn
}

test "only a load sheet needs loads, and its ramp mass is the one that's too heavy" {
  expect read("{triangle}load a 0 1\ntank t 1 1").sheet is none
  expect read("{triangle}load a 0 1\ntank t 1 1\ntaxi t 0") fails :no_mass
  expect read("{triangle}tank s 2000000 1\ntank t 1 1\ntaxi t 1") fails :no_mass
  expect read("{triangle}load a 0.1 1\ntank t 2000000 1\ntaxi t 1") fails :too_heavy
  expect read("{triangle}load a 0.1 1\ntank t 1999999.9 1\ntaxi t 1").sheet?.ramp.mass == max_mass
}

test "each phase has at most one limit, even a zero one" {
  expect read("limit ramp 0\nlimit ramp {each("0", "1")}") fails :duplicate_limit
  expect read("limit ramp 0\nlimit ramp x") fails :bad_number
  expect read("{triangle}tank t 1 1\nlimit ramp 1") fails :no_mass
}

test "each envelope has its own 100 vertices" {
  var full = "load a 1 1\n"
  for i in 0..100 {
    full.add("point {i} {i * i}\n")
    for phase in Phase.all { full.add("corner {phase.word} {i} {i * i}\n") }
  }

  some(found) = read(full).sheet else panic("corners make a load sheet")
  expect found.bounds.all(bounds => bounds.corners.size == 100)
  expect read("{full}corner {each(Phase.all).word} 0 1") fails :too_many_points
  expect read("{full}corner ramp 0 x") fails :bad_number
}

test "the phases' envelopes are judged in their order, after the main one and before the mass" {
  short = "corner takeoff 0 0\ncorner takeoff 1 1\n"
  expect read(triangle.replace("point", "corner ramp")) fails :missing_envelope
  expect read("{short}point 0 0") fails :short_envelope(none)
  expect read("{short}{triangle}point 0 0") fails :bad_envelope(none)
  expect read("{triangle}{short}{"corner ramp 0 0\n".repeat(3)}") fails :bad_envelope(some(:ramp))
  expect read("{triangle}{"corner landing 0 0\n".repeat(3)}{short}") fails :short_envelope(
    some(:takeoff)
  )
  expect read("{triangle}{short}corner takeoff 1 0\ntank t 1 1") fails :no_mass
}

test "a change needs an earlier load or tank" {
  expect read(each("change a 0\nload a 1 1", "tank A 1 1\nchange a 1")) fails :unknown_name
}

test "a changed load is still a load, and its name is still taken" {
  expect read("load a 1 1\nchange a 2\n{each("burn", "taxi")} a 0") fails :unknown_tank
  expect read("load a 1 1\nchange a 0\nload a 1 1") fails :duplicate_name
}

test "a tank's change is its fuel at the ramp, and what was drawn stays drawn" {
  plan = "{triangle}load a 3 2\ntank t 10 -1\ntaxi t 1\nburn t 2\nchange t 5\n"
  found = read(plan)
  expect found.sheet?.ramp == State { mass: 80, moment: 10_000 }
  expect found.takeoff == State { mass: 70, moment: 20_000 }
  expect found.sheet?.zero_fuel == State { mass: 30, moment: 60_000 }
  expect found.burns == [Burn { amount: 20, arm: -1000 }]
  expect read("{plan}burn t 2").last_step == 40
  expect read("{plan}{each("burn", "taxi")} t 2.1") fails :overdrawn
}

test "a change may leave a tank just what's been drawn from it, and no less" {
  plan =
    "{triangle}load a 1 1\ntank t 10 1\n{each("taxi", "burn")} t 2\n{each("taxi", "burn")} t 4\n"
  found = read("{plan}change t 6")
  expect found.takeoff.mass - found.last_step == 10
  expect read("{plan}change t {each("5.9", "0")}") fails :overdrawn
}

test "a change doesn't undo an earlier line's error" {
  expect read("tank t 10 1\nburn t 11\nchange t 20") fails :overdrawn
  expect read("tank t 10 1\nburn t 8\nchange t 5\nchange t 20") fails :overdrawn
}

test "no-mass and too-heavy are judged after all changes" {
  expect read("{triangle}load a 0 1\nchange a 1").takeoff.mass == 10
  expect read("{triangle}load a 1 1\nchange a 0") fails :no_mass
  expect read("{triangle}tank t 2 1\nburn t 1\nchange t 1") fails :no_mass

  heavy = "{triangle}load a 0.1 1\ntank t 1 1\nchange t 2000000\n"
  expect read(heavy) fails :too_heavy
  expect read("{heavy}change a 0").takeoff.mass == max_mass
}
