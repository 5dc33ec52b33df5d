// Gathers the records, with the checks that need more than one line, and makes a flight of them.
import ./envelope
import ./flight { Flight }
import ./fuel { Burn, Takeoff }
import ./grammar { Entry }
import ./polygon { Vertex }
import ./records { LineProblem }
import ./rules
import ./units { Arm, Mass, max_arm, max_mass }

pub table PlanProblem | word: Str {
  missing_envelope    | "missing-envelope"
  short_envelope      | "short-envelope"
  bad_envelope        | "bad-envelope"
  no_mass             | "no-mass"
  too_heavy           | "too-heavy"
}

// A load or a tank. `remaining` is what the burns so far have left of its mass.
data Item { mass: Mass, arm: Arm, is_tank: Bool, remaining: Mass }

pub type Plan {
  vertices: List<Vertex> = [],
  items: Map<Text, Item> = Map(),
  burns: List<Burn> = [],
  pub readonly entries: ProofOnly<List<Entry>> = proof_only([]),  // Every record accepted so far.
}
  // The plan holds just what those records say.
  claim @vertices == rules.points(@entries)
  claim @burns == rules.burns(@entries)
  claim fuel.total(@burns) == rules.total_burn(@entries)
  claim @items.values().sum(item => item.mass) == rules.takeoff_mass(@entries)
  claim @items.values().sum(item => item.mass * item.arm) == rules.takeoff_moment(@entries)
  claim every name: Text { is_item_for(@items.get(name), name.bytes, @entries) }

  claim @vertices.size <= envelope.max_vertices
  // All the fuel that's burned came out of a tank that held it.
  claim fuel.total(@burns) + @items.values().sum(item => item.remaining)
    == @items.values().sum(item => item.mass)
  claim every _, item in @items { item.is_tank or item.remaining == item.mass }

spec fn is_item_for(found: Item?, name: [u8], entries: [Entry]) -> Bool {
  burned = rules.burned_from(entries, name)
  item = found else return rules.named(entries, name) is none and burned == 0
  rules.named(entries, name) == item.entry(name) and item.remaining == item.mass - burned
}

spec fn Item.entry(self, name: [u8]) -> Entry {
  if @is_tank { :tank(name, @mass, @arm) } else { :load(name, @mass, @arm) }
}

pub fn Plan.new() -> Plan {
  claim result.entries == []

  Plan {}
}

pub fn Plan.add_line(edit self, line: [u8]) {
  claim if succeeds { @entries == rules.after_line(old @entries, line) }
  claim if fails problem { rules.after_line(old @entries, line) fails problem }
  claim terminates
  claim never panics

  record = records.parse(line) else return
  match record {
    :point(vertex) => @add_vertex(vertex)
    :load(name, mass, arm) => @add_item(name, Item { mass, arm, is_tank: false, remaining: mass })
    :tank(name, mass, arm) => @add_item(name, Item { mass, arm, is_tank: true, remaining: mass })
    :burn(name, amount) => @add_burn(name, amount)
  }
}

fn Plan.add_vertex(edit self, vertex: Vertex) {
  if @vertices.size == envelope.max_vertices { fail LineProblem.too_many_points }
  @vertices.push(vertex)
  @entries = proof_only(@entries + [:point(vertex)])
}

fn Plan.add_item(edit self, name: Str, item: Item) {
  proved require item.remaining == item.mass

  if @items.has(name) { fail LineProblem.duplicate_name }
  @items[name] = item
  @entries = proof_only(@entries + [item.entry(name.bytes)])
}

fn Plan.add_burn(edit self, name: Str, amount: Mass) {
  claim succeeds
    == ((old @items).get(name) is some(tank) and tank.is_tank and amount <= tank.remaining)

  edit tank = @items.get(name) else fail LineProblem.unknown_tank
  if not tank.is_tank { fail LineProblem.unknown_tank }

  draw = fuel.draw(tank.remaining, amount)
  if not draw.is_allowed { fail LineProblem.overdrawn }
  tank.remaining = draw.remaining

  // A zero burn changes nothing (R3), and there may be any number of them.
  if amount > 0 { @burns.push(Burn { amount, arm: tank.arm }) }
  @entries = proof_only(@entries + [:burn(name.bytes, amount)])
}

pub fn Plan.finish(take self) -> Flight {
  claim if rules.final_refusal(old @entries) is some(problem) {
    fails problem
  } else {
    succeeds and rules.describe(old @entries, result)
  }

  // R2.
  claim if succeeds {
    result.takeoff.mass == (old @items).values().sum(item => item.mass)
      and result.takeoff.moment == (old @items).values().sum(item => item.mass * item.arm)
  }

  claim if succeeds {
    result.envelope == old @vertices and result.burns == old @burns
  }

  claim terminates
  claim never panics

  if @vertices.is_empty() { fail PlanProblem.missing_envelope }
  if @vertices.size < envelope.min_vertices { fail PlanProblem.short_envelope }
  if not envelope.is_simple(@vertices) { fail PlanProblem.bad_envelope }

  items = @items.values()
  if items.all(item => item.remaining == 0) { fail PlanProblem.no_mass }
  takeoff = add_up(items) else fail PlanProblem.too_heavy
  Flight.new(@vertices, takeoff, @burns)
}

// Returns none as soon as the mass passes its limit, since the moment could overflow after that.
fn add_up(items: [Item]) -> Takeoff? {
  claim (result is none) == (items.sum(item => item.mass) > max_mass)
  claim if result is some(takeoff) {
    takeoff.mass == items.sum(item => item.mass)
      and takeoff.moment == items.sum(item => item.mass * item.arm)
  }

  var mass: Mass = 0, moment = 0
  for item in items {
    // The limit on mass is what keeps the moment within 64 bits.
    invariant moment.abs() <= mass * max_arm

    mass = try Mass.of(mass + item.mass)
    moment += item.mass * item.arm
  }

  Takeoff { mass, moment }
}
