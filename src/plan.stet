// Gathers the records, with the checks that need more than one line, and makes a flight of them.
import ./envelope
import ./flight { Flight }
import ./fuel { Burn }
import ./grammar { Entry }
import ./polygon { Vertex }
import ./records { LineProblem, Record }
import ./rules
import ./sheet { Bounds, Phase, Sheet }
import ./units { Arm, Mass, State, StateInRange, max_arm, max_mass }

// An envelope's problem names its phase, or none for the main envelope.
pub type PlanProblem =
  | missing_envelope
  | short_envelope(Phase?)
  | bad_envelope(Phase?)
  | no_mass
  | too_heavy

pub table PlanProblem.words(self) -> Text {
  :missing_envelope            => "missing-envelope"
  :short_envelope(none)        => "short-envelope"
  :short_envelope(some(phase)) => "short-envelope {phase.word}"
  :bad_envelope(none)          => "bad-envelope"
  :bad_envelope(some(phase))   => "bad-envelope {phase.word}"
  :no_mass                     => "no-mass"
  :too_heavy                   => "too-heavy"
}

// This takes half the room of a Mass, which matters since a plan may have millions of items.
type PackedMass = u32 where it <= max_mass

// A load or a tank. `mass` is at the ramp. `at_takeoff` is what the taxi lines so far have left of
// it, and `remaining` is what they and the burns have left.
data Item { mass: Mass, arm: Arm, is_tank: Bool, at_takeoff: PackedMass, remaining: Mass }

fn Item.new(mass: Mass, arm: Arm, is_tank: Bool) -> Item {
  Item { mass, arm, is_tank, at_takeoff: PackedMass(mass), remaining: mass }
}

fn Item.mass_in(self, phase: Phase) -> Mass {
  match phase {
    :ramp => @mass
    :takeoff => @at_takeoff
    :landing => @remaining
    :zero_fuel => if @is_tank { 0 } else { @mass }
  }
}

fn Item.draw(edit self, amount: Mass) {
  if not @is_tank { fail LineProblem.unknown_tank }

  draw = fuel.draw(@remaining, amount)
  if not draw.is_allowed { fail LineProblem.overdrawn }
  @remaining = draw.remaining
}

// What's been taxied and burned stays drawn, so the new mass has to cover it.
fn Item.change_mass(edit self, mass: Mass) {
  proved require @remaining <= @at_takeoff <= @mass

  // The item's moment at takeoff moves by just the added mass at its arm. The prover doesn't
  // multiply this out by itself, and needs it to keep Plan's claim on the takeoff moment.
  claim if succeeds {
    @at_takeoff * @arm == old @at_takeoff * @arm + (mass - old @mass) * @arm
  }

  taxied = @mass - @at_takeoff
  draw = fuel.draw(mass, @mass - @remaining)
  if not draw.is_allowed { fail LineProblem.overdrawn }
  @mass = mass
  @at_takeoff = PackedMass(mass - taxied)
  @remaining = draw.remaining
}

pub type Plan {
  vertices: List<Vertex> = [],
  items: Map<Text, Item> = Map(),
  burns: List<Burn> = [],
  bounds: [Bounds; 4] = [Bounds {}; 4],
  is_load_sheet: Bool = false,
  // Every record accepted so far, with each change written into its load or tank.
  pub readonly entries: ProofOnly<List<Entry>> = proof_only([]),
}
  // The plan holds just what those records say.
  claim @vertices == rules.points(@entries)
  claim @burns == rules.burns(@entries)
  claim fuel.total(@burns) == rules.total_burn(@entries)
  claim rules.describe_bounds(@entries, @bounds)
  claim @is_load_sheet == rules.is_load_sheet(@entries)
  claim mass_in(@items.values(), :ramp) == rules.ramp_mass(@entries)
  claim moment_in(@items.values(), :ramp) == rules.ramp_moment(@entries)
  claim mass_in(@items.values(), :takeoff) == rules.takeoff_mass(@entries)
  claim moment_in(@items.values(), :takeoff) == rules.takeoff_moment(@entries)
  claim mass_in(@items.values(), :zero_fuel) == rules.zero_fuel_mass(@entries)
  claim moment_in(@items.values(), :zero_fuel) == rules.zero_fuel_moment(@entries)
  claim every name: Text { is_item_for(@items.get(name), name.bytes, @entries) }

  claim @vertices.size <= envelope.max_vertices
  claim every asked in @bounds { asked.corners.size <= envelope.max_vertices }
  // All the fuel that's burned came out of a tank that still held it at takeoff.
  claim fuel.total(@burns) + mass_in(@items.values(), :landing)
    == mass_in(@items.values(), :takeoff)
  claim every _, item in @items { item.is_tank or item.remaining == item.mass }
  claim every _, item in @items { item.remaining <= item.at_takeoff <= item.mass }

spec fn mass_in(items: [Item], phase: Phase) -> Int { items.sum(item => item.mass_in(phase)) }

spec fn moment_in(items: [Item], phase: Phase) -> Int {
  items.sum(item => item.mass_in(phase) * item.arm)
}

spec fn is_item_for(found: Item?, name: [u8], entries: [Entry]) -> Bool {
  burned = rules.burned_from(entries, name)
  taxied = rules.taxied_from(entries, name)
  item = found else return rules.named(entries, name) is none and burned == 0 and taxied == 0
  rules.named(entries, name) == item.entry(name)
    and item.at_takeoff == item.mass - taxied
    and item.remaining == item.mass - taxied - burned
}

spec fn Item.entry(self, name: [u8]) -> Entry {
  if @is_tank { :tank(name, @mass, @arm) } else { :load(name, @mass, @arm) }
}

pub fn Plan.new() -> Plan {
  claim result.entries == []

  Plan {}
}

pub fn Plan.add_line(edit self, line: [u8]) {
  claim if succeeds { @entries == rules.after_line(old @entries, line) }
  claim if fails problem { rules.after_line(old @entries, line) fails problem }
  claim terminates
  claim never panics

  record = records.parse_with_lf(line) else return
  @add_record(record)
}

fn Plan.add_record(edit self, record: Record) {
  claim if rules.refusal(old @entries, record.entry()) is some(problem) {
    fails problem
  } else {
    succeeds and @entries == rules.after_entry(old @entries, record.entry())
  }

  match record {
    :point(vertex) => @add_vertex(vertex)
    :load(name, mass, arm) => @add_item(name, Item(mass, arm, is_tank: false))
    :tank(name, mass, arm) => @add_item(name, Item(mass, arm, is_tank: true))
    :burn(name, amount) => @add_burn(name, amount)
    :taxi(name, amount) => @add_taxi(name, amount)
    :limit(phase, mass) => @add_limit(phase, mass)
    :corner(phase, vertex) => @add_corner(phase, vertex)
    :change(name, mass) => @change_mass(name, mass)
  }
}

fn Plan.add_vertex(edit self, vertex: Vertex) {
  if @vertices.size == envelope.max_vertices { fail LineProblem.too_many_points }
  @vertices.push(vertex)
  @entries = proof_only(@entries + [:point(vertex)])
}

fn Plan.add_item(edit self, name: Str, item: Item) {
  proved require item.remaining == item.mass and item.at_takeoff == item.mass

  if @items.has(name) { fail LineProblem.duplicate_name }
  @items[name] = item
  @entries = proof_only(@entries + [item.entry(name.bytes)])
}

fn Plan.add_burn(edit self, name: Str, amount: Mass) {
  edit tank = @items.get(name) else fail LineProblem.unknown_tank
  tank.draw(amount)

  // A zero burn changes nothing (R3), and there may be any number of them.
  if amount > 0 { @burns.push(Burn { amount, arm: tank.arm }) }
  @entries = proof_only(@entries + [:burn(name.bytes, amount)])
}

fn Plan.add_taxi(edit self, name: Str, amount: Mass) {
  edit tank = @items.get(name) else fail LineProblem.unknown_tank
  tank.draw(amount)
  tank.at_takeoff -= PackedMass(amount)
  @is_load_sheet = true
  @entries = proof_only(@entries + [:taxi(name.bytes, amount)])
}

fn Plan.add_limit(edit self, phase: Phase, mass: Mass) {
  edit bounds = @bounds[Int(phase)]
  if bounds.limit is not none { fail LineProblem.duplicate_limit }
  bounds.limit = mass
  @is_load_sheet = true
  @entries = proof_only(@entries + [:limit(phase, mass)])
}

fn Plan.add_corner(edit self, phase: Phase, vertex: Vertex) {
  edit corners = @bounds[Int(phase)].corners
  if corners.size == envelope.max_vertices { fail LineProblem.too_many_points }
  corners.push(vertex)
  @is_load_sheet = true
  @entries = proof_only(@entries + [:corner(phase, vertex)])
}

fn Plan.change_mass(edit self, name: Str, mass: Mass) {
  claim if rules.refusal(old @entries, :change(name.bytes, mass)) is some(problem) {
    fails problem
  } else {
    succeeds and @entries == rules.with_mass(old @entries, name.bytes, mass)
  }

  // Any other record is added at the end, but a change rewrites an earlier one. So it takes
  // induction to show that Plan's claims still hold, and these lemmas supply it.
  proof rules.other_records_are_kept(@entries, name.bytes, mass)
  proof rules.draws_keep_their_arms(@entries, name.bytes, mass)
  proof rules.only_the_named_mass_changes(@entries, name.bytes, mass)
  proof rules.sums_move_by_the_difference(@entries, name.bytes, mass)

  edit item = @items.get(name) else fail LineProblem.unknown_name
  item.change_mass(mass)
  @entries = proof_only(rules.with_mass(@entries, name.bytes, mass))
}

pub fn Plan.finish(take self) -> Flight {
  claim if rules.final_refusal(old @entries) is some(problem) {
    fails problem
  } else {
    succeeds and rules.describe(old @entries, result)
  }

  claim terminates
  claim never panics

  if @vertices.is_empty() { fail PlanProblem.missing_envelope }
  check_envelope(@vertices, none)
  for phase in Phase.all {
    corners = @bounds[Int(phase)].corners
    if not corners.is_empty() { check_envelope(corners, phase) }
  }

  items = @items.values()
  if is_weightless(items, :landing) { fail PlanProblem.no_mass }
  if @is_load_sheet and is_weightless(items, :zero_fuel) { fail PlanProblem.no_mass }

  // No phase is heavier than ramp, so only the first of these can fail.
  ramp = add_up(items, :ramp)
  takeoff = add_up(items, :takeoff)
  zero_fuel = add_up(items, :zero_fuel)

  load_sheet = if @is_load_sheet { some(Sheet(ramp, zero_fuel, @bounds)) } else { none }
  Flight.new(@vertices, takeoff, @burns, load_sheet)
}

fn check_envelope(vertices: [Vertex], phase: Phase?) {
  proved require vertices.size <= envelope.max_vertices

  if vertices.size < envelope.min_vertices { fail PlanProblem.short_envelope(phase) }
  if not envelope.is_simple(vertices) { fail PlanProblem.bad_envelope(phase) }
}

fn is_weightless(items: [Item], phase: Phase) -> Bool {
  claim result == (mass_in(items, phase) == 0)

  items.all(item => item.mass_in(phase) == 0)
}

// Fails as soon as the mass passes its limit, since the moment could overflow after that.
fn add_up(items: [Item], phase: Phase) -> StateInRange {
  claim if mass_in(items, phase) > max_mass {
    fails :too_heavy
  } else {
    succeeds and result.mass == mass_in(items, phase) and result.moment == moment_in(items, phase)
  }

  var mass: Mass = 0, moment = 0
  for item in items {
    // The limit on mass is what keeps the moment within 64 bits.
    invariant moment.abs() <= mass * max_arm

    aboard = item.mass_in(phase)
    mass = Mass.of(mass + aboard) else fail PlanProblem.too_heavy
    moment += aboard * item.arm
  }

  State { mass, moment }
}
