// Writes a flight's findings as the lines of standard output.
import ./flight { Excursion, Findings }
import ./layout
import ./sheet { Weighing }
import ./units { State, arm_text, margin_text, mass_text, rounded_cg }

// Returns a line for each phase.
pub fn opening(findings: Findings) -> Text {
  claim result.bytes == layout.opening(findings)

  var text = ""
  for weighing in findings.phases { text.add(phase_line(weighing)) }
  text
}

fn phase_line(weighing: Weighing) -> Text {
  claim result.bytes == layout.phase_line(weighing)

  "{weighing.phase.word} {state_text(weighing.state)} {weighing.status().name}\n"
}

pub fn add_excursion(edit text: Text, excursion: Excursion) {
  claim text.bytes == (old text).bytes + layout.excursion_line(excursion)

  steps = excursion.steps
  text.add("excursion {mass_text(steps.from)} {mass_text(steps.to)} ")
  text.add("{state_text(excursion.start)}\n")
}

// Returns the lines after the excursions.
pub fn closing(findings: Findings) -> Text {
  claim result.bytes == layout.closing(findings)

  var text = ""
  for weighing in findings.phases { text.add(limit_line(weighing)) }
  for weighing in findings.phases { text.add(envelope_line(weighing)) }
  "{text}verdict {side_word(findings.is_inside())}\n"
}

// Returns no text for a phase without a limit.
fn limit_line(weighing: Weighing) -> Text {
  claim result.bytes == layout.limit_line(weighing)

  limit = weighing.limit else return ""
  margin = margin_text(limit - weighing.state.mass)
  "limit {weighing.phase.word} {mass_text(limit)} {margin} {side_word(weighing.meets(limit))}\n"
}

// Returns no text for a phase without an envelope of its own.
fn envelope_line(weighing: Weighing) -> Text {
  claim result.bytes == layout.envelope_line(weighing)

  is_inside = weighing.is_in_own_envelope else return ""
  "envelope {weighing.phase.word} {side_word(is_inside)}\n"
}

fn state_text(state: State) -> Text {
  require state.mass > 0
  claim result.bytes == layout.mass_and_cg(state)

  "{mass_text(state.mass)} {arm_text(rounded_cg(state.moment, state.mass))}"
}

fn side_word(is_inside: Bool) -> Str {
  if is_inside { "inside" } else { "outside" }
}
