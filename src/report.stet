// Writes a flight's findings as the lines of standard output.
import ./flight { Findings, Position }
import ./units { State, arm_text, mass_text, rounded_cg }

// A flight can have millions of excursions, so the report goes out in pieces of about this size.
const piece_bytes = 1 << 16

pub fn write<E>(findings: Findings, output: fn([u8]) fails E) {
  var piece = "takeoff {position_text(findings.takeoff)}\n"
  piece.add("landing {position_text(findings.landing)}\n")
  for excursion in findings.excursions {
    steps = excursion.steps
    piece.add("excursion {mass_text(steps.from)} {mass_text(steps.to)} ")
    piece.add("{state_text(excursion.start)}\n")
    if piece.size >= piece_bytes {
      output(piece)
      piece.clear()
    }
  }

  piece.add("verdict {side_word(findings.is_inside())}\n")
  output(piece)
}

fn position_text(position: Position) -> Text {
  "{state_text(position.state)} {side_word(position.is_inside)}"
}

fn state_text(state: State) -> Text {
  require state.mass > 0

  "{mass_text(state.mass)} {arm_text(rounded_cg(state.moment, state.mass))}"
}

fn side_word(is_inside: Bool) -> Str {
  if is_inside { "inside" } else { "outside" }
}
