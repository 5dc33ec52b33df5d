// Reads the input into a flight. It opens the file, notices a save during the read, and cuts the
// bytes into lines for a Plan.
import io
import system
import ./flight { Flight }
import ./grammar
import ./harms
import ./plan { Plan, PlanProblem }
import ./records { LineProblem }
import ./rules

pub type InputProblem = unreadable | bad_line(Int, LineProblem) | bad_plan(PlanProblem)

// A file takes several reads, so a save during them could join parts of two plans. Whatever was
// found in it only counts if the file is still as it was.
pub fn read_input(path: Path?) -> Flight {
  claim if succeeds { was_read(result) }
  claim if fails failure {
    is_first_fault(failure) or (failure is :unreadable and is_file_at_fault())
  }

  claim read_flight.calls.size <= 1
  claim before io.open(opened) { path == some(opened) }
  claim before io.open_stdin { path is none }
  claim before io.stdin { path is none }
  claim before io.File.reader(_, at, max_bytes) { at == 0 and max_bytes == system.no_limit }
  claim never uses files except [
    io.open,
    io.open_stdin,
    io.File.stat,
    io.File.reader,
    io.stdin,
    read_flight,
  ]
  claim never uses Stdin except [io.open_stdin, io.stdin, read_flight]

  file = open_input(path) else return read_flight(io.stdin())
  at_start = file.stat() catch _ { fail InputProblem.unreadable }
  flight = read_flight(file.reader()) catch failure {
    check_unchanged(file, at_start)
    fail failure
  }

  check_unchanged(file, at_start)
  flight
}

// Returns none if the input is standard input, and that's a stream.
fn open_input(path: Path?) -> io.File? {
  (if path is some(named) { io.open(named) } else { io.open_stdin() }) catch _ {
    fail InputProblem.unreadable
  }
}

fn check_unchanged(file: io.File, at_start: io.Stat) {
  // A named pipe's time changes with every write, and each of its bytes is read just once.
  if at_start.kind is not :file { return }

  now = file.stat() catch _ { fail InputProblem.unreadable }
  if now.size != at_start.size or now.modified != at_start.modified { fail InputProblem.unreadable }
}

fn read_flight(take reader: io.Reader) -> Flight {
  proved require reader.position() == 0 and reader.end == system.no_limit
  claim if succeeds { was_read(result) }
  claim if fails failure { is_first_fault(failure) }

  // The lines that are judged are the input's own bytes, and a flight comes from all of them.
  claim every input: List<u8> {
    if io.holds(old reader.name, input) {
      if is_input_over() { bytes_read() == input } else { bytes_read().is_prefix_of(input) }
    }
  }

  // There's no flight, and so no verdict, for a plan that stops partway through a line.
  claim every input: List<u8> {
    if succeeds and io.holds(old reader.name, input) { harms.stops_between_lines(input) }
  }

  // Nor is there for one with a lone CR, which could hide text in a comment.
  claim every input: List<u8> {
    if succeeds and io.holds(old reader.name, input) { harms.has_no_lone_cr(input) }
  }

  // Nothing else reads while the lines are read. These name the library's call, since excepting
  // `read_line` would let it do anything.
  claim never uses files except [io.Reader.fill]
  claim never uses Stdin except [io.Reader.fill]

  var gathered = Plan.new(), line_number = 0

  while (read_line(edit reader) catch _ { fail InputProblem.unreadable }) is some(line) {
    invariant line_number == lines_read().size
      and rules.after_lines(lines_read()) == gathered.entries
    invariant reader.name == old reader.name and reader.end == system.no_limit
    invariant every input: List<u8> {
      if io.holds(reader.name, input) {
        reader.position() <= input.size and bytes_read() == input[..reader.position()]
      }
    }

    line_number += 1
    gathered.add_line(line) catch problem { fail InputProblem.bad_line(line_number, problem) }
  }

  proof harms.accepted_lines_are_intact(lines_read())
  gathered.finish() catch problem { fail InputProblem.bad_plan(problem) }
}

// Returns the next line with its LF, or none at the end of the input. The Reader's own ways to read
// a line all drop the LF, so that one which was cut off looks whole.
fn read_line(edit reader: io.Reader) -> List<u8>? {
  spec start = (old reader).position()
  claim reader.name == old reader.name and reader.end == old reader.end
  claim fails == io.Reader.fill failed _
  claim if succeeds and result is some(line) { line.size > 0 }
  claim if succeeds { reader.position() == start + (result else []).size }
  claim every input: List<u8> {
    if succeeds and io.holds(reader.name, input) and start <= input.size <= reader.end {
      (result else []) == grammar.first_line(input[start..])
    }
  }

  var size = 0
  while reader.fill(size + 1) > size {
    invariant size <= reader.buffered().size and not reader.buffered()[..size].has('\n')

    if reader.buffered()[size..].find('\n') is some(at) {
      size += at + 1
      break
    }

    size = reader.buffered().size
  }

  if size == 0 { return none }

  line = copy reader.buffered()[..size]
  reader.skip(size)
  line
}

// The rest of this file says what has been read so far, for the claims.

spec fn lines_read() -> [[u8]] {
  read_line.calls.flat_map(call => if call.result is some(some(line)) { [line] } else { [] })
}

spec fn bytes_read() -> [u8] { lines_read().flat_map(line => line) }

spec fn is_input_over() -> Bool { last read_line returned none }

// The whole input was read, it's valid, and this is the flight that it describes.
pub spec fn was_read(flight: Flight) -> Bool {
  is_input_over()
    and rules.after_lines(lines_read()) returns entries
    and rules.final_refusal(entries) is none
    and rules.describe(entries, flight)
}

// This is the first thing that's wrong with the input.
spec fn is_first_fault(failure: InputProblem) -> Bool {
  lines = lines_read()
  match failure {
    :unreadable => io.Reader.fill failed _ and rules.after_lines(lines) succeeds
    :bad_line(number, problem) => number == lines.size
      and number >= 1
      and rules.after_lines(lines[..number - 1]) succeeds
      and rules.after_lines(lines) fails problem
    :bad_plan(problem) => is_input_over()
      and rules.after_lines(lines) returns entries
      and rules.final_refusal(entries) == problem
  }
}

// The file couldn't be opened or looked at, or two looks at it found a different size or time.
spec fn is_file_at_fault() -> Bool {
  io.open failed _
    or io.open_stdin failed _
    or io.File.stat failed _
    or any io.File.stat(_) returned first {
      any io.File.stat(_) returned second {
        first.kind is :file and (first.size != second.size or first.modified != second.modified)
      }
    }
}
