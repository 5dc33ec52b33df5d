test "each record is read in tenths and thousandths" {
  expect parse_before_lf("point -2.4 500") == :point(Vertex { arm: -2400, mass: 5000 })
  expect parse_before_lf("load Pilot_1 80.5 0.125") == :load("Pilot_1", 805, 125)
  expect parse_before_lf("tank - 007 -0") == :tank("-", 70, 0)
  expect parse_before_lf("burn main 0.1") == :burn("main", 1)
  expect parse_before_lf("taxi main 0.1") == :taxi("main", 1)
  expect parse_before_lf("limit zero-fuel 62.7") == :limit(:zero_fuel, 627)
  expect parse_before_lf("corner ramp -2.4 500")
    == :corner(:ramp, Vertex { arm: -2400, mass: 5000 })
  expect parse_before_lf("change bags 45.5") == :change("bags", 455)
}

test "blanks, a comment and one CR are ignored" {
  expect parse_before_lf(each("", " \t", "\r", "# point", " #\r")) is none
  expect parse_before_lf(each("\t burn \t a  1 ", "burn a 1#2", "burn a 1\r", "burn a 1 \r"))
    == :burn("a", 10)
  expect parse_before_lf(concat(["burn a 1 #", [0xff, 0]])) == :burn("a", 10)
}

test "a comment may hold any byte but a CR" {
  byte = u8(each(0..256))
  line = concat(["burn a 1 #", [byte], "x"])
  if byte == '\r' {
    expect parse_before_lf(line) fails :bad_comment
  } else {
    expect parse_before_lf(line) == :burn("a", 10)
  }
}

test "a CR in a comment is found before anything that's wrong with the fields" {
  fields = each("", " ", "burn a 1", "lod bag 10 2.5 ", "burn", "burn ! 1", "burn a 1\r")
  expect parse_before_lf(
    "{fields}{each("#\r\r", "#\r ", "# late\rchange a 1", "#\r#")}"
  ) fails :bad_comment
}

test "any other CR or control byte is part of a field" {
  expect parse_before_lf(
    each("burn a 1\r\r", "burn a 1\r ", "burn a 1\r#", "burn a 1\u{c}")
  ) fails :bad_number
  expect parse_before_lf(each("\r\r", "\u{feff}burn a 1", "burn\u{b}a 1")) fails :unknown_record
}

test "the keyword is checked first, then the count of fields, then each field from the left" {
  expect parse_before_lf(each("Point 1 1", "points", "x 1 2 3 4 5 6")) fails :unknown_record
  expect parse_before_lf(
    each("point", "point x", "load ! x", "tank a 1", "burn !")
  ) fails :missing_field
  expect parse_before_lf(
    each("point x 1 1", "load ! 1 1 1", "tank a 1 1 1 1 1", "burn a 1 1")
  ) fails :extra_field
  expect parse_before_lf(each("load ! x x", "tank ! x x", "burn ! x")) fails :bad_name
  expect parse_before_lf(each("load a x 100001", "point x 2000001")) fails :bad_number
  expect parse_before_lf(
    each("load a 2000001 x", "tank a 2000001 x", "point 100001 x")
  ) fails :range
}

test "a load sheet's records are checked in the same order" {
  expect parse_before_lf(
    each("taxi", "taxi !", "limit", "limit x", "corner", "corner x 1")
  ) fails :missing_field
  expect parse_before_lf(each("taxi ! 1 1", "limit x 1 1", "corner x 1 1 1")) fails :extra_field
  expect parse_before_lf("taxi ! x") fails :bad_name
  expect parse_before_lf(
    "limit {each("Ramp", "zero_fuel", "zero", "ramps", "1")} x"
  ) fails :bad_phase
  expect parse_before_lf("corner main x x") fails :bad_phase
  expect parse_before_lf(
    each("taxi a -1", "limit ramp -1", "corner ramp x 2000001")
  ) fails :bad_number
  expect parse_before_lf(each("limit ramp 2000000.1", "corner ramp 100001 x")) fails :range
}

test "a change's fields are checked as a burn's are" {
  expect parse_before_lf("Change a 1") fails :unknown_record
  expect parse_before_lf(each("change", "change !")) fails :missing_field
  expect parse_before_lf(each("change ! 1 1", "change a 1 1 1 1")) fails :extra_field
  expect parse_before_lf("change ! x") fails :bad_name
  expect parse_before_lf(each("change a -5", "change a +5", "change a 1.25")) fails :bad_number
  expect parse_before_lf("change a 2000000.1") fails :range
}

test "a name has up to 32 ASCII letters, digits, underscores and hyphens" {
  longest = "aZ9_".repeat(8)
  expect parse_before_lf("burn {longest} 1") == :burn(longest, 10)
  expect parse_before_lf("burn {longest}a 1") fails :bad_name
  expect parse_before_lf(each("burn é 1", "burn a.b 1")) fails :bad_name
  expect parse_before_lf(concat(["burn ", [0xff], " 1"])) fails :bad_name
}

test "malformed numbers are refused, however large" {
  expect parse_mass(
    each("-0", "+1", ".5", "5.", "1.25", "1e3", "1_0", "1.2.3", "99999999999999999999x")
  ) fails :bad_number
  expect parse_arm(
    each("-", "--1", "+1", "-.5", "5.", "1.0000", "1.-1", "9999999.9999")
  ) fails :bad_number
}

test "numbers reach their limits and no further" {
  expect parse_mass("{"0".repeat(100)}2000000.0") == max_mass
  expect parse_arm("100000.000") == max_arm and parse_arm("-100000") == -max_arm
  expect parse_mass(each("2000000.1", "4294967296", "18446744073709551616")) fails :range
  expect parse_arm(each("100000.001", "-100000.001", "-100001")) fails :range
}

test "what's printed reads back the same" (mass: Mass, arm: Arm) {
  expect parse_before_lf("load a {units.mass_text(mass)} {units.arm_text(arm)}")
    == :load("a", mass, arm)
}
