const mm = Unit.millimeter

test "lengths are written to the gauge's last place" {
  expect mm.show(52_005) == "52.005 mm"
  expect Unit.inch.show(20_005) == "2.0005 in"
  expect [mm.signed(-3), mm.signed(0), mm.signed(3)] == ["−0.003", "0.000", "+0.003"]
}

test "lengths are read as a machinist writes them" {
  expect mm.parse("52") == 52_000
  expect mm.parse("52.") == 52_000
  expect mm.parse(" 52,01 ") == 52_010
  expect mm.parse("52.01500") == 52_015
  expect Unit.inch.parse(".0005") == 5
}

test "nothing is rounded or guessed" {
  expect mm.parse(" ") fails :blank
  expect mm.parse("52.0304") fails :too_fine
  expect mm.parse(each(".", "-1", "+1", "1e3", "1.2.3", "52 mm", "5.é")) fails :not_a_number
  expect mm.parse(each("10000.001", "99999999999999999999")) fails :too_large
}

test "what's written reads back" (unit: Unit, length: Length) {
  expect unit.parse(unit.figure(length)) == length
}

type Digit = Int where 0 <= it <= 9
type Decimals = List<Digit> where it.size <= 6

test "a figure is read exactly, or refused" (unit: Unit, whole: u8, decimals: Decimals) {
  var text = "{whole}{each(".", ",")}", millionths = Int(whole) * 1_000_000
  for place, digit in decimals {
    text.add("{digit}")
    millionths += digit * 10.pow(5 - place)
  }

  one_count = if unit == :inch { 100 } else { 1_000 }
  if millionths % one_count == 0 {
    expect unit.parse(text) == millionths / one_count
  } else {
    expect unit.parse(text) fails :too_fine
  }
}
