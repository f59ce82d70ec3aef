// A tool that moves out by 0.010 makes the bore 0.020 larger, and dials are marked either way. So
// an amount to dial is never a bare number here.
import ./length { Length, PositiveLength, Unit }

pub type Sense = radius | diameter

pub data Setting { amount: Length, sense: Sense }

// How much larger the bore gets if all of the setting comes off.
pub fn Setting.on_diameter(self) -> Int {
  if @sense == :radius { 2 * @amount } else { @amount }
}

pub fn Setting.show(self, unit: Unit) -> Text {
  claim if @sense == :radius { result.ends_with(" on radius") }
  claim if @sense == :diameter { result.ends_with(" on diameter") }

  unit.show(@amount) + @sense.suffix()
}

table Sense.suffix(self) -> Str {
  :radius   => " on radius"
  :diameter => " on diameter"
}

// The machine's feed dial. `division` is what one graduation is marked as.
pub data Dial { sense: Sense, division: PositiveLength }

pub fn Dial.setting(self, amount: Length) -> Setting { Setting { amount, sense: @sense } }

// What stands after a field that a setting is typed in, such as "mm on radius".
pub fn Dial.suffix(self, unit: Unit) -> Text {
  claim if @sense == :radius { result == unit.symbol + " on radius" }
  claim if @sense == :diameter { result == unit.symbol + " on diameter" }

  unit.symbol + @sense.suffix()
}

test "a setting on radius counts twice" {
  on_radius = Setting { amount: 20, sense: :radius }
  on_diameter = Setting { amount: 20, sense: :diameter }
  expect (on_radius.on_diameter(), on_diameter.on_diameter()) == (40, 20)
  expect on_radius.show(:millimeter) == "0.020 mm on radius"
  expect on_diameter.show(:inch) == "0.0020 in on diameter"
}
