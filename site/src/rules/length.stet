// Every length is a whole number of gauge counts, which are 0.001 mm or 0.0001 in. Comparing a
// reading with a limit is therefore exact.

// The bound is ten meters. It's only there to keep products of lengths from overflowing.
pub const max_length = 10_000_000

pub type Length = Int where 0 <= it <= max_length
pub type PositiveLength = Int where 1 <= it <= max_length

pub table Unit | symbol: Str | label: Str    | places: Size | counts: Int {
  millimeter   | "mm"        | "Millimeters" | 3            | 1_000
  inch         | "in"        | "Inches"      | 4            | 10_000
}

pub type Unreadable = blank | not_a_number | too_fine | too_large

// Writes 52_015 as "52.015".
pub fn Unit.figure(self, length: Int) -> Text {
  sign = if length < 0 { "−" } else { "" }
  "{sign}{length.abs() / @counts}.{(length.abs() % @counts).zero_pad(@places)}"
}

// Writes 15 as "+0.015".
pub fn Unit.signed(self, length: Int) -> Text {
  if length > 0 { "+{@figure(length)}" } else { @figure(length) }
}

// Writes 52_015 as "52.015 mm".
pub fn Unit.show(self, length: Int) -> Text { "{@figure(length)} {@symbol}" }

// Reads "52.015", "52,015" or ".0005". A digit that the gauge can't resolve is refused, since
// rounding it could move a reading across a limit.
pub fn Unit.parse(self, typed: Str) -> Length fails Unreadable {
  text = typed.trim().replace(",", ".")
  if text.is_empty() { fail Unreadable.blank }

  (whole, after_point) = text.cut('.')
  fraction = after_point else ""
  if text == "." or not is_digits(whole) or not is_digits(fraction) { fail Unreadable.not_a_number }

  padded = fraction + "0".repeat(@places)
  if padded.bytes[@places..].any(digit => digit != '0') { fail Unreadable.too_fine }

  counts = "{whole}{padded.first_bytes(@places)}".to_int() else fail Unreadable.too_large
  Length.of(counts) else fail Unreadable.too_large
}

fn is_digits(text: Str) -> Bool { text.bytes.all(byte => byte.is_digit()) }

pub fn Unreadable.advice(self, unit: Unit) -> Text {
  match self {
    :blank => "Enter a figure."
    :not_a_number => "Use digits and a decimal point only."
    :too_fine => "Use at most {unit.places} decimal places."
    :too_large => "That figure is too large."
  }
}
