// Minutes as they're typed, on the job's form or on a cut's.
import ./job { MinutesAgo }

// How long ago a cut ended. Blank means just now.
pub fn parse_ago(typed: Str) -> MinutesAgo? {
  MinutesAgo.of(if typed.is_blank() { 0 } else { try typed.trim().to_int() })
}

pub fn advice(least: Int) -> Text { "Enter whole minutes, from {least} up to a week." }

test "the minutes since a cut are whole, from none up to a week" {
  expect parse_ago(each("", " ", "0")) == 0
  expect parse_ago(" 4 ") == 4 and parse_ago("10080") == 10_080
  expect parse_ago(each("-1", "2.5", "soon", "10081", "99999999999999999999")) is none
}
