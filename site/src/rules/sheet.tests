import ./examples { all_at, entry, moment, readings, sheet_with }
import ./length

fn signature(name: Str) -> Signature { Signature { name, at: moment(5h) } }

fn can_be_signed(entries: [Entry]) -> Bool {
  var sheet = sheet_with(entries)
  sheet.sign(signature("Ode"))
}

test "a reading on a limit is within it" {
  expect can_be_signed(readings(1m, [52_000, 52_030, 52_000, 52_030]))
}

test "one count outside at any point stops the sign-off" {
  var sizes: List<length.Length> = [52_015, 52_015, 52_015, 52_015]
  sizes[each(0..4)] = each(51_999, 52_031)
  expect not can_be_signed(readings(1m, sizes))
}

test "good sizes aren't enough if they don't count" {
  good = all_at(1m, 52_015)
  expect not can_be_signed([])
  expect not can_be_signed(good[..3])
  expect not can_be_signed([entry(0s, :cut(5))] + good)
  expect not can_be_signed(good + [entry(2m, :cut(0))])
  expect not can_be_signed(good + [entry(2m, :check(52_009))])
}

test "a signed sheet is closed" {
  var sheet = sheet_with(all_at(1m, 52_015))
  expect sheet.sign(signature("Ode"))
  expect not sheet.sign(signature("Finch"))
  expect not sheet.record(entry(6h, :cut(5)))
  expect sheet.signature == signature("Ode") and sheet.entries.size == 6
}
