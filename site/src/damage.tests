// Damages saved sheets in each way that leaves them told apart, and then goes on working.
import json
import test_tabs { BrowserTab, css, open_tab }
import ./filing
import ./machinist { check_gauge, text }
import ./rules/examples { moment }
import ./rules/job { sample_job }
import ./rules/run { Run }
import ./rules/survey { Point }

with test_tabs

// Each changes the first text to the second, in a signed sheet.
table Damage    | from: Str       | to: Str {
  unearned      | "52010"         | "52050"
  out_of_range  | `"lower":52000` | `"lower":-1`
  wrong_type    | `"division":1`  | `"division":"1"`
  missing_field | `"entries"`     | `"entires"`
  unknown_event | `"check"`       | `"chock"`
  no_roughing   | `"roughing"`    | `"gap"`
  bad_date      | `"at":"2`       | `"at":"x`
  repeated_name | `"clock":`      | `"clock":"shop","clock":`
  no_number     | `"id":`         | `"di":`
}

type Kept = open | signed | damaged(Damage) | replaced(json.Sample)
type Shelf = List<Kept> where it.size <= 4

type Action = add | check_newest | delete_newest | delete_oldest | reload
type Actions = List<Action> where it.size <= 4

fn saved_text(id: Int, kept: Kept) -> Text {
  var run = Run(id, sample_job, 45m, false, moment(0s))
  expect run.record(:check(52_000), moment(0s))
  for point in Point.all { expect run.record(:reading(point, 52_010), moment(0s)) }
  if kept is not :open { expect run.sign("R. Ode", moment(0s)) }
  match kept {
    :open | :signed => json.encode(run)
    :damaged(damage) => json.encode(run).replace(damage.from, damage.to)
    :replaced(other) => other.tree().json()
  }
}

fn open_with(sheets: [Text], counters: Str) -> BrowserTab {
  tab = open_tab("/")
  tab.store(:unsent, "close-bore", "\{\"runs\":[{sheets.join(",")}]{counters}}", is_heard: false)
  tab.reload()
  tab
}

fn add_sheet(tab: BrowserTab) {
  tab.click("Practice on the sample job")
  tab.click("All sheets")
}

fn expect_listed(tab: BrowserTab, ids: [Int], unreadable: Int) {
  expect tab.texts(css(".sheets tbody tr > :first-child a"))
    == ids.reversed().map(id => "No. {id}, Bearing housing")
  expect tab.texts(css(".unreadable")).map(notice => notice.cut(' ').0.to_int())
    == (if unreadable == 0 { [] } else { [some(unreadable)] })
}

test "whatever is damaged and whatever is done next, no sheet is hidden, changed or lost" (
  shelf: Shelf,
  actions: Actions,
) {
  set_time_limit(120s)
  var ids = List<Int>(), signed = Set<Int>()
  var untouched = Map<Int, Text>(), next_id = shelf.size + 1
  for index, kept in shelf {
    untouched[index + 1] = saved_text(index + 1, kept)
    if kept is :open | :signed { ids.push(index + 1) }
    if kept is :signed { signed.add(index + 1) }
  }

  unreadable = shelf.size - ids.size
  tab = open_with(untouched.values(), ",\"next_id\":{next_id}")
  expect_listed(tab, ids, unreadable)
  for action in actions {
    match action {
      :add => {
        add_sheet(tab)
        ids.push(next_id)
        next_id += 1
      }
      :check_newest => if ids.last_where(id => not signed.has(id)) is some(id) {
        tab.click("No. {id}, Bearing housing")
        if tab.is_visible("Check now") { tab.click("Check now") }
        check_gauge(tab, "52.003")
        tab.visit("/?sheet={id}")
        expect text(tab, "#op-check .standing") == "Failed: it showed 52.003 mm"
        tab.click("All sheets")
        _ = untouched.swap_remove(id)
      }
      :delete_newest | :delete_oldest => if not ids.is_empty() {
        id = ids.remove(if action == :delete_oldest { 0 } else { ids.size - 1 })
        tab.click("Delete sheet {id}")
        tab.click("Delete")
        _ = untouched.swap_remove(id)
      }
      :reload => tab.reload()
    }

    expect_listed(tab, ids, unreadable)
    stored = tab.stored(:unsent, "close-bore") else panic("it was stored above")
    expect untouched.all((_, sheet) => stored.contains(sheet))

    // A copy of them all would take the room that later entries need.
    expect not tab.stored_keys(:unsent).any(key => key.starts_with("close-bore."))
  }
}

test "each kind of damage is kept in its place between sound sheets" {
  damaged = saved_text(2, each(Damage.all.map(damage => Kept.damaged(damage)) + [:replaced(:null)]))
  sheets = [saved_text(1, :signed), damaged, damaged, saved_text(3, :open)].join(",")
  stored = "\{\"runs\":[{sheets}],\"next_id\":9,\"needs_seal_from\":3}"
  saved = filing.read(stored) else panic("the sheets can be told apart")
  expect saved.runs.map(run => run.id) == [1, 3] and saved.unreadable.size == 2
  expect filing.write(saved) == stored and saved.unused_id() == 9
}

test "a damaged count hides no sheet, and gives out no number that's in use" {
  sheets = [saved_text(1, :damaged(:unearned)), saved_text(2, :signed)]
  tab = open_with(sheets, each("", `,"next_id":1`, `,"next_id":"three"`, `,"next_id":null`))
  add_sheet(tab)
  expect_listed(tab, [2, 3], 1)
}

test "if the note of which sheets need a seal is damaged, one without a seal isn't trusted" {
  tab = open_with([saved_text(1, :open)], `,"next_id":2,"needs_seal_from":"one"`)
  expect text(tab, ".sheets tbody tr > :nth-child(4)") == "Entries are missing"
}

test "a second sheet with the same number is kept, and isn't deleted with the first" {
  twin = saved_text(1, :signed)
  tab = open_with([saved_text(1, :open), twin, twin], `,"next_id":2`)
  expect_listed(tab, [1], 2)
  expect text(tab, ".unreadable")
    == "2 saved sheets can't be read. They're kept as they are, but can't be shown."
  tab.click("Delete sheet 1")
  tab.click("Delete")
  tab.reload()
  expect_listed(tab, [1], 1)
  expect text(tab, ".sheets tbody tr > :nth-child(4)") == "Signed off"
}

test "text in which sheets can't be told apart is reported, and set aside at the next save" {
  tab = open_with([saved_text(1, :signed).first_bytes(200)], `,"next_id":2`)
  broken = tab.stored(:unsent, "close-bore")
  expect tab.is_visible("The sheets that were saved in this browser can't be read.")
  add_sheet(tab)
  expect tab.stored(:unsent, "close-bore.unread") == broken
}

test "beside a damaged sheet, two tabs' sheets are both kept, and a missed entry is noticed" {
  first = open_with([saved_text(1, :damaged(:unearned))], `,"next_id":2`)
  second = open_tab("/")
  first.click("Practice on the sample job")
  second.click("Practice on the sample job")
  first.set_storage_full(true)
  check_gauge(first, "52.000")
  first.set_storage_full(false)
  check_gauge(second, "52.000")
  first.click("All sheets")
  expect_listed(first, [2, 3], 1)
  expect text(first, ".sheets tbody tr > :nth-child(4)") == "Entries are missing | Next: measure"
}

test "a tab that slept through a sheet's damage doesn't write over it or sign it" {
  tab = open_with([saved_text(1, :open)], `,"next_id":2`)
  tab.visit("/?sheet=1")
  damaged = "\{\"runs\":[{saved_text(1, :damaged(:unknown_event))}],\"next_id\":2}"
  tab.store(:unsent, "close-bore", damaged, is_heard: false)
  machinist.sign(tab, "R. Ode")
  expect tab.stored(:unsent, "close-bore") == damaged
  expect tab.is_visible("That sheet isn't here") and tab.count(css(".unreadable")) == 1
}

test "a sheet that missed an entry while it was damaged is shut once it's mended" {
  tab = open_with([saved_text(1, :open)], `,"next_id":2`)
  tab.visit("/?sheet=1")
  sound = tab.stored(:unsent, "close-bore") else panic("it was stored above")
  tab.store(:unsent, "close-bore", sound.replace("roughing", "ruffing"), is_heard: false)
  tab.click("Check now")
  check_gauge(tab, "52.003")
  tab.store(:unsent, "close-bore", sound)
  expect tab.is_visible("Entries are missing")
}
