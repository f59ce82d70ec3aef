// Damages saved sheets in each way that leaves them told apart, and then goes on working.
import json
import test_tabs { BrowserTab, css, open_tab }
import ./machinist { check_gauge, text }
import ./rules/examples { moment }
import ./rules/job { sample_job }
import ./rules/run { Run }
import ./rules/survey { Point }

with test_tabs

// Each changes the first text to the second, in a signed sheet.
table Damage    | from: Str       | to: Str {
  unearned      | "52010"         | "52050"
  out_of_range  | `"lower":52000` | `"lower":-1`
  wrong_type    | `"division":1`  | `"division":"1"`
  missing_field | `"entries"`     | `"entires"`
  unknown_event | `"check"`       | `"chock"`
  no_roughing   | `"roughing"`    | `"gap"`
  bad_date      | `"at":"2`       | `"at":"x`
  repeated_name | `"clock":`      | `"clock":"shop","clock":`
  no_number     | `"id":`         | `"di":`
}

type Kept = open | signed | damaged(Damage) | replaced(json.Sample)
type Shelf = List<Kept> where it.size <= 4

type Action = add | check_newest | delete_newest | delete_oldest | reload
type Actions = List<Action> where it.size <= 4

fn saved_text(id: Int, kept: Kept) -> Text {
  var run = Run(id, sample_job, 45m, false, moment(0s))
  expect run.record(:check(52_000), moment(0s))
  for point in Point.all { expect run.record(:reading(point, 52_010), moment(0s)) }
  if kept is not :open { expect run.sign("R. Ode", moment(0s)) }
  match kept {
    :open | :signed => json.encode(run)
    :damaged(damage) => json.encode(run).replace(damage.from, damage.to)
    :replaced(other) => other.tree().json()
  }
}

fn open_with(sheets: [Text], counters: Str) -> BrowserTab {
  tab = open_tab("/")
  tab.store(:unsent, "close-bore", "\{\"runs\":[{sheets.join(",")}]{counters}}", is_heard: false)
  tab.reload()
  tab
}

fn add_sheet(tab: BrowserTab) {
  tab.click("Practice on the sample job")
  tab.click("All sheets")
}

fn expect_listed(tab: BrowserTab, ids: [Int], unreadable: Int) {
  expect tab.texts(css(".sheets tbody tr > :first-child a"))
    == ids.reversed().map(id => "No. {id}, Bearing housing")
  expect tab.texts(css(".unreadable")).map(notice => notice.cut(' ').0.to_int())
    == (if unreadable == 0 { [] } else { [some(unreadable)] })
}

test "whatever is damaged and whatever is done next, no sheet is hidden, changed or lost" (
  shelf: Shelf,
  actions: Actions,
) {
  set_time_limit(120s)
  var ids = List<Int>(), signed = Set<Int>(), unreadable = List<Text>()
  var untouched = Map<Int, Text>(), next_id = shelf.size + 1
  for index, kept in shelf {
    untouched[index + 1] = saved_text(index + 1, kept)
    if kept is :open | :signed {
      ids.push(index + 1)
    } else {
      unreadable.push(untouched[index + 1])
    }

    if kept is :signed { signed.add(index + 1) }
  }

  tab = open_with(untouched.values(), ",\"next_id\":{next_id}")
  expect_listed(tab, ids, unreadable.size)
  for action in actions {
    match action {
      :add => {
        add_sheet(tab)
        ids.push(next_id)
        next_id += 1
      }
      :check_newest => if ids.last_where(id => not signed.has(id)) is some(id) {
        tab.click("No. {id}, Bearing housing")
        if tab.is_visible("Check now") { tab.click("Check now") }
        check_gauge(tab, "52.003")
        tab.visit("/?sheet={id}")
        expect text(tab, "#op-check .standing") == "Failed: it showed 52.003 mm"
        tab.click("All sheets")
        _ = untouched.swap_remove(id)
      }
      :delete_newest | :delete_oldest => if not ids.is_empty() {
        id = ids.remove(if action == :delete_oldest { 0 } else { ids.size - 1 })
        tab.click("Delete sheet {id}")
        tab.click("Delete")
        _ = untouched.swap_remove(id)
      }
      :reload => tab.reload()
    }

    expect_listed(tab, ids, unreadable.size)
    stored = tab.stored(:unsent, "close-bore") else panic("it was stored above")
    expect untouched.all((_, sheet) => stored.contains(sheet))
  }
}
