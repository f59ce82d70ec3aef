// What a machinist may do to a sheet of the sample job, for tests to draw at random.
import ./journal { Entry, Event }
import ./sheet { Sheet }
import ./survey { Point }

pub type Amount = Int where 0 <= it <= 30
pub type Diameter = Int where 51_940 <= it <= 52_035
pub type Pause = Int where 0 <= it <= 31

pub type Step =
  | pause(Pause)
  | good_check
  | failed_check
  | read(Point, Diameter)
  | cut(Amount)
  | amend(Amount)
  | lose_entries
  // Single steps would seldom add up to four readings that count.
  | measure(Diameter)
  | cut_and_measure(Amount, Diameter)
  | spring_pass_and_measure(is_doubted: Bool, size: Diameter)

pub type Steps = List<Step> where it.size <= 24

// Each event, with the minutes that pass before it.
pub fn Step.events(self) -> List<(Int, Event?)> {
  match self {
    :pause(minutes) => [(minutes, none)]
    :good_check => [(0, :check(52_002))]
    :failed_check => [(0, :check(51_997))]
    :read(point, size) => [(0, :reading(point, size))]
    :cut(amount) => [(0, :cut(amount))]
    :amend(amount) => [(0, :amendment(amount))]
    :lose_entries => [(0, :gap)]
    :measure(size) => measuring(size)
    :cut_and_measure(amount, size) => Step.cut(amount).events() + measuring(size)
    :spring_pass_and_measure(is_doubted, size) => Step.cut(0).events()
      + (if is_doubted { Step.failed_check } else { Step.good_check }).events()
      + measuring(size)
  }
}

pub fn measuring(largest: Int) -> List<(Int, Event?)> {
  Step.pause(10).events()
    + Step.good_check.events()
    + Point.all.map(point => (0, some(Event.reading(point, largest - Int(point)))))
}

pub fn work(edit sheet: Sheet, steps: [Step]) {
  var now = sheet.entries[sheet.entries.size - 1].at
  for (minutes, happening) in steps.flat_map(step => step.events()) {
    now += 1m * minutes
    if happening is some(event) { expect sheet.record(Entry { at: now, event }) }
  }
}
