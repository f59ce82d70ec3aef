// The range of diameters that a scale covers, and where its graduations fall.
import ../rules/job { Limits }

const most_labels = 5

pub data Axis { low: Int, high: Int } where low < high

// An axis with room for the limits and all of the sizes.
pub fn Axis.around(limits: Limits, sizes: [Int]) -> Axis {
  low: Int = min(limits.lower, sizes.min() else limits.lower)
  high: Int = max(limits.upper, sizes.max() else limits.upper)
  margin = (high - low).ceil_div(12)
  Axis { low: low - margin, high: high + margin }
}

// How far along a size is, as a percentage to one decimal place.
pub fn Axis.percent(self, size: Int) -> F64 { F64(1000 * (size - @low) / (@high - @low)) / 10.0 }

// The round sizes to label.
pub fn Axis.graduations(self) -> List<Int> {
  step = round_step((@high - @low).ceil_div(most_labels))
  first = @low.ceil_div(step)
  List.filled_by(@high / step - first + 1, index => (first + index) * step)
}

// The first of 1, 2, 5, 10, 20, 50 and so on that's large enough.
fn round_step(at_least: Int) -> Int {
  var power = 1
  while 5 * power < at_least { power *= 10 }
  [power, 2 * power].first_where(step => step >= at_least) else (5 * power)
}

test "an axis reaches from the smallest size to past the upper limit" {
  axis = Axis.around(Limits { lower: 52_000, upper: 52_030 }, [51_910, 51_950])
  expect axis == Axis { low: 51_900, high: 52_040 }
  expect axis.percent(51_935) == 25.0
  expect axis.graduations() == [51_900, 51_950, 52_000]
}

test "any size is on the scale, which has a few labels" (limits: Limits, size: u16) {
  axis = Axis.around(limits, [size])
  expect 0.0 < axis.percent(size) < 100.0
  expect 1 <= axis.graduations().size <= most_labels + 1
}
