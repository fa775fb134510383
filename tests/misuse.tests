// What a level does with an index that's outside the caller's list.

import runtime
import sim
import tasks
import thinning { Level, thin }

type Method = representative | is_visible | hidden_by | hidden_count

fn level_of(count: Size, spacing: Int) -> Level {
  positions = List.filled_by(count, item => item * 2)
  thin(positions, at => at, (a, b) => a > b, [spacing]).levels[0]
}

// Calls the method, and returns the kind of panic that stopped it, or none if it answered.
fn panic_of(level: Level, method: Method, item: Int) -> Text? {
  tasks.isolated(() => {
    match method {
      :representative => _ = level.representative(item)
      :is_visible => _ = level.is_visible(item)
      :hidden_by => _ = level.hidden_by(item)
      :hidden_count => _ = level.hidden_count(item)
    }
  }) catch tasks.StopReport(report) {
    expect report.reason == :panic
    return runtime.last_stop()?.kind
  }

  none
}

test "an index past the end of the list panics" {
  sim.allow_panics(1)
  count = each(0, 1, 4)
  level = level_of(count, spacing: each(0, 5))
  expect panic_of(level, each(Method.all), count + each(0, 1, 1 << 32)) == "Requires"
}

test "a negative index panics" {
  sim.allow_panics(1)
  expect panic_of(level_of(4, spacing: 5), each(Method.all), each(-1, Int.min_value())) == "Where"
}

test "every index in the list gets an answer" {
  expect panic_of(level_of(4, spacing: each(0, 5)), each(Method.all), each(0..4)) is none
}
