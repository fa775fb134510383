// Draws a thousand screens of a million items at each of twenty zooms. It fails if any thousand
// take a second of CPU time.

import random
import tasks
import thinning { Thinning, thin }

const count = 1_000_000
const screens = 1000

data Event { at: Int, weight: Int }
data OverBudget { work: Text, reason: tasks.StopReason }
data Broken { rule: Text, room: Int }

data Screen { low: Int, high: Int, items: Int }

// Returns how many markers were drawn.
fn draw(timeline: Thinning, room: Int, windows: [Screen]) -> Int {
  var drawn = 0
  for screen in windows {
    markers = timeline.view(screen.low, screen.high, room, highlights: 3).markers
    shown = markers.count(marker => marker.side == :inside)
    if shown + markers.sum(marker => marker.count) != screen.items {
      fail Broken { rule: "every item is accounted for", room }
    }

    if markers.any(marker => marker.highlights.size != min(marker.count, 3)) {
      fail Broken { rule: "the highlights are all there", room }
    }

    drawn += markers.size
  }

  drawn
}

// Each screen has about fifty markers. At a level with no more than that, it's the whole line.
fn run(shape: Str, events: [Event], spacings: [Int]) {
  timeline = thin(events, event => event.at, (a, b) => a.weight > b.weight, spacings)
  positions = events.map(event => event.at).sorted()
  var rng = random.new(2), slowest = 0s, drawn = 0
  for level in timeline.levels {
    stops = level.survivors.map(item => events[item].at)
    windows = List.filled_by(screens, _ => {
      if stops.size <= 50 {
        return Screen { low: Int.min_value(), high: Int.max_value(), items: events.size }
      }

      first = rng.below(stops.size - 50)
      (low, high) = (stops[first] + 1, stops[first + 50])
      items =
        positions.partition_point(at => at <= high) - positions.partition_point(at => at < low)
      Screen { low, high, items }
    })

    start = Clock.monotonic()
    drawn += tasks.isolated(
      tasks.Limits { cpu: :total(1s) },
      f: () => draw(timeline, level.spacing, windows),
    ) catch tasks.StopReport(report) {
      fail OverBudget { work: "{shape}, with room {level.spacing}", reason: report.reason }
    }

    slowest = max(slowest, Clock.monotonic() - start)
  }

  Console.print("{shape}: {drawn} markers, and the slowest zoom took {slowest}")
}

fn main() {
  spacings = List.filled_by(20, level => 1 << (22 - level))
  var rng = random.new(1)
  scattered = List.filled_by(count, _ => Event { at: rng.below(1 << 28), weight: rng.below(count) })
  run("scattered", scattered, spacings)
  run("rising", List.filled_by(count, i => Event { at: i * 200, weight: i }), spacings)

  // These markers never open, and each hides 20,000 items at every zoom.
  run(
    "fifty piles",
    List.filled_by(count, i => Event { at: (i % 50) << 22, weight: i % 1009 }),
    spacings,
  )
}
