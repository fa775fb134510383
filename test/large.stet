// Thins a million items at twenty spacings, in the shapes that would make a careless version slow,
// and checks every level. It prints how long each thinning took.

import random
import thinning { Level, thin }

const count = 1_000_000

data Marker { at: Int, weight: Int }
data Broken { rule: Text, spacing: Int }

fn check_level(markers: [Marker], level: Level) {
  var accounted_for = 0
  for index, survivor in level.survivors {
    at = markers[survivor].at
    if index > 0 and at - markers[level.survivors[index - 1]].at < level.spacing {
      fail Broken { rule: "survivors are spaced", spacing: level.spacing }
    }

    hidden = level.hidden_by(survivor)
    if hidden.any(item => (markers[item].at - at).abs() >= level.spacing) {
      fail Broken { rule: "hidden items are close", spacing: level.spacing }
    }

    accounted_for += 1 + hidden.size
  }

  if accounted_for != markers.size {
    fail Broken { rule: "nothing is lost", spacing: level.spacing }
  }
}

fn run(shape: Str, markers: [Marker]) {
  spacings = List.filled_by(20, level => 1 << (24 - level))
  start = Clock.monotonic()
  result = thin(markers, marker => marker.at, (a, b) => a.weight > b.weight, spacings)
  Console.print("{shape}: {Clock.monotonic() - start}")
  for level in result.levels { check_level(markers, level) }
}

fn main() {
  var rng = random.new(1)
  run("scattered", List.filled_by(count, _ => Marker {
    at: rng.below(1 << 28),
    weight: rng.below(count),
  }))

  run("rising", List.filled_by(count, i => Marker { at: i * 32, weight: i }))
  run("all in one place", List.filled(count, Marker { at: 0, weight: 0 }))
}
