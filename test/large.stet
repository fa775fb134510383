// Thins a million items at twenty spacings, in the shapes that would make a careless version slow,
// and checks every level. It fails if thinning or looking up takes too much CPU time or memory.

import random
import tasks
import thinning { Level, thin, thin_with_limits }

const count = 1_000_000

data Item { at: Int, weight: Int }
data Broken { rule: Text, spacing: Int }
data OverBudget { shape: Text, reason: tasks.StopReason }

fn check_level(items: [Item], level: Level) {
  var accounted_for = 0
  for index, survivor in level.survivors {
    at = items[survivor].at
    if index > 0 and at - items[level.survivors[index - 1]].at < level.spacing {
      fail Broken { rule: "survivors are spaced", spacing: level.spacing }
    }

    hidden = level.hidden_by(survivor)
    if hidden.any(item => (items[item].at - at).abs() >= level.spacing) {
      fail Broken { rule: "hidden items are close", spacing: level.spacing }
    }

    accounted_for += 1 + hidden.size
  }

  if accounted_for != items.size {
    fail Broken { rule: "nothing is lost", spacing: level.spacing }
  }
}

// Asks about every item, which would take hours if a method searched or built a whole list.
fn look_up_all(items: [Item], level: Level) {
  var hidden = 0, listed = 0
  for item in 0..items.size {
    if not level.is_visible(item) and level.hidden_count(level.representative(item)) > 0 {
      hidden += 1
    }

    listed += level.hidden_by(item).size
  }

  if hidden != listed {
    fail Broken { rule: "the methods agree", spacing: level.spacing }
  }
}

// The budget is of CPU time, so other programs on the machine don't use it up.
fn run(
  shape: Str,
  items: [Item],
  spacings: [Int],
  time: Duration,
  megabytes: Int = 256,
  limit_of: (fn(Item) -> Int?)? = none,
) {
  budget = tasks.Limits { cpu: :total(time), memory: megabytes << 20 }
  start = Clock.monotonic()
  result = tasks.isolated(budget, f: () => {
    if limit_of is some(given) {
      thin_with_limits(items, item => item.at, (a, b) => a.weight > b.weight, spacings, given)
    } else {
      thin(items, item => item.at, (a, b) => a.weight > b.weight, spacings)
    }
  }) catch tasks.StopReport(report) {
    fail OverBudget { shape, reason: report.reason }
  }

  Console.print("{shape}: {Clock.monotonic() - start}")
  finest = result.levels[result.levels.size - 1]
  tasks.isolated(
    tasks.Limits { cpu: :total(10s) },
    f: () => look_up_all(items, finest),
  ) catch tasks.StopReport(report) {
    fail OverBudget { shape: "{shape}, looking up", reason: report.reason }
  }

  for level in result.levels { check_level(items, level) }
}

fn varied_limit(item: Item) -> Int? {
  if item.weight % 2 == 0 { none } else { 1 << (item.weight.floor_mod(25)) }
}

fn zero_limit(_item: Item) -> Int? { 0 }

// Different weights below `count` get different limits, in an order that's unlike theirs.
fn shuffled_limit(item: Item) -> Int? { item.weight.floor_mod(count) * 7919 % count }

// Each time budget is about ten times what the work took, to leave room for a slower machine.
fn main() {
  spacings = List.filled_by(20, level => 1 << (24 - level))
  var rng = random.new(1)
  scattered = List.filled_by(count, _ => Item { at: rng.below(1 << 28), weight: rng.below(count) })
  run("scattered", scattered, spacings, 10s)
  rising = List.filled_by(count, i => Item { at: i * 32, weight: i })
  run("rising", rising, spacings, 4s)
  run("all in one place", List.filled(count, Item { at: 0, weight: 0 }), spacings, 2s)
  run("all visible", scattered, [0], 4s)
  run("half have limits", scattered, spacings, 10s, limit_of: varied_limit)
  run("all wait", scattered, spacings, 12s, limit_of: zero_limit)
  run("limits all differ", rising, spacings, 4s, limit_of: shuffled_limit)

  // These levels have at most 16 survivors each. If a level kept even a byte for each item, they'd
  // take 20 MB.
  wide = List.filled_by(1000, level => (1 << 24) + level)
  run("many levels", scattered[..20_000], wide, 2s, megabytes: 6)
}
