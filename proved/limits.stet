// What limits are for, and when they make no difference. The order of waiting items is part of rule
// 4, in importance.stet.

part of proved

pub fn let_details_wait(items: [Item], comparison: Comparison, spacings: [Int]) -> Thinning {
  proved require follows_weights(items, comparison)
  claim succeeds == can_thin(items, spacings, true)

  // A program that has only its details near it is never hidden, however important they are.
  claim if succeeds {
    every program in 0..items.size {
      if is_among_details(items, program, result.levels[0]) { result.first_levels[program] == 0 }
    }
  }

  // If the limits that make items wait are all the same, importance alone orders those that do.
  claim if succeeds and has_one_limit(items, result.levels[0]) {
    is_fair(items, result, :waiting_last)
  }

  thin_by_sortable_comparison(items, comparison, spacings, use_limits: true)
}

// Whether every other item that's too close to this one is waiting, and has a narrower limit.
spec fn is_among_details(items: [Item], program: Int, level: Level) -> Bool {
  every other in 0..items.size {
    if other != program and gap(items[program], items[other]) < level.spacing {
      is_waiting(items[other], level) and is_broader(items[program], items[other])
    }
  }
}

// Whether the items that wait at this level all have the same limit.
spec fn has_one_limit(items: [Item], level: Level) -> Bool {
  every a in items {
    every b in items {
      if is_waiting(a, level) and is_waiting(b, level) { a.limit == b.limit }
    }
  }
}

// If no limit is below the widest spacing, the result is the very same value as without limits. So
// every level and every view answers the same.
pub fn thin_with_idle_limits(
  items: [Item],
  comparison: Comparison,
  spacings: [Int],
) -> (Thinning, Thinning) {
  proved require every item in items {
    if item.limit is some(limit) { limit >= 0 and spacings.all(spacing => spacing <= limit) }
  }

  claim succeeds == are_usable(spacings)
  claim if succeeds { identical(result.0, result.1) }

  thin_with_and_without_limits(items, item => item.at, (a, b) => comparison.favors(a, b), spacings)
}

// Gives both calls the same two functions, since the prover tells apart closures that look alike.
fn thin_with_and_without_limits(
  items: [Item],
  position_of: fn(Item) -> Int,
  is_more_important: fn(Item, Item) -> Bool,
  spacings: [Int],
) -> (Thinning, Thinning) {
  (
    thin_with_limits(items, position_of, is_more_important, spacings, item => item.limit),
    thin(items, position_of, is_more_important, spacings),
  )
}
