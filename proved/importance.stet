// Who gives way to whom, if the items can be sorted by the comparison.

part of proved

pub fn thin_by_sortable_comparison(
  items: [Item],
  comparison: Comparison,
  spacings: [Int],
  use_limits: Bool,
) -> Thinning {
  proved require follows_weights(items, comparison)
  claim succeeds == can_thin(items, spacings, use_limits)

  // Rule 4: nothing is hidden without cause.
  claim if succeeds { is_fair(items, result, turns_for(use_limits)) }

  claim if succeeds {
    every level in result.levels { settles_equal_distances(items, level) }
  }

  // Without limits, the best item of all is never hidden.
  claim if succeeds and not use_limits {
    every best in 0..items.size {
      if every other in 0..items.size { other == best or wins(items, best, other) } {
        result.first_levels[best] == 0
      }
    }
  }

  built = thin_either_way(items, comparison, spacings, use_limits)
  prove every level in built.levels { ranks_follow_weights(items, level) }
  prove every index in 0..built.levels.size {
    is_fair_at(items, built, index, turns_for(use_limits))
  } by {
    cause_is_fair(items, built, index, use_limits)
  }

  prove built.levels.size > 0 and is_fair_at(items, built, 0, turns_for(use_limits))

  built
}

spec fn is_fair(items: [Item], thinning: Thinning, turns: Turns) -> Bool {
  every index in 0..thinning.levels.size { is_fair_at(items, thinning, index, turns) }
}

// Whether each item that a level hides is too close to one that was already visible or went first.
spec fn is_fair_at(items: [Item], thinning: Thinning, index: Int, turns: Turns) -> Bool {
  opaque
  level = thinning.levels[index]
  every item in 0..items.size {
    level.survivors.has(item) or any survivor in 0..items.size {
      level.survivors.has(survivor)
        and gap(items[item], items[survivor]) < level.spacing
        and ((index > 0 and thinning.levels[index - 1].survivors.has(survivor))
          or goes_first(items, level, turns, survivor, item))
    }
  }
}

// The order in which a level's items take their turns. It's `:by_importance` without limits, and
// `:waiting_by_limit` with them, which comes to `:waiting_last` if the limits are all the same.
type Turns = by_importance | waiting_last | waiting_by_limit

spec fn turns_for(use_limits: Bool) -> Turns {
  if use_limits { :waiting_by_limit } else { :by_importance }
}

spec fn goes_first(items: [Item], level: Level, turns: Turns, a: Int, b: Int) -> Bool {
  a_waits = is_waiting(items[a], level)
  b_waits = is_waiting(items[b], level)
  match turns {
    :by_importance => wins(items, a, b)
    :waiting_last => if a_waits == b_waits { wins(items, a, b) } else { b_waits }
    :waiting_by_limit => if b_waits {
      is_broader(items[a], items[b]) or (items[a].limit == items[b].limit and wins(items, a, b))
    } else {
      not a_waits and wins(items, a, b)
    }
  }
}

spec fn is_waiting(item: Item, level: Level) -> Bool {
  item.limit is some(limit) and limit < level.spacing
}

// Whether b has a limit, and a has a wider one or none.
spec fn is_broader(a: Item, b: Item) -> Bool {
  b.limit is some(narrow) and if a.limit is some(wide) { wide > narrow }
}

// Whether an item that's hidden between equally near survivors goes to the one that wins.
spec fn settles_equal_distances(items: [Item], level: Level) -> Bool {
  every item in 0..items.size {
    chosen = level.representative(item)
    chosen == item or every other in level.survivors {
      other == chosen
        or gap(items[item], items[other]) != gap(items[item], items[chosen])
        or wins(items, chosen, other)
    }
  }
}

// Restates the package's claim on why items are hidden, in the caller's terms.
proof fn cause_is_fair(items: [Item], thinning: Thinning, index: Int, use_limits: Bool) {
  require 0 <= index < thinning.levels.size and thinning.first_levels.size == items.size

  spec level = thinning.levels[index]
  spec limits = if use_limits { items.map(item => item.limit) } else { List<Int?>() }

  require positions_follow_items(items, level) and ranks_follow_weights(items, level)
  require hides_only_for_cause(level, index, thinning.first_levels, limits)

  claim is_fair_at(items, thinning, index, turns_for(use_limits))

  prove every a in 0..items.size {
    every b in 0..items.size {
      if goes_before(level.point(a), level.point(b), limits, level.spacing) {
        goes_first(items, level, turns_for(use_limits), a, b)
      }
    }
  }
}
