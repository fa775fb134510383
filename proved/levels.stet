// What holds of the levels for any comparison, with limits or without.

part of proved

pub fn thin_by_any_comparison(
  items: [Item],
  comparison: Comparison,
  spacings: [Int],
  use_limits: Bool,
) -> Thinning {
  claim never panics
  claim terminates
  claim succeeds == can_thin(items, spacings, use_limits)

  // Rule 1: markers never crowd each other.
  claim if succeeds {
    every level in result.levels { is_uncrowded(items, level) }
  }

  // Rule 2: nothing gets lost. That an item is listed only once is a claim of `Level.hidden_by`.
  claim if succeeds {
    every level in result.levels {
      every item in 0..items.size {
        survivor = level.representative(item)
        level.survivors.has(survivor)
          and if level.survivors.has(item) {
            survivor == item
          } else {
            gap(items[item], items[survivor]) < level.spacing
              and level.hidden_by(survivor).has(item)
          }
      }
    }
  }

  // No survivor is nearer to an item than its representative is.
  claim if succeeds {
    every level in result.levels {
      every item in 0..items.size {
        every other in level.survivors {
          gap(items[item], items[level.representative(item)]) <= gap(items[item], items[other])
        }
      }
    }
  }

  // Rule 3: zooming in never takes a marker away.
  claim if succeeds { is_nested(result) }
  claim if succeeds { has_true_first_levels(items, result) }

  // A spacing of 0 shows everything.
  claim if succeeds {
    every level in result.levels {
      level.spacing > 0 or every item in 0..items.size { level.is_visible(item) }
    }
  }

  claim if succeeds {
    every level in result.levels {
      is_in_reading_order(items, level.survivors)
        and every item in 0..items.size { is_in_reading_order(items, level.hidden_by(item)) }
    }
  }

  thin_either_way(items, comparison, spacings, use_limits)
}

spec fn is_uncrowded(items: [Item], level: Level) -> Bool {
  every right in 0..level.survivors.size {
    every left in 0..right {
      level.survivors[left] != level.survivors[right]
        and items[level.survivors[right]].at - items[level.survivors[left]].at >= level.spacing
    }
  }
}

spec fn is_nested(thinning: Thinning) -> Bool {
  every finer in 0..thinning.levels.size {
    every wider in 0..finer {
      every item in thinning.levels[wider].survivors { thinning.levels[finer].survivors.has(item) }
    }
  }
}

// Whether each item is visible from its first level on, and only then.
spec fn has_true_first_levels(items: [Item], thinning: Thinning) -> Bool {
  thinning.first_levels.size == items.size and every item, first_level in thinning.first_levels {
    if first_level is some(first) {
      first < thinning.levels.size
        and every index, level in thinning.levels { level.survivors.has(item) == (index >= first) }
    } else {
      every level in thinning.levels { not level.survivors.has(item) }
    }
  }
}

// Whether the items go along the line, and in the caller's order where they share a position.
spec fn is_in_reading_order(items: [Item], listed: [Size]) -> Bool {
  every right in 0..listed.size {
    every left in 0..right {
      items[listed[left]].at < items[listed[right]].at
        or (items[listed[left]].at == items[listed[right]].at and listed[left] < listed[right])
    }
  }
}

// A spacing that's given twice adds nothing the second time.
pub fn thin_with_repeats(
  items: [Item],
  comparison: Comparison,
  spacings: [Int],
  use_limits: Bool,
) -> Thinning {
  claim succeeds == can_thin(items, spacings, use_limits)
  claim if succeeds {
    every index in 1..result.levels.size {
      result.levels[index].spacing != result.levels[index - 1].spacing
        or every item in 0..items.size { result.first_levels[item] != index }
    }
  }

  built = thin_by_any_comparison(items, comparison, spacings, use_limits)

  // Whatever the first of the two levels hid is still too close to its representative.
  prove every index in 1..built.levels.size {
    every item in 0..items.size {
      built.levels[index].spacing != built.levels[index - 1].spacing
        or built.first_levels[item] != index
    }
  } by {
    prove built.levels[index].survivors.has(built.levels[index - 1].representative(item))
  }

  built
}

// Asking a level about one of its items always gets an answer.
pub fn look_up(level: Level, item: Size) -> (Size, Bool, List<Size>, Size) {
  proved require item < level.item_count()
  claim never panics
  claim terminates

  (
    level.representative(item),
    level.is_visible(item),
    level.hidden_by(item),
    level.hidden_count(item),
  )
}
