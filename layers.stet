// Builds the nested levels. From here on the caller's items are only indexes, so nothing depends on
// their type.

part view

import ./highlights { are_best_of, best_slots }
import ./level { Level, group_around }
import ./limits { below, limit_at }
import ./line { Line, Point, Run, distance }
import ./ranking { has_each_item_once }
import ./selection { add_survivors, gave_way, goes_before, is_spaced, queue_by_limit }

pub type Thinning {
  // One level for each spacing, with the widest first.
  pub readonly levels: List<Level>,
  // For each item, the index of the level where it first appears, or none if it never does.
  pub readonly first_levels: List<Size?>,
}
  claim @levels.size > 0 and every level in @levels { level.is_on(@levels[0].line) }
  claim every finer in 0..@levels.size {
    every wider in 0..finer { @levels[wider].spacing >= @levels[finer].spacing }
  }
  claim every level in @levels { level.item_count() == @first_levels.size }
  claim every first_level in @first_levels {
    if first_level is some(index) { index < @levels.size }
  }
  // An item is visible from its first level on, and not before.
  claim every index, level in @levels {
    every item, first_level in @first_levels {
      level.survivors.has(item) == has_appeared(first_level, index)
    }
  }

// Takes each item's position, all the items from the most important down, the spacings from the
// widest down, and the limits.
pub fn build_levels(positions: [Int], order: [Size], spacings: [Int], limits: [Int?]) -> Thinning {
  proved require order.size == positions.size and has_each_item_once(order)
  proved require spacings.size > 0 and spacings.sorted((a, b) => a > b)
  claim result.first_levels.size == positions.size and result.levels.size == spacings.size
  claim every index, level in result.levels {
    level.spacing == spacings[index] and level.is_of(positions, order)
  }

  claim every index, level in result.levels {
    hides_only_for_cause(level, index, result.first_levels, limits)
  }

  line = Frozen.of(Line.new(positions, order))
  by_rank = order.map(item => line.slots[item])
  by_limit = queue_by_limit(line.points, by_rank, limits)
  var visible = List.filled(positions.size, false)
  var levels = List<Level>(), first_levels: List<Size?> = List.filled(positions.size, none)
  for index, spacing in spacings {
    invariant visible.size == positions.size and first_levels.size == positions.size
    invariant levels.size == index
    invariant every item, slot in line.slots { visible[slot] == (first_levels[item] is not none) }
    invariant every first_level in first_levels {
      if first_level is some(first) { first < index }
    }

    invariant every done, built in levels { built.spacing == spacings[done] and built.is_on(line) }
    invariant every done, built in levels {
      every item, first_level in first_levels {
        built.survivors.has(item) == has_appeared(first_level, done)
      }
    }

    invariant every done, built in levels {
      hides_only_for_cause(built, done, first_levels, limits)
    }

    invariant every later in index..spacings.size {
      is_spaced(line.points, visible, spacings[later])
    }

    spec was_visible = visible
    spec earlier = first_levels
    add_survivors(line.points, by_rank, by_limit, spacing, limits, edit visible)
    level = group_around(line, spacing, visible)
    note_newcomers(level.survivors, index, edit first_levels)

    // The newcomers don't change why the wider levels hid what they did.
    prove every done, built in levels {
      hides_only_for_cause(built, done, first_levels, limits)
    } by {
      prove hides_only_for_cause(built, done, earlier, limits)
      prove every item in 0..first_levels.size {
        has_appeared(first_levels[item], done - 1) == has_appeared(earlier[item], done - 1)
      }
    }

    // What add_survivors claims in slots is restated for this level in items.
    prove every slot, point in line.points {
      was_visible[slot] == has_appeared(first_levels[point.item], index - 1)
    }

    prove every slot, point in line.points {
      visible[slot] == level.survivors.has(point.item) and level.point(point.item) == point
    }

    prove every item in 0..first_levels.size {
      level.survivors.has(item)
        or gave_way(line.points, was_visible, visible, spacing, limits, line.slots[item])
    }

    prove hides_only_for_cause(level, index, first_levels, limits)
    levels.push(level)
  }

  Thinning { levels, first_levels }
}

// Makes this the first level of each survivor that has none yet.
fn note_newcomers(survivors: [Size], index: Size, edit first_levels: [Size?]) {
  proved require every item in survivors { item < first_levels.size }
  claim every item, before in old first_levels {
    first_levels[item] == if before is none and survivors.has(item) { some(index) } else { before }
  }

  for item in survivors {
    if first_levels[item] is none { first_levels[item] = index }
  }
}

// Whether an item has appeared by the level at this index.
pub spec fn has_appeared(first_level: Size?, index: Int) -> Bool {
  first_level is some(first) and first <= index
}

// Whether each hidden item is too close to a survivor that's from a wider level or had an
// earlier turn. With no limits, that's one that's ranked higher.
pub spec fn hides_only_for_cause(
  level: Level,
  index: Int,
  first_levels: [Size?],
  limits: [Int?],
) -> Bool {
  opaque
  every item in 0..first_levels.size {
    level.survivors.has(item) or any survivor in level.survivors {
      distance(level.position(item), level.position(survivor)) < level.spacing
        and (has_appeared(first_levels[survivor], index - 1)
          or goes_before(level.point(survivor), level.point(item), limits, level.spacing))
    }
  }
}

// Leaving out the limits that are at least the widest spacing changes no cause at any level.
pub proof fn idle_limits_change_no_cause(thinning: Thinning, kept: [Int?], given: [Int?]) {
  require every item in 0..thinning.first_levels.size {
    limit_at(kept, item) == below(thinning.levels[0].spacing, limit_at(given, item))
  }

  require every index, level in thinning.levels {
    hides_only_for_cause(level, index, thinning.first_levels, kept)
  }

  claim every index, level in thinning.levels {
    hides_only_for_cause(level, index, thinning.first_levels, given)
  } by {
    prove level.spacing <= thinning.levels[0].spacing
    prove hides_only_for_cause(level, index, thinning.first_levels, kept)
  }
}
