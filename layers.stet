// Builds the nested levels. From here on the caller's items are only indexes, so nothing depends on
// their type.

import ./level { Level, group_around }
import ./line { Line }
import ./ranking { has_each_item_once }
import ./selection { add_survivors, is_spaced }

pub type Thinning {
  // One level for each spacing, with the widest first.
  pub readonly levels: List<Level>,
  // For each item, the index of the level where it first appears, or none if it never does.
  pub readonly first_levels: List<Size?>,
}

// Takes each item's position, all the items from the most important down, and the spacings from the
// widest down.
pub fn build_levels(positions: [Int], order: [Size], spacings: [Int]) -> Thinning {
  proved require order.size == positions.size and has_each_item_once(order)
  proved require spacings.sorted((a, b) => a > b)

  line = Frozen.of(Line.new(positions, order))
  queue = order.map(item => line.slots[item])
  var visible = List.filled(positions.size, false)
  var levels = List<Level>(), first_levels: List<Size?> = List.filled(positions.size, none)
  for index, spacing in spacings {
    invariant visible.size == positions.size
    invariant every later in index..spacings.size {
      is_spaced(line.points, visible, spacings[later])
    }

    add_survivors(line.points, queue, spacing, edit visible)
    level = group_around(line, spacing, visible)
    for item in level.survivors {
      if first_levels[item] is none { first_levels[item] = index }
    }

    levels.push(level)
  }

  Thinning { levels, first_levels }
}
