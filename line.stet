// The items, laid out from the lowest position to the highest.
//
// An "item" is an index into the caller's list, and a "slot" is an index into this layout. Items
// that are close together have neighboring slots, so the rest of the package mostly works in slots.

import ./ranking { places_in }

// Rank 0 is the most important, and no two items have the same rank.
pub data Point { item: Size, position: Int, rank: Size }

pub type Line {
  // The point in each slot.
  pub readonly points: List<Point>,
  // The slot of each item.
  pub readonly slots: List<Size>,
}

// Takes each item's position, and all the items from the most important down.
pub fn Line.new(positions: [Int], order: [Size]) -> Line {
  ranks = places_in(order)
  var items = List.filled_by(positions.size, item => Size(item))
  items.sort_by_int(item => positions[item])
  Line {
    points: items.map(item => Point { item, position: positions[item], rank: ranks[item] }),
    slots: places_in(items),
  }
}

// The result is an i128 because the two ends of Int's range are further apart than an Int can say.
pub fn Point.distance_to(self, other: Point) -> i128 {
  i128(max(@position, other.position)) - i128(min(@position, other.position))
}
