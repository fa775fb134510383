// The items, laid out from the lowest position to the highest.
//
// An "item" is an index into the caller's list, and a "slot" is an index into this layout. Items
// that are close together have neighboring slots, so the rest of the package mostly works in slots.

import ./leaders { LeaderTable, leads }
import ./ranking { all_items, has_each_item_once, places_in }

// Rank 0 is the most important, and no two items have the same rank.
pub data Point { item: Size, position: Int, rank: Size }

// The slots from `start` up to but not including `end`. There are none unless start < end.
pub data Run { start: Size, end: Size }

pub fn Run.size(self) -> Size { max(@end - @start, 0) }

pub type Line {
  // The point in each slot.
  pub readonly points: List<Point>,
  // The slot of each item.
  pub readonly slots: List<Size>,
  leaders: LeaderTable,
}
  claim @slots.size == @points.size and is_ascending(@points)
  claim every slot, point in @points { point.item < @slots.size and @slots[point.item] == slot }
  claim every item, slot in @slots { slot < @points.size and @points[slot].item == item }
  // Items that share a position are in the caller's order.
  claim every right in 0..@points.size {
    every left in 0..right {
      @points[left].position < @points[right].position or @points[left].item < @points[right].item
    }
  }
  claim @leaders.is_of(@points) and has_distinct_ranks(@points)

// Takes each item's position, and all the items from the most important down.
pub fn Line.new(positions: [Int], order: [Size]) -> Line {
  proved require order.size == positions.size and has_each_item_once(order)
  claim result.points.size == positions.size
  claim every point in result.points { point.position == positions[point.item] }
  claim every point in result.points { point.rank < order.size and order[point.rank] == point.item }

  ranks = places_in(order)
  var items = all_items(positions.size)
  items.sort_by_int(item => positions[item])
  points = items.map(item => Point { item, position: positions[item], rank: ranks[item] })
  leaders = LeaderTable.new(points)
  Line { points, slots: places_in(items), leaders }
}

// Returns the slots whose positions are from `low` to `high`, both included.
pub fn Line.slots_between(self, low: Int, high: Int) -> Run {
  claim result.start <= @points.size and result.end <= @points.size
  claim every slot, point in @points { result.has(slot) == (low <= point.position <= high) }

  Run {
    start: @points.partition_point(point => point.position < low),
    end: @points.partition_point(point => point.position <= high),
  }
}

// Returns the most important slot of a run.
pub fn Line.leader_of(self, run: Run) -> Size {
  proved require run.start < run.end <= @points.size
  claim leads(@points, run.start, run.end, result)

  @leaders.leader(@points, run)
}

// The result is an i128 because the two ends of Int's range are further apart than an Int can say.
pub fn Point.distance_to(self, other: Point) -> i128 {
  claim result == distance(@position, other.position)

  i128(max(@position, other.position)) - i128(min(@position, other.position))
}

pub spec fn Run.has(self, slot: Int) -> Bool { @start <= slot < @end }

pub spec fn distance(a: Int, b: Int) -> Int { max(a - b, b - a) }

pub spec fn is_ascending(points: [Point]) -> Bool {
  every right in 0..points.size {
    every left in 0..right { points[left].position <= points[right].position }
  }
}

pub spec fn has_distinct_ranks(points: [Point]) -> Bool {
  opaque
  every right in 0..points.size {
    every left in 0..right { points[left].rank != points[right].rank }
  }
}
