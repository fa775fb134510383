// Chooses the survivors of one level.

import cost
import ./line { Point, distance, is_ascending }

// Goes through the slots in the queue's order, and makes each one visible if it has enough room.
// The slots that were already visible stay so.
//
// This takes linear time. Survivors are a spacing apart, so at most two of them crowd any one slot.
pub fn add_survivors(points: [Point], queue: [Size], spacing: Int, edit visible: [Bool]) {
  proved require is_ascending(points) and visible.size == points.size and is_by_rank(points, queue)
  proved require is_spaced(points, visible, spacing)
  claim is_spaced(points, visible, spacing)
  claim every slot in 0..points.size {
    if (old visible)[slot] { visible[slot] }
  }

  claim every slot in 0..points.size {
    visible[slot] or gave_way(points, old visible, visible, spacing, slot)
  }

  claim cost.steps() <= 10 * points.size + 1

  var crowded = List.filled(points.size, false)
  spec var counted = List.filled(points.size, false)
  for slot in 0..points.size {
    // The cost so far is that of the survivors seen so far.
    invariant counted.size == points.size
      and every other in 0..points.size { counted[other] == (other < slot and visible[other]) }
    invariant cost.steps()
      <= points.size + 1 + 3 * slot + crowding(points, counted, spacing, points.size)

    // The crowded slots are exactly those that are too close to a survivor seen so far.
    invariant every near in 0..points.size {
      crowded[near]
        == any other in 0..slot { visible[other] and are_close(points, near, other, spacing) }
    }

    if visible[slot] {
      crowd_around(points, slot, spacing, edit crowded)
      spec before = counted
      spec counted[slot] = true
      proof crowding_grows(points, before, counted, spacing, slot, points.size)
    }
  }

  for rank, slot in queue {
    invariant every other in 0..points.size {
      if (old visible)[other] {
        visible[other]
      } else {
        not visible[other] or points[other].rank < rank
      }
    }

    invariant every near in 0..points.size {
      crowded[near] == any other in 0..points.size {
        visible[other] and are_close(points, near, other, spacing)
      }
    }

    invariant every done in 0..points.size {
      points[done].rank >= rank
        or visible[done]
        or gave_way(points, old visible, visible, spacing, done)
    }

    invariant cost.steps()
      <= 4 * points.size + 1 + 3 * rank + crowding(points, visible, spacing, points.size)

    if crowded[slot] { continue }
    spec before = visible
    visible[slot] = true
    proof crowding_grows(points, before, visible, spacing, slot, points.size)
    crowd_around(points, slot, spacing, edit crowded)
  }
}

// Marks every slot that's closer than the spacing to the survivor.
fn crowd_around(points: [Point], survivor: Size, spacing: Int, edit crowded: [Bool]) {
  proved require is_ascending(points) and crowded.size == points.size and survivor < points.size
  claim every slot in 0..points.size {
    crowded[slot] == ((old crowded)[slot] or are_close(points, slot, survivor, spacing))
  }

  claim cost.steps() <= 2 + close_count(points, survivor, spacing, points.size)

  center = points[survivor]
  for slot in reverse 0..survivor {
    if points[slot].distance_to(center) >= spacing { break }
    crowded[slot] = true
  }

  for slot in survivor..points.size {
    invariant cost.steps() <= 1 + close_count(points, survivor, spacing, slot)

    if points[slot].distance_to(center) >= spacing { break }
    crowded[slot] = true
  }
}

pub spec fn are_close(points: [Point], a: Int, b: Int, spacing: Int) -> Bool {
  distance(points[a].position, points[b].position) < spacing
}

pub spec fn is_spaced(points: [Point], visible: [Bool], spacing: Int) -> Bool {
  every right in 0..points.size {
    every left in 0..right {
      not (visible[left] and visible[right] and are_close(points, left, right, spacing))
    }
  }
}

// Whether the queue lists every slot, from the most important down.
pub spec fn is_by_rank(points: [Point], queue: [Size]) -> Bool {
  queue.size == points.size
    and (every rank, slot in queue { slot < points.size and points[slot].rank == rank })
    and every slot, point in points { point.rank < queue.size and queue[point.rank] == slot }
}

// Whether a slot is too close to a survivor that was visible before or is more important.
pub spec fn gave_way(
  points: [Point],
  before: [Bool],
  visible: [Bool],
  spacing: Int,
  slot: Int,
) -> Bool {
  any other in 0..points.size {
    visible[other]
      and are_close(points, slot, other, spacing)
      and (before[other] or points[other].rank < points[slot].rank)
  }
}

// How many of the slots before `end` are too close to the survivor.
spec fn close_count(points: [Point], survivor: Int, spacing: Int, end: Int) -> Int {
  points[..end].count(point => distance(point.position, points[survivor].position) < spacing)
}

// Counts each slot before `end` once for each side from which a survivor crowds it.
spec fn crowding(points: [Point], visible: [Bool], spacing: Int, end: Int) -> Int {
  claim 0 <= result <= 2 * max(end, 0)

  if end <= 0 or end > points.size or visible.size != points.size { return 0 }
  slot = end - 1
  from_left = any other in 0..slot { visible[other] and are_close(points, slot, other, spacing) }
  from_right = any other in slot..points.size {
    visible[other] and are_close(points, slot, other, spacing)
  }

  crowding(points, visible, spacing, slot) + Int(from_left) + Int(from_right)
}

// A new survivor isn't close to an earlier one, so the slots that it crowds weren't yet crowded
// from its side. That's why all the calls of crowd_around together visit each slot at most twice.
proof fn crowding_grows(
  points: [Point],
  before: [Bool],
  after: [Bool],
  spacing: Int,
  survivor: Int,
  end: Int,
) {
  require before.size == points.size and after.size == points.size and is_ascending(points)
  require 0 <= survivor < points.size and 0 <= end <= points.size
  require every slot in 0..points.size { after[slot] == (before[slot] or slot == survivor) }
  require every other in 0..points.size {
    not (before[other] and are_close(points, survivor, other, spacing))
  }

  claim crowding(points, after, spacing, end)
    >= crowding(points, before, spacing, end) + close_count(points, survivor, spacing, end)

  if end > 0 {
    crowding_grows(points, before, after, spacing, survivor, end - 1)
  }
}
